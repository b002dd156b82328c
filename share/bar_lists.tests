test "bars can be typed in any order, with any spacing and either dash" {
  text = each("5, 9-11", "9 – 11 5", " 11,10,,9 5 ", "5 9-10 10–11")
  expect read(text).map(bars => write(bars)) == "5, 9–11"
}

test "a blank is no bars" { expect read(each("", " ")).map(bars => bars.size) == 0 }

test "anything else is refused" {
  expect read(each("0", "1000", "9-5", "5-", "-5", "1-2-3", "4a", "1.5", "+3")) is none
  expect read("99999999999999999999") is none
}

test "what's written reads back" (bars: List<Bar>) {
  all = Set.of(bars.map(bar => Int(bar)))
  expect read(write(all)) == some(all)
}

type Spacing = Int where 0 <= it <= 2

data TypedRange {
  bars: Stretch,
  has_dash: Bool,
  has_comma: Bool,
  spaces: (Spacing, Spacing, Spacing),
}

// The claims tidy the spaces and dashes in the same steps as `read`, so this checks those steps.
test "a list has the bars that were typed, however it's spaced" (ranges: List<TypedRange>) {
  var text = "", meant = Set<Int>()
  for TypedRange { bars, has_dash, has_comma, spaces } in ranges {
    dash = " ".repeat(spaces.0) + (if has_dash { "–" } else { "-" }) + " ".repeat(spaces.1)
    text.add(if bars.bar_count() == 1 { "{bars.first}" } else { "{bars.first}{dash}{bars.last}" })
    text.add((if has_comma { "," } else { " " }) + " ".repeat(spaces.2))
    for bar in bars.first..=bars.last { meant.add(bar) }
  }

  expect read(text) == some(meant)
}

// A form couldn't be opened on a take or a cue whose list didn't fit.
test "the longest lists fit in a form" {
  period = each(2, 3, 4)
  bars = Set.of(List.filled_by(999, i => i + 1).filter(bar => bar % period != 0))
  expect BarList.of(write(bars)) is not none
}

test "one bar is named in the singular" {
  expect named(Stretch { first: 9, last: 9 }) == "bar 9"
  expect named(Stretch { first: 9, last: 10 }) == "bars 9–10"
}
