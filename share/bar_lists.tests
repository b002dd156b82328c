test "bars can be typed in any order, with any spacing and either dash" {
  text = each("5, 9-11", "9 – 11 5", " 11,10,,9 5 ", "5 9-10 10–11")
  expect read(text).map(bars => write(bars)) == "5, 9–11"
}

test "a blank is no bars" { expect read(each("", " ")).map(bars => bars.size) == 0 }

test "anything else is refused" {
  expect read(each("0", "1000", "9-5", "5-", "-5", "1-2-3", "4a", "1.5", "+3")) is none
  expect read("99999999999999999999") is none
}

test "what's written reads back" (bars: List<Bar>) {
  all = Set.of(bars.map(bar => Int(bar)))
  expect read(write(all)) == some(all)
}

test "one bar is named in the singular" {
  expect named(Stretch { first: 9, last: 9 }) == "bar 9"
  expect named(Stretch { first: 9, last: 10 }) == "bars 9–10"
}
