// Sets of bars as people write them, such as "5, 9–12".
import ./music { Bar, Stretch }

pub type BarList = Text where it.size <= 5_000, "That list is too long."

// Returns none unless the text has only bars and ranges, with commas or spaces between them. A
// range may have a hyphen or a dash.
pub fn read(text: Str) -> Set<Int>? {
  tight = text.replace("–", "-").split('-').list().map(part => Text(part.trim())).join("-")
  var bars = Set<Int>()
  for word in tight.replace(",", " ").words() {
    stretch = try read_stretch(word)
    for bar in stretch.first..=stretch.last { bars.add(bar) }
  }

  bars
}

fn read_stretch(word: Str) -> Stretch? {
  (from, to) = word.cut('-')
  first = try Bar.of(try from.parse_digits(10))
  last = try Bar.of(try (to else from).parse_digits(10))
  if first <= last { Stretch { first, last } } else { none }
}

pub fn write(bars: Set<Int>) -> Text { stretches(bars).map(numbers).join(", ") }

// Groups the bars that are next to each other, in order.
pub fn stretches(bars: Set<Int>) -> List<Stretch> {
  var found = List<Stretch>()
  for bar in bars.keys().sorted() {
    if found.last() is some(previous) and previous.last + 1 == bar {
      found[found.size - 1] = Stretch { first: previous.first, last: bar }
    } else {
      found.push(Stretch { first: bar, last: bar })
    }
  }

  found
}

// As in "9–12", or "9" for one bar.
pub fn numbers(stretch: Stretch) -> Text {
  if stretch.first == stretch.last { "{stretch.first}" } else { "{stretch.first}–{stretch.last}" }
}

// As in "bars 9–12", or "bar 9".
pub fn named(stretch: Stretch) -> Text {
  "{if stretch.first == stretch.last { "bar" } else { "bars" }} {numbers(stretch)}"
}
