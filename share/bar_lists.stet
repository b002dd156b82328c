// Sets of bars as people write them, such as "5, 9–12".
import ./bar_list_rules { ends_of, is_list, is_range, lists, names, words_of }
import ./music { Bar, Stretch }

part proofs/bar_lists

pub type BarList = Text where it.size <= 5_000, "That list is too long."

// Returns none unless the text has only bars and ranges, with commas or spaces between them. A
// range may have a hyphen or a dash.
pub fn read(text: Str) -> Set<Int>? {
  claim (result is not none) == is_list(text)
  claim if result is some(found) {
    every bar: Int { found.has(bar) == lists(text, bar) }
  }

  tight = text.replace("–", "-").split('-').list().map(part => Text(part.trim())).join("-")
  prove tight == text.bytes.replace("–", "-").parts('-').map(part => part.trim()).join("-")
  spaced = tight.replace(",", " ")
  words = spaced.words().list()
  prove words == words_of(text)

  var bars = Set<Int>()
  for done, word in words {
    invariant every i in 0..done { is_range(words[i]) }
    invariant every bar: Int {
      bars.has(bar) == any i in 0..done { names(words[i], bar) }
    }

    stretch = try read_stretch(word)
    add_stretch(edit bars, stretch)
  }

  bars
}

fn add_stretch(edit bars: Set<Int>, stretch: Stretch) {
  claim every bar: Int { bars.has(bar) == ((old bars).has(bar) or stretch.has(bar)) }

  for bar in stretch.first..=stretch.last { bars.add(bar) }
}

fn read_stretch(word: Str) -> Stretch? {
  claim (result is not none) == is_range(word)
  claim if result is some(found) {
    every bar: Int { found.has(bar) == names(word, bar) }
  }

  (from, to) = word.cut('-')
  first = try Bar.of(try from.parse_digits(10))
  last = try Bar.of(try (to else from).parse_digits(10))
  if first <= last { Stretch { first, last } } else { none }
}

// The grid of bars and the forms that change a take or a cue all start from this text, so a bar
// that it lost would be saved as lost.
pub fn write(bars: Set<Int>) -> Text {
  claim is_list(result) and every bar: Int { lists(result, bar) == bars.has(bar) }

  grouped = stretches(bars)
  written = grouped.map(numbers)
  proof has_a_word_for_each(grouped, written)
  prove every stretch in grouped {
    ends_of(spelled(stretch, "-")) == some((Int(stretch.first), Int(stretch.last)))
  } by {
    is_one_word(stretch)
  }

  written.join(", ")
}

// Groups the bars that are next to each other, in order.
pub fn stretches(bars: Set<Int>) -> List<Stretch> {
  claim every bar: Int {
    bars.has(bar) == any stretch in result { stretch.has(bar) }
  }

  var found = List<Stretch>()
  in_order = bars.keys().sorted()
  for done, bar in in_order {
    invariant every other: Int {
      in_order[..done].has(other) == any stretch in found { stretch.has(other) }
    }

    if found.last() is some(previous) and previous.last + 1 == bar {
      found[found.size - 1] = Stretch { first: previous.first, last: bar }
    } else {
      found.push(Stretch { first: bar, last: bar })
    }
  }

  found
}

// As in "9–12", or "9" for one bar.
pub fn numbers(stretch: Stretch) -> Text {
  if stretch.first == stretch.last { "{stretch.first}" } else { "{stretch.first}–{stretch.last}" }
}

// As in "bars 9–12", or "bar 9".
pub fn named(stretch: Stretch) -> Text {
  "{if stretch.first == stretch.last { "bar" } else { "bars" }} {numbers(stretch)}"
}
