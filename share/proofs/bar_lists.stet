// Why a list that `write` gives has one word for each of its stretches. Each lemma follows the text
// through one of the steps in `words_of`.
part of bar_lists

spec fn spelled(stretch: Stretch, dash: [u8]) -> List<u8> {
  if stretch.first == stretch.last { return signed_decimal(stretch.first) }
  signed_decimal(stretch.first) + dash + signed_decimal(stretch.last)
}

spec fn all_spelled(stretches: [Stretch], dash: [u8], separator: [u8]) -> List<u8> {
  if stretches.size == 0 { return [] }
  if stretches.size == 1 { return spelled(stretches[0], dash) }
  spelled(stretches[0], dash) + (separator + all_spelled(stretches[1..], dash, separator))
}

proof fn has_a_word_for_each(stretches: [Stretch], written: [Text]) {
  require written.size == stretches.size
  require every i in 0..written.size { written[i] == spelled(stretches[i], "–") }
  claim words_of(written.join(", ")) == stretches.map(stretch => spelled(stretch, "-"))

  joins_to_all_spelled(stretches, written)
  dashes_become_hyphens(stretches)
  hyphenated = all_spelled(stretches, "-", ", ")
  is_written_tight(stretches)
  trimming_changes_nothing(hyphenated)
  parts_rejoin(hyphenated, hyphenated.parts('-'), "-")
  commas_become_spaces(stretches)
  splits_into_words(stretches)
}

proof fn joins_to_all_spelled(stretches: [Stretch], written: [Text]) {
  require written.size == stretches.size
  require every i in 0..written.size { written[i] == spelled(stretches[i], "–") }
  claim written.join(", ") == all_spelled(stretches, "–", ", ")

  if stretches.size > 1 {
    joins_from_the_front(written, ", ")
    joins_to_all_spelled(stretches[1..], written[1..])
  }
}

proof fn joins_from_the_front(parts: [Text], separator: Str) {
  require parts.size > 1
  claim parts.join(separator) == parts[0] + separator + parts[1..].join(separator)

  if parts.size > 2 {
    joins_from_the_front(parts[..parts.size - 1], separator)
    prove parts[..parts.size - 1][1..] == parts[1..][..parts.size - 2]
  }
}

proof fn is_digits(bar: Bar) {
  claim signed_decimal(bar).size > 0 and every c in signed_decimal(bar) { '0' <= c <= '9' }
  claim signed_decimal(bar).parse_digits(10) == some(Int(bar))

  number_reads_back(bar, 0)
}

proof fn replace_skips(skipped: [u8], rest: [u8], part: [u8], by: [u8]) {
  require part.size > 0 and not skipped.has(part[0])
  claim (skipped + rest).replace(part, by) == skipped + rest.replace(part, by)

  text = skipped + rest
  prove every at in 0..skipped.size { not appears_at(text, part, at) } by {
    prove text[at] != part[0]
  }

  prove every at in 0..=rest.size {
    appears_at(text, part, skipped.size + at) == appears_at(rest, part, at)
  }

  if rest.find_bytes(part) is some(at) {
    prove appears_at(text, part, skipped.size + at)
    prove every other in skipped.size..skipped.size + at { not appears_at(text, part, other) } by {
      prove not appears_at(rest, part, other - skipped.size)
    }

    prove text.find_bytes(part) == some(skipped.size + at)
    prove text[..skipped.size + at] == skipped + rest[..at]
    prove text[skipped.size + at + part.size..] == rest[at + part.size..]
  } else {
    prove every other in skipped.size..=text.size { not appears_at(text, part, other) } by {
      prove not appears_at(rest, part, other - skipped.size)
    }

    prove text.find_bytes(part) is none
  }
}

proof fn replace_finds(part: [u8], rest: [u8], by: [u8]) {
  require part.size > 0
  claim (part + rest).replace(part, by) == by + rest.replace(part, by)
}

proof fn dash_becomes_hyphen(stretch: Stretch, rest: [u8]) {
  claim (spelled(stretch, "–") + rest).replace("–", "-")
    == spelled(stretch, "-") + rest.replace("–", "-")

  (first, last) = (signed_decimal(stretch.first), signed_decimal(stretch.last))
  is_digits(stretch.first)
  is_digits(stretch.last)
  replace_skips(last, rest, "–", "-")
  if stretch.first != stretch.last {
    replace_finds("–", last + rest, "-")
    replace_skips(first, "–" + (last + rest), "–", "-")
    prove spelled(stretch, "–") + rest == first + ("–" + (last + rest))
  }
}

proof fn dashes_become_hyphens(stretches: [Stretch]) {
  claim all_spelled(stretches, "–", ", ").replace("–", "-") == all_spelled(stretches, "-", ", ")

  if stretches.size == 1 { dash_becomes_hyphen(stretches[0], []) }
  if stretches.size > 1 {
    rest = all_spelled(stretches[1..], "–", ", ")
    dashes_become_hyphens(stretches[1..])
    replace_skips(", ", rest, "–", "-")
    dash_becomes_hyphen(stretches[0], ", " + rest)
  }
}

// The only white space is a plain space, and none is at an end or next to a hyphen.
spec fn is_tight(text: [u8]) -> Bool {
  every i in 0..text.size {
    if text[i] <= ' ' {
      0 < i < text.size - 1 and text[i - 1] != '-' and text[i + 1] != '-'
    }
  }
}

proof fn is_one_word(stretch: Stretch) {
  spec word = spelled(stretch, "-")
  claim word.size > 0 and word[0] != '-' and every c in word { c == '-' or '0' <= c <= '9' }
  claim ends_of(word) == some((Int(stretch.first), Int(stretch.last)))

  is_digits(stretch.first)
  is_digits(stretch.last)
  cut_join(signed_decimal(stretch.first), '-', signed_decimal(stretch.last))
}

proof fn is_written_tight(stretches: [Stretch]) {
  spec text = all_spelled(stretches, "-", ", ")
  claim is_tight(text)
  claim if stretches.size > 0 { text.size > 0 and text[0] != '-' }

  if stretches.size > 0 { is_one_word(stretches[0]) }
  if stretches.size > 1 { is_written_tight(stretches[1..]) }
}

proof fn trimming_changes_nothing(text: [u8]) {
  require is_tight(text)
  claim text.parts('-').map(part => part.trim()) == text.parts('-')
  decreases text.size

  end = text.find_or_end('-')
  prove text[..end].trim() == text[..end]
  if end < text.size { trimming_changes_nothing(text[end + 1..]) }
}

proof fn commas_become_spaces(stretches: [Stretch]) {
  claim all_spelled(stretches, "-", ", ").replace(",", " ") == all_spelled(stretches, "-", "  ")

  if stretches.size > 0 { is_one_word(stretches[0]) }
  if stretches.size == 1 { replace_skips(spelled(stretches[0], "-"), [], ",", " ") }
  if stretches.size > 1 {
    rest = all_spelled(stretches[1..], "-", ", ")
    commas_become_spaces(stretches[1..])
    replace_skips(" ", rest, ",", " ")
    replace_finds(",", " " + rest, " ")
    prove ", " + rest == "," + (" " + rest)
    replace_skips(spelled(stretches[0], "-"), ", " + rest, ",", " ")
  }
}

proof fn words_skip_a_space(rest: [u8]) {
  claim (" " + rest).word_list() == rest.word_list()

  text = " " + rest
  start = rest.word_start(0)
  prove text.word_start(0) == start + 1
  if start < rest.size {
    end = rest.word_end(start + 1)
    prove text.word_end(start + 2) == end + 1
    prove text[start + 1..end + 1] == rest[start..end] and text[end + 1..] == rest[end..]
  }
}

proof fn words_begin_with(word: [u8], rest: [u8]) {
  require word.size > 0 and every c in word { c > ' ' }
  require rest.size == 0 or rest[0] == ' '
  claim (word + rest).word_list() == [word] + rest.word_list()

  text = word + rest
  prove text.word_start(0) == 0 and text.word_end(1) == word.size
  prove text[..word.size] == word and text[word.size..] == rest
}

proof fn splits_into_words(stretches: [Stretch]) {
  claim all_spelled(stretches, "-", "  ").word_list()
    == stretches.map(stretch => spelled(stretch, "-"))

  if stretches.size > 0 { is_one_word(stretches[0]) }
  if stretches.size == 1 { words_begin_with(spelled(stretches[0], "-"), []) }
  if stretches.size > 1 {
    rest = all_spelled(stretches[1..], "-", "  ")
    splits_into_words(stretches[1..])
    words_skip_a_space(rest)
    words_skip_a_space(" " + rest)
    prove "  " + rest == " " + (" " + rest)
    words_begin_with(spelled(stretches[0], "-"), "  " + rest)
  }
}
