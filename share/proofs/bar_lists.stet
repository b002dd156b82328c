// Why a list that `write` gives has one word for each of its stretches. Each lemma follows the text
// through one of the steps in `words_of`.
part of bar_lists

spec fn spelled(stretch: Stretch, dash: [u8]) -> List<u8> {
  if stretch.first == stretch.last { return signed_decimal(stretch.first) }
  signed_decimal(stretch.first) + dash + signed_decimal(stretch.last)
}

spec fn all_spelled(stretches: [Stretch], dash: [u8], separator: [u8]) -> List<u8> {
  if stretches.size == 0 { return [] }
  if stretches.size == 1 { return spelled(stretches[0], dash) }
  spelled(stretches[0], dash) + (separator + all_spelled(stretches[1..], dash, separator))
}

proof fn has_a_word_for_each(stretches: [Stretch], written: [Text]) {
  require written.size == stretches.size
  require every i in 0..written.size { written[i] == spelled(stretches[i], "–") }
  claim words_of(written.join(", ")) == stretches.map(stretch => spelled(stretch, "-"))

  joins_to_all_spelled(stretches, written)
  dashes_become_hyphens(stretches)
  hyphenated = all_spelled(stretches, "-", ", ")
  is_written_tight(stretches)
  trimming_changes_nothing(hyphenated)
  commas_become_spaces(stretches)
  splits_into_words(stretches)
}

proof fn joins_to_all_spelled(stretches: [Stretch], written: [Text]) {
  require written.size == stretches.size
  require every i in 0..written.size { written[i] == spelled(stretches[i], "–") }
  claim written.join(", ") == all_spelled(stretches, "–", ", ")

  if stretches.size > 1 { joins_to_all_spelled(stretches[1..], written[1..]) }
}

proof fn replace_skips(skipped: [u8], rest: [u8], part: [u8], by: [u8]) {
  require part.size > 0 and not skipped.has(part[0])
  claim (skipped + rest).replace(part, by) == skipped + rest.replace(part, by)

  text = skipped + rest

  if rest.find_bytes(part) is some(at) {
    prove appears_at(text, part, skipped.size + at)
    prove every other in skipped.size..skipped.size + at { not appears_at(text, part, other) }
  }
}

proof fn replace_finds(part: [u8], rest: [u8], by: [u8]) {
  require part.size > 0
  claim (part + rest).replace(part, by) == by + rest.replace(part, by)
}

proof fn dash_becomes_hyphen(stretch: Stretch, rest: [u8]) {
  claim (spelled(stretch, "–") + rest).replace("–", "-")
    == spelled(stretch, "-") + rest.replace("–", "-")

  (first, last) = (signed_decimal(stretch.first), signed_decimal(stretch.last))
  replace_skips(last, rest, "–", "-")
  if stretch.first != stretch.last {
    replace_finds("–", last + rest, "-")
    replace_skips(first, "–" + (last + rest), "–", "-")
  }
}

proof fn dashes_become_hyphens(stretches: [Stretch]) {
  claim all_spelled(stretches, "–", ", ").replace("–", "-") == all_spelled(stretches, "-", ", ")

  if stretches.size == 1 { dash_becomes_hyphen(stretches[0], []) }
  if stretches.size > 1 {
    rest = all_spelled(stretches[1..], "–", ", ")
    dashes_become_hyphens(stretches[1..])
    replace_skips(", ", rest, "–", "-")
    dash_becomes_hyphen(stretches[0], ", " + rest)
  }
}

// No white space is at an end or next to a hyphen.
spec fn is_tight(text: [u8]) -> Bool {
  every i in 0..text.size {
    if text[i] <= ' ' {
      0 < i < text.size - 1 and text[i - 1] != '-' and text[i + 1] != '-'
    }
  }
}

proof fn is_one_word(stretch: Stretch) {
  spec word = spelled(stretch, "-")
  claim word.size > 0 and word[0] != '-' and every c in word { c == '-' or '0' <= c <= '9' }
  claim ends_of(word) == some((Int(stretch.first), Int(stretch.last)))
}

proof fn is_written_tight(stretches: [Stretch]) {
  spec text = all_spelled(stretches, "-", ", ")
  claim is_tight(text)
  claim if stretches.size > 0 { text.size > 0 and text[0] != '-' }

  if stretches.size > 1 { is_written_tight(stretches[1..]) }
}

proof fn trimming_changes_nothing(text: [u8]) {
  require is_tight(text)
  claim text.parts('-').map(part => part.trim()) == text.parts('-')
  decreases text.size

  end = text.find_or_end('-')
  if end < text.size { trimming_changes_nothing(text[end + 1..]) }
}

proof fn commas_become_spaces(stretches: [Stretch]) {
  claim all_spelled(stretches, "-", ", ").replace(",", " ") == all_spelled(stretches, "-", "  ")

  if stretches.size > 1 { commas_become_spaces(stretches[1..]) }
}

proof fn splits_into_words(stretches: [Stretch]) {
  claim all_spelled(stretches, "-", "  ").word_list()
    == stretches.map(stretch => spelled(stretch, "-"))

  if stretches.size > 0 { is_one_word(stretches[0]) }
  if stretches.size > 1 { splits_into_words(stretches[1..]) }
}
