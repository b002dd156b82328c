// What a list of bars such as "5, 9–12" means. These definitions are only for claims, and call none
// of the code that they judge.

// What's between the commas and spaces, once each dash is a hyphen with no spaces around it.
pub spec fn words_of(text: [u8]) -> List<List<u8>> {
  tight = text.replace("–", "-").parts('-').map(part => part.trim()).join("-")
  tight.replace(",", " ").word_list()
}

// The numbers before and after a word's hyphen. A lone number is both.
pub spec fn ends_of(word: [u8]) -> (Int, Int)? {
  (from, to) = word.cut('-')
  (try from.parse_digits(10), try (to else from).parse_digits(10))
}

pub spec fn is_range(word: [u8]) -> Bool {
  ends_of(word) is some((first, last)) and 1 <= first <= last <= 999
}

pub spec fn names(word: [u8], bar: Int) -> Bool {
  ends_of(word) is some((first, last)) and first <= bar <= last
}

pub spec fn is_list(text: [u8]) -> Bool {
  every word in words_of(text) { is_range(word) }
}

pub spec fn lists(text: [u8], bar: Int) -> Bool {
  any word in words_of(text) { names(word, bar) }
}
