// Which letters of a word from the list become capitals, given the word that it replaces.
import unicode
import ./letters { is_apostrophe, letter_of, text_of }
import ./suggestion { is_anagram }

// Returns a word in the overall case of a model: all in capitals, with a first capital, or else as
// it's listed. A lone capital counts as an initial.
pub fn in_case_of(model: [Char], word: Str) -> List<Char> {
  claim is_anagram(word.char_list(), result)

  capitals = model.count(char => unicode.is_upper(char))
  if capitals > 1 and not model.any(char => unicode.is_lower(char)) {
    return word.char_list().map(char => capital_of(char))
  }

  if model.first() is some(first) and unicode.is_upper(first) {
    capitalized(word)
  } else {
    word.char_list()
  }
}

// These have a capital wherever they stand, so it says nothing about the word that replaces them.
pub fn is_always_capitalized(word: [Char]) -> Bool {
  plain = text_of(word.map(char => if is_apostrophe(char) { '\'' } else { char }))
  plain is "I" | "I'm" | "I'd" | "I'll" | "I've"
}

// Returns a word as it's listed, if she has typed its start in that case. Otherwise it follows her
// overall case, and also keeps each of her capitals in its place.
pub fn keeping_typed_capitals(typed: [Char], word: Str) -> List<Char> {
  listed = word.char_list()
  hers = typed.filter(char => letter_of(char) is not none)
  places = List.filled_by(listed.size, at => at).filter(at => letter_of(listed[at]) is not none)
  is_as_listed = hers.map(char => has_small_form(char))
    == places[..hers.size].map(at => has_small_form(listed[at]))
  if is_as_listed { return listed }

  var text = in_case_of(typed, word)
  for at, char in hers {
    if not has_small_form(char) { continue }

    // The list's letter has the right accents, but one such as ß has no capital to offer.
    capital = capital_of(text[places[at]])
    text[places[at]] = if has_small_form(capital) { capital } else { char }
  }

  text
}

// A capital that she typed needs keeping just if the list could have that letter in a small form.
// unicode.is_upper, which says whether a word looks capitalized, isn't the same test. It's false of
// ᾍ and ǅ, which have small forms, and true of 𝐁, which has none.
fn has_small_form(char: Char) -> Bool { unicode.lower_char(char) != char }

pub fn capitalized(word: Str) -> List<Char> {
  claim is_anagram(word.char_list(), result)

  var chars = word.char_list()
  if chars.find_where(char => not is_apostrophe(char)) is some(first) {
    chars[first] = capital_of(chars[first])
  }

  chars
}

// The capital of a dotless ı is I, which would spend an i.
fn capital_of(char: Char) -> Char {
  claim letter_of(result) == letter_of(char)

  capital = unicode.upper_char(char)
  if letter_of(capital) == letter_of(char) { capital } else { char }
}
