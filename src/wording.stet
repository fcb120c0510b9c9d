// How a word from the list is written into her passage, with the spaces and capitals that suit it.
import unicode
import ./draft { Draft, Span }
import ./letters { is_apostrophe, letter_of, text_of }
import ./suggestion { is_anagram }

// Returns a word's span without the single quotes around it, which a suggestion leaves in place.
pub fn without_quotes(current: Draft, word: Span) -> Span {
  claim word.start <= result.start and result.end <= word.end
  claim every at in word.start..result.start { letter_of(current.cells[at].char) is none }

  var start = word.start, end = word.end
  while start < end and letter_of(current.cells[start].char) is none { start += 1 }
  while start < end and is_apostrophe(current.cells[end - 1].char) { end -= 1 }
  Span { start, end }
}

pub fn follows_apostrophe(current: Draft, span: Span) -> Bool {
  span.start > 0 and is_apostrophe(current.cells[span.start - 1].char)
}

// Returns words from the list as they'd be written in place of a span. That's either empty, or has
// what she has typed of the word.
pub fn written_in(current: Draft, span: Span, words: Str) -> List<Char> {
  text = if span.start == span.end {
    written_at(current, span.start, words)
  } else {
    completed(current.chars_in(span), words)
  }

  sharing_apostrophe(current, span, text)
}

// Returns a word from the list as it would be swapped for the whole word in a span.
pub fn swapped_in(current: Draft, span: Span, word: Str) -> List<Char> {
  // Its case never changes which letters it spends.
  claim is_anagram(word.char_list(), result)

  old_word = current.chars_in(span)
  text = if is_always_capitalized(old_word) {
    cased_at(current, span.start, word)
  } else {
    cased_like(old_word, word)
  }

  sharing_apostrophe(current, span, text)
}

// These have a capital wherever they stand, so it says nothing about the word that replaces them.
fn is_always_capitalized(word: [Char]) -> Bool {
  plain = text_of(word.map(char => if is_apostrophe(char) { '\'' } else { char }))
  plain is "I" | "I'm" | "I'd" | "I'll" | "I've"
}

// An apostrophe that's there already serves for the one in a word such as 'twas.
fn sharing_apostrophe(current: Draft, span: Span, take text: List<Char>) -> List<Char> {
  claim is_anagram(old text, result)

  if follows_apostrophe(current, span) and is_apostrophe(text[0]) { copy text[1..] } else { text }
}

// New words have a space first if they need one.
fn written_at(current: Draft, position: Size, words: Str) -> List<Char> {
  earlier = current.chars_in(Span { start: 0, end: position })
  text = cased_at(current, position, words)
  if needs_space_after(earlier) { [' '] + text } else { text }
}

// Returns words as they're listed, with a capital if they begin a sentence.
fn cased_at(current: Draft, position: Size, words: Str) -> List<Char> {
  claim is_anagram(words.char_list(), result)

  if begins_sentence(current, position) { capitalized(words) } else { words.char_list() }
}

pub fn begins_sentence(current: Draft, position: Size) -> Bool {
  earlier = current.chars_in(Span { start: 0, end: position })
  last_shown = earlier.last_where(char => char is not ' ' | '\n' and not is_quote(char))
  last_shown is none | some('.' | '!' | '?')
}

fn is_quote(char: Char) -> Bool { char is '"' | '“' | '”' | '‘' or is_apostrophe(char) }

fn needs_space_after(text: [Char]) -> Bool {
  if text.last() is some('-' | '—' | '/') { return false }

  // A single or a straight quote opens a quotation if it follows a space or something else that
  // opens, so what comes before a run of them decides.
  at = text.find_last_where(char => char != '"' and not is_apostrophe(char)) else return false
  if text[at] is ' ' | '\n' | '(' | '[' | '“' | '‘' { return false }

  // A straight double quote also opens after the rarer kinds of space, bracket and quote.
  opens = unicode.category(text[at]) is :space_separator | :open_punctuation | :initial_punctuation
  not (opens and text[at..].has('"'))
}

// Returns a word as it's listed, if she has typed its start in that case. Otherwise it follows her
// case, and keeps each of her capitals.
fn completed(typed: [Char], word: Str) -> List<Char> {
  listed = word.char_list()
  hers = typed.filter(char => letter_of(char) is not none)
  places = List.filled_by(listed.size, at => at).filter(at => letter_of(listed[at]) is not none)
  if hers.map(char => is_capital(char)) == places[..hers.size].map(at => is_capital(listed[at])) {
    return listed
  }

  var text = cased_like(typed, word)
  for at, char in hers {
    if not is_capital(char) { continue }

    // The list's letter has the right accents, but one such as ß has no capital to offer.
    capital = capital_of(text[places[at]])
    text[places[at]] = if is_capital(capital) { capital } else { char }
  }

  text
}

fn is_capital(char: Char) -> Bool { unicode.lower_char(char) != char }

// Returns a word in the case of the one that it replaces. A lone capital counts as an initial.
fn cased_like(model: [Char], word: Str) -> List<Char> {
  claim is_anagram(word.char_list(), result)

  capitals = model.count(char => unicode.is_upper(char))
  if capitals > 1 and not model.any(char => unicode.is_lower(char)) {
    return word.char_list().map(char => capital_of(char))
  }

  if model.first() is some(first) and unicode.is_upper(first) {
    capitalized(word)
  } else {
    word.char_list()
  }
}

fn capitalized(word: Str) -> List<Char> {
  claim is_anagram(word.char_list(), result)

  var chars = word.char_list()
  if chars.find_where(char => not is_apostrophe(char)) is some(first) {
    chars[first] = capital_of(chars[first])
  }

  chars
}

// The capital of a dotless ı is I, which would spend an i.
fn capital_of(char: Char) -> Char {
  claim letter_of(result) == letter_of(char)

  capital = unicode.upper_char(char)
  if letter_of(capital) == letter_of(char) { capital } else { char }
}
