// How a word from the list is written into her passage, with the spaces and capitals that suit it.
import unicode
import ./capitals { capitalized, in_case_of, is_always_capitalized, keeping_typed_capitals }
import ./draft { Draft, Span }
import ./letters { is_apostrophe, letter_of }
import ./suggestion { is_anagram }

// Returns a word's span without the single quotes around it, which a suggestion leaves in place.
pub fn without_quotes(current: Draft, word: Span) -> Span {
  claim word.start <= result.start and result.end <= word.end
  claim every at in word.start..result.start { letter_of(current.cells[at].char) is none }

  var start = word.start, end = word.end
  while start < end and letter_of(current.cells[start].char) is none { start += 1 }
  while start < end and is_apostrophe(current.cells[end - 1].char) { end -= 1 }
  Span { start, end }
}

pub fn follows_apostrophe(current: Draft, position: Size) -> Bool {
  position > 0 and is_apostrophe(current.cells[position - 1].char)
}

// Returns words from the list as they'd go in where she has typed nothing of them. They have a
// space first if they need one, and a capital if they begin a sentence.
pub fn as_new_words(current: Draft, position: Size, words: Str) -> List<Char> {
  earlier = current.chars_in(Span { start: 0, end: position })
  text = in_sentence_case(current, position, words)
  spaced = if needs_space_after(earlier) { [' '] + text } else { text }
  sharing_apostrophe(current, position, spaced)
}

// Returns a word from the list as it would replace what she has typed of it, which may be nothing.
pub fn as_completion(current: Draft, typed: Span, word: Str) -> List<Char> {
  if typed.start == typed.end { return as_new_words(current, typed.start, word) }
  sharing_apostrophe(current, typed.start, keeping_typed_capitals(current.chars_in(typed), word))
}

// Returns a word from the list as it would be swapped for the whole word in a span.
pub fn as_swap(current: Draft, span: Span, word: Str) -> List<Char> {
  // Its case never changes which letters it spends.
  claim is_anagram(word.char_list(), result)

  old_word = current.chars_in(span)
  text = if is_always_capitalized(old_word) {
    in_sentence_case(current, span.start, word)
  } else {
    in_case_of(old_word, word)
  }

  sharing_apostrophe(current, span.start, text)
}

// An apostrophe that's there already serves for the one in a word such as 'twas.
fn sharing_apostrophe(current: Draft, position: Size, take text: List<Char>) -> List<Char> {
  claim is_anagram(old text, result)

  is_shared = follows_apostrophe(current, position) and is_apostrophe(text[0])
  if is_shared { copy text[1..] } else { text }
}

// Returns words as they're listed, with a capital if they begin a sentence.
fn in_sentence_case(current: Draft, position: Size, words: Str) -> List<Char> {
  claim is_anagram(words.char_list(), result)

  if begins_sentence(current, position) { capitalized(words) } else { words.char_list() }
}

pub fn begins_sentence(current: Draft, position: Size) -> Bool {
  earlier = current.chars_in(Span { start: 0, end: position })
  last_shown = earlier.last_where(char => char is not ' ' | '\n' and not is_quote(char))
  last_shown is none | some('.' | '!' | '?')
}

fn is_quote(char: Char) -> Bool { char is '"' | '“' | '”' | '‘' or is_apostrophe(char) }

fn needs_space_after(text: [Char]) -> Bool {
  if text.last() is some('-' | '—' | '/') { return false }

  // A single or a straight quote opens a quotation if it follows a space or something else that
  // opens, so what comes before a run of them decides.
  at = text.find_last_where(char => char != '"' and not is_apostrophe(char)) else return false
  match opening_after(text[at]) {
    :always => false
    :with_double_quote => not text[at..].has('"')
    :not_at_all => true
  }
}

// When a character leaves the way open for a word, so that no space is needed.
type Opening = always | with_double_quote | not_at_all

// English puts a word straight after its own spaces, brackets and opening quotes. After a rarer one
// such as «, a word still gets a space, but a straight double quote there does open a quotation.
fn opening_after(char: Char) -> Opening {
  match unicode.category(char) {
    _ if char is ' ' | '\n' | '(' | '[' | '“' | '‘' => :always
    :space_separator | :open_punctuation | :initial_punctuation => :with_double_quote
    else => :not_at_all
  }
}
