// Which characters are letters, and which of them count as the same one.
import unicode

// A letter as it's counted: in lower case, and without its accents.
pub type Letter = Char

// Returns the letter that this character spends, or none if the character is free.
pub fn letter_of(char: Char) -> Letter? {
  claim if char is 'a'..='z' { result == char }
  claim if char is 'A'..='Z' { result is some(letter) and Int(letter) == Int(char) + 32 }
  claim if Int(char) < 128 and char is not 'a'..='z' | 'A'..='Z' { result is none }

  // This is drawn in the style of the character before it, so it could never fade by itself.
  claim if is_zero_width(char) { result is none }

  if Int(char) < 128 {
    return if char is 'a'..='z' | 'A'..='Z' { char.lower_ascii() } else { none }
  }

  if not unicode.is_letter(char) { return none }

  // Unicode's letters include an apostrophe, and some parts of Hangul that can't be seen apart.
  if is_apostrophe(char) or is_zero_width(char) or unicode.is_default_ignorable(char) {
    return none
  }

  unicode.fold_char(without_accents(char))
}

fn without_accents(char: Char) -> Char {
  parts = unicode.nfd("{char}").char_list()

  // A Hangul syllable comes apart into several letters, and has to stay whole.
  if parts.count(part => unicode.is_letter(part)) == 1 { parts[0] } else { char }
}

pub fn letters_in(text: [Char]) -> List<Letter> { text.filter_map(char => letter_of(char)) }

pub spec fn occurrences(text: [Char], letter: Letter) -> Int {
  text.count(char => letter_of(char) == letter)
}

pub fn is_apostrophe(char: Char) -> Bool { char is '\'' | '’' | 'ʼ' }

// Returns whether this is drawn on the character before it, as a separate accent is. A spacing mark
// isn't, since it has a column of its own.
pub fn is_zero_width(char: Char) -> Bool { Int(char) >= 128 and unicode.char_width(char) == 0 }

// A word is a run of these characters, so "don't" is one word and "well-read" is two.
pub fn is_word_part(char: Char) -> Bool {
  claim if Int(char) < 128 { result == (char is 'a'..='z' | 'A'..='Z' | '\'') }
  claim if letter_of(char) is not none { result }

  letter_of(char) is not none or is_apostrophe(char) or is_zero_width(char) or is_spacing_mark(char)
}

// This is written beside its letter, as many of the vowel signs of Indian scripts are.
pub fn is_spacing_mark(char: Char) -> Bool {
  Int(char) >= 128 and unicode.category(char) is :spacing_mark
}

// Returns typed, pasted or loaded text in the form that the editor keeps. Every line ends in LF,
// and there are no other control characters. Ligatures from typeset text are spelled out.
pub fn clean(text: Str) -> List<Char> {
  var chars = List<Char>()
  for char in unicode.nfc(text.replace("\r\n", "\n")).chars {
    match char {
      '\n' | '\r' | '\u{2028}' | '\u{2029}' => chars.push('\n')
      '\u{fb00}'..='\u{fb06}' => chars.append(unicode.nfkc("{char}").char_list())
      '\t' | '\u{b}' | '\u{c}' | '\u{85}' | '\u{a0}' => chars.push(' ')
      '\u{ad}' | '\u{200b}' | '\u{feff}' => {}  // These can't be seen.
      else => if not char.is_unsafe_to_print() { chars.push(char) }
    }
  }

  chars
}

pub fn text_of(chars: [Char]) -> Text {
  claim result.char_list() == chars

  var text = ""
  for char in chars { text.push_char(char) }
  text
}
