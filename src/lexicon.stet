// The word list that suggestions come from.
import unicode
import ./balance { Balance }
import ./letters { Letter, clean, is_apostrophe, is_word_part, letter_of, letters_in, text_of }
import ./supply { Supply }

// Common English words, with the small joining words first.
const starter_words: Str = embed "words.txt"

pub data Word { text: Text, letters: List<Letter>, mask: Mask, balance: Balance }

// Earlier words win ties, so a list does best with its commonest words first.
pub type Lexicon { pub readonly words: List<Word> }

pub fn Lexicon.starter() -> Lexicon { Lexicon.parse(starter_words) }

// Reads words that are separated by spaces or lines, and leaves out any entry that isn't one word.
// Of two that differ only in case, it keeps the one in lower case.
pub fn Lexicon.parse(text: Str) -> Lexicon {
  var words = List<Word>(), positions = Map<Text, Size>()
  for entry in unicode.words(text) {
    word = Word.parse(entry) else continue
    lower = unicode.lower(word.text)
    if positions.get(lower) is some(position) {
      if word.text == lower { words[position] = word }
    } else {
      positions[lower] = words.size
      words.push(word)
    }
  }

  Lexicon { words }
}

pub spec fn is_listed(text: Str, words: Lexicon) -> Bool {
  any word in words.words { word.text == text }
}

pub fn Lexicon.without(self, struck: [Text]) -> Lexicon {
  Lexicon { words: @words.filter(word => not struck.has(word.text)) }
}

fn Word.parse(entry: Str) -> Word? {
  chars = clean(entry)
  spent = letters_in(chars)
  if spent.is_empty() or not chars.all(char => is_word_part(char)) { return none }
  Word { text: text_of(chars), mask: mask_of(spent), balance: Balance.of(spent), letters: spent }
}

pub fn Word.fits(self, left: Supply) -> Bool {
  @letters.all(letter => @letters.count(other => other == letter) <= left.remaining(letter))
}

// Returns the letters and apostrophes of a word, which is what a typed prefix has to match.
pub fn spelling(text: [Char]) -> List<Char> {
  text.filter_map(char => if is_apostrophe(char) { '\'' } else { letter_of(char) })
}

pub fn Word.spelling(self) -> List<Char> { spelling(@text.char_list()) }

// A bit for each letter that's present, which rules most words out quickly. Letters outside a to z
// share bits with those, so a word whose mask is covered still has to be counted.
pub type Mask = u32

pub fn mask_of(present: [Letter]) -> Mask {
  var mask: Mask = 0
  for letter in present { mask |= u32(1) << (Int(letter) % 32) }
  mask
}

pub fn covers(whole: Mask, part: Mask) -> Bool { (part & ~whole) == 0 }
