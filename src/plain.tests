// Slow, obvious versions of the searches' parts, and small worlds to compare them in. Letters are
// kept in plain lists here, with no masks or tables of counts.
import ./letters { text_of }
import ./lexicon { Lexicon }

// Returns the pool less one copy of each of these letters, or none if it doesn't have them all.
pub fn without(pool: [Char], word: [Char]) -> List<Char>? {
  var rest = copy pool
  for char in word { _ = rest.remove(try rest.find(char)) }
  rest
}

// Returns the letters of `pool` that `other` has no copy to cancel.
pub fn surplus(pool: [Char], other: [Char]) -> List<Char> {
  var rest = copy pool
  for char in other {
    if rest.find(char) is some(at) { _ = rest.remove(at) }
  }

  rest
}

// Returns the fewest words that use up the pool, by trying every word at every step.
pub fn fewest_words(pool: [Char], words: [List<Char>]) -> Int? {
  if pool.is_empty() { return 0 }
  words.filter_map(word => 1 + try fewest_words(try without(pool, word), words)).min()
}

// A vowel, a plain and an awkward consonant, and a letter that shares its bit of a mask with a.
const alphabet = ['a', 't', 'z', 'ρ']

pub type SmallLetter = Int where 0 <= it < 4
pub type SmallWord = List<SmallLetter> where 1 <= it.size <= 3
pub type SmallWords = List<SmallWord> where it.size <= 6
pub type Remainder = List<SmallLetter> where 1 <= it.size <= 7

pub fn spelled(word: [SmallLetter]) -> List<Char> { word.map(letter => alphabet[letter]) }

pub fn lexicon_of(list: [SmallWord]) -> Lexicon {
  Lexicon.parse(list.map(word => text_of(spelled(word))).join(" "))
}

// Returns whether the word between these two texts is joined. Their only letters are a, t and z,
// and their only digit is 3.
pub fn is_joined_between(before: Str, after: Str) -> Bool {
  ["3", "3.", "3-", "a.", "a-", "t.", "t-", "z.", "z-"].any(joint => {
    before.ends_with(joint) or after.starts_with(text_of(joint.char_list().reversed()))
  })
}
