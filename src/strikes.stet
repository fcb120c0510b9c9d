// Her word list, and the words that she has struck out of it.
import ./lexicon { Lexicon }

// `usable` is all that the searches are given. The latest of `struck` is last.
pub type WordList {
  whole: Frozen<Lexicon>,
  pub readonly struck: List<Text> = [],
  pub readonly usable: Frozen<Lexicon>,
}
  claim every word in @usable.words { not @struck.has(word.text) }
  // Every other word stays, in its place.
  claim @usable.words == @whole.words.filter(word => not @struck.has(word.text))
  claim every method { @whole == old @whole }

pub fn WordList.new(take words: Lexicon) -> WordList {
  whole = Frozen.of(words)
  WordList { whole, usable: whole }
}

pub fn WordList.strike(edit self, word: Str) {
  claim @struck == old @struck + [word]

  @struck.push(word)
  @usable = Frozen.of(@whole.without(@struck))
}

// Returns the word that's back in its old place, or none if no word is struck.
pub fn WordList.restore(edit self) -> Text? {
  claim if result is some(latest) {
    old @struck == @struck + [latest]
  } else {
    (old @struck).is_empty() and self == old self
  }

  word = try @struck.pop()
  @usable = if @struck.is_empty() { @whole } else { Frozen.of(@whole.without(@struck)) }
  word
}
