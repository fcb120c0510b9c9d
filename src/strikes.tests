fn WordList.text(self) -> Text { @usable.words.map(word => word.text).join(" ") }

test "a strike takes out one entry, and leaves its anagrams and other accents" {
  var list = WordList.new(Lexicon.parse("rose sore rosé roses"))
  list.strike("rose")
  expect list.text() == "sore rosé roses"
}

test "words are restored from the latest back, each to its old place" {
  var list = WordList.new(Lexicon.parse("a b c"))
  for word in ["b", "a", "c"] { list.strike(word) }
  expect list.text() == ""
  for (word, text) in [("c", "c"), ("a", "a c"), ("b", "a b c")] {
    expect list.restore() == word
    expect list.text() == text
  }

  expect list.restore() is none
}
