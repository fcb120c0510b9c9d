fn parsed(text: Str) -> List<Text> { Lexicon.parse(text).words.map(word => word.text) }

test "words keep their order and spelling" {
  expect parsed("\u{feff}zoo\r\nLondon  café\n\ndon't") == ["zoo", "London", "café", "don't"]
}

test "any kind of space or line break separates words" {
  gap = each("\u{a0}", "\u{3000}", "\u{2028}", "\r")
  expect parsed("dirty{gap}room{gap}") == ["dirty", "room"]
}

test "entries that aren't one word are left out" {
  expect parsed("42 well-read a.m. ' ok") == ["ok"]
}

test "a repeat is dropped, and lower case is preferred" {
  expect parsed("Rose thorn rose ROSE thorn") == ["rose", "thorn"]
}

test "a word fits only if there are enough copies of each letter" {
  left = Supply.of(clean("lose"), [])
  words = Lexicon.parse("sole Léo loose lost").words
  expect words.map(word => word.fits(left)) == [true, true, false, false]
}

test "every entry of the starter list is used" {
  expect Lexicon.starter().words.size == starter_words.words().count()
}
