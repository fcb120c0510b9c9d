import ./letters { text_of }
import ./plain { fewest_words }

fn search(pool: Str, words: Lexicon, effort: Int = 1_000_000) -> Findings {
  find_phrases(pool.char_list(), words, List.filled_by(words.words.size, at => at), 5, effort)
}

fn phrases_for(pool: Str, list: Str) -> List<Text> {
  words = Lexicon.parse(list)
  search(pool, words).phrases.map(phrase => phrase.map(at => words.words[at].text).join(" "))
}

test "phrases with fewer and earlier words come first" {
  expect phrases_for("dormitory", "my rod riot room dirty moor dormitory")
    == ["dormitory", "room dirty", "dirty moor", "my rod riot"]
}

test "a word can be used twice, and each phrase is found once" {
  expect phrases_for("nono", "no on") == ["no no", "no on", "on on"]
}

test "it tells having no phrase from running out of effort" {
  words = Lexicon.parse("a b c d")
  expect search("abcx", words) is Findings { phrases: [], is_cut_short: false, .. }
  expect search("abcd", words, effort: 1) is Findings { phrases: [], is_cut_short: true, .. }
}

test "it finds a phrase for the largest pool" {
  expect phrases_for("a".repeat(max_pool), "a") == [List.filled(max_pool, "a").join(" ")]
}

type Sample = Int where 0 <= it < 3

fn letters_from(samples: [Sample]) -> List<Char> { samples.map(sample => ['a', 'b', 'λ'][sample]) }

test "it agrees with a plain search" (first: Sample, more: List<Sample>, list: List<List<Sample>>) {
  pool = letters_from([first] + more.first_items(6))
  words = Lexicon.parse(list.map(word => text_of(letters_from(word.first_items(3)))).join(" "))
  found = search(text_of(pool), words).phrases
  expect found.first()?.size == fewest_words(pool, words.words.map(word => word.letters))
  expect Set.of(found).size == found.size
  for phrase in found {
    expect phrase.flat_map(at => words.words[at].letters).sorted() == pool.sorted()
  }
}
