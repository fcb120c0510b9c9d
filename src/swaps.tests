import ./fixtures { draft_of, marked }
import ./letters { clean }

fn offers(original: Str, written: Str, words: Str) -> List<Suggestion> {
  swaps(clean(original), draft_of(written), Lexicon.parse(words)).offers
}

fn outcomes(original: Str, written: Str, words: Str) -> List<Text> {
  offers(original, written, words).map(offer => marked(offer.outcome))
}

test "a swap frees the letters for a closing phrase" {
  [offer] = offers("Dormitory", "Riot,", "dirty room") else panic("there should be one")
  expect offer.label == "Riot → Room, then dirty" and offer.effect == :finishes
  expect marked(offer.outcome) == "Room, dirty"
}

test "a swap that finishes by itself comes before one that needs a phrase" {
  expect outcomes("cats dog", "cat dog", "cats do gs") == ["cats dog", "cat do gs"]
}

test "a locked word is never swapped, though another copy of it may be" {
  expect outcomes("cats", "[cat]", "cats").is_empty()
  expect outcomes("cat cats", "cat [cat]", "cats") == ["cats [cat]"]
}

test "a swap can mend an overdraft, or reduce it" {
  expect outcomes("Dormitory", "dizzy room", "dirty") == ["dirty room"]
  [offer] = offers("Dormitory", "dizzy zoom", "dirty") else panic("there should be one")
  expect marked(offer.outcome) == "dirty zoom" and offer.effect == :eases
}

test "if nothing finishes, a swap that eases the remainder is offered, and no other" {
  // "a" leaves 3 vowels in 11 letters, which is nearer to English than 3 in 4.
  expect outcomes("strength area", "area", "strength a") == ["a"]
  expect outcomes("zoo and the rest", "zoo", "the").is_empty()
}

test "a word that only eases the remainder is offered once" {
  expect outcomes("zoo and the rest", "and the", "zoo").size == 1
}

test "a word isn't swapped for its own letters" {
  expect outcomes("cat dog", "cat", "act dog").all(text => not text.starts_with("act"))
}

test "quotes and capitals stay as they were" {
  expect outcomes("cats", "'CAT'", "cats") == ["'CATS'"]
}
