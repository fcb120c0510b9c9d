import ./fixtures { draft_of, marked }
import ./letters { clean, letters_in }
import ./plain { Remainder, SmallWords, fewest_words, lexicon_of, spelled }

fn outcomes(original: Str, written: Str, words: Str) -> List<Text> {
  found = endings(clean(original), draft_of(written), Lexicon.parse(words))
  found.offers.map(offer => marked(offer.outcome))
}

test "an ending uses up the remainder, and is kept apart from a locked last word" {
  expect outcomes("Dormitory", "[dirty]", "room rom or moo") == ["[dirty] room"]
}

test "an ending goes at the end, wherever the cursor is" {
  var current = draft_of("Dirty!")
  current.move_to(2)
  found = endings(clean("Dormitory"), current, Lexicon.parse("room"))
  expect found.offers.map(offer => marked(offer.outcome)) == ["Dirty! Room"]
}

test "an ending follows an opening single quote with no space" {
  expect outcomes("Dormitory", "dirty '", "room") == ["dirty 'room"]
}

test "there's no ending for an overdrawn or a finished draft" {
  expect outcomes("Dormitory", each("dirty z", "dirty room"), "room").is_empty()
}

test "a letter outside a to z has to be used too" {
  expect outcomes("søn", "", "ns son nøs") == ["Nøs"]
}

test "the search begins at 24 letters" {
  expect outcomes("a".repeat(25), "", "a").is_empty()
  expect outcomes("a".repeat(25), "a", "a").size == 1
}

test "endings with a new long word come before variations" {
  expect outcomes("on stare", "", "no on stare tears")
    == ["No stare", "No tears", "On stare", "On tears"]
}

test "a variation still comes before an ending with more words" {
  expect outcomes("aaaa", "", "a aa") == ["Aa aa", "A a aa", "A a a a"]
}

test "the starter list closes an ordinary remainder of the largest size" {
  found = endings(clean("in possession of a great house"), draft_of("a"), Lexicon.starter())
  expect found.offers.size == per_kind
}

// This is what "None in your word list" says.
test "the shortest ending is found, unless the search says that it gave up" (
  remainder: Remainder,
  list: SmallWords,
  effort: u8?,
) {
  left = spelled(remainder)
  found = endings(clean("so") + left, draft_of("[so]"), lexicon_of(list), effort else max_effort)
  if effort is none { expect not found.is_cut_short }

  sizes = found.offers.map(offer => offer.label.words().count())
  if not found.is_cut_short {
    expect sizes.first() == fewest_words(left, list.map(word => spelled(word)))
  }

  expect sizes.is_sorted()
  for offer in found.offers {
    expect letters_in(offer.outcome.chars()).sorted() == (clean("so") + left).sorted()
  }
}
