import ./fixtures { draft_of, marked }
import ./letters { clean }

fn outcomes(original: Str, written: Str, words: Str) -> List<Text> {
  found = endings(clean(original), draft_of(written), Lexicon.parse(words))
  found.offers.map(offer => marked(offer.outcome))
}

test "an ending uses up the remainder, and is kept apart from a locked last word" {
  expect outcomes("Dormitory", "[dirty]", "room rom or moo") == ["[dirty] room"]
}

test "an ending goes at the end, wherever the cursor is" {
  var current = draft_of("Dirty!")
  current.move_to(2)
  found = endings(clean("Dormitory"), current, Lexicon.parse("room"))
  expect found.offers.map(offer => marked(offer.outcome)) == ["Dirty! Room"]
}

test "there's no ending for an overdrawn or a finished draft" {
  expect outcomes("Dormitory", each("dirty z", "dirty room"), "room").is_empty()
}

test "a letter outside a to z has to be used too" {
  expect outcomes("søn", "", "ns son nøs") == ["Nøs"]
}

test "the search begins at 24 letters" {
  expect outcomes("a".repeat(25), "", "a").is_empty()
  expect outcomes("a".repeat(25), "a", "a").size == 1
}

test "endings with a new long word come before variations" {
  expect outcomes("on stare", "", "no on stare tears")
    == ["No stare", "No tears", "On stare", "On tears"]
}

test "the starter list closes an ordinary remainder of the largest size" {
  found = endings(clean("in possession of a great house"), draft_of("a"), Lexicon.starter())
  expect found.offers.size == per_kind
}
