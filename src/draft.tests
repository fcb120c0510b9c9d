import unicode
import ./fixtures { draft_of, locked_words, marked }
import ./letters { clean }

// Returns the draft after the edit, or none if it's refused.
fn edited(text: Str, start: Size, end: Size, inserted: Str) -> Text? {
  var draft = draft_of(text)
  if draft.replace(Span { start, end }, clean(inserted)) { marked(draft) } else { none }
}

test "text is inserted, replaced and deleted around a lock" {
  expect edited("a [cat] sat", 0, 1, "the") == "the [cat] sat"
  expect edited("a [cat] sat", 5, 5, ", yes,") == "a [cat], yes, sat"
  expect edited("a [cat] sat", 5, 9, "") == "a [cat]"
  expect edited("[cat]", 0, 0, "my ") == "my [cat]"
}

test "a locked word can't be changed or split" {
  expect edited("a [cat] sat", 3, 4, "o") is none
  expect edited("a [cat] sat", 0, 9, "") is none
  expect edited("a [cat] sat", 3, 3, each(" ", "r")) is none
}

test "nothing can be joined to a locked word" {
  expect edited("a [cat] sat", 5, 5, each("s", "'s", "\u{301}")) is none
  expect edited("a [cat] sat", 2, 2, "s") is none
  expect edited("a [cat] sat", 1, 2, "") is none
  expect edited("[a] [cat]", 1, 2, "") is none
}

test "a lock goes on and off the whole word at the cursor" {
  var draft = draft_of("I don't know")
  draft.move_to(each(2..=7))
  expect draft.toggle_lock() and marked(draft) == "I [don't] know"
  expect draft.toggle_lock() and marked(draft) == "I don't know"
}

test "no letter or mark of any script ends a word, so a lock covers both sides of it" {
  for code in 0..0x20000 {
    char = Char.of(u32(code)) else continue
    if unicode.category(char).label[0] is not 'L' | 'M' { continue }
    if char is '\u{115f}' | '\u{3164}' | '\u{ffa0}' { continue }  // These fillers look like spaces.
    var draft = Draft.new(['a', char, 'b'])
    expect draft.toggle_lock() and marked(draft) == "[a{char}b]"
  }
}

test "there's nothing to lock away from a word" {
  var draft = draft_of(each("", "so, "))
  expect not draft.toggle_lock()
}

type Position = Int where 0 <= it <= 16
type Piece = Int where 0 <= it < 6

test "no edits change the locked words" (edits: List<(Position, Position, Piece)>) {
  var draft = draft_of("[a] cat [won't] [sit], ok")
  for (a, b, piece) in edits {
    if max(a, b) > draft.cells.size { continue }
    span = Span { start: min(a, b), end: max(a, b) }
    _ = draft.replace(span, clean(["", " ", "x", "'", "x y", ", "][piece]))
    expect locked_words(draft) == ["[a]", "[won't]", "[sit]"]
  }
}
