// Helpers that the tests share. In their text, [brackets] mark a locked word.
import ./draft { Draft }
import ./letters { clean }

// An original with n's to spare, for the tests of articles.
pub const orchard = "Nine plain apples and one useful orange"

pub fn draft_of(text: Str) -> Draft {
  chars = clean(text)
  var draft = Draft.new(chars.filter(char => char is not '[' | ']')), position = 0
  for char in chars {
    if char == '[' {
      draft.move_to(position)
      expect draft.toggle_lock()
    } else if char != ']' {
      position += 1
    }
  }

  draft.move_to(position)
  draft
}

pub fn marked(draft: Draft) -> Text {
  var text = ""
  for at, cell in draft.cells {
    if cell.lock is :starts { text.add("[") }
    text.push_char(cell.char)
    if cell.is_locked() and draft.cells.get(at + 1)?.lock != :continues { text.add("]") }
  }

  text
}

pub fn locked_words(draft: Draft) -> List<Text> {
  marked(draft).split_in(ascii_set(" .,")).filter(word => word.has('[')).map(word => "{word}")
}
