// Plays the program by its keys. A Session runs the view with no terminal.
import extra/term_ui as ui
import extra/tui { Frame }
import ../app { App }
import ../fixtures { marked }
import ../layout { Layout }
import ../letters { clean, letters_in }
import ../lexicon { Lexicon }
import ../suggestion { Kind }
import ../view { Screen, show }
import ./keyboard {
  backspace, ctrl_left, edit_original, enter, erase_word, escape, lock, page_down, pick, restore,
  shift_tab, strike, tab, undo,
}
import ./reading { cursor_row, previewed }

pub const word_list = "dirty dirt dry room rim moor my or to I riot trod"

pub const short_list = "my room dirty dry rod moor riot dormitory"

pub type Player { pub screen: Screen, pub session: ui.Session }

pub fn Player.new(original: Str, size: (Int, Int) = (80, 24), list: Str = word_list) -> Player {
  words = Lexicon.parse(list)
  Player { screen: Screen { app: App.new(clean(original), words) }, session: ui.Session.new(size) }
}

pub fn Player.press(edit self, typed: Str) -> Frame {
  @session.send_keys(typed)
  @session.render((edit provider) => with ui.View = edit provider { show(edit @screen) })
}

pub fn Player.pause(edit self) -> Frame {
  @session.advance(1s)
  @press("")
}

pub fn Player.written(self) -> Text { marked(@screen.app.rewrite.draft) }

pub fn Player.offered(self, kind: Kind) -> List<Text> {
  @screen.app.suggestions.filter(offer => offer.kind == kind).map(offer => offer.label)
}

// The cursor is on the screen, on a row that has the part of her passage that it's in. While a swap
// is previewed, its word counts as where she's writing, and the cursor may be out of view.
pub fn Player.expect_writing_in(self, frame: Frame) {
  state = @screen.app
  passage = if state.stage is :pasting { state.original.draft } else { state.shown_draft() }
  swapped = state.chosen()?.swapped_word()
  if swapped is some(word) {
    expect previewed(frame).char_list().first_items(word.end - word.start) == passage.chars_in(word)
    if frame.cursor is none { return }
  }

  wrapped = Layout.new(passage.chars(), frame.columns - 2, swapped)
  span = wrapped.rows[wrapped.place_of(passage.cursor).1]
  row = cursor_row(frame) else panic("there's no cursor in {frame.text()}")
  expect letters_in(row.char_list()) == letters_in(passage.chars_in(span))
}

pub table Stroke | keys: Str {
  word           | "dirty "
  prefix         | "ro"
  other_word     | "Moor"
  surplus        | "z"
  accented       | "É,"
  erase          | backspace
  erase_word     | erase_word
  go_back        | ctrl_left
  toggle_lock    | lock
  take_back      | undo
  preview        | tab
  preview_last   | shift_tab
  take_first     | "{tab}{enter}"
  cancel         | escape
  add_a_letter   | "{edit_original}e{enter}"
  open_picker    | pick
  pick_first     | "{pick}{enter}"
  pick_last      | "{pick}{page_down} "
  strike_out     | strike
  bring_back     | restore
}

pub type Strokes = List<Stroke> where it.size <= 12

// The widths at which a generated passage soon wraps.
pub type Columns = Int where 20 <= it <= 40
