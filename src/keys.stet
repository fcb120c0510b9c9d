// What each key does.
import extra/term_ui as ui
import extra/tui { Event }
import ./app { App }
import ./editor { Command }
import ./layout { Layout }
import ./letters { clean, is_word_part }

const sample_passage = "It is a truth universally acknowledged, that a single man in possession of "
  + "a good fortune, must be in want of a wife."

// In the picker, a Ctrl-C that's right behind an Esc counts too, though it's read with Alt.
pub fn is_ctrl_c_pressed(state: App) -> Bool {
  ui.is_pressed(:char('c'), mods: :ctrl)
    or (state.picker is not none and ui.is_pressed(:char('c'), mods: :ctrl_alt))
}

// Returns false if the event means nothing here. `columns` is the width that passages wrap at.
// `page` measures a page of the picker, which may change once this key has cleared a notice.
pub fn handle(edit state: App, event: Event, columns: Size, page: fn(App) -> Size) -> Bool {
  if event is not :key(..) | :paste(_) { return false }
  state.notice = none
  if state.picker is not none {
    if handle_picking(edit state, event, page) { return true }
    state.close_picker()
    if key_after_escape(event) is some(next) { return handle(edit state, next, columns, page) }
  }

  if state.chosen() is not none and handle_choice(edit state, event) { return true }

  match (state.stage, event) {
    (_, :key(:char('q'), :ctrl)) => ui.quit()
    (_, :key(:char('x'), :ctrl)) => state.strike()
    (_, :key(:char('r'), :ctrl)) => state.restore()
    (:pasting, :key(:enter, :plain)) => state.start_writing()
    (:pasting, :key(:tab, :plain)) if state.original.draft.cells.is_empty() => {
      state.perform(:insert(clean(sample_passage)))
    }
    (:writing, :key(:tab, :plain)) => state.choose_next(1)
    (:writing, :key(:tab, :shift)) => state.choose_next(-1)
    (:writing, :key(:char('f'), :ctrl)) => state.open_picker()
    (:writing, :key(:char('o'), :ctrl)) => state.edit_original()
    (:writing, :key(:char('k'), :ctrl)) => state.perform(:toggle_lock)
    else => {
      command = editing_command(event) else row_motion(state, event, columns) else return false
      state.perform(command)
    }
  }

  true
}

// Returns false for an event that isn't one of the picker's.
fn handle_picking(edit state: App, event: Event, page: fn(App) -> Size) -> Bool {
  match event {
    :key(:enter | :char(' '), :plain) => state.take_pick()
    :key(:escape, :plain) => state.close_picker()
    :key(:down, :plain) => state.adjust_picker(:move_by(1))
    :key(:up, :plain) => state.adjust_picker(:move_by(-1))
    :key(:page_down, :plain) => state.adjust_picker(:move_by(page(state)))
    :key(:page_up, :plain) => state.adjust_picker(:move_by(-page(state)))
    :key(:char(char), :plain) if is_word_part(char) =>
      state.adjust_picker(:type_in(clean("{char}")))
    :key(:backspace, :plain) | :key(:char('h'), :ctrl) => state.adjust_picker(:erase)
    :key(:char('z'), :ctrl) => state.perform_in_picker(:undo)
    :key(:char('y'), :ctrl) => state.perform_in_picker(:redo)
    :key(:char('x'), :ctrl) => state.strike()
    :key(:char('r'), :ctrl) => state.restore()
    else => return false
  }

  true
}

// If she types Esc and another key while the picker is searching, they're read together, as Alt and
// that key. This returns the second key, unless the two have a meaning of their own.
fn key_after_escape(event: Event) -> Event? {
  if editing_command(event) is not none { return none }
  match event {
    :key(key, :alt) => :key(key, :plain)
    :key(key, :ctrl_alt) => :key(key, :ctrl)
    :key(key, :alt_shift) => :key(key, :shift)
    else => none
  }
}

// While a suggestion is chosen, these keys work on the suggestions and not on the text.
fn handle_choice(edit state: App, event: Event) -> Bool {
  match event {
    :key(:enter, :plain) => state.accept()
    :key(:escape, :plain) => state.choose_nothing()
    :key(:down, :plain) => state.choose_next(1)
    :key(:up, :plain) => state.choose_next(-1)
    :key(:right, :plain) => state.choose_next_kind(1)
    :key(:left, :plain) => state.choose_next_kind(-1)
    else => return false
  }

  true
}

fn editing_command(event: Event) -> Command? {
  match event {
    :paste(text) => :insert(clean(text))
    :key(:char(char), :plain) => :insert(clean("{char}"))
    :key(:enter, :plain | :alt) | :key(:char('j'), :ctrl) => :insert(['\n'])
    :key(:backspace, :plain) | :key(:char('h'), :ctrl) => :erase(:left)
    :key(:backspace, :alt | :ctrl) | :key(:char('w'), :ctrl) => :erase(:word_left)
    :key(:delete, :plain) => :erase(:right)
    :key(:char('u'), :ctrl) => :erase(:start)
    :key(:left, :plain) => :move(:left)
    :key(:right, :plain) => :move(:right)
    :key(:left, :ctrl | :alt) | :key(:char('b'), :alt) => :move(:word_left)
    :key(:right, :ctrl | :alt) | :key(:char('f'), :alt) => :move(:word_right)
    :key(:home, _) | :key(:char('a'), :ctrl) => :move(:start)
    :key(:end, _) | :key(:char('e'), :ctrl) => :move(:end)
    :key(:char('z'), :ctrl) => :undo
    :key(:char('y'), :ctrl) => :redo
    else => none
  }
}

fn row_motion(state: App, event: Event, columns: Size) -> Command? {
  step = match event {
    :key(:up, :plain) => -1
    :key(:down, :plain) => 1
    else => return none
  }

  passage = state.focused_draft()
  wrapped = Layout.new(passage.chars(), columns)
  (column, row) = wrapped.place_of(passage.cursor)
  :move_to(wrapped.position_at(column, row + step))
}
