// Lays out the screen.
import extra/term_ui as ui
import extra/tui
import extra/tui { Run }
import ./app { App, Notice }
import ./gauges
import ./heights { Heights, Needs }
import ./keys
import ./letters { letters_in }
import ./layout { Layout }
import ./offers
import ./passages
import ./picker_panel
import ./searches { near_end }
import ./stopping { LastKeys }
import ./theme

// `first_row` is how far the original has been scrolled.
pub data Screen {
  app: App,
  first_row: Size = 0,
  has_pressed_ctrl_c: Bool = false,
  last_keys: LastKeys = LastKeys.new(),
}

// This runs again after every key or timer, so change the state only inside a handler.
pub fn show(edit screen: Screen) {
  // If Ctrl-C were left to ui.run, it would look the same as a terminal that has gone.
  if keys.is_ctrl_c_pressed(screen.app) {
    screen.has_pressed_ctrl_c = true
    ui.quit()
  }

  ui.row(height: :fill, padding: (1, 0), () => ui.with_size((columns, rows) => {
    handle_keys(edit screen.app, columns, rows)
    search_at_pause(edit screen.app)
    match screen.app.stage {
      :pasting => pasting_screen(screen.app, columns, rows)
      :writing => writing_screen(edit screen, columns, rows)
    }
  }))
}

fn handle_keys(edit state: App, columns: Size, rows: Size) {
  ui.on_event(event => {
    keys.handle(edit state, event, columns, current => picker_page(current, columns, rows))
  })
}

const pause = 200ms

// The timer is named after the revision, so each key starts it again.
fn search_at_pause(edit state: App) {
  if state.search is :due and ui.after("search {state.revision}", pause) { state.run_search() }
}

const invitation = "Paste or type a short passage, to rewrite with exactly the same letters."

// On a short terminal, the top and then the footer give way to the passage.
fn pasting_screen(state: App, columns: Size, rows: Size) {
  footer = footer_rows(state, columns)
  intro = tui.wrap([Run { text: invitation }], columns)
  if rows > intro.size + footer.size + 3 {
    theme.heading("Whole Passage Anagrams")
    theme.show_rows(intro)
    ui.label("")
    theme.heading("Original")
  }

  passages.editable(state.original.draft, state.original.draft.chars())
  theme.show_rows(footer.first_items(rows / 2))
}

fn writing_screen(edit screen: Screen, columns: Size, rows: Size) {
  left = screen.app.shown_supply()
  footer = footer_rows(screen.app, columns)
  needs = Needs {
    original: Layout.new(screen.app.original.draft.chars(), columns).rows.size,
    ledger: gauges.ledger_height(left, columns),
    footer: footer.size,
  }

  heights = Heights.of(rows, needs)
  has_headings = heights.headings > 0
  original_section(edit screen, needs.original, heights.original, has_headings)

  state = screen.app
  is_preview = state.chosen() is not none
  if has_headings {
    theme.heading("Your passage", if is_preview { "preview" } else { "" })
  }

  passages.editable(
    state.shown_draft(),
    state.original.draft.chars(),
    state.chosen()?.added else [],
    state.chosen()?.swapped_word(),
  )

  total = letters_in(state.original.draft.chars()).size
  if has_headings {
    theme.heading("Letters left", "{left.spare().size} of {total}")
  }

  if heights.ledger > 0 { gauges.ledger(left, columns) }
  if state.picker is some(picker) {
    picker_heights = heights.with_picker()
    if picker_heights.verdict > 0 { gauges.verdict(left, is_preview, columns) }
    picker_panel.show(picker, picker_heights, columns)
  } else {
    if heights.gauges > 0 { gauges.balance_gauges(left, columns) }
    if heights.verdict > 0 { gauges.verdict(left, is_preview, columns) }
    offers.show(state, heights.offers, has_headings)
  }

  theme.show_rows(footer.first_items(heights.footer))
}

// Returns how far PgUp and PgDn move in the picker. If there's no room for its rows, that's one,
// and she still sees the chosen word in her passage.
fn picker_page(state: App, columns: Size, rows: Size) -> Size {
  picker = state.picker else panic("only the picker has pages")

  // Neither passage has to be read for this. A longer original only takes rows from her passage,
  // and the picker's letters need as many rows of the ledger as its preview's do.
  needs = Needs {
    original: 1,
    ledger: gauges.ledger_height(picker.left, columns),
    footer: footer_rows(state, columns).size,
  }

  max(Heights.of(rows, needs).with_picker().list, 1)
}

fn original_section(edit screen: Screen, row_count: Size, height: Size, has_heading: Bool) {
  last_start = row_count - height
  first_row = min(screen.first_row, last_start)
  if ui.is_pressed(:page_up) { screen.first_row = max(first_row - height, 0) }
  if ui.is_pressed(:page_down) { screen.first_row = min(first_row + height, last_start) }

  shown = "rows {first_row + 1}–{first_row + height} of {row_count}, PgUp and PgDn scroll"
  if has_heading {
    theme.heading("Original", if height < row_count { shown } else { "" })
  }

  text = screen.app.original.draft.chars()
  passages.original(text, screen.app.shown_draft().chars(), height, first_row)
}

// A notice takes the place of the keys, so that it never covers the overdraft.
fn footer_rows(state: App, columns: Size) -> List<List<Run>> {
  if state.notice is some(notice) {
    return tui.wrap([Run { text: message(notice), style: theme.caution }], columns)
  }

  help = match state.stage {
    :pasting => if state.original.draft.cells.is_empty() { empty_keys } else { pasting_keys }
    :writing if state.picker is not none => picking_keys
    :writing => if state.chosen() is none { writing_keys } else { choosing_keys }
  }

  tui.wrap(theme.key_help(help), columns)
}

const empty_keys: List<(Str, Str)> = [("Tab", "try a sample"), ("^Q", "quit")]

const pasting_keys: List<(Str, Str)> = [
  ("Enter", "start writing"),
  ("^U", "clear"),
  ("^Z", "undo"),
  ("^Q", "quit"),
]

const writing_keys: List<(Str, Str)> = [
  ("Tab", "suggestions"),
  ("^F", "picker"),
  ("^K", "lock"),
  ("^Z", "undo"),
  ("^Y", "redo"),
  ("^O", "original"),
  ("^Q", "quit"),
]

const choosing_keys: List<(Str, Str)> = [
  ("Enter", "take it"),
  ("Tab ↑↓←→", "choose"),
  ("Esc", "back"),
  ("^X", "strike word"),
  ("^R", "restore"),
]

const picking_keys: List<(Str, Str)> = [
  ("Enter", "take"),
  ("↑↓", "choose"),
  ("a–z", "narrow"),
  ("Esc", "close"),
  ("^X", "strike"),
  ("^R", "restore"),
  ("^Z", "undo"),
]

// A path comes first, so that it's on one row if it can be, and a short terminal still shows it.
table message(notice: Notice) -> Text {
  :refused(:locked)          => "That would change a locked word. Ctrl-K on the word unlocks it."
  :refused(:no_word)         => "Put the cursor on a word to lock it."
  :refused(:nothing_to_undo) => "There's nothing to undo."
  :refused(:nothing_to_redo) => "There's nothing to redo."
  :no_suggestions            => "There are no suggestions here."
  :no_letters                => "The original needs at least one letter."
  :rescued(path)             => "{path} holds a rescued passage."
  :struck(word)              => "“{word}” is struck out. Ctrl-R restores it."
  :restored(word)            => "“{word}” is restored."
  :nothing_to_strike         => "Ctrl-X strikes out the chosen word, in the picker or among the completions."
  :nothing_to_restore        => "There's no struck word to restore."
  :no_picker(:overdrawn)     => "No ending can be built while you're overdrawn."
  :no_picker(:finished)      => "You've finished, so there's no ending to build."
  :no_picker(:not_near_end)  => "You aren't near the end yet. The picker opens in the last {near_end} letters."
}
