// Lays out the screen.
import extra/term_ui as ui
import ./app { App, Notice }
import ./gauges
import ./keys
import ./letters { letters_in }
import ./layout { Layout }
import ./offers
import ./passages
import ./suggestion { per_kind }
import ./supply { Supply }
import ./theme

// `first_row` is how far the original has been scrolled.
pub data Screen { app: App, first_row: Size = 0 }

// This runs again after every key or timer, so change the state only inside a handler.
pub fn show(edit screen: Screen) {
  ui.row(height: :fill, padding: (1, 0), () => ui.with_size((columns, rows) => {
    ui.on_event(event => keys.handle(edit screen.app, event, columns))
    search_at_pause(edit screen.app)
    match screen.app.stage {
      :pasting => pasting_screen(screen.app)
      :writing => writing_screen(edit screen, columns, rows)
    }
  }))
}

const pause = 200ms

// The timer is named after the revision, so each key starts it again.
fn search_at_pause(edit state: App) {
  if state.search is :due and ui.after("search {state.revision}", pause) { state.run_search() }
}

fn pasting_screen(state: App) {
  theme.heading("Whole Passage Anagrams")
  ui.text("Paste or type a short passage, to rewrite with exactly the same letters.")
  ui.label("")
  theme.heading("Original")
  passages.editable(state.original.draft, state.original.draft.chars())
  notice_line(state.notice)
  if state.original.draft.cells.is_empty() {
    theme.key_help([("Tab", "try a sample"), ("^Q", "quit")])
  } else {
    theme.key_help([("Enter", "start writing"), ("^U", "clear"), ("^Z", "undo"), ("^Q", "quit")])
  }
}

// The rows of the writing screen whose number never changes: headings, gauges, status and help.
const fixed_rows = 8

const writing_keys: List<(Str, Str)> = [
  ("Tab", "suggestions"),
  ("^K", "lock word"),
  ("^Z", "undo"),
  ("^Y", "redo"),
  ("^O", "original"),
  ("^Q", "quit"),
]

const choosing_keys: List<(Str, Str)> = [
  ("Enter", "take it"),
  ("Tab ↑↓←→", "choose"),
  ("Esc", "back"),
]

fn writing_screen(edit screen: Screen, columns: Size, rows: Size) {
  left = Supply.of(screen.app.original.draft.chars(), screen.app.shown_draft().chars())
  offer_rows = ((rows - fixed_rows) / 3).clamp(1, per_kind)
  passage_rows = rows - fixed_rows - offer_rows - gauges.ledger_height(left, columns)
  original_section(edit screen, columns, max(passage_rows / 2, 1))

  state = screen.app
  theme.heading("Your passage", if state.chosen() is none { "" } else { "preview" })
  passages.editable(
    state.shown_draft(),
    state.original.draft.chars(),
    state.chosen()?.added else [],
  )

  total = letters_in(state.original.draft.chars()).size
  theme.heading("Letters left", "{left.spare().size} of {total}")
  gauges.ledger(left, columns)
  gauges.balance_gauges(left)
  if state.notice is none {
    gauges.verdict(left, state.chosen() is not none)
  } else {
    notice_line(state.notice)
  }

  offers.show(state, offer_rows)
  theme.key_help(if state.chosen() is none { writing_keys } else { choosing_keys })
}

fn original_section(edit screen: Screen, columns: Size, max_height: Size) {
  text = screen.app.original.draft.chars()
  row_count = Layout.new(text, columns).rows.size
  height = min(row_count, max_height)
  last_start = row_count - height
  first_row = min(screen.first_row, last_start)
  if ui.is_pressed(:page_up) { screen.first_row = max(first_row - height, 0) }
  if ui.is_pressed(:page_down) { screen.first_row = min(first_row + height, last_start) }

  shown = "rows {first_row + 1}–{first_row + height} of {row_count}, PgUp and PgDn scroll"
  theme.heading("Original", if height < row_count { shown } else { "" })
  passages.original(text, screen.app.shown_draft().chars(), height, first_row)
}

fn notice_line(notice: Notice?) {
  ui.label(if notice is some(shown) { message(shown) } else { "" }, style: theme.caution)
}

table message(notice: Notice) -> Str {
  :refused(:locked)          => "That would change a locked word. Ctrl-K on the word unlocks it."
  :refused(:no_word)         => "Put the cursor on a word to lock it."
  :refused(:nothing_to_undo) => "There's nothing to undo."
  :refused(:nothing_to_redo) => "There's nothing to redo."
  :no_suggestions            => "There are no suggestions here."
  :no_letters                => "The original needs at least one letter."
}
