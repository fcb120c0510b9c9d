// Draws the suggestions, in a column for each kind.
import extra/term_ui as ui
import extra/tui { Run }
import ./app { App }
import ./searches { near_end }
import ./suggestion { Kind }
import ./theme

table Column | kind: Kind  | title: Str {
  words      | :completion | "Words"
  endings    | :ending     | "Endings"
  swaps      | :swap       | "Swaps"
}

// `height` doesn't count the headings.
pub fn show(state: App, height: Size, has_headings: Bool) {
  ui.row(height: :fixed(height + Int(has_headings)), gap: 1, () => {
    ui.column(width: :fixed(16), () => offer_column(state, :words, height, has_headings))
    if state.search is not :not_due {
      ui.column(width: :fill, () => offer_column(state, :endings, height, has_headings))
      ui.column(width: :fill, () => offer_column(state, :swaps, height, has_headings))
    } else if has_headings {
      ui.column(width: :fill, () => {
        theme.heading("Endings and swaps")
        ui.text("These are searched for in the last {near_end} letters.", style: theme.muted)
      })
    }
  })
}

fn offer_column(state: App, column: Column, height: Size, has_heading: Bool) {
  if has_heading { theme.heading(column.title) }
  positions = state.positions_of(column.kind)
  if positions.is_empty() { return ui.text(why_none(state, column), style: theme.muted) }

  // On a short screen, the column scrolls to the chosen one.
  chosen_row = positions.find_where(position => position == state.choice) else 0
  for position in positions[max(chosen_row + 1 - height, 0)..].first_items(height) {
    offer = state.suggestions[position]
    (mark, mark_style) = theme.effect_mark(offer.effect)
    style = if position == state.choice { theme.chosen } else { theme.plain }
    runs: List<Run> = [Run { text: "{mark} ", style: mark_style }, Run { text: offer.label, style }]
    ui.styled_text(runs, wraps: false)
  }
}

fn why_none(state: App, column: Column) -> Str {
  match (column, state.search) {
    (:words, _) => "None fit here."
    (:endings, _) if is_overdrawn(state) => "None while you're overdrawn."
    (_, :due) => "Searching…"
    (:endings, :done(true, _)) | (:swaps, :done(_, true)) => "None found before the search gave up."
    (:endings, _) => "None in your word list."
    (:swaps, _) => "No unlocked word has one."
  }
}

fn is_overdrawn(state: App) -> Bool { not state.supply().overdraft().is_empty() }
