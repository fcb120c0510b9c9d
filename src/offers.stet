// Draws the suggestions, in a column for each kind.
import extra/term_ui as ui
import extra/tui { Run, Style }
import ./app { App }
import ./endings { near_end }
import ./suggestion { Effect, Kind }
import ./theme

// `height` doesn't count the headings.
pub fn show(state: App, height: Size, has_headings: Bool) {
  ui.row(height: :fixed(height + Int(has_headings)), gap: 1, () => {
    ui.column(width: :fixed(16), () => offer_column(state, :completion, height, has_headings))
    if state.search is not :not_due {
      ui.column(width: :fill, () => offer_column(state, :ending, height, has_headings))
      ui.column(width: :fill, () => offer_column(state, :swap, height, has_headings))
    } else if has_headings {
      ui.column(width: :fill, () => {
        theme.heading("Endings and swaps")
        ui.text("These are searched for in the last {near_end} letters.", style: theme.muted)
      })
    }
  })
}

table title(kind: Kind) -> Str {
  :completion => "Words"
  :ending     => "Endings"
  :swap       => "Swaps"
}

fn offer_column(state: App, kind: Kind, height: Size, has_heading: Bool) {
  if has_heading { theme.heading(title(kind)) }
  positions = state.positions_of(kind)
  if positions.is_empty() { return ui.text(why_none(state, kind), style: theme.muted) }

  // On a short screen, the column scrolls to the chosen one.
  chosen_row = positions.find_where(position => position == state.choice) else 0
  for position in positions[max(chosen_row + 1 - height, 0)..].first_items(height) {
    offer = state.suggestions[position]
    (mark, mark_style) = effect_mark(offer.effect)
    style = if position == state.choice { theme.chosen } else { theme.plain }
    runs: List<Run> = [Run { text: "{mark} ", style: mark_style }, Run { text: offer.label, style }]
    ui.styled_text(runs, wraps: false)
  }
}

fn why_none(state: App, kind: Kind) -> Str {
  match (kind, state.search) {
    (:completion, _) => "None fit here."
    (:ending, _) if is_overdrawn(state) => "None while you're overdrawn."
    (_, :due) => "Searching…"
    (:ending, :done(true, _)) | (:swap, :done(_, true)) => "None found before the search gave up."
    (:ending, _) => "None in your word list."
    (:swap, _) => "No unlocked word has one."
  }
}

fn is_overdrawn(state: App) -> Bool { not state.supply().overdraft().is_empty() }

table effect_mark(effect: Effect) -> (Str, Style) {
  :finishes => ("★", theme.good)
  :eases    => ("▲", theme.good)
  :neutral  => ("·", theme.muted)
  :strains  => ("▽", theme.muted)
}
