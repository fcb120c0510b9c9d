// Draws the suggestions, in a column for each kind.
import extra/term_ui as ui
import extra/tui { Run, Style }
import ./app { App }
import ./suggestion { Effect, Kind }
import ./theme

pub fn show(state: App, height: Size) {
  ui.row(height: :fixed(height + 1), gap: 1, () => {
    ui.column(width: :fixed(17), () => offer_column(state, :completion, "Words", height))
  })
}

fn offer_column(state: App, kind: Kind, title: Str, height: Size) {
  theme.heading(title)
  positions = state.positions_of(kind)
  if positions.is_empty() { return ui.text("None fit here.", style: theme.muted) }

  // On a short screen, the column scrolls to the chosen one.
  chosen_row = positions.find_where(position => position == state.choice) else 0
  for position in positions[max(chosen_row + 1 - height, 0)..].first_items(height) {
    offer = state.suggestions[position]
    (mark, mark_style) = effect_mark(offer.effect)
    style = if position == state.choice { theme.chosen } else { theme.plain }
    runs: List<Run> = [Run { text: "{mark} ", style: mark_style }, Run { text: offer.label, style }]
    ui.styled_text(runs, wraps: false)
  }
}

table effect_mark(effect: Effect) -> (Str, Style) {
  :finishes => ("★", theme.good)
  :eases    => ("▲", theme.good)
  :neutral  => ("·", theme.muted)
  :strains  => ("▽", theme.muted)
}
