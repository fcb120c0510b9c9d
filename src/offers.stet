// Draws the suggestions, in a column for each kind, or else the picker.
import extra/term_ui as ui
import extra/tui { Run, Style, display_width }
import ./app { App }
import ./letters { text_of }
import ./picker { Picker }
import ./searches { near_end }
import ./suggestion { Effect, Kind }
import ./theme

// `height` doesn't count the headings.
pub fn show(state: App, height: Size, has_headings: Bool) {
  ui.row(height: :fixed(height + Int(has_headings)), gap: 1, () => {
    ui.column(width: :fixed(16), () => offer_column(state, :completion, height, has_headings))
    if state.search is not :not_due {
      ui.column(width: :fill, () => offer_column(state, :ending, height, has_headings))
      ui.column(width: :fill, () => offer_column(state, :swap, height, has_headings))
    } else if has_headings {
      ui.column(width: :fill, () => {
        theme.heading("Endings and swaps")
        ui.text("These are searched for in the last {near_end} letters.", style: theme.muted)
      })
    }
  })
}

table title(kind: Kind) -> Str {
  :completion => "Words"
  :ending     => "Endings"
  :swap       => "Swaps"
  :pick       => "Picker"
}

fn offer_column(state: App, kind: Kind, height: Size, has_heading: Bool) {
  if has_heading { theme.heading(title(kind)) }
  positions = state.positions_of(kind)
  if positions.is_empty() { return ui.text(why_none(state, kind), style: theme.muted) }

  // On a short screen, the column scrolls to the chosen one.
  chosen_row = positions.find_where(position => position == state.choice) else 0
  for position in positions[max(chosen_row + 1 - height, 0)..].first_items(height) {
    offer = state.suggestions[position]
    (mark, mark_style) = effect_mark(offer.effect)
    style = if position == state.choice { theme.chosen } else { theme.plain }
    runs: List<Run> = [Run { text: "{mark} ", style: mark_style }, Run { text: offer.label, style }]
    ui.styled_text(runs, wraps: false)
  }
}

fn why_none(state: App, kind: Kind) -> Str {
  match (kind, state.search) {
    (:completion, _) => "None fit here."
    (:ending, _) if is_overdrawn(state) => "None while you're overdrawn."
    (_, :due) => "Searching…"
    (:ending, :done(true, _)) | (:swap, :done(_, true)) => "None found before the search gave up."
    (:ending | :pick, _) => "None in your word list."
    (:swap, _) => "No unlocked word has one."
  }
}

fn is_overdrawn(state: App) -> Bool { not state.supply().overdraft().is_empty() }

table effect_mark(effect: Effect) -> (Str, Style) {
  :finishes => ("★", theme.good)
  :eases    => ("▲", theme.good)
  :neutral  => ("·", theme.muted)
  :strains  => ("▽", theme.muted)
}

// `height` doesn't count the heading. The rows are shown a page at a time.
pub fn show_picker(picker: Picker, height: Size, columns: Size) {
  picker_heading(picker, columns)
  if height == 0 { return }

  ui.column(height: :fixed(height), () => {
    if picker.rows.is_empty() { return ui.text(why_no_rows(picker), style: theme.muted) }

    first = picker.choice / height * height
    page = picker.rows[first..].first_items(height)
    width = page.map(row => display_width(row.word)).max() else panic("the choice is on the page")
    for at, row in page {
      (mark, mark_style) = effect_mark(row.effect())
      gap = " ".repeat(width - display_width(row.word) + 2)
      runs: List<Run> = [
        Run { text: "{mark} ", style: mark_style },
        Run {
          text: row.word,
          style: if first + at == picker.choice { theme.chosen } else { theme.plain },
        },
        Run { text: gap + row.rest.join(" "), style: theme.muted },
      ]
      ui.styled_text(runs, wraps: false)
    }
  })
}

fn picker_heading(picker: Picker, columns: Size) {
  name = if picker.typed.is_empty() {
    "{title(:pick)}"
  } else {
    "{title(:pick)}: {text_of(picker.typed)}"
  }

  count = "{picker.rows.size.with_commas()} {if picker.rows.size == 1 { "word" } else { "words" }}"
  if not picker.has_given_up() { return theme.heading(name, count) }

  warning = "{count} · there may be more words or shorter ways"
  has_room = display_width("{name} · {warning}") <= columns
  theme.heading(name, if has_room { warning } else { "{count} or more" })
}

fn why_no_rows(picker: Picker) -> Str {
  match (picker.has_given_up(), picker.typed.is_empty()) {
    (true, _) => "None found before the search gave up. Type a word to ask about it."
    (false, true) => "Your word list has no ending for these letters."
    (false, false) => "Your word list has no ending with a word that begins this way."
  }
}
