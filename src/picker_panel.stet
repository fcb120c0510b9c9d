// Draws the picker.
import extra/term_ui as ui
import extra/tui { Run, display_width }
import ./heights { PickerHeights }
import ./letters { text_of }
import ./picker { Picker }
import ./theme

// The rows are shown a page at a time.
pub fn show(picker: Picker, heights: PickerHeights, columns: Size) {
  if heights.heading > 0 { heading(picker, columns) }
  height = heights.list
  if height == 0 { return }

  ui.column(height: :fixed(height), () => {
    if picker.rows.is_empty() { return ui.text(why_no_rows(picker), style: theme.muted) }

    first = picker.choice / height * height
    page = picker.rows[first..].first_items(height)
    width = page.map(row => display_width(row.word)).max() else panic("the choice is on the page")
    for at, row in page {
      (mark, mark_style) = theme.effect_mark(row.effect())
      gap = " ".repeat(width - display_width(row.word) + 2)
      runs: List<Run> = [
        Run { text: "{mark} ", style: mark_style },
        Run {
          text: row.word,
          style: if first + at == picker.choice { theme.chosen } else { theme.plain },
        },
        Run { text: gap + row.rest.join(" "), style: theme.muted },
      ]
      ui.styled_text(runs, wraps: false)
    }
  })
}

fn heading(picker: Picker, columns: Size) {
  name = if picker.typed.is_empty() { "Picker" } else { "Picker: {text_of(picker.typed)}" }
  count = "{picker.rows.size.with_commas()} {if picker.rows.size == 1 { "word" } else { "words" }}"
  if not picker.has_given_up() { return theme.heading(name, count) }

  warning = "{count} · there may be more words or shorter ways"
  has_room = display_width("{name} · {warning}") <= columns
  theme.heading(name, if has_room { warning } else { "{count} or more" })
}

fn why_no_rows(picker: Picker) -> Str {
  match (picker.has_given_up(), picker.typed.is_empty()) {
    (true, _) => "None found before the search gave up. Type a word to ask about it."
    (false, true) => "Your word list has no ending for these letters."
    (false, false) => "Your word list has no ending with a word that begins this way."
  }
}
