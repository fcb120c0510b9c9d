// The styles that the screen's parts share. Each has a mark besides its color, for NO_COLOR.
import extra/term_ui as ui
import extra/tui { Run, Style, display_width }
import ./suggestion { Effect }

pub const plain = Style {}
pub const muted = Style { dim: true }
pub const strong = Style { bold: true }
pub const faded = Style { color: :numbered(244), dim: true }
pub const locked = Style { color: :cyan, underline: true }
pub const overdrawn = Style { color: :red, reverse: true }
pub const proposed = Style { color: :green, bold: true, italic: true }
pub const chosen = Style { reverse: true }
pub const good = Style { color: :green, bold: true }
pub const caution = Style { color: :yellow, bold: true }
pub const danger = Style { color: :red, bold: true }

pub table effect_mark(effect: Effect) -> (Str, Style) {
  :finishes => ("★", good)
  :eases    => ("▲", good)
  :neutral  => ("·", muted)
  :strains  => ("▽", muted)
}

// Draws a rule across the screen, with a title and then a remark in it.
pub fn heading(title: Str, remark: Str = "") {
  ui.canvas(height: :fixed(1), (edit frame) => {
    frame.put(0, 0, "─".repeat(frame.columns), muted)
    frame.put(0, 0, "{title} ", Style { color: :blue, bold: true })
    if not remark.is_empty() { frame.put(display_width(title) + 1, 0, "· {remark} ", muted) }
  })
}

// Returns each key, followed by what it does.
pub fn key_help(keys: [(Str, Str)]) -> List<Run> {
  keys.flat_map(((key, action)) => {
    runs: List<Run> = [Run { text: key, style: strong }, Run { text: " {action}  ", style: muted }]
    runs
  })
}

// Draws text that's already wrapped.
pub fn show_rows(rows: [List<Run>]) {
  ui.canvas(height: :fixed(rows.size), (edit frame) => {
    for row, runs in rows { frame.put_row(0, row, runs) }
  })
}
