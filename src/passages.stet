// Draws the two passages.
import extra/term_ui as ui
import extra/tui { Frame, Style }
import ./draft { Draft, Span }
import ./layout { Layout }
import ./letters { text_of }
import ./supply { unpaired }
import ./theme

// The original, in which the letters that the draft has used are faded.
pub fn original(text: [Char], draft: [Char], height: Size, first_row: Size) {
  is_spare = unpaired(text, draft)
  ui.canvas(height: :fixed(height), (edit frame) => {
    draw(edit frame, text, Layout.new(text, frame.columns), first_row, at => {
      if is_spare[at] { theme.strong } else { theme.faded }
    })
  })
}

// A passage with a cursor. Its letters that `source` doesn't cover are marked as overdrawn.
// `proposed` is the parts that a suggestion would add. The view follows the cursor, unless there's
// a `swapped` word to show.
pub fn editable(passage: Draft, source: [Char], proposed: [Span] = [], swapped: Span? = none) {
  text = passage.chars()
  is_overdrawn = unpaired(text, source)
  ui.canvas((edit frame) => {
    wrapped = Layout.new(text, frame.columns, swapped)
    first_row = match swapped {
      some(word) => wrapped.first_row_showing(word, frame.rows)
      none => wrapped.first_row_around(passage.cursor, frame.rows)
    }

    draw(edit frame, text, wrapped, first_row, at => {
      is_locked = passage.cells[at].is_locked()
      if is_overdrawn[at] { return Style { ..theme.overdrawn, underline: is_locked } }
      if proposed.any(span => span.start <= at < span.end) { return theme.proposed }
      if is_locked { theme.locked } else { theme.plain }
    })

    (column, row) = wrapped.place_of(passage.cursor)
    if row - first_row < frame.rows { frame.cursor = (column, row - first_row) }
  })
}

fn draw(
  edit frame: Frame,
  text: [Char],
  wrapped: Layout,
  first_row: Size,
  style: fn(Size) -> Style,
) {
  for row, span in wrapped.rows[first_row..].first_items(frame.rows) {
    frame.put(0, row, "", theme.plain)
    for glyph in wrapped.glyphs_in(span) {
      frame.append(text_of(text[glyph.start..glyph.end]), style(glyph.start))
    }
  }
}
