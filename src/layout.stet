// Wraps a passage into rows, and finds where each of its positions is on the screen.
import unicode
import extra/tui { display_width }
import ./draft { Span }
import ./glyphs { attached_in }
import ./letters { text_of }

pub type Layout {
  text: List<Char>,
  is_attached: List<Bool>,
  widths: List<Int>,
  pub readonly rows: List<Span>,
}

// Breaks rows after a space where it can, and breaks before `unbroken` sooner than inside it. The
// last column is kept for a space or the cursor.
pub fn Layout.new(take text: List<Char>, columns: Size, unbroken: Span? = none) -> Layout {
  is_attached = attached_in(text)
  widths = List.filled_by(text.size, at => width_at(text, is_attached, at))
  var rows = List<Span>(), start = 0, word_start = 0, width = 0
  for at, char in text {
    is_break = char is ' ' | '\n'
    while not is_break and at > start and width + widths[at] >= columns {
      end = match unbroken {
        _ if word_start > start => word_start
        some(span) if start < span.start < at < span.end => span.start
        else => at
      }

      rows.push(Span { start, end })
      start = end
      width = widths[start..at].sum()
    }

    width += widths[at]
    if is_break { word_start = at + 1 }
    if char == '\n' or (char == ' ' and width >= columns) {
      rows.push(Span { start, end: at + 1 })
      start = at + 1
      width = 0
    }
  }

  rows.push(Span { start, end: text.size })
  Layout { text, is_attached, widths, rows }
}

// A character is measured as it's drawn, with all that's attached to it.
fn width_at(text: [Char], is_attached: [Bool], at: Size) -> Int {
  if is_attached[at] { return 0 }
  end = end_of_glyph(is_attached, at)
  if end == at + 1 { unicode.char_width(text[at]) } else { display_width(text_of(text[at..end])) }
}

// Returns the position after a character and all that's attached to it.
fn end_of_glyph(is_attached: [Bool], at: Size) -> Size {
  var end = at + 1
  while end < is_attached.size and is_attached[end] { end += 1 }
  end
}

// Returns the parts of a row that are each drawn in one piece, without its line break.
pub fn Layout.glyphs_in(self, row: Span) -> List<Span> {
  var glyphs = List<Span>(), start = row.start
  while start < row.end and @text[start] != '\n' {
    end = end_of_glyph(@is_attached[..row.end], start)
    glyphs.push(Span { start, end })
    start = end
  }

  glyphs
}

// Returns the column and row where a character would be drawn if it were typed at this position.
// An edit can leave that inside a glyph, so the row's start is measured afresh.
pub fn Layout.place_of(self, position: Size) -> (Int, Int) {
  row = @rows.partition_point(span => span.start <= position) - 1
  (display_width(text_of(@text[@rows[row].start..position])), row)
}

// Returns the position that's nearest to a column and row, which may be outside the text.
pub fn Layout.position_at(self, column: Int, row: Int) -> Size {
  if row < 0 { return 0 }
  span = @rows.get(row) else return @text.size

  var width = 0
  for at in span.start..span.end {
    width += @widths[at]
    if width > column { return at }
  }

  if row == @rows.size - 1 { return span.end }

  // The end of any other row is the start of the next, so this goes before its last character.
  var last = span.end - 1
  while last > 0 and @is_attached[last] { last -= 1 }
  last
}

// Returns the first row to show in a window of this height, so that the position is near its
// middle.
pub fn Layout.first_row_around(self, position: Size, height: Size) -> Size {
  (_, row) = @place_of(position)
  max(min(row - height / 2, @rows.size - height), 0)
}

// Returns the first row to show in a window of this height, so that a word is in it. The window
// reaches the last row too if it can, and otherwise has the word near its middle.
pub fn Layout.first_row_showing(self, word: Span, height: Size) -> Size {
  (top, bottom) = (@place_of(word.start).1, @place_of(word.end - 1).1)
  last_start = max(@rows.size - height, 0)
  if top >= last_start { return last_start }

  spare = max(height - (bottom + 1 - top), 0)
  max(top - spare / 2, 0)
}
