// Reads the parts of a screen back, as she would.
import extra/tui { Frame, Run, Style }
import ../theme

// Returns the number of the row that has this heading.
fn find_heading(frame: Frame, title: Str) -> Size? {
  frame.text().lines().find_where(line => line.starts_with(" {title}"))
}

fn rows_below(frame: Frame, title: Str) -> List<List<Run>> {
  heading = find_heading(frame, title) else panic("there's no {title} in {frame.text()}")
  copy frame.runs()[heading + 1..]
}

fn text_in(row: [Run]) -> Text { row.map(run => run.text).join("") }

// This leaves out a heading's rule.
fn words_in(row: [Run]) -> Text { text_in(row).replace("─", "").words().list().join(" ") }

fn text_styled(row: [Run], style: Style) -> Text { text_in(row.filter(run => run.style == style)) }

// Returns the rows from one heading up to the next.
pub fn section(frame: Frame, title: Str) -> List<List<Run>> {
  rows = rows_below(frame, title)
  size = rows.find_where(row => text_in(row).contains("──")) else panic("no next title")
  copy rows[..size]
}

// Returns the text that has this style in the row below a heading.
pub fn styled_below(frame: Frame, title: Str, style: Style) -> Text {
  text_styled(rows_below(frame, title)[0], style)
}

// Returns all the text on the screen that's marked as new, from top to bottom.
pub fn previewed(frame: Frame) -> Text {
  frame.runs().map(row => text_styled(row, theme.proposed)).join("")
}

// Returns the text of the cursor's row, if the cursor is on the screen.
pub fn cursor_row(frame: Frame) -> Text? {
  (column, row) = try frame.cursor
  if not (0 <= column < frame.columns) { return none }
  text_in(try frame.runs().get(row))
}

// Counts a letter in the runs that have this style, or in all of them.
pub fn copies(rows: [List<Run>], letter: Char, style: Style? = none) -> Int {
  runs = rows.flat_map(row => row.filter(run => style is none or is_like(run.style, style)))
  text = text_in(runs).replace("É", "e").lower_ascii()
  text.char_list().count(char => char == letter)
}

// A locked word is underlined as well.
fn is_like(shown: Style, style: Style?) -> Bool { Style { ..shown, underline: false } == style }

pub fn ledger_count(frame: Frame, letter: Char) -> Int {
  rows = section(frame, "Letters left").map(row => text_in(row))
  at = rows[0].words().list().find("{letter}") else return 0
  rows[1].words().list()[at].to_int() else panic("it isn't a count")
}

// Returns the headings of the suggestions' columns, with one space between their words.
pub fn offer_titles(frame: Frame) -> Text {
  heading = find_heading(frame, "Words") else panic("there are no suggestions in {frame.text()}")
  words_in(frame.runs()[heading])
}

// Returns the first row of the suggestions, with one space between its words.
pub fn first_offers(frame: Frame) -> Text { words_in(rows_below(frame, "Words")[0]) }

// Returns the picker's heading and then its rows, with one space between their words and no marks.
pub fn picker_lines(frame: Frame) -> List<Text> {
  heading = find_heading(frame, "Picker") else return []
  lines = frame.runs().map(row => words_in(row))
  rows = lines[heading + 1..].filter_map(line => {
    "{try (line.strip_prefix("· ") else line.strip_prefix("★ "))}"
  })

  [lines[heading]] + rows
}

// Returns the words that the picker lists.
pub fn listed(frame: Frame) -> Text {
  picker_lines(frame)[1..].map(line => line.cut(' ').0).join(" ")
}
