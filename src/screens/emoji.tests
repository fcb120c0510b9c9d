// Emoji and marks, which are several characters that are drawn as one.
import extra/tui { Frame }
import ../fixtures { marked }
import ../letters { text_of }
import ./keyboard {
  backspace, ctrl_right, delete, down, enter, go_to_start, home, left, lock, pasted, right, up,
}
import ./player { Columns, Player }
import ./reading { copies, section }

// Returns the text of the cursor's row from the cursor on, by the columns that it's drawn in.
fn from_cursor(frame: Frame) -> Text {
  (column, row) = frame.cursor else panic("there's no cursor")
  var rest = Frame.new((frame.columns, 1))
  rest.put_row(-column, 0, frame.runs()[row])
  rest.text().trim_end()
}

// Each of these is drawn as one picture, two columns wide.
table Emoji | text: Str {
  toned     | "👍🏽"
  narrow    | "☝🏿"
  family    | "👩‍👩‍👧"
  shrug     | "🤷‍♀️"
  burning   | "❤️‍🔥"
  kiss      | "👩🏽‍❤️‍💋‍👨🏿"
  flag      | "🇳🇴"
  keycap    | "1\u{fe0f}\u{20e3}"
}

table Part | text: Str {
  emoji    | "👍"
  several  | "👍👍👍"
  narrow   | "b"
  word     | "dirty"
  wide     | "漢"
  marked   | "e\u{332}"
  space    | " "
  line     | "\n"
}

table Arrow | keys: Str {
  to_left   | left
  to_right  | right
  to_above  | up
  to_below  | down
}

type Parts = List<Part> where it.size <= 16
type Arrows = List<Arrow> where it.size <= 8

// Compares the screen after each arrow with one that has a plain 👍 in each emoji's place.
fn expect_drawn_as_plain(emoji: Emoji, parts: [Part], arrows: [Arrow], columns: Size) {
  simple = "b" + parts.map(part => part.text).join("")
  passage = simple.replace("👍", emoji.text)
  var player = Player.new(passage, (columns, 60)), model = Player.new(simple, (columns, 60))
  player.session.send_event(:paste(passage))
  model.session.send_event(:paste(simple))
  for keys in [""] + arrows.map(arrow => arrow.keys) {
    (frame, expected) = (player.press(keys), model.press(keys))
    expect frame.text().replace(emoji.text, "👍") == expected.text()
    expect frame.cursor == expected.cursor

    draft = player.screen.app.rewrite.draft
    rest = text_of(draft.chars()[draft.cursor..])
    expect rest.starts_with(from_cursor(frame))
  }
}

test "an emoji isn't a word, so it can't be locked" {
  var player = Player.new("Dormitory")
  expect player.press("dirty ❤\u{fe0f}{lock}").text().contains("Put the cursor on a word")
  _ = player.press(backspace)
  expect player.written() == "dirty "
}

test "Delete takes just the first half of a flag, but a letter along with its mark" {
  (text, expected) = each(("🇳🇴 ab", "🇴 ab"), ("e\u{332}b", "b"))
  var player = Player.new("Dormitory", list: "room")
  _ = player.press(pasted(text) + home + delete)
  expect player.written() == expected
}

test "a row of emoji doesn't push letters off the screen" {
  emoji = each("❤\u{fe0f}", "1\u{fe0f}\u{20e3}", "👍🏽", "🇳🇴", "漢", "कि")
  passage = emoji.repeat(10) + "bbbbbbbbbbbbbbb"
  var player = Player.new(passage, (30, 24))
  frame = player.press(passage)
  expect copies(section(frame, each("Original", "Your passage")), 'b') == 15
}

test "Down doesn't come between a letter and its mark at the end of a row" {
  var player = Player.new("Dormitory", (20, 24))
  (first, marked_e) = ("a".repeat(17), "e\u{332}")
  _ = player.press("{first}{enter}{marked_e.repeat(20)}{go_to_start}{ctrl_right}{down}X")
  expect player.written() == "{first}\n{marked_e.repeat(16)}X{marked_e.repeat(4)}"
}

test "after any emoji, the cursor is on the letter that she'd type in front of" {
  emoji = each("👩‍👩‍👧", "👍🏽", "🤷‍♀️", "❤️‍🔥", "👍")
  var player = Player.new("Dormitory")
  expect from_cursor(player.press(pasted("{emoji} dirty room") + left.repeat(4))) == "room"
  _ = player.press("X")
  expect player.written() == "{emoji} dirty Xroom"
}

test "Down goes by the columns that an emoji is drawn in" {
  var player = Player.new("Dormitory")
  _ = player.press(pasted("👍🏽 ab\n1234567") + left.repeat(8) + "{down}X")
  expect player.written() == "👍🏽 ab\n12345X67"
}

test "any emoji is wrapped and moved over as a plain one is, with the cursor where she'd type" (
  emoji: Emoji,
  parts: Parts,
  arrows: Arrows,
  columns: Columns,
) {
  expect_drawn_as_plain(emoji, parts, arrows, columns)
}

test "full rows of any emoji are drawn whole, and Up and Down go straight through them" {
  parts = List.filled(7, Part.several) + [Part.word]
  arrows: List<Arrow> = [:to_above, :to_left, :to_above, :to_right, :to_below, :to_below]
  expect_drawn_as_plain(each(Emoji.all), parts, arrows, each(20, 21))
}

test "where an edit leaves the cursor inside an emoji, her next letter is drawn at the cursor" {
  (start, end) = each(("👍", "🏽"), ("🇳", "🇴"), ("❤", "\u{fe0f}"), ("👩‍👩\u{200d}", "👧"))
  var player = Player.new("Dormitory")
  before = player.press("{end}{go_to_start}{pasted(start)}")
  var after = player.press("X")
  after.cursor = before.cursor
  expect from_cursor(after) == "X{end}"
}
