// How the screen is laid out at each size. The tests of each of its features are in screens/.
import ./screens/keyboard { backspace, enter, lock, pick, tab }
import ./screens/player { Player, Strokes }
import ./screens/reading { cursor_row }

type Side = Int where 0 <= it <= 100

test "any events can be drawn at any size, and leave her writing and overdraft in view" (
  strokes: Strokes,
  events: List<tui.Event>,
  columns: Side,
  rows: Side,
) {
  var player = Player.new("Dormitory", (columns, rows))
  for stroke in strokes { player.session.send_keys(stroke.keys) }
  for event in events { player.session.send_event(event) }
  frame = player.press("")
  if columns >= 20 and rows >= 2 {
    player.expect_writing_in(frame)
    state = player.screen.app
    debts = state.shown_supply().overdraft()
    if state.stage is :writing and not debts.is_empty() {
      expect frame.text().contains("Overdrawn")
    }
  }
}

test "she sees her writing and her overdraft at every height, with or without a notice" {
  var player = Player.new("", (each(20, 40, 60, 80), each(2..=26)))
  expect cursor_row(player.press(tab))?.contains("wife.") == true
  for keys in ["{enter}it is it is zzz", "{lock}{backspace}"] {
    frame = player.press(keys)
    expect cursor_row(frame)?.trim() == "it is it is zzz"
    expect frame.text().contains("Overdrawn: z×3")
  }
}

test "a shorter terminal leaves out the counts, then the headings, then the gauges" {
  rows = each(2..=24)
  var player = Player.new("", (80, rows))
  frame = player.press("{tab}{enter}it").text()
  expect frame.contains("It is a truth") == (rows >= 3)
  expect frame.contains("^Q quit") == (rows >= 4)
  expect frame.contains("None fit here") == (rows >= 5)
  expect frame.contains("Awkward") == (rows >= 7)
  expect frame.contains("Your passage") == (rows >= 11)
  expect frame.contains("  a  b  c") == (rows >= 13)
}

test "a rescue file's path is on one row, on any terminal that has a row for a notice" {
  path = "/home/her/with-a-rather-long-name/.local/state/anagrams/rescued-12.txt"
  var player = Player.new(each("", "Dormitory"), (80, each(4..=24)))
  player.screen.app.notice = :rescued(path)
  expect player.press("").text().contains(path)
}

test "the key help gives the keys for picking and striking, on one row of an ordinary terminal" {
  (keys, expected) = each(("", "^F"), (tab, each("^X", "^R")), (pick, each("^X", "^R", "Esc")))
  var player = Player.new("Dormitory")
  expect player.press(keys).text().lines()[23].contains(expected)
  expect footer_rows(player.screen.app, 78).size == 1
}
