// A Session runs the view with no terminal.
import extra/tui { Style }
import ./screens/keyboard {
  backspace, down, edit_original, enter, lock, page_down, page_up, pasted, pick, tab, undo, up,
}
import ./screens/player { Player, Strokes }
import ./screens/reading { cursor_row, styled_below }

test "a pasted passage becomes the original at Enter" {
  var player = Player.new("")
  expect player.press(pasted("Two\r\nlines")).text().contains(" Two\n lines")
  expect player.screen.app.stage == :pasting
  expect player.press(enter).text().contains("Your passage")
}

test "an original without letters is refused" {
  var player = Player.new("")
  expect player.press("42!{enter}").text().contains("needs at least one letter")
}

test "Tab fills an empty original with a sample" {
  var player = Player.new("")
  expect player.press(tab).text().contains("a truth universally")
}

test "used letters fade from the original, and come back when they're erased" {
  var player = Player.new("Dormitory")
  expect styled_below(player.press("dirty"), "Original", theme.strong) == "omor"
  expect styled_below(player.press(backspace), "Original", theme.strong) == "omory"
}

test "when every letter that she can see has faded, none is left" {
  (original, typed) = each(("a\u{1112}\u{119e}\u{11ab}", "\u{1112}a"), ("a\u{3164}b", "ba"))
  var player = Player.new(original)
  expect player.press(typed).text().contains("A perfect anagram")
}

test "overdrawn letters are marked in the new passage" {
  var player = Player.new("Dormitory")
  expect styled_below(player.press("dizzy odd"), "Your passage", theme.overdrawn) == "zzdd"
}

test "a locked word is marked, and refuses edits until it's unlocked" {
  var player = Player.new("Dormitory")
  expect styled_below(player.press("dirty room{lock}"), "Your passage", theme.locked) == "room"
  expect player.press(backspace).text().contains("That would change a locked word")
  expect not player.press("{lock}{backspace}").text().contains("That would change")
  expect player.written() == "dirty roo"
  _ = player.press("{undo}{undo}")
  expect player.written() == "dirty [room]"
}

test "a locked word that's overdrawn shows both" {
  var player = Player.new("Dormitory")
  frame = player.press("zz{lock}")
  expect styled_below(frame, "Your passage", Style { ..theme.overdrawn, underline: true }) == "zz"
  expect frame.cursor == (3, 3)
}

test "the original can be corrected without losing the new passage" {
  var player = Player.new("Dormitor")
  frame = player.press("dirty{edit_original}y{enter}")
  expect player.written() == "dirty" and styled_below(frame, "Your passage", theme.overdrawn) == ""
}

test "Up and Down move the cursor by rows" {
  var player = Player.new("Dormitory")
  _ = player.press("abc{enter}d{up}X{down}Y")
  expect player.written() == "aXbc\ndY"
}

test "a long original scrolls, and a long draft follows the cursor" {
  var player = Player.new("first\n" + "line\n".repeat(30) + "last")
  expect player.press("").text().contains("first")
  frame = player.press(page_down.repeat(40) + "x{enter}".repeat(30) + "zed").text()
  expect frame.contains("last") and frame.contains("zed") and not frame.contains("first")
  expect player.press(page_up.repeat(40)).text().contains("first")
}

type Side = Int where 0 <= it <= 100

test "any events can be drawn at any size, and leave her writing and overdraft in view" (
  strokes: Strokes,
  events: List<tui.Event>,
  columns: Side,
  rows: Side,
) {
  var player = Player.new("Dormitory", (columns, rows))
  for stroke in strokes { player.session.send_keys(stroke.keys) }
  for event in events { player.session.send_event(event) }
  frame = player.press("")
  if columns >= 20 and rows >= 2 {
    player.expect_writing_in(frame)
    state = player.screen.app
    debts = state.shown_supply().overdraft()
    if state.stage is :writing and not debts.is_empty() {
      expect frame.text().contains("Overdrawn")
    }
  }
}

test "she sees her writing and her overdraft at every height, with or without a notice" {
  var player = Player.new("", (each(20, 40, 60, 80), each(2..=26)))
  expect cursor_row(player.press(tab))?.contains("wife.") == true
  for keys in ["{enter}it is it is zzz", "{lock}{backspace}"] {
    frame = player.press(keys)
    expect cursor_row(frame)?.trim() == "it is it is zzz"
    expect frame.text().contains("Overdrawn: z×3")
  }
}

test "a shorter terminal leaves out the counts, then the headings, then the gauges" {
  rows = each(2..=24)
  var player = Player.new("", (80, rows))
  frame = player.press("{tab}{enter}it").text()
  expect frame.contains("It is a truth") == (rows >= 3)
  expect frame.contains("^Q quit") == (rows >= 4)
  expect frame.contains("None fit here") == (rows >= 5)
  expect frame.contains("Awkward") == (rows >= 7)
  expect frame.contains("Your passage") == (rows >= 11)
  expect frame.contains("  a  b  c") == (rows >= 13)
}

test "a rescue file's path is on one row, on any terminal that has a row for a notice" {
  path = "/home/her/with-a-rather-long-name/.local/state/anagrams/rescued-12.txt"
  var player = Player.new(each("", "Dormitory"), (80, each(4..=24)))
  player.screen.app.notice = :rescued(path)
  expect player.press("").text().contains(path)
}

test "the key help gives the keys for picking and striking, on one row of an ordinary terminal" {
  (keys, expected) = each(("", "^F"), (tab, each("^X", "^R")), (pick, each("^X", "^R", "Esc")))
  var player = Player.new("Dormitory")
  expect player.press(keys).text().lines()[23].contains(expected)
  expect footer_rows(player.screen.app, 78).size == 1
}
