// The two passages: giving the original, fading, locking, moving and scrolling.
import extra/tui { Style }
import ../theme
import ./keyboard {
  alt_b, alt_backspace, alt_f, backspace, down, edit_original, enter, go_to_end, go_to_start, lock,
  new_line, page_down, page_up, pasted, tab, undo, up,
}
import ./player { Player }
import ./reading { styled_below }

test "a pasted passage becomes the original at Enter" {
  var player = Player.new("")
  expect player.press(pasted("Two\r\nlines")).text().contains(" Two\n lines")
  expect player.screen.app.stage == :pasting
  expect player.press(enter).text().contains("Your passage")
}

test "an original without letters is refused" {
  var player = Player.new("")
  expect player.press("42!{enter}").text().contains("needs at least one letter")
}

test "Tab fills an empty original with a sample" {
  var player = Player.new("")
  expect player.press(tab).text().contains("a truth universally")
}

test "the original can be corrected without losing the new passage" {
  var player = Player.new("Dormitor")
  frame = player.press("dirty{edit_original}y{enter}")
  expect player.written() == "dirty" and styled_below(frame, "Your passage", theme.overdrawn) == ""
}

test "used letters fade from the original, and come back when they're erased" {
  var player = Player.new("Dormitory")
  expect styled_below(player.press("dirty"), "Original", theme.strong) == "omor"
  expect styled_below(player.press(backspace), "Original", theme.strong) == "omory"
}

test "when every letter that she can see has faded, none is left" {
  (original, typed) = each(("a\u{1112}\u{119e}\u{11ab}", "\u{1112}a"), ("a\u{3164}b", "ba"))
  var player = Player.new(original)
  expect player.press(typed).text().contains("A perfect anagram")
}

test "overdrawn letters are marked in the new passage" {
  var player = Player.new("Dormitory")
  expect styled_below(player.press("dizzy odd"), "Your passage", theme.overdrawn) == "zzdd"
}

test "a locked word is marked, and refuses edits until it's unlocked" {
  var player = Player.new("Dormitory")
  expect styled_below(player.press("dirty room{lock}"), "Your passage", theme.locked) == "room"
  expect player.press(backspace).text().contains("That would change a locked word")
  expect not player.press("{lock}{backspace}").text().contains("That would change")
  expect player.written() == "dirty roo"
  _ = player.press("{undo}{undo}")
  expect player.written() == "dirty [room]"
}

test "a locked word that's overdrawn shows both" {
  var player = Player.new("Dormitory")
  frame = player.press("zz{lock}")
  expect styled_below(frame, "Your passage", Style { ..theme.overdrawn, underline: true }) == "zz"
  expect frame.cursor == (3, 3)
}

test "Ctrl-A, Ctrl-E, Ctrl-J and the Alt keys move and edit as they do in a shell" {
  var player = Player.new("Dormitory", list: "room")
  _ = player.press("one two{go_to_start}{alt_f}X{go_to_end}{alt_b}Y")
  _ = player.press("{go_to_end}{new_line}six ten{alt_backspace}Z")
  expect player.written() == "oneX Ytwo\nsix Z"
}

test "Up and Down move the cursor by rows" {
  var player = Player.new("Dormitory")
  _ = player.press("abc{enter}d{up}X{down}Y")
  expect player.written() == "aXbc\ndY"
}

test "a long original scrolls, and a long draft follows the cursor" {
  var player = Player.new("first\n" + "line\n".repeat(30) + "last")
  expect player.press("").text().contains("first")
  frame = player.press(page_down.repeat(40) + "x{enter}".repeat(30) + "zed").text()
  expect frame.contains("last") and frame.contains("zed") and not frame.contains("first")
  expect player.press(page_up.repeat(40)).text().contains("first")
}

test "the original's heading says which rows are shown, and PgDn stops at the last ones" {
  var player = Player.new(List.filled(30, "a").join("\n"), list: "room")
  for (pages, rows) in [(0, "1–4"), (1, "5–8"), (8, "27–30")] {
    frame = player.press(page_down.repeat(pages))
    expect frame.text().contains("Original · rows {rows} of 30, PgUp and PgDn scroll")
  }
}
