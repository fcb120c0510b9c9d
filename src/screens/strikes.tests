// Striking words out of her list, and restoring them.
import extra/term_ui as ui
import ./keyboard {
  backspace, down, edit_original, enter, escape, page_down, pick, restore, right, shift_tab, strike,
  tab, undo,
}
import ./player { Player, short_list }
import ./reading { first_offers, listed, picker_lines, previewed }

test "a struck completion is no longer suggested, though she can type it" {
  var player = Player.new("Dormitory", list: short_list)
  expect player.press("dirty {tab}").text().contains("dirty room")
  frame = player.press(strike).text()
  expect frame.contains("“room” is struck") and not frame.contains("preview")
  expect player.written() == "dirty "

  _ = player.pause()
  expect player.offered(:completion) == ["moor"] and player.offered(:ending) == ["moor"]
  expect not player.offered(:swap).any(label => label.contains("room"))
  expect player.press("room").text().contains("A perfect anagram")
}

test "a struck word is neither a swap nor in a swap's closing phrase, until it's restored" {
  var player = Player.new("Dormitory", list: "dirty room")
  _ = player.press(each("di", "ro") + "{tab}{strike}{backspace}{backspace}dry")
  _ = player.pause()
  expect not player.screen.app.suggestions.any(offer => offer.effect is :finishes)
  _ = player.press(restore)
  _ = player.pause()
  expect player.offered(:swap) == ["dry → dirty, then room"]
}

test "a strike isn't an undo step, and outlasts correcting the original" {
  var player = Player.new("Dormitory", list: short_list)
  _ = player.press("di{tab}{strike}{undo}")
  expect player.written() == ""
  _ = player.press("di{edit_original}{enter}")
  expect player.offered(:completion).is_empty()
  expect player.press(restore).text().contains("“dirty” is restored")
  expect player.offered(:completion) == ["dirty"]
  expect player.press(restore).text().contains("no struck word to restore")
}

test "Ctrl-R restores a word from the original's screen, and stays on that screen" {
  var player = Player.new("Dormitory", list: "room")
  frame = player.press("dirty {tab}{strike}{edit_original}{restore}").text()
  expect player.screen.app.stage == :pasting and not frame.contains("Your passage")
  expect frame.contains("“room” is restored.")
  _ = player.press("{enter}{tab}{enter}")
  expect player.written() == "dirty room "
}

test "with no word to strike, Ctrl-X says what it's for and changes nothing" {
  var player = Player.new("Dormitory", list: short_list)
  _ = player.press("dirty " + each("", "{tab}{right}", shift_tab, edit_original))
  before = (player.screen.app.suggestions, player.screen.app.choice)
  expect player.press(strike).text().contains("Ctrl-X strikes out")
  expect (player.screen.app.suggestions, player.screen.app.choice) == before
  expect player.press(restore).text().contains("no struck word to restore")
}

test "a word that's struck in the picker is gone from its rows, the endings and the completions" {
  var player = Player.new("Dormitory", list: short_list)
  frame = player.press("{pick}{down}{down}{strike}")
  expect frame.text().contains("“dirty” is struck")
  expect listed(frame) == "dormitory my rod riot" and ui.highlighted_text(frame).trim() == "rod"

  _ = player.press(escape)
  _ = player.pause()
  expect player.offered(:ending) == ["dormitory", "my rod riot"]
  for keys in ["di", "{edit_original}{enter}"] {
    expect first_offers(player.press(keys)).starts_with("None fit here.")
  }

  expect first_offers(player.press(restore)).words().get(1) == "dirty"
  expect player.press(restore).text().contains("no struck word to restore")
}

test "striking and restoring keep the picker open, with what she typed" {
  var player = Player.new("Dormitory", list: short_list)
  struck = player.press("{pick}r{page_down}{strike}")
  expect picker_lines(struck) == ["Picker: r · 1 word", "room dirty"]
    and previewed(struck) == "Room"
  expect listed(player.press(strike)) == ""
  expect player.press(strike).text().contains("Ctrl-X strikes out")
  expect listed(player.press(restore)) == "room"
  expect previewed(player.press("{backspace}{down}{down}")) == "Dirty"

  restored = player.press(restore)
  expect listed(restored) == "dormitory room dirty moor my rod riot"
  expect restored.text().contains("“riot” is restored") and previewed(restored) == "Dormitory"
  expect previewed(player.press("{down}{restore}")) == "Room"
}
