// Listing, previewing and taking completions and endings.
import extra/term_ui as ui
import ../theme
import ./keyboard { backspace, enter, escape, right, tab, undo }
import ./player { Player }
import ./reading { first_offers, offer_titles, styled_below }

test "only a suggestion that finishes has a star, and the others are marked by their effect" {
  (original, word, mark) = each(
    ("room", "room", "★"),
    ("zest rate", "zest", "▲"),
    ("toto", "to", "·"),
    ("stretch", "set", "▽"),
  )
  var player = Player.new(original, list: word)
  expect first_offers(player.press("")).starts_with("{mark} {word}")
}

test "the chosen suggestion is highlighted, even if its column has one row" {
  var player = Player.new("Dormitory", (80, each(12, 24)))
  for _ in 0..5 {
    frame = player.press(tab)
    expect ui.highlighted_text(frame).trim() == player.screen.app.chosen()?.label
  }
}

test "Tab previews a completion, Enter takes it and undo takes it back" {
  var player = Player.new("Dormitory")
  expect player.press("dir").text().contains("dirty")
  frame = player.press(tab)
  expect styled_below(frame, "Your passage", theme.proposed).trim() == "dirty"
  expect frame.text().contains("4 of 9") and player.written() == "dir"
  _ = player.press(enter)
  expect player.written() == "dirty "
  _ = player.press(undo)
  expect player.written() == "dir"
}

test "a preview fades the letters that it would use, and Esc brings them back" {
  var player = Player.new("Dormitory")
  preview = player.press("dir{tab}")
  expect styled_below(preview, "Original", theme.strong) == "omor"
  expect preview.text().contains("  d  i  m  o  r  t  y\n  0  0  1  2  1  0  0\n")
  expect styled_below(player.press(escape), "Original", theme.strong) == "omtory"
}

test "Esc or more typing leaves a suggestion untaken" {
  var player = Player.new("Dormitory")
  _ = player.press("dir{tab}" + each(escape, "t{backspace}"))
  _ = player.press(enter)
  expect player.written() == "dir\n"
}

test "Tab says so if there's nothing to suggest" {
  var player = Player.new("Dormitory" + "x".repeat(30))
  expect player.press("x{tab}").text().contains("There are no suggestions")
}

test "endings and swaps share a heading until the last 24 letters, and then have one each" {
  sentence = "These are searched for in the last 24 letters."
  var player = Player.new("a".repeat(25), list: "a")
  early = player.press("")
  expect offer_titles(early) == "Words Endings and swaps"
    and first_offers(early).ends_with(sentence)

  late = player.press("a")
  expect offer_titles(late) == "Words Endings Swaps" and not late.text().contains(sentence)
}

test "endings appear when the typing pauses, and one finishes the anagram" {
  var player = Player.new("Dormitory")
  expect player.press("moor").text().contains("Searching…")
  expect player.pause().text().contains("★ dirty")
  expect player.press("{tab}{enter}").text().contains("A perfect anagram")
  expect player.written() == "moor dirty"
}

test "the search waits until there has been no key for a fifth of a second" {
  var player = Player.new("Dormitory")
  for key in ["m", "o", "o", "r"] {
    _ = player.press(key)
    player.session.advance(150ms)
    expect player.press("").text().contains("Searching…")
  }

  player.session.advance(50ms)
  expect player.press("").text().contains("★ dirty")
}

test "Tab doesn't wait for the pause, and an edit takes the endings away" {
  var player = Player.new("Dormitory")
  preview = player.press("moor{tab}").text()
  expect preview.contains("★ dirty") and not preview.contains("A perfect anagram")
  overdrawn = player.press("z").text()
  expect not overdrawn.contains("★ dirty") and overdrawn.contains("None while you're overdrawn")
}

test "an ending search that gives up says so" {
  set_time_limit(120s)

  // No pairs add up to 23 letters, but there are too many ways to try.
  alphabet = "abcdefghijklmnopqrstuvw"
  pairs = alphabet.char_list().flat_map(a => alphabet.char_list().map(b => "{a}{b}"))
  var player = Player.new(alphabet, (120, 24), pairs.join(" "))
  _ = player.press("")
  expect first_offers(player.pause())
    .ends_with("None found before the search gave up. No unlocked word has one.")
}

test "Right moves the choice to the next column" {
  var player = Player.new("Dormitory")
  _ = player.press("moor {tab}")
  expect player.screen.app.chosen()?.kind == :completion
  _ = player.press(right)
  expect player.screen.app.chosen()?.kind == :ending
}
