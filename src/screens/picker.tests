// The picker, from Ctrl-F to the last word of an ending.
import extra/term_ui as ui
import ../app { App }
import ../letters { clean }
import ../lexicon { Lexicon }
import ../theme
import ./keyboard {
  alt_b, alt_backspace, alt_f, backspace, down, edit_original, enter, erase_letter, erase_word,
  escape, f1, home, interrupt, lock, new_line, page_down, page_up, pasted, pick, quit, redo,
  restore, right, shift_tab, strike, tab, undo, up,
}
import ./player { Player, Stroke, Strokes, short_list, word_list }
import ./reading { cursor_row, listed, picker_lines, previewed, styled_below }

fn runs_of_a(longest: Size) -> Text { List.filled_by(longest, at => "a".repeat(at + 1)).join(" ") }

// A lone Esc has a test of its own, and here it's sent as a key that can't be mistaken for Alt.
fn Player.queue(edit self, stroke: Stroke) {
  if stroke is :cancel {
    @session.send_event(:key(:escape, :plain))
  } else {
    @session.send_keys(stroke.keys)
  }
}

test "Ctrl-F lists each word of an ending in place of the suggestions and gauges, until Esc" {
  var player = Player.new("Dormitory", list: short_list)
  frame = player.press(each("", tab) + pick)
  expect picker_lines(frame) == [
    "Picker · 7 words", "dormitory", "room dirty", "dirty room", "moor dirty", "my rod riot",
    "rod my riot", "riot my rod",
  ]
  expect styled_below(frame, "Your passage", theme.proposed) == "Dormitory"
  expect previewed(frame) == "Dormitory" and player.pause().text() == frame.text()
  expect not frame.text().contains("Vowels") and not frame.text().contains("Swaps")
  expect previewed(player.press(down)) == "Room"

  expect picker_lines(player.press(escape)).is_empty() and player.written() == ""
  expect player.pause().text().contains("★ my rod riot")
}

test "a word from the picker goes at the end, and leaves a lock alone" {
  var player = Player.new("Dormitory", list: short_list)
  frame = player.press("dirty{lock}{home}{pick}" + each(enter, " "))
  expect player.written() == "[dirty] room"
  expect picker_lines(frame).is_empty() and frame.text().contains("A perfect anagram")
  _ = player.press(undo)
  expect player.written() == "[dirty]"
}

test "Ctrl-F says why it can't open the picker" {
  (original, keys, notice) = each(
    ("Dormitory", "z", "while you're overdrawn"),
    ("Dormitory", "dirty room", "You've finished"),
    ("Dormitory", "dirty rooms", "while you're overdrawn"),
    ("", "{tab}{enter}", "aren't near the end"),
    ("", "{tab}{enter}z", "while you're overdrawn"),
    ("a".repeat(25), "", "aren't near the end"),
  )
  var player = Player.new(original, list: short_list)
  frame = player.press(keys + pick)
  expect frame.text().contains(notice) and picker_lines(frame).is_empty()
}

test "a Ctrl-F that's refused leaves a preview as it was" {
  var player = Player.new("Dormitory", list: short_list)
  expect previewed(player.press("z di{tab}{pick}")).trim() == "dirty"
}

test "an empty picker says that her list has no ending, and Enter does nothing there" {
  (original, written) = each(("Dormitory", "dry"), ("a".repeat(25), "a"))
  var player = Player.new(original, list: short_list)
  frame = player.press("{written}{pick}{down}{page_down}{enter} ")
  expect picker_lines(frame) == ["Picker · 0 words"] and player.written() == written
  expect frame.text().contains("Your word list has no ending")
}

test "the picker pages through all its rows at any height, and leaves the original unscrolled" {
  (rows, page) = each((2, 1), (4, 1), (5, 1), (7, 3), (12, 3), (24, 7))
  var player = Player.new("a".repeat(20) + "\n.".repeat(30), (80, rows), runs_of_a(20))
  expect picker_lines(player.press(pick))[0] == "Picker · 20 words"
  for (keys, row) in [
    (up, 0),
    (page_down, page),
    (down + page_down, 2 * page + 1),
    (page_down.repeat(20) + down, 19),
    (page_up, 19 - page),
    (page_up.repeat(20), 0),
  ] {
    frame = player.press(keys)
    word = "a".repeat(if row == 0 { 20 } else { row })
    expect cursor_row(frame)?.trim().lower_ascii() == word and player.screen.first_row == 0
    if rows >= 5 { expect ui.highlighted_text(frame).trim() == word }
  }
}

test "PgDn moves by the rows that the picker shows, whatever the original and the last notice" {
  original = "a".repeat(20) + each("", "\n.".repeat(30))
  var player = Player.new(original, (each(20, 80), each(5..=26)), runs_of_a(20))
  shown = picker_lines(player.press(pick)).size - 1
  _ = player.press(each("", restore) + page_down)
  expect player.screen.app.picker?.choice == shown
}

test "any other key or paste closes the picker, and then acts as usual" {
  keys =
    each(",", "1", tab, right, lock, erase_word, new_line, f1, alt_b, pasted("ro"), edit_original)
  var player = Player.new("Dormitory", list: short_list)
  var other = Player.new("Dormitory", list: short_list)
  expect player.press("dirty{pick}{down}{keys}").text() == other.press("dirty{keys}").text()
  expect player.screen.app.rewrite.draft == other.screen.app.rewrite.draft
}

test "she builds an ending word by word, with undo, redo and a comma of her own" {
  var player = Player.new("Dormitory", list: short_list)
  expect listed(player.press("{pick}ri{enter}")) == "my rod" and player.written() == "Riot"
  expect listed(player.press("{down} ")) == "my" and player.written() == "Riot rod"
  undone = player.press("m{undo}")
  expect listed(undone) == "my rod" and previewed(undone) == " my" and player.written() == "Riot"
  expect listed(player.press("r{redo}")) == "my" and player.written() == "Riot rod"
  expect picker_lines(player.press(",")).is_empty() and player.written() == "Riot rod,"

  finished = player.press("{pick}{enter}")
  expect player.written() == "Riot rod, my" and picker_lines(finished).is_empty()
  expect finished.text().contains("A perfect anagram")
}

test "what she types shows in the heading and narrows the rows, and Backspace erases only that" {
  var player = Player.new("no no noon", list: "noon no on")
  expect picker_lines(player.press("1{pick}"))
    == ["Picker · 3 words", "noon noon", "no noon no", "on noon no"]
  expect picker_lines(player.press("NO")) == ["Picker: NO · 2 words", "no noon no", "noon noon"]
  frame = player.press("x{enter}")
  expect picker_lines(frame) == ["Picker: NOx · 0 words"]
  expect frame.text().contains("no ending with a word that begins this way")

  erase = each(backspace, erase_letter)
  expect listed(player.press(erase)) == "no noon"
  expect listed(player.press(erase.repeat(5))) == "noon no on" and player.written() == "1"
}

test "an apostrophe or a separate accent narrows the picker, and doesn't close it" {
  var player = Player.new("test", list: "test te'st")
  expect listed(player.press("{pick}te\u{301}’")) == "te'st" and player.written() == ""
}

test "undo closes the picker where Ctrl-F couldn't open it, and not if there's nothing to undo" {
  (original, keys) = each(
    ("a".repeat(25), "a"),
    ("Dormitory", "z{backspace}"),
    ("Dormitory", "dirty room{backspace}"),
  )
  var player = Player.new(original, list: short_list)
  expect not picker_lines(player.press(keys + pick)).is_empty()
  expect picker_lines(player.press(undo)).is_empty()

  player = Player.new("Dormitory", list: short_list)
  frame = player.press("{pick}r{undo}")
  expect picker_lines(frame)[0] == "Picker · 7 words" and frame.text().contains("nothing to undo")
}

test "the heading says when the search gave up, and she can then ask about one word" {
  (columns, heading) = each(
    (80, "Picker · 0 words · there may be more words or shorter ways"),
    (30, "Picker · 0 words or more"),
  )
  var player = Player.new("", (columns, 24))
  player.screen.app = App.new(clean("Dormitory"), Lexicon.parse("dry dirt trod my rod riot"), 150)
  frame = player.press(pick)
  expect picker_lines(frame) == [heading] and frame.text().contains("None found before")
  expect picker_lines(player.press("rio")) == ["Picker: rio · 1 word", "riot my rod"]
}

test "the built-in list has 1,024 next words for the sample passage" {
  set_time_limit(120s)
  written = "A wise woman knows that no gentleman of good fortune is safe until a lady gives up his"
  var player = Player.new("")
  player.screen.app = App.new([], Lexicon.starter())
  frame = player.press("{tab}{enter}{pasted(written)}{pick}")
  expect picker_lines(frame)[0] == "Picker · 1,024 words"
    and listed(frame).starts_with("an in and ")
  rows = player.screen.app.picker?.rows else panic("the picker is open")
  expect rows.map(row => row.rest.size) == List.filled(841, 3) + List.filled(183, 4)

  next = player.press("title{enter}")
  expect player.written() == "{written} title" and picker_lines(next)[0] == "Picker · 566 words"
  expect listed(next).starts_with("bat raft decision ")
}

test "an Esc that's typed ahead in the picker doesn't swallow the next key" {
  next = each("di", "D", " ", enter, tab, shift_tab, up, escape, pick, undo, strike)
  var hasty = Player.new("Dormitory"), slow = Player.new("Dormitory")
  for keys in ["my", pick, escape] { _ = slow.press(keys) }
  expect hasty.press("my{pick}{escape}{next}").text() == slow.press(next).text()
}

test "Alt-Backspace and Alt-F close the picker, and keep their own meanings" {
  (keys, expected) = each(("{pick}r{alt_backspace}X", "my X"), ("{home}{pick}{alt_f}X", "myX rod"))
  var player = Player.new("Dormitory", list: "my rod riot")
  _ = player.press("my rod{keys}")
  expect player.written() == expected
}

test "Ctrl-Q and Ctrl-C quit from the picker, even right behind an Esc" {
  var player = Player.new("Dormitory")
  _ = player.press(pick + each("", escape) + each(quit, interrupt))
  expect player.session.has_quit() and player.written() == ""
}

test "keys typed ahead give what keys typed slowly do, even if the picker's search gives up" (
  strokes: Strokes,
  effort: u8?,
) {
  var hasty = Player.new("Dormitory"), slow = Player.new("Dormitory")
  if effort is some(steps) {
    hasty.screen.app = App.new(clean("Dormitory"), Lexicon.parse(word_list), 4 * Int(steps))
    slow.screen = hasty.screen
  }

  for stroke in [Stroke.open_picker] + strokes {
    hasty.queue(stroke)
    slow.queue(stroke)
    _ = slow.press("")
    _ = slow.pause()
  }

  _ = hasty.press("")
  expect hasty.pause().text() == slow.pause().text()
}
