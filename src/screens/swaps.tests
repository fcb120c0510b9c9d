// Swaps, and what their previews keep in view.
import extra/tui { Frame }
import ../theme
import ./keyboard { enter, escape, go_to_start, lock, pasted, shift_tab, tab }
import ./player { Columns, Player }
import ./reading { cursor_row, first_offers, previewed, section }

// Writes "Zebras run." among twelve lines that are each "hm", with this many of them above it.
fn player_with_zebras(above: Size, size: (Int, Int)) -> Player {
  var player = Player.new("zebra run cats" + " hm".repeat(12), size, "zebra cats")
  _ = player.press("hm{enter}".repeat(above) + "Zebras run." + "{enter}hm".repeat(12 - above))
  player
}

// Stands for the rest of her passage. Each row of it has a #, and it has no word to swap.
table Filler | text: Str {
  word       | "### "
  line       | "#\n"
  unspaced   | "#####"
}

type Fillers = List<Filler> where it.size <= 16
type WordSize = Int where 1 <= it <= 17
type ClosingSize = Int where 0 <= it <= 7
type Rows = Int where 2 <= it <= 26

// Returns whether each row of her passage that's on the screen has any new text.
fn rows_with_new_text(frame: Frame) -> List<Bool> {
  frame.runs().filter_map(row => {
    is_new = row.any(run => run.style == theme.proposed)
    if is_new or row.any(run => run.text.has('#')) { is_new } else { none }
  })
}

test "a swap is offered when no ending fits, unless the word is locked" {
  var player = Player.new("Dormitory")
  _ = player.press("dirt moor")
  frame = player.pause().text()
  expect frame.contains("None in your word list") and frame.contains("★ dirt → dirty")
  _ = player.press("{go_to_start}{lock}")
  expect not player.pause().text().contains("dirt →")
  expect player.press("{lock}{tab}{enter}").text().contains("A perfect anagram")
  expect player.written() == "dirty moor"
}

test "a swap search that can't try everything says so, and one that can says there's none" {
  // With the 24 letters that are left, a word of 25 makes too large a pool.
  (size, expected) =
    each((24, "No unlocked word has one."), (25, "None found before the search gave up."))
  var player = Player.new("x".repeat(size + 24), (120, 24))
  _ = player.press("x".repeat(size))
  expect first_offers(player.pause()) == "None fit here. None in your word list. {expected}"
}

test "a swap's preview shows a word that's far above, and then the view follows her cursor" {
  var player = player_with_zebras(0, each((80, 24), (20, 2)))
  preview = player.press(tab)
  expect player.screen.app.chosen()?.label == "Zebras → Zebra, then cats"
  expect preview.text().lines().has(" Zebra run.") and previewed(preview) == "Zebra"

  back = player.press(escape)
  expect cursor_row(back) == " hm" and back.cursor?.0 == 3
  expect not back.text().lines().has(" Zebras run.")

  taken = player.press("{tab}{enter}")
  expect player.written() == "Zebra run." + "\nhm".repeat(12) + " cats"
  expect cursor_row(taken) == " hm cats"
}

test "a swap's preview shows its closing phrase too, if both fit" {
  var player = player_with_zebras(6, (80, 24))
  preview = player.press(tab)
  expect section(preview, "Your passage").size == 8
  expect preview.text().lines().has(" Zebra run.") and cursor_row(preview) == " hm cats"
}

test "on any terminal, a swap shows its whole word, and its closing phrase if that fits too" (
  above: Fillers,
  below: Fillers,
  word: WordSize,
  closing: ClosingSize,
  columns: Columns,
  rows: Rows,
) {
  list = "{"a".repeat(word)} {"b".repeat(closing)}"
  var player = Player.new(list, (columns, 100), list)
  (before, after) = (above.map(part => part.text).join(""), below.map(part => part.text).join(""))
  whole = player.press(pasted("{before}z{after}#") + shift_tab)
  label = copy (player.screen.app.chosen()?.label else panic("the z can be swapped"))
  new_word = label.trim_prefix("z → ").cut(',').0

  player.session.resize((columns, rows))
  frame = player.press("")
  expect previewed(frame).starts_with(new_word)

  // The tall terminal shows how many rows there are from the word to the closing phrase.
  all_rows = rows_with_new_text(whole)
  if all_rows.size - (all_rows.find(true) else 0) <= rows_with_new_text(frame).size {
    expect previewed(frame) == previewed(whole)
    expect cursor_row(frame) == cursor_row(whole)
  } else {
    // The end is out of view, and no other row is where her next letter would go.
    expect frame.cursor is none
  }

  player.expect_writing_in(player.press(each(escape, enter)))
}

test "a swapped word that's longer than a row is shown whole, or else from its start" {
  (rows, shown) = each((2, 17), (24, 20))
  var player = Player.new("a".repeat(20), (20, rows), "a".repeat(20))
  frame = player.press("#{enter}".repeat(9) + "z" + "{enter}#".repeat(9) + shift_tab)
  expect previewed(frame) == "a".repeat(shown)
}
