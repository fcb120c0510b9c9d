// The article "a", which a completion may turn into "an".
import ../fixtures { marked, orchard }
import ../suggestion { Kind }
import ./keyboard { enter, escape, left, pasted, pick, redo, strike, tab, undo }
import ./player { Player }
import ./reading { cursor_row, first_offers, ledger_count, listed, previewed }

const fruit = "apple pear useful orange"

test "a completion previews its article's n, and one undo takes back both" {
  var player = Player.new(orchard, list: fruit)
  expect ledger_count(player.press("Find a ap"), 'n') == 5

  preview = player.press(tab)
  expect cursor_row(preview)?.trim() == "Find an apple" and ledger_count(preview, 'n') == 4
  expect previewed(preview).trim() == "napple"
  expect player.offered(:completion) == ["apple"]

  back = player.press(escape)
  expect cursor_row(back)?.trim() == "Find a ap" and ledger_count(back, 'n') == 5
  for (keys, expected) in [
    ("{tab}{enter}", "Find an apple "),
    (undo, "Find a ap"),
    (redo, "Find an apple "),
  ] {
    _ = player.press(keys)
    expect player.written() == expected
  }
}

test "Tab and Enter turn a into an just where the completion needs it" {
  (list, typed, expected) = each(
    (fruit, "A or", "An orange "),
    (fruit, "Fine. A or", "Fine. An orange "),
    (fruit, "Find 'a or", "Find 'an orange "),
    (fruit, "Plan A or", "Plan A orange "),
    (fruit, "a us", "a useful "),
    (fruit, "a pe", "a pear "),
    (fruit, "an pe", "an pear "),
    (fruit, "a, ap", "a, apple "),
    (fruit, "sofa ap", "sofa apple "),
    (fruit, "à ap", "à apple "),
    ("apple", "Find a ", "Find an apple "),
    ("apple", "Find a{enter}ap", "Find an\napple "),
    ("élan", "Find a e", "Find an élan "),
  )
  var player = Player.new(orchard, list: list)
  _ = player.press("{typed}{tab}{enter}")
  expect player.written() == expected
}

test "in the middle of her passage, the cursor ends up after the completion" {
  var player = Player.new(orchard, list: fruit)
  _ = player.press("Find a or peel" + left.repeat(5) + "{tab}{enter}")
  expect player.written() == "Find an orange peel"
  _ = player.press("s")
  expect player.written() == "Find an oranges peel"
}

test "a completion that finishes with its article's n comes first, with a star" {
  var player = Player.new("an oak", list: "ok oak")
  expect first_offers(player.press("a o")).starts_with("★ oak")
  expect player.press("{tab}{enter}").text().contains("A perfect anagram")
  expect player.written() == "an oak "
}

test "Ctrl-X strikes a completion's word, and leaves its article as she wrote it" {
  var player = Player.new(orchard, list: "apple an")
  expect player.press("Find a ap{tab}{strike}").text().contains("“apple” is struck")
  expect player.written() == "Find a ap" and player.offered(:completion).is_empty()
}

test "typing and pasting don't adjust an article" {
  var player = Player.new(orchard, list: fruit)
  _ = player.press(each("a apple ", "a " + pasted("apple ")))
  expect player.written() == "a apple "
}

test "an ending or a swap doesn't adjust an article" {
  (typed, kind) = each(("a ", Kind.ending), ("a led no", :swap))
  var player = Player.new("eel on a", list: "eel no")
  _ = player.press(typed)
  _ = player.pause()
  outcomes = player.screen.app.suggestions.filter(offer => offer.kind == kind)
  expect outcomes.map(offer => marked(offer.outcome)) == ["a eel no"]
}

test "the picker doesn't adjust an article, which would spend a letter of the ending" {
  var player = Player.new("eel on a", list: "eel no")
  expect listed(player.press("a {pick}{enter}")) == "no"
  expect player.written() == "a eel"
}
