// The spaces and capitals that a suggestion gets after quotes and other punctuation.
import ./keyboard { enter, pasted, pick }
import ./player { Player }

test "an unpaired straight quote doesn't spoil the spacing at a later one" {
  (original, written, added) = each(
    ("Dormitory", `12" "dirty"`, " room"),
    ("Dormitory", `12" dirty "`, "room"),
    ("Dormitory", `dirty ("`, "room"),
    ("Dormitory", `"dirty—"`, " room"),
    ("Dormitory dirty", "\"Dirty.\n\n\"Dirty.\"", " Room"),
  )
  var player = Player.new(original, list: "room")
  _ = player.press(pasted(written) + pick + enter)
  expect player.written() == written + added
}

test "a word follows a slash, a dash or a bracket directly, and « only with a double quote" {
  (written, added) = each(
    (each("dirty/", "dirty—", "dirty [", "dirty. (", `dirty «"`), "room"),
    (each("dirty «", "dirty «'"), " room"),
  )
  var player = Player.new("Dormitory", list: "room")
  _ = player.press(written + pick + enter)
  expect player.written() == written + added
}
