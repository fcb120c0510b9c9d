import ./fixtures { draft_of, marked }
import ./letters { clean }

fn Editor.type_in(edit self, text: Str) {
  for char in text.chars { expect @perform(:insert([char])) is none }
}

fn Editor.after(edit self, command: Command) -> Text {
  expect @perform(command) is none
  marked(@draft)
}

test "text is typed and erased at the cursor" {
  var editor = Editor.new(draft_of("dirty room"))
  _ = editor.after(:move(:word_left))
  editor.type_in("old ")
  expect editor.after(:erase(:right)) == "dirty old oom"
  expect editor.after(:erase(:word_left)) == "dirty oom"
  expect editor.after(:erase(:left)) == "dirtyoom"
}

test "undo takes back a typed word, a paste or a lock at a time" {
  var editor = Editor.new(Draft.new([]))
  editor.type_in("one two")
  _ = editor.after(:toggle_lock)
  expect editor.after(:insert(clean(" and more"))) == "one [two] and more"
  for expected in ["one [two]", "one two", "one ", ""] { expect editor.after(:undo) == expected }
  expect editor.perform(:undo) == :nothing_to_undo
  expect editor.after(:redo) == "one "
  editor.type_in("x")
  expect editor.perform(:redo) == :nothing_to_redo
}

test "erasing stops at a locked word" {
  var editor = Editor.new(draft_of("[cat] s"))
  _ = editor.after(:erase(:left))
  expect editor.after(:erase(:left)) == "[cat]"
  expect editor.perform(:erase(each(:left, :word_left, :start))) == :locked
}

test "any edits can be undone, and then redone" (commands: List<Command>) {
  var editor = Editor.new(draft_of("a [cat] sat"))
  for command in commands {
    // Only the screen's layout makes this command, from a position in the draft.
    if command is :move_to(position) and position > editor.draft.cells.size { continue }
    _ = editor.perform(command)
  }

  last = marked(editor.draft)
  var steps = 0
  while editor.perform(:undo) is none { steps += 1 }
  expect marked(editor.draft) == "a [cat] sat"
  for _ in 0..steps { _ = editor.after(:redo) }
  expect marked(editor.draft) == last
}
