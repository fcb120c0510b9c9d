import ./fixtures { draft_of, marked }
import ./letters { clean }

fn appended(written: Str, text: Str, must_finish: Bool) -> Text {
  current = draft_of(written)
  change = Edit { span: Span { start: current.cursor, end: current.cursor }, text: clean(text) }
  marked(checked_outcome(clean("Dormitory"), current, [change], must_finish))
}

test "a proposal that breaks a rule is caught" {
  expect appended("[dirt]", "y", false) fails :changes_a_lock
  expect appended("dirty", " rooms", false) fails :overdraws
  expect appended("dirty z", "z", false) fails :overdraws
  expect appended("dirty", " rom", true) fails :does_not_finish
}

test "a proposal that keeps the rules goes through" {
  expect appended("[dirty]", " room", true) == "[dirty] room"
  expect appended("zz", " room", false) == "zz room"
}
