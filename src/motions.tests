import ./fixtures { draft_of }

test "the cursor and erasing go by characters and words, and stop at the ends" {
  (from, motion, to) = each(
    (9, Motion.right, 9),
    (9, :word_left, 5),
    (8, :left, 6),
    (6, :right, 8),
    (0, :left, 0),
    (0, :word_right, 3),
  )
  var draft = draft_of("one, tw\u{332}o")
  draft.move_to(from)
  expect cursor_after(draft, motion) == to
  expect erased_by(draft, motion) == Span { start: min(from, to), end: max(from, to) }
}
