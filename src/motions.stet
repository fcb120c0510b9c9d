// How far the cursor moves, and how much is erased. Both go the same way, and differ only in which
// characters they won't part.
import ./draft { Draft, Span }
import ./glyphs { attached_in }
import ./letters { is_word_part, is_zero_width }

pub type Motion = left | right | word_left | word_right | start | end

// The cursor never stops inside what's drawn as one, such as an emoji, as it can't be shown there.
pub fn cursor_after(current: Draft, motion: Motion) -> Size {
  is_attached = attached_in(current.chars())
  reach(current, motion, at => is_attached[at])
}

// Erasing takes a character along with the marks drawn on it, but takes an emoji a part at a time.
pub fn erased_by(current: Draft, motion: Motion) -> Span {
  other = reach(current, motion, at => is_zero_width(current.cells[at].char))
  Span { start: min(current.cursor, other), end: max(current.cursor, other) }
}

// Returns where a motion leads from the cursor. If the character there `clings` to the one before
// it, the motion carries on in the same direction.
fn reach(current: Draft, motion: Motion, clings: fn(Size) -> Bool) -> Size {
  claim result <= current.cells.size

  cells = current.cells
  var at = current.cursor
  match motion {
    :left => if at > 0 { at -= 1 }
    :right => if at < cells.size { at += 1 }
    :word_left => {
      while at > 0 and not is_word_part(cells[at - 1].char) { at -= 1 }
      at = current.word_at(at).start
    }
    :word_right => {
      while at < cells.size and not is_word_part(cells[at].char) { at += 1 }
      at = current.word_at(at).end
    }
    :start => at = 0
    :end => at = cells.size
  }

  step = if at < current.cursor { -1 } else { 1 }
  while 0 < at < cells.size and clings(at) { at += step }
  at
}
