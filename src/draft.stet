// A passage that's being written, with its cursor and its locked words.
import unicode
import ./letters { is_spacing_mark, is_word_part, is_zero_width, letter_of }

// The first character of a locked word is marked apart from the rest, so that the locked cells by
// themselves say where each locked word begins.
pub type Lock = free | starts | continues

pub data Cell { char: Char, lock: Lock = :free }

pub fn Cell.is_locked(self) -> Bool { @lock != :free }

// The cells from `start` up to `end`.
pub data Span { start: Size, end: Size } where start <= end

pub type Draft { pub readonly cells: List<Cell> = [], pub readonly cursor: Size = 0 }
  where cursor <= cells.size
  // A lock covers a whole word, and nothing else.
  claim every at in 0..@cells.size { may_follow(cell_before(@cells, at), @cells[at]) }

// The start of the passage is like a space.
fn cell_before(cells: [Cell], at: Size) -> Cell {
  if at == 0 { Cell { char: ' ' } } else { cells[at - 1] }
}

fn may_follow(left: Cell, right: Cell) -> Bool {
  match right.lock {
    :free => not (left.is_locked() and is_word_part(right.char))
    :starts => not is_word_part(left.char) and is_word_part(right.char)
    :continues => left.is_locked() and is_word_part(right.char)
  }
}

// Returns whether two drafts have the same locked words, in the same order.
pub spec fn has_same_locks(a: Draft, b: Draft) -> Bool {
  a.cells.filter(cell => cell.is_locked()) == b.cells.filter(cell => cell.is_locked())
}

// Returns whether `after` has all that `before` has on each side of a span.
pub spec fn keeps_all_but(after: Draft, before: Draft, span: Span) -> Bool {
  rest = before.cells.size - span.end
  span.start + rest <= after.cells.size
    and after.cells[..span.start] == before.cells[..span.start]
    and after.cells[after.cells.size - rest..] == before.cells[span.end..]
}

// Returns a draft that has no locks, with the cursor at its end.
pub fn Draft.new(text: [Char]) -> Draft { Draft { cells: free_cells(text), cursor: text.size } }

fn free_cells(text: [Char]) -> List<Cell> { text.map(char => Cell { char }) }

pub fn Draft.chars(self) -> List<Char> { @cells.map(cell => cell.char) }

pub fn Draft.chars_in(self, span: Span) -> List<Char> {
  @cells[span.start..span.end].map(cell => cell.char)
}

// Puts `text` in place of a span, and the cursor after it. Returns false if that would change a
// locked word, split it or join something to it. Every change to the text is made here.
pub fn Draft.replace(edit self, span: Span, text: [Char]) -> Bool {
  require span.end <= @cells.size
  claim has_same_locks(self, old self)
  claim if result {
    @cells == (old @cells)[..span.start] + free_cells(text) + (old @cells)[span.end..]
  } else {
    self == old self
  }

  // Only a lock in the span, or right beside it, can stop an edit.
  claim result or any at, cell in @cells { span.start - 1 <= at <= span.end and cell.is_locked() }

  if @cells[span.start..span.end].any(cell => cell.is_locked()) { return false }

  cells = @cells[..span.start] + free_cells(text) + @cells[span.end..]
  cursor = span.start + text.size
  if not is_sound_at(cells, span.start) or not is_sound_at(cells, cursor) { return false }

  self = Draft { cells, cursor }
  true
}

fn is_sound_at(cells: [Cell], seam: Size) -> Bool {
  seam == cells.size or may_follow(cell_before(cells, seam), cells[seam])
}

// Locks or unlocks the word that the cursor is in or just after. Returns false if there isn't one.
pub fn Draft.toggle_lock(edit self) -> Bool {
  claim @chars() == (old self).chars()
  spec target = old @word_at(@cursor)

  // Without a letter, there might be nothing on the screen to show the lock.
  claim result == any at in target.start..target.end { letter_of(@cells[at].char) is not none }
  claim every at, cell in @cells {
    (cell.is_locked() != (old @cells)[at].is_locked())
      == (result and target.start <= at < target.end)
  }

  word = @word_at(@cursor)
  if @cells[word.start..word.end].all(cell => letter_of(cell.char) is none) { return false }

  was_locked = @cells[word.start].is_locked()
  @cells = List.filled_by(@cells.size, at => {
    lock: Lock = if was_locked { :free } else if at == word.start { :starts } else { :continues }
    if word.start <= at < word.end { Cell { ..@cells[at], lock } } else { @cells[at] }
  })

  true
}

// Returns the word that touches this position, which is an empty span if none does.
pub fn Draft.word_at(self, position: Size) -> Span {
  require position <= @cells.size
  claim result.start <= position <= result.end <= @cells.size
  claim every at in result.start..result.end { is_word_part(@cells[at].char) }
  claim result.start == 0 or not is_word_part(@cells[result.start - 1].char)
  claim result.end == @cells.size or not is_word_part(@cells[result.end].char)

  var start = position, end = position
  while start > 0 and is_word_part(@cells[start - 1].char) { start -= 1 }
  while end < @cells.size and is_word_part(@cells[end].char) { end += 1 }
  Span { start, end }
}

// Returns whether a word is a piece of a numeral, an abbreviation or a compound, as the words of
// "3rd", "U.S.A" and "well-read" are.
pub fn Draft.is_joined(self, word: Span) -> Bool {
  require word.end <= @cells.size

  if joins(@cells.get(word.end)?.char, @cells.get(word.end + 1)?.char) { return true }
  if word.start == 0 { return false }

  // A letter's marks don't come between it and what follows.
  beyond = @cells[..word.start - 1].last_where(
    cell => not is_zero_width(cell.char) and not is_spacing_mark(cell.char)
  )
  joins(@cells[word.start - 1].char, beyond?.char)
}

// `touching` is the character on one side of a word, and `beyond` is the next one on that side.
fn joins(touching: Char?, beyond: Char?) -> Bool {
  match (touching, beyond) {
    (some('.' | '-' | '\u{2010}' | '\u{2011}'), some(char)) => {
      letter_of(char) is not none or unicode.is_digit(char)
    }
    (some(char), _) => unicode.is_digit(char)
    (none, _) => false
  }
}

pub fn Draft.move_to(edit self, position: Size) {
  require position <= @cells.size
  claim @cells == old @cells

  @cursor = position
}
