// The article "a", which a completion just after it may turn into "an".
import ./draft { Cell, Draft, Span, keeps_all_but }
import ./letters { is_word_part, letter_of }
import ./lexicon { Word }
import ./suggestion { Edit }
import ./supply { Supply }
import ./wording { begins_sentence, without_quotes }

// An "a" that's free to change. `spare_ns` is how many n's it and the next word have between them.
pub data Article { at: Size, spare_ns: Int }

// Returns the article if it's the word just before a span, isn't locked, and has an n left for it.
pub fn Article.before(current: Draft, span: Span, left: Supply) -> Article? {
  claim if result is some(found) {
    found.at < span.start and is_lone_a_before(current, found.at, span.start)
  }

  at = try current.cells[..span.start].find_last_where(cell => cell.char is not ' ' | '\n')
  cell = current.cells[at]
  is_article = cell.char == 'a' or (cell.char == 'A' and begins_sentence(current, at))
  if not is_article or cell.is_locked() { return none }

  word = current.word_at(at)
  is_whole_word = without_quotes(current, word) == Span { start: at, end: at + 1 }
  if not is_whole_word or current.is_joined(word) { return none }

  spare_ns = left.remaining('n')
  if spare_ns > 0 { Article { at, spare_ns } } else { none }
}

// The word's own n's come first.
pub fn Article.becomes_an_before(self, word: Word) -> Bool {
  (first, _) = word.text.bytes.decode_char(0) else panic("a word has a letter")
  letter_of(first) is some('a' | 'e' | 'i' | 'o')
    and word.letters.count(letter => letter == 'n') < @spare_ns
}

// Returns the edits that add the n and then make a completion. The completion is made last, so that
// the cursor ends up after it, and by then the n has moved its place along.
pub fn Article.with_n(self, take completion: Edit) -> List<Edit> {
  n = Edit { span: Span { start: @at + 1, end: @at + 1 }, text: ['n'] }
  Span { start, end } = completion.span
  moved = Span { start: start + n.text.size, end: end + n.text.size }
  [n, Edit { ..completion, span: moved }]
}

// Returns whether `after` differs from `before` only in `word`, and by an n after the a before it.
pub spec fn keeps_all_but_article(after: Draft, before: Draft, word: Span) -> Bool {
  keeps_all_but(after, before, word) or any at in 0..word.start {
    is_lone_a_before(before, at, word.start) and adds_n_after(after, before, at, word)
  }
}

// Returns whether the cell at `at` is an a that's the only letter of a word that isn't joined, with
// just spaces and line breaks between it and `position`.
pub spec fn is_lone_a_before(current: Draft, at: Size, position: Size) -> Bool {
  cells = current.cells
  cells[at].char is 'a' | 'A'
    and not current.is_joined(current.word_at(at))
    and (every between in at + 1..position { cells[between].char is ' ' | '\n' })
    and every earlier in 0..at {
      letter_of(cells[earlier].char) is none
        or any gap in earlier..at { not is_word_part(cells[gap].char) }
    }
}

// Returns whether `after` has all that `before` has on each side of `word`, and an n after `at`.
pub spec fn adds_n_after(after: Draft, before: Draft, at: Size, word: Span) -> Bool {
  rest = before.cells.size - word.end
  word.start + 1 + rest <= after.cells.size
    and after.cells[..word.start + 1]
      == before.cells[..at + 1] + [Cell { char: 'n' }] + before.cells[at + 1..word.start]
    and after.cells[after.cells.size - rest..] == before.cells[word.end..]
}
