// Words that complete the one at the cursor, with the ones that leave the best balance first.
import ./balance { Balance }
import ./draft { Cell, Draft, Span, keeps_all_but }
import ./letters { Letter, is_word_part, letter_of, letters_in }
import ./lexicon { Lexicon, Word, covers, is_listed, mask_of, spelling }
import ./suggestion { Edit, Effect, Suggestion, is_sound, per_kind, propose }
import ./supply { Supply }
import ./wording { as_completion, begins_sentence, follows_apostrophe, without_quotes }

// Between words, every word that fits is a completion. Inside a word or on a locked one, none is.
pub fn completions(original: [Char], current: Draft, words: Lexicon) -> List<Suggestion> {
  claim every offer in result { is_sound(offer, original, current) }

  claim every offer in result { offer.kind is :completion and is_listed(offer.label, words) }

  // A completion changes nothing but the word at the cursor, and the article just before it.
  claim every offer in result {
    keeps_all_but_article(offer.outcome, current, current.word_at(current.cursor))
  }

  word = current.word_at(current.cursor)
  if word.end != current.cursor { return [] }
  if word.start < word.end and current.cells[word.start].is_locked() { return [] }

  span = Span { start: without_quotes(current, word).start, end: word.end }
  typed = current.chars_in(span)
  var left = Supply.of(original, current.chars())
  strain_now = Balance.of(left.spare()).strain()
  left.put_back(typed)
  heap = Balance.of(left.spare())

  article = article_before(current, span)
  usable_ns = if article is none { 0 } else { left.remaining('n') }

  best_words(words, typed, follows_apostrophe(current, span.start), usable_ns, left, heap)
    .map(found => {
      var text = as_completion(current, span, found.text)
      if span.end == current.cells.size { text.push(' ') }

      var edits: List<Edit> = [Edit { span, text }], spent = found.letters
      if article is some(at) and adds_n(found, usable_ns) {
        edits = [
          Edit { span: Span { start: at + 1, end: at + 1 }, text: ['n'] },
          Edit { span: Span { start: span.start + 1, end: span.end + 1 }, text },
        ]
        spent.push('n')
      }

      effect = effect_of(spent, left, heap.without(Balance.of(spent)).strain() - strain_now)
      offer = propose(original, current, :completion, found.text, edits, effect)
      prove if article is some(at) and edits.size == 2 {
        span == word and adds_n_after(offer.outcome, current, at, word)
      }

      prove keeps_all_but_article(offer.outcome, current, word)
      offer
    })
}

// Returns whether `after` differs from `before` only in `word`, and by an n after the a before it.
spec fn keeps_all_but_article(after: Draft, before: Draft, word: Span) -> Bool {
  keeps_all_but(after, before, word) or any at in 0..word.start {
    is_lone_a_before(before, at, word.start) and adds_n_after(after, before, at, word)
  }
}

// Returns whether the cell at `at` is an a that's the only letter of a word that isn't joined, with
// just spaces and line breaks between it and `position`.
spec fn is_lone_a_before(current: Draft, at: Size, position: Size) -> Bool {
  cells = current.cells
  cells[at].char is 'a' | 'A'
    and not current.is_joined(current.word_at(at))
    and (every between in at + 1..position { cells[between].char is ' ' | '\n' })
    and every earlier in 0..at {
      letter_of(cells[earlier].char) is none
        or any gap in earlier..at { not is_word_part(cells[gap].char) }
    }
}

// Returns whether `after` has all that `before` has on each side of `word`, and an n after `at`.
spec fn adds_n_after(after: Draft, before: Draft, at: Size, word: Span) -> Bool {
  rest = before.cells.size - word.end
  word.start + 1 + rest <= after.cells.size
    and after.cells[..word.start + 1]
      == before.cells[..at + 1] + [Cell { char: 'n' }] + before.cells[at + 1..word.start]
    and after.cells[after.cells.size - rest..] == before.cells[word.end..]
}

// Returns the position of the article "a", if that's the word just before a span and isn't locked.
fn article_before(current: Draft, span: Span) -> Size? {
  claim if result is some(at) {
    at < span.start and is_lone_a_before(current, at, span.start)
  }

  at = try current.cells[..span.start].find_last_where(cell => cell.char is not ' ' | '\n')
  cell = current.cells[at]
  is_article = cell.char == 'a' or (cell.char == 'A' and begins_sentence(current, at))
  if not is_article or cell.is_locked() { return none }

  word = current.word_at(at)
  is_whole_word = without_quotes(current, word) == Span { start: at, end: at + 1 }
  if is_whole_word and not current.is_joined(word) { at } else { none }
}

// Returns whether this word turns the article into "an". `usable_ns` is how many n's the two can
// spend between them, or 0 if there's no article to change. The word's own come first.
fn adds_n(word: Word, usable_ns: Int) -> Bool {
  if usable_ns <= 0 { return false }
  (first, _) = word.text.bytes.decode_char(0) else panic("a word has a letter")
  letter_of(first) is some('a' | 'e' | 'i' | 'o')
    and word.letters.count(letter => letter == 'n') < usable_ns
}

// Whether a word leaves any letters, and then their strain. Lower is better.
type Rank = (Bool, Int)

fn best_words(
  words: Lexicon,
  typed: [Char],
  has_apostrophe: Bool,
  usable_ns: Int,
  left: Supply,
  heap: Balance,
) -> List<Word> {
  claim every found in result { is_listed(found.text, words) }

  (prefix, prefix_letters) = (spelling(typed), letters_in(typed))
  spare = left.spare()
  available = mask_of(spare)
  one_n = Balance.of(['n'])
  var best = List<(Rank, Size)>()
  for position, word in words.words {
    if not covers(available, word.mask) { continue }
    if not word.letters.starts_with(prefix_letters) { continue }

    has_n = adds_n(word, usable_ns)
    rest = if has_n { heap.without(one_n) } else { heap }

    // The slower tests are only for a word that would make the list.
    if not rest.holds(word.balance) { continue }
    rank = (word.letters.size + Int(has_n) < spare.size, rest.without(word.balance).strain())
    if best.size == per_kind and rank >= best[per_kind - 1].0 { continue }
    if not word.fits(left) or not extends(word, prefix, has_apostrophe) { continue }

    best.push((rank, position))
    best.sort()
    best.truncate(per_kind)
  }

  best.map(((_, position)) => words.words[position])
}

// An apostrophe before the prefix may open a quotation, or be the word's own.
fn extends(word: Word, prefix: [Char], has_apostrophe: Bool) -> Bool {
  var whole = word.spelling()
  if has_apostrophe and whole[0] == '\'' { _ = whole.remove(0) }
  whole.size > prefix.size and whole.starts_with(prefix)
}

fn effect_of(spent: [Letter], left: Supply, added_strain: Int) -> Effect {
  var after = left
  after.spend(spent)
  if after.is_used_up() { return :finishes }
  if added_strain < 0 { :eases } else if added_strain == 0 { :neutral } else { :strains }
}
