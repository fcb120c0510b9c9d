// Words that complete the one at the cursor, with the ones that leave the best balance first.
import ./balance { Balance }
import ./draft { Draft, Span, keeps_all_but }
import ./letters { letters_in }
import ./lexicon { Lexicon, Word, covers, is_listed, mask_of, spelling }
import ./suggestion {
  Edit, Effect, Suggestion, follows_apostrophe, is_sound, per_kind, propose, without_quotes,
  written_in,
}
import ./supply { Supply }

// Between words, every word that fits is a completion. Inside a word or on a locked one, none is.
pub fn completions(original: [Char], current: Draft, words: Lexicon) -> List<Suggestion> {
  claim every offer in result { is_sound(offer, original, current) }

  claim every offer in result { offer.kind is :completion and is_listed(offer.label, words) }

  // A completion changes nothing but the word at the cursor.
  claim every offer in result {
    keeps_all_but(offer.outcome, current, current.word_at(current.cursor))
  }

  word = current.word_at(current.cursor)
  if word.end != current.cursor { return [] }
  if word.start < word.end and current.cells[word.start].is_locked() { return [] }

  span = Span { start: without_quotes(current, word).start, end: word.end }
  typed = current.chars_in(span)
  var left = Supply.of(original, current.chars())
  strain_now = Balance.of(left.spare()).strain()
  left.put_back(typed)
  heap = Balance.of(left.spare())

  best_words(words, typed, follows_apostrophe(current, span), left, heap).map(found => {
    var text = written_in(current, span, found.text)
    if span.end == current.cells.size { text.push(' ') }

    effect = effect_of(found, left, heap.without(found.balance).strain() - strain_now)
    propose(original, current, :completion, found.text, [Edit { span, text }], effect)
  })
}

// Whether a word leaves any letters, and then their strain. Lower is better.
type Rank = (Bool, Int)

fn best_words(
  words: Lexicon,
  typed: [Char],
  has_apostrophe: Bool,
  left: Supply,
  heap: Balance,
) -> List<Word> {
  (prefix, prefix_letters) = (spelling(typed), letters_in(typed))
  spare = left.spare()
  available = mask_of(spare)
  var best = List<(Rank, Size)>()
  for position, word in words.words {
    if not covers(available, word.mask) { continue }
    if word.letters.first_items(prefix_letters.size) != prefix_letters { continue }

    // The slower tests are only for a word that would make the list.
    if not heap.holds(word.balance) { continue }
    rank = (word.letters.size < spare.size, heap.without(word.balance).strain())
    if best.size == per_kind and rank >= best[per_kind - 1].0 { continue }
    if not word.fits(left) or not extends(word, prefix, has_apostrophe) { continue }

    best.push((rank, position))
    best.sort()
    best.truncate(per_kind)
  }

  best.map(((_, position)) => words.words[position])
}

// An apostrophe before the prefix may open a quotation, or be the word's own.
fn extends(word: Word, prefix: [Char], has_apostrophe: Bool) -> Bool {
  var whole = spelling(word.text.char_list())
  if has_apostrophe and whole[0] == '\'' { _ = whole.remove(0) }
  whole.size > prefix.size and whole[..prefix.size] == prefix
}

fn effect_of(word: Word, left: Supply, added_strain: Int) -> Effect {
  var after = left
  after.spend(word.letters)
  if after.is_used_up() { return :finishes }
  if added_strain < 0 { :eases } else if added_strain == 0 { :neutral } else { :strains }
}
