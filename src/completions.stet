// Words that complete the one at the cursor, with the ones that leave the best balance first.
import ./article { Article, adds_n_after, is_lone_a_before, keeps_all_but_article }
import ./balance { Balance }
import ./draft { Draft, Span }
import ./letters { letters_in }
import ./lexicon { Lexicon, Word, covers, is_listed, mask_of, spelling }
import ./suggestion { Edit, Effect, Suggestion, is_sound, per_kind, propose }
import ./supply { Supply }
import ./wording { as_completion, follows_apostrophe, without_quotes }

// Between words, every word that fits is a completion. Inside a word or on a locked one, none is.
pub fn completions(original: [Char], current: Draft, words: Lexicon) -> List<Suggestion> {
  claim every offer in result { is_sound(offer, original, current) }

  claim every offer in result { offer.kind is :completion and is_listed(offer.label, words) }

  // A completion changes nothing but the word at the cursor, and the article just before it.
  claim every offer in result {
    keeps_all_but_article(offer.outcome, current, current.word_at(current.cursor))
  }

  word = current.word_at(current.cursor)
  if word.end != current.cursor { return [] }
  if word.start < word.end and current.cells[word.start].is_locked() { return [] }

  span = Span { start: without_quotes(current, word).start, end: word.end }
  slot = Slot.of(original, current, span)
  best_matches(slot, words).map(found => {
    var text = as_completion(current, span, found.word.text)
    if span.end == current.cells.size { text.push(' ') }

    change = Edit { span, text }
    edits = if found.article is some(article) { article.with_n(change) } else { [change] }
    effect = effect_of(found.rank, slot)
    offer = propose(original, current, :completion, found.word.text, edits, effect)
    prove if found.article is some(article) {
      span == word and adds_n_after(offer.outcome, current, article.at, word)
    }

    prove keeps_all_but_article(offer.outcome, current, word)
    offer
  })
}

// The place that a completion has to fit.
data Slot {
  typed: List<Char>,
  follows_apostrophe: Bool,
  // The letters that remain, along with those that she has typed here.
  left: Supply,
  // The strain of the letters that remain, before any completion.
  strain_now: Int,
  article: Article?,
}

fn Slot.of(original: [Char], current: Draft, span: Span) -> Slot {
  claim if result.article is some(article) {
    article.at < span.start and is_lone_a_before(current, article.at, span.start)
  }

  typed = current.chars_in(span)
  var left = Supply.of(original, current.chars())
  strain_now = Balance.of(left.spare()).strain()
  left.put_back(typed)
  article = Article.before(current, span, left)
  Slot {
    typed,
    follows_apostrophe: follows_apostrophe(current, span.start),
    left,
    strain_now,
    article,
  }
}

// Whether a word leaves any letters, and then their strain. Lower is better.
type Rank = (Bool, Int)

// `article` is none unless this word turns it into "an", and then the rank counts that n.
data Match { word: Word, rank: Rank, article: Article? }

fn best_matches(slot: Slot, words: Lexicon) -> List<Match> {
  claim every found in result { is_listed(found.word.text, words) }
  claim every found in result { found.article is none or found.article == slot.article }

  (prefix, prefix_letters) = (spelling(slot.typed), letters_in(slot.typed))
  spare = slot.left.spare()
  (available, heap, one_n) = (mask_of(spare), Balance.of(spare), Balance.of(['n']))
  var best = List<(Rank, Size, Bool)>()
  for position, word in words.words {
    if not covers(available, word.mask) or not word.letters.starts_with(prefix_letters) { continue }

    adds_n = slot.article is some(article) and article.becomes_an_before(word)
    rest = if adds_n { heap.without(one_n) } else { heap }

    // The slower tests are only for a word that would make the list.
    if not rest.holds(word.balance) { continue }
    rank = (word.letters.size + Int(adds_n) < spare.size, rest.without(word.balance).strain())
    if best.size == per_kind and rank >= best[per_kind - 1].0 { continue }
    if not word.fits(slot.left) or not extends(word, prefix, slot.follows_apostrophe) { continue }

    best.push((rank, position, adds_n))
    best.sort()
    best.truncate(per_kind)
  }

  best.map(((rank, position, adds_n)) => {
    Match { word: words.words[position], rank, article: if adds_n { slot.article } else { none } }
  })
}

// An apostrophe before the prefix may open a quotation, or be the word's own.
fn extends(word: Word, prefix: [Char], has_apostrophe: Bool) -> Bool {
  var whole = word.spelling()
  if has_apostrophe and whole[0] == '\'' { _ = whole.remove(0) }
  whole.size > prefix.size and whole.starts_with(prefix)
}

fn effect_of(rank: Rank, slot: Slot) -> Effect {
  (leaves_letters, strain) = rank
  if not leaves_letters and slot.left.overdraft().is_empty() { return :finishes }
  if strain < slot.strain_now {
    :eases
  } else if strain == slot.strain_now {
    :neutral
  } else {
    :strains
  }
}
