// Closing phrases, which use up the remaining letters exactly.
import ./draft { Draft }
import ./lexicon { Lexicon, covers, mask_of }
import ./phrases { Phrase, find_phrases }
import ./searches { Results, closing_edit, is_near_end, phrase_text }
import ./suggestion { is_sound, per_kind, propose }
import ./supply { Supply }

// This keeps the search to about a tenth of a second.
const max_effort = 10_000_000

// Each ending goes at the end of the draft, wherever the cursor is. No ending can mend an
// overdraft.
pub fn endings(
  original: [Char],
  current: Draft,
  words: Lexicon,
  effort: Int = max_effort,
) -> Results {
  claim every offer in result.offers {
    offer.kind is :ending and is_sound(offer, original, current)
  }

  // An ending only adds to what she has written.
  claim every offer in result.offers {
    offer.outcome.cells.first_items(current.cells.size) == current.cells
  }

  left = Supply.of(original, current.chars())
  if not is_near_end(left) or not left.overdraft().is_empty() { return Results {} }

  spare = left.spare()
  available = mask_of(spare)
  var usable = List<Size>()
  for position, word in words.words {
    if covers(available, word.mask) { usable.push(position) }
  }

  found = find_phrases(spare, words, usable, per_kind, effort)
  offers = varied(found.phrases, words).map(phrase => {
    text = phrase_text(phrase, words)
    propose(original, current, :ending, text, [closing_edit(current, text)], :finishes)
  })

  Results { offers, is_cut_short: found.is_cut_short }
}

// Picks the best few phrases, but puts off any whose longest word has been picked already. Those
// that are picked still have the fewest words first.
fn varied(ranked: [Phrase], words: Lexicon) -> List<Phrase> {
  var fresh = List<Phrase>(), repeats = List<Phrase>()
  for phrase in ranked {
    longest = phrase.max_by(at => words.words[at].letters.size) else panic("a phrase has a word")
    if fresh.any(picked => picked.has(longest)) { repeats.push(phrase) } else { fresh.push(phrase) }
  }

  (fresh + repeats).first_items(per_kind).sorted_by(phrase => phrase.size)
}
