// Single earlier words that could be swapped for another, to free the remaining letters up.
import ./balance { Balance }
import ./draft { Draft, Span }
import ./letters { Letter, letters_in, text_of }
import ./lexicon { Lexicon, Mask, Word, covers, mask_of }
import ./phrases { Phrase, find_phrases, max_pool }
import ./searches { Results, closing_edit, is_near_end, phrase_text }
import ./suggestion { Edit, Suggestion, is_sound, per_kind, propose }
import ./supply { Supply }
import ./wording { as_swap, without_quotes }

// These keep the whole search to a few tenths of a second, and stop one word from taking all of it.
pub data Budget { total: Int = 60_000_000, per_word: Int = 1_000_000 }

// Weighing a word of the list takes about as long as this many steps of the phrase search.
const effort_to_weigh = 30

// A way to swap the word in `span` for the list's word at `replacement`. It either finishes the
// anagram, along with a closing phrase that may be empty, or leaves an easier remainder.
data Plan { span: Span, replacement: Size, gain: Gain }

type Gain = finishes(closing: Phrase, likeness: Int) | eases(Trouble)

// The number of overdrawn letters, and then the strain of the rest.
type Trouble = (Int, Int)

// Swaps that finish the anagram come first. Among equals, words nearer the end do.
pub fn swaps(
  original: [Char],
  current: Draft,
  words: Lexicon,
  budget: Budget = Budget {},
) -> Results {
  claim every offer in result.offers { offer.kind is :swap and is_sound(offer, original, current) }

  left = Supply.of(original, current.chars())
  if not is_near_end(left) { return Results {} }

  (plans, is_cut_short) = find_plans(current, words, left, budget)
  best = without_repeats(plans.sorted_by(plan => rank(plan.gain)))
  offers = best.first_items(per_kind).map(plan => offer_of(plan, original, current, words))
  Results { offers, is_cut_short }
}

// The same awkward word tends to ease the remainder wherever it's put, so it's only offered once.
fn without_repeats(ranked: [Plan]) -> List<Plan> {
  var kept = List<Plan>()
  for plan in ranked {
    is_repeat = plan.gain is :eases(_) and kept.any(other => other.replacement == plan.replacement)
    if not is_repeat { kept.push(plan) }
  }

  kept
}

fn rank(gain: Gain) -> (Int, Int, Int) {
  match gain {
    :finishes(closing, likeness) => (0, closing.size, -likeness)
    :eases((overdraft, strain)) => (1, overdraft, strain)
  }
}

// Returns the best plan for each word that has one, and whether the effort ran out anywhere.
fn find_plans(current: Draft, words: Lexicon, left: Supply, budget: Budget) -> (List<Plan>, Bool) {
  shortfalls = words.words.map(word => shortfall(word, left))
  trouble_now = (left.overdraft().size, Balance.of(left.spare()).strain())
  var plans = List<Plan>(), effort = 0, is_cut_short = false
  for span in swappable_words(current) {
    if effort > budget.total { return (plans, true) }

    given_up = letters_in(current.chars_in(span))
    var freed = left
    freed.put_back(given_up)
    usable = replacements(words, shortfalls, given_up)
    effort += words.words.size / 4 + (usable.size + 1) * effort_to_weigh

    pool = freed.spare()
    if pool.size > max_pool {
      is_cut_short = true
    } else if not pool.is_empty() and freed.overdraft().is_empty() {
      found = find_phrases(pool, words, usable, 1, budget.per_word)
      effort += found.effort_spent
      is_cut_short = is_cut_short or found.is_cut_short
      if finishing_plan(span, given_up, found.phrases, words) is some(plan) {
        plans.push(plan)
        continue
      }
    }

    if easiest(words, usable, freed) is some((replacement, trouble)) and trouble < trouble_now {
      plans.push(Plan { span, replacement, gain: :eases(trouble) })
    }
  }

  (plans, is_cut_short)
}

// Returns the words that are neither locked nor joined, from the last to the first. A repeated word
// is only listed once.
fn swappable_words(current: Draft) -> List<Span> {
  var spans = List<Span>(), seen = Set<List<Letter>>(), position = current.cells.size
  loop {
    word = current.word_at(position)
    span = without_quotes(current, word)
    if span.start < span.end
        and not current.cells[span.start].is_locked()
        and not current.is_joined(word) {
      spent = letters_in(current.chars_in(span))
      if not seen.has(spent) { spans.push(span) }
      seen.add(spent)
    }

    if word.start == 0 { return spans }
    position = word.start - 1
  }
}

// The letters that this word needs more of than remain, which a swap would have to free.
fn shortfall(word: Word, left: Supply) -> Mask {
  var mask: Mask = 0
  for letter in word.letters {
    // Few letters remain, so this saves counting all but a few of a huge word's.
    bit = mask_of([letter])
    if covers(mask, bit) { continue }
    if word.letters.count(other => other == letter) > left.remaining(letter) { mask |= bit }
  }

  mask
}

// Returns the positions of the words that may fit once these letters are given up. A word that has
// just the same letters would free nothing.
fn replacements(words: Lexicon, shortfalls: [Mask], given_up: [Letter]) -> List<Size> {
  (freed, same) = (mask_of(given_up), given_up.sorted())
  var usable = List<Size>()
  for position, needed in shortfalls {
    if not covers(freed, needed) { continue }
    word = words.words[position]
    if word.mask != freed or word.letters.sorted() != same { usable.push(position) }
  }

  usable
}

// Of all the words in these phrases, the one that's most like the old word takes its place.
fn finishing_plan(span: Span, given_up: [Letter], found: [Phrase], words: Lexicon) -> Plan? {
  plans = found.flat_map(phrase => List.filled_by(phrase.size, at => {
    closing = phrase[..at] + phrase[at + 1..]
    score = likeness(given_up, words.words[phrase[at]].letters)
    Plan { span, replacement: phrase[at], gain: :finishes(closing, score) }
  }))

  plans.min_by(plan => rank(plan.gain))
}

// A word of the same length and with the same ending, such as -ed or -ing, is likelier to suit the
// sentence.
fn likeness(a: [Letter], b: [Letter]) -> Int {
  var shared = 0
  while shared < min(min(a.size, b.size), 3) and a[a.size - 1 - shared] == b[b.size - 1 - shared] {
    shared += 1
  }

  shared - (a.size - b.size).abs()
}

// Returns the word that leaves the least trouble when it's made from the freed letters.
fn easiest(words: Lexicon, usable: [Size], freed: Supply) -> (Size, Trouble)? {
  heap = Balance.of(freed.spare())
  var best: (Size, Int)? = none
  for position in usable {
    word = words.words[position]
    if not heap.holds(word.balance) { continue }
    strain = heap.without(word.balance).strain()
    if best is some((_, lowest)) and strain >= lowest { continue }
    if word.fits(freed) { best = (position, strain) }
  }

  (position, strain) = try best
  (position, (freed.overdraft().size, strain))
}

fn offer_of(plan: Plan, original: [Char], current: Draft, words: Lexicon) -> Suggestion {
  claim result.kind is :swap and is_sound(result, original, current)

  old_word = current.chars_in(plan.span)
  new_word = as_swap(current, plan.span, words.words[plan.replacement].text)
  var label = "{text_of(old_word)} → {text_of(new_word)}", closing = List<Char>()
  if plan.gain is :finishes(phrase, _) and not phrase.is_empty() {
    text = phrase_text(phrase, words)
    label.add(", then {text}")
    closing = closing_edit(current, text).text
  }

  // Even with no closing phrase, the second edit takes the cursor back to the end.
  end = current.cells.size + new_word.size - old_word.size
  edits = [
    Edit { span: plan.span, text: new_word },
    Edit { span: Span { start: end, end }, text: closing },
  ]
  propose(
    original,
    current,
    :swap,
    label,
    edits,
    if plan.gain is :finishes(..) { :finishes } else { :eases },
  )
}
