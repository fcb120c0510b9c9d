// The search for sets of words that use up a pool of letters exactly.
//
// It tries one word, then two, and so on. At each step it takes the pool's rarest letter, and tries
// only the words that have it, since one of them has to be in the phrase.
import ./letters { Letter }
import ./lexicon { Lexicon }

pub const max_pool = 48

// The search stops when it has this many phrases to choose from.
const max_phrases = 120

// Without this limit, a large word list would fill the results with variations on one word.
const max_per_first_word = 3

// A step of effort is one test of whether a word fits. A lookup takes about this many.
const effort_to_look_up = 20

// The positions of a phrase's words in the word list, in order.
pub type Phrase = List<Size>

// If `is_cut_short`, the effort ran out, so finding no phrase doesn't mean that there is none.
pub data Findings { phrases: List<Phrase>, is_cut_short: Bool, effort_spent: Int }

// Each distinct letter of the pool has a slot.
type Counts = [u8; max_pool]

data Candidate { position: Size, size: Size, counts: Counts }

type Search {
  slots_by_rarity: List<Int>,
  // The last word of a phrase is looked up here, and not searched for.
  by_letters: Map<Counts, List<Size>> = Map(),
  effort_left: Int = 0,
  found: List<Phrase> = [],
  path: List<Size> = [],
  // How many phrases may have been found before the search leaves the current first word.
  quota: Size = max_phrases,
  // Some branch might have gone on, given more words.
  wants_more_words: Bool = true,
}

// Returns phrases from the words at the `usable` positions, the best first: those with the fewest
// words, and then the earliest words. It tries longer phrases until it has `wanted` of them.
pub fn find_phrases(
  pool: [Letter],
  words: Lexicon,
  usable: [Size],
  wanted: Size,
  effort: Int,
) -> Findings {
  require 0 < pool.size <= max_pool

  var alphabet = pool.sorted()
  alphabet.dedup()
  counts = count_in(alphabet, pool) else panic("the alphabet has each letter of the pool")
  var candidates = usable.filter_map(position => {
    letters = words.words[position].letters
    candidate = Candidate { position, size: letters.size, counts: try count_in(alphabet, letters) }
    if fits(candidate.counts, counts) { candidate } else { none }
  })

  // Long words lead to a phrase of few words much sooner.
  candidates.sort_by_int(word => -word.size)

  users = List.filled_by(alphabet.size, slot => candidates.count(word => word.counts[slot] > 0))
  slots_by_rarity = List.filled_by(alphabet.size, slot => slot).sorted_by(slot => users[slot])
  var search = Search { slots_by_rarity }, effort_spent = 0, is_cut_short = false
  for word in candidates {
    search.by_letters.get_or_insert(word.counts, []).push(word.position)
  }

  search.finish(counts)
  for word_count in 2..=pool.size {
    if search.found.size >= wanted or not search.wants_more_words { break }

    // A round gets half of the effort that remains, so that longer phrases still get a turn.
    share = (effort - effort_spent) / 2
    search.effort_left = share
    search.wants_more_words = false
    search.extend(counts, pool.size, candidates, word_count)
    effort_spent += share - search.effort_left
    if search.effort_left <= 0 { (is_cut_short, search.wants_more_words) = (true, true) }
  }

  Findings {
    phrases: search.found.sorted_by(phrase => (phrase.size, phrase.sum())),
    is_cut_short,
    effort_spent: effort_spent + candidates.size * effort_to_look_up,
  }
}

// Returns none if these letters can't all be in a pool that has this alphabet.
fn count_in(alphabet: [Letter], letters: [Letter]) -> Counts? {
  if letters.size > max_pool { return none }
  var counts: Counts = [0; max_pool]
  for letter in letters { counts[try alphabet.find(letter)] += 1 }
  counts
}

// This has no early exit, so that it compiles to a few vector instructions.
fn fits(part: Counts, whole: Counts) -> Bool {
  var excess: u8 = 0
  for slot in 0..max_pool { excess |= max(part[slot], whole[slot]) ^ whole[slot] }
  excess == 0
}

// Finds the ways to finish `path` with exactly `word_count` more words, which is two or more. Each
// candidate fits `pool`, and the longest are first.
fn Search.extend(edit self, pool: Counts, size: Size, candidates: [Candidate], word_count: Size) {
  longest = candidates.first()?.size else return
  if longest * word_count < size {
    @wants_more_words = true
    return
  }

  pivot = @slots_by_rarity.first_where(slot => pool[slot] > 0) else panic("the pool isn't empty")
  for at, word in candidates {
    // If one word takes all that's left, an earlier round found that phrase.
    if word.counts[pivot] == 0 or word.size == size { continue }
    if @path.is_empty() { @quota = min(@found.size + max_per_first_word, max_phrases) }
    if @effort_left <= 0 or @found.size >= @quota { return }

    var rest = pool
    for slot in 0..max_pool { rest[slot] -= word.counts[slot] }
    @path.push(word.position)
    if word_count == 2 {
      @finish(rest)
    } else {
      @effort_left -= candidates.size
      @extend(rest, size - word.size, narrowed(candidates, rest, pivot, at), word_count - 1)
    }

    _ = @path.pop()
  }
}

// Finishes `path` with each word that has exactly these letters.
fn Search.finish(edit self, pool: Counts) {
  @effort_left -= effort_to_look_up
  @wants_more_words = true
  last_words = @by_letters.get(pool) else return
  for position in last_words {
    if @found.size < @quota { _ = @found.push_unique((@path + [position]).sorted()) }
  }
}

// Returns the candidates that fit `pool`. The pivot's words before `first` have had their turn, and
// leaving them out keeps a phrase from being found again in another order.
fn narrowed(candidates: [Candidate], pool: Counts, pivot: Size, first: Size) -> List<Candidate> {
  var kept = List<Candidate>()
  for at, word in candidates {
    if (at >= first or word.counts[pivot] == 0) and fits(word.counts, pool) { kept.push(word) }
  }

  kept
}
