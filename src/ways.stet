// The search for every word that's part of an ending, each with the shortest ending that has it.
//
// For each word it finds any way to finish, and then shorter ones until there is none. Like the
// search in phrases, it tries only the words that have a pool's rarest letter. But it asks about
// thousands of pools that overlap, so it remembers each answer.
import ./letters { Letter }
import ./lexicon { Lexicon, covers, mask_of }
import ./phrases { Phrase }
import ./searches { near_end }
import ./supply { Supply }

// A step of effort is one test of whether a word fits. These take about as long as this many steps.
const effort_to_look_up = 20
const effort_to_remember = 60

// What each word may spend on its first turn. The words that need more get longer and longer turns,
// so that a hard one can't keep the easy ones from being found.
const first_turn = 500

// The shortest ending that's known for each word that has one, by the word's position in the list.
// An ending includes the word itself.
pub type Ways { pub readonly endings: Map<Size, Phrase> = Map() }

pub fn Ways.new() -> Ways { Ways {} }

// An ending is a way to finish for each of its words.
pub fn Ways.learn(edit self, ending: Phrase) {
  for position in ending {
    if @endings.get(position) is some(known) and known.size <= ending.size { continue }
    @endings[position] = ending.sorted()
  }
}

// Learns the shortest ending of each word whose spelling begins with `prefix`. Returns false if the
// effort ran out first.
pub fn Ways.search(edit self, left: Supply, words: Lexicon, prefix: [Char], effort: Int) -> Bool {
  require left.spare().size <= near_end

  index = Index.new(left, words)
  var memory = Memory.new(index), open = List<Candidate>()
  for word in index.fitting {
    spelled = words.words[word.position].spelling()
    if not spelled.starts_with(prefix) { continue }
    open.push(word)

    // This may be the very word that she's asking about, so it has a long turn before the others.
    if spelled == prefix {
      _ = @settle(word, index, edit memory, (memory.spent + effort) / 2)
    }
  }

  // A way of one word is only a lookup, so it's found even if the effort runs out before its turn.
  var turn = first_turn
  while not open.is_empty() and memory.spent < effort {
    open.retain(word => not @settle(word, index, edit memory, min(memory.spent + turn, effort)))
    turn *= 4
  }

  open.is_empty()
}

// Learns shorter and shorter endings for one word. Returns false if the effort spent reached
// `limit` before it was sure that there are no more.
fn Ways.settle(edit self, word: Candidate, index: Index, edit memory: Memory, limit: Int) -> Bool {
  (rest, size) = (index.pool - word.letters, index.size - word.size)
  var most = if @endings.get(word.position) is some(known) { known.size - 2 } else { size }
  memory.limit = limit
  while memory.way_within(index, rest, size, most) is some(way) {
    @learn(way + [word.position])
    most = way.size - 1
  }

  not memory.is_at_limit()
}

// The counts of a pool's letters, side by side. Each has a spare bit above it, so a pool takes at
// most two bits for each of its letters.
type Packed = u64

data Candidate { position: Size, size: Size, letters: Packed }

// Where one letter's count is, and the words in which it's the rarest letter, the longest first. Of
// words with the same letters, the earliest stands for them all.
data Field { letter: Letter, one: Packed, mask: Packed, words: List<Candidate> = [] }

// The words that fit a pool. `fitting` is in the list's order, and `fields` has the rarest first.
type Index {
  size: Size,
  pool: Packed = 0,
  spare_bits: Packed = 0,
  fields: List<Field> = [],
  fitting: List<Candidate> = [],
  longest: Size = 0,
}

fn Index.new(left: Supply, words: Lexicon) -> Index {
  spare = left.spare()
  available = mask_of(spare)
  var positions = List<Size>()
  for position, word in words.words {
    if covers(available, word.mask) and word.fits(left) { positions.push(position) }
  }

  alphabet = Set.of(spare).keys()
  users =
    alphabet.map(letter => (positions.count(at => words.words[at].letters.has(letter)), letter))
  var index = Index { size: spare.size }, one: Packed = 1
  for (_, letter) in users.sorted() {
    var spare_bit = one
    while spare_bit <= one * u64(left.remaining(letter)) { spare_bit *= 2 }
    index.fields.push(Field { letter, one, mask: spare_bit - one })
    index.spare_bits |= spare_bit
    one = spare_bit * 2
  }

  index.pool = index.packed(spare)
  var seen = Set<Packed>()
  for position in positions {
    letters = words.words[position].letters
    word = Candidate { position, size: letters.size, letters: index.packed(letters) }
    index.fitting.push(word)
    index.longest = max(index.longest, word.size)
    if not seen.has(word.letters) { index.fields[index.rarest(word.letters)].words.push(word) }
    seen.add(word.letters)
  }

  for edit field in index.fields { field.words.sort_by_int(word => -word.size) }
  index
}

fn Index.packed(self, letters: [Letter]) -> Packed {
  var packed: Packed = 0
  for letter in letters {
    packed += @fields.first_where(field => field.letter == letter)?.one
      else panic("the pool has it")
  }

  packed
}

fn Index.rarest(self, pool: Packed) -> Size {
  @fields.find_where(field => (pool & field.mask) != 0) else panic("the pool isn't empty")
}

// A count that's too large borrows from its spare bit.
fn Index.fits(self, part: Packed, whole: Packed) -> Bool {
  (((whole | @spare_bits) -% part) & @spare_bits) == @spare_bits
}

type Memory {
  // The shortest way that has been found to use up each pool. Every way of one word is here.
  ways: Map<Packed, Phrase> = Map(),
  // The most words that are known to be too few for each pool.
  too_few: Map<Packed, Int> = Map(),
  // The effort so far, and what it may reach in this turn.
  spent: Int = 0,
  limit: Int = 0,
}

fn Memory.new(index: Index) -> Memory {
  var memory = Memory {}
  memory.ways[0] = []
  for field in index.fields {
    for word in field.words { memory.ways[word.letters] = [word.position] }
  }

  memory
}

fn Memory.is_at_limit(self) -> Bool { @spent >= @limit }

// Returns a way to use up a pool of `size` letters in `most` words or fewer. Unless the effort has
// run out, none means that there isn't one.
fn Memory.way_within(edit self, index: Index, pool: Packed, size: Size, most: Int) -> Phrase? {
  @spent += effort_to_look_up
  if @ways.get(pool) is some(way) and way.size <= most { return way }
  if most <= 1 or min(most, size) <= (@too_few.get(pool) else 0) { return none }

  @spent += effort_to_remember
  for word in index.fields[index.rarest(pool)].words {
    if @is_at_limit() or word.size + (most - 1) * index.longest < size { break }
    @spent += 1
    if not index.fits(word.letters, pool) { continue }

    if @way_within(index, pool - word.letters, size - word.size, most - 1) is some(rest) {
      way = rest + [word.position]
      @ways[pool] = way
      return way
    }
  }

  if not @is_at_limit() { @too_few[pool] = most }
  none
}
