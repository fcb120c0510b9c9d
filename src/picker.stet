// The picker's rows, what she has typed to narrow them, and which one is chosen.
import ./draft { Draft }
import ./letters { Letter, is_zero_width, letters_in, occurrences }
import ./lexicon { Lexicon, is_listed, spelling }
import ./phrases { Phrase }
import ./searches { closing_edit }
import ./suggestion { Effect, Suggestion, is_sound, propose }
import ./supply { Supply }
import ./ways { Ways }

// This keeps a search to about half a second. On English letters, the built-in list seldom needs a
// tenth of it.
pub const max_effort = 200_000_000

// A word, and a way to finish after it.
pub data Row { word: Text, rest: List<Text> }

pub fn Row.chars(self) -> List<Char> { (@word + @rest.join("")).char_list() }

pub spec fn uses_up(row: Row, left: Supply) -> Bool {
  every letter: Letter { occurrences(row.chars(), letter) == left.remaining(letter) }
}

pub spec fn is_made_from(row: Row, words: Lexicon) -> Bool {
  is_listed(row.word, words) and every word in row.rest { is_listed(word, words) }
}

pub fn Row.effect(self) -> Effect {
  if @rest.is_empty() { :finishes } else { :neutral }
}

// The row's word goes in alone, and as an ending does.
pub fn Row.offer(self, original: [Char], current: Draft) -> Suggestion {
  propose(original, current, :pick, @word, [closing_edit(current, @word)], @effect())
}

// The state is copied at each key, so its large parts are frozen.
pub type Picker {
  pub readonly left: Supply,
  pub readonly words: Frozen<Lexicon>,
  effort: Int,
  ways: Frozen<Ways>,
  // There's nothing more to find about the words whose spelling begins with this.
  settled: List<Char>? = none,
  pub readonly typed: List<Char>,
  pub readonly rows: Frozen<List<Row>> = Frozen.of([]),
  // This is 0 if there are no rows.
  pub readonly choice: Size = 0,
}
  claim every row in @rows { uses_up(row, @left) and is_made_from(row, @words) }

// Each of `promised` that's still an ending has its words listed, whatever the search finds.
pub fn Picker.new(
  take left: Supply,
  take words: Frozen<Lexicon>,
  promised: [Frozen<List<Text>>] = [],
  take typed: List<Char> = [],
  effort: Int = max_effort,
) -> Picker {
  spare = left.spare()
  var ways = Ways.new()
  for promise in promised {
    if letters_in(promise.join(" ").char_list()).sorted() != spare { continue }
    if positions_of(promise, words) is some(ending) { ways.learn(ending) }
  }

  var picker = Picker { left, words, effort, ways: Frozen.of(ways), typed }
  picker.list_rows()
  picker
}

// Returns none if one of these words has been struck.
fn positions_of(texts: [Text], words: Lexicon) -> Phrase? {
  var positions = List<Size>()
  for text in texts {
    positions.push(try words.words.find_where(word => word.text == text))
  }

  positions
}

pub fn Picker.chosen(self) -> read Row? { @rows.get(@choice) }

// What she can do in the picker that changes neither her passage nor her list.
pub type Adjustment = move_by(Int) | type_in(List<Char>) | erase

pub fn Picker.adjust(edit self, adjustment: Adjustment) {
  match adjustment {
    :move_by(step) => @move_by(step)
    :type_in(chars) => @type_in(chars)
    :erase => @erase()
  }
}

// Moves the choice by this many rows, and stops at the ends.
fn Picker.move_by(edit self, step: Int) {
  @choice = (@choice + step).clamp(0, max(@rows.size - 1, 0))
}

fn Picker.type_in(edit self, chars: [Char]) {
  @typed.extend(chars)
  @list_rows()
}

// Erases the last letter or apostrophe, along with its marks.
fn Picker.erase(edit self) {
  if @typed.is_empty() { return }
  @typed.truncate(@typed.find_last_where(char => not is_zero_width(char)) else 0)
  @list_rows()
}

// Returns whether there may be more matching words, or shorter ways, than the rows have.
pub fn Picker.has_given_up(self) -> Bool {
  not (@settled is some(prefix) and spelling(@typed).starts_with(prefix))
}

// What an earlier search found is kept, so typing a listed word never loses it.
fn Picker.list_rows(edit self) {
  prefix = spelling(@typed)
  if @has_given_up() {
    var ways = copy @ways.value
    if ways.search(@left, @words, prefix, @effort) { @settled = prefix }
    @ways = Frozen.of(ways)
  }

  var ranked = List<(Bool, Size, Size, Phrase)>()
  for position, ending in @ways.endings {
    spelled = @words.words[position].spelling()
    if not spelled.starts_with(prefix) { continue }
    ranked.push((spelled != prefix, ending.size, position, ending))
  }

  ranked.sort_by(entry => (entry.0, entry.1, entry.2))
  @rows = Frozen.of(
    ranked.map(((_, _, position, ending)) => checked_row(position, ending, @words, @left))
  )
  @choice = 0
}

// A row that doesn't use up her letters is a bug in the search.
fn checked_row(position: Size, ending: Phrase, words: Lexicon, left: Supply) -> Row {
  claim uses_up(result, left) and is_made_from(result, words)

  var rest = ending.map(at => words.words[at].text)
  _ = rest.remove(ending.find(position) else panic("a word is in its own ending"))
  row = Row { word: words.words[position].text, rest }

  var after = left
  after.spend(row.chars())
  if not after.is_used_up() { panic("a row of the picker is a dead end") }
  row
}
