// The program's state, and what the user can do to it. This module knows nothing about the screen.
import ./completions { completions }
import ./draft { Draft, has_same_locks }
import ./editor { Command, Editor, Refusal, is_one_step_on, keeps_writing }
import ./endings { endings }
import ./letters { Letter, letters_in, occurrences }
import ./lexicon { Lexicon }
import ./picker { Adjustment, Picker, max_effort }
import ./searches { is_near_end }
import ./strikes { WordList }
import ./suggestion { Kind, Suggestion, adds_no_overdraft, is_anagram, is_sound }
import ./supply { Supply }
import ./swaps { swaps }

// Which of the two passages the keys edit.
pub type Stage = pasting | writing

pub type Notice =
  | refused(Refusal)
  | no_letters
  | no_suggestions
  | rescued(path: Text)
  | struck(word: Text)
  | restored(word: Text)
  | nothing_to_strike
  | nothing_to_restore
  | no_picker(Obstacle)

// Why the picker can't be opened.
pub type Obstacle = overdrawn | finished | not_near_end

// How far the slow searches have got, for the passages as they are now.
pub type SearchStatus = not_due | due | done(endings_gave_up: Bool, swaps_gave_up: Bool)

pub type App {
  pub readonly stage: Stage = :pasting,
  pub readonly original: Editor,
  pub readonly rewrite: Editor,
  words: WordList,
  pub readonly suggestions: List<Suggestion> = [],
  pub readonly search: SearchStatus = :not_due,
  // How many times the suggestions have been started afresh.
  pub readonly revision: Int = 0,
  // The position of the suggestion that's being previewed.
  pub readonly choice: Size? = none,
  // While this is open, the only suggestion is its chosen word.
  pub readonly picker: Picker? = none,
  picker_effort: Int,
  // The rest of each row that she has taken, which the picker has to list when its turn comes.
  promised: List<Frozen<List<Text>>> = [],
  // What the last key struck or restored, or why it did nothing. Before the first key, it may name
  // a rescue file.
  pub notice: Notice? = none,
}
  // What's on offer is never left over from an earlier state of either passage.
  claim every offer in @suggestions { is_sound(offer, @original.draft.chars(), @rewrite.draft) }
  claim if @picker is some(open) { is_current(open, @original.draft, @rewrite.draft, @words) }
  // No row of the picker is a dead end, or has a word that she has struck.
  claim if @picker is some(open) {
    every row in open.rows {
      is_anagram(@original.draft.chars(), @rewrite.draft.chars() + row.chars())
        and not @words.struck.has(row.word)
        and every word in row.rest { not @words.struck.has(word) }
    }
  }
  // Nor is a struck word offered alone.
  claim every offer in @suggestions {
    if offer.kind is :completion | :pick { not @words.struck.has(offer.label) }
  }
  // Nothing that she can do loses what's in either passage.
  claim every method {
    keeps_writing(@rewrite, old @rewrite) and keeps_writing(@original, old @original)
  }

// Returns whether the picker was made for these letters and this list.
spec fn is_current(open: Picker, original: Draft, rewrite: Draft, words: WordList) -> Bool {
  open.words == words.usable and every letter: Letter {
    occurrences(rewrite.chars(), letter) + open.left.remaining(letter)
      == occurrences(original.chars(), letter)
  }
}

// Starts at the writing if the original has any letters.
pub fn App.new(original: [Char], take words: Lexicon, picker_effort: Int = max_effort) -> App {
  var app = App {
    original: Editor.new(Draft.new(original)),
    rewrite: Editor.new(Draft.new([])),
    words: WordList.new(words),
    picker_effort,
  }

  if not original.is_empty() { app.start_writing() }
  app
}

pub fn App.start_writing(edit self) {
  claim @rewrite == old @rewrite

  if letters_in(@original.draft.chars()).is_empty() {
    @notice = :no_letters
  } else {
    @stage = :writing
    @suggest()
  }
}

pub fn App.edit_original(edit self) {
  claim @rewrite == old @rewrite

  @stage = :pasting
  @suggest()
}

pub fn App.perform(edit self, command: Command) {
  claim if old @stage is :pasting { @rewrite == old @rewrite } else { @original == old @original }
  claim if command is not :toggle_lock | :undo | :redo {
    has_same_locks(@rewrite.draft, old @rewrite.draft)
  }

  _ = @withdraw()
  refusal = match @stage {
    :pasting => @original.perform(command)
    :writing => @rewrite.perform(command)
  }

  @notice = refusal.map(reason => Notice.refused(reason))
  @suggest()
}

// Takes back all that's on offer, before a change that would leave it out of date. Returns the
// picker if it was open.
fn App.withdraw(edit self) -> Picker? {
  @suggestions.clear()
  @picker.take()
}

// Starts the suggestions afresh, and closes the picker. Only the completions are quick enough to
// find at every key.
fn App.suggest(edit self) {
  @revision += 1
  @picker = none
  @choice = none
  @suggestions = match @stage {
    :pasting => []
    :writing => completions(@original.draft.chars(), @rewrite.draft, @words.usable)
  }

  @search = if @stage is :writing and is_near_end(@supply()) { :due } else { :not_due }
}

// Runs the slow searches if they're due. What they find comes after the completions.
pub fn App.run_search(edit self) {
  claim @rewrite == old @rewrite

  if @search is not :due { return }

  closings = endings(@original.draft.chars(), @rewrite.draft, @words.usable)
  trades = swaps(@original.draft.chars(), @rewrite.draft, @words.usable)
  @suggestions = @suggestions + closings.offers + trades.offers
  @search = :done(closings.is_cut_short, trades.is_cut_short)
}

pub fn App.supply(self) -> Supply { Supply.of(@original.draft.chars(), @rewrite.draft.chars()) }

// Returns the account that's on the screen, which includes a suggestion that's being previewed.
pub fn App.shown_supply(self) -> Supply {
  claim every letter: Letter {
    occurrences(@shown_draft().chars(), letter) + result.remaining(letter)
      == occurrences(@original.draft.chars(), letter)
  }

  // Outside a preview, this is what tells her that she has finished.
  claim if @choice is none {
    result.is_used_up() == is_anagram(@original.draft.chars(), @rewrite.draft.chars())
  }

  Supply.of(@original.draft.chars(), @shown_draft().chars())
}

pub fn App.positions_of(self, kind: Kind) -> List<Size> {
  var positions = List<Size>()
  for position, offer in @suggestions {
    if offer.kind == kind { positions.push(position) }
  }

  positions
}

pub fn App.chosen(self) -> read Suggestion? { @suggestions[try @choice] }

// Moves the choice forward or back through all the suggestions, and round at the ends.
pub fn App.choose_next(edit self, step: Int) {
  claim @rewrite == old @rewrite

  // So nothing can arrive later and move what she has chosen.
  @run_search()
  if @suggestions.is_empty() {
    @notice = :no_suggestions
    return
  }

  from = @choice else if step > 0 { -1 } else { 0 }
  @choice = (from + step).floor_mod(@suggestions.size)
}

// Moves the choice to the first suggestion of the next or the previous kind.
pub fn App.choose_next_kind(edit self, step: Int) {
  claim @rewrite == old @rewrite

  kind = @chosen()?.kind else return
  for _ in 0..@suggestions.size {
    @choose_next(step)
    if @chosen()?.kind is some(other) and other != kind {
      @choice = @positions_of(other)[0]
      return
    }
  }
}

pub fn App.choose_nothing(edit self) {
  claim @rewrite == old @rewrite

  @choice = none
}

// Takes the chosen suggestion, as one step that can be undone.
pub fn App.accept(edit self) {
  claim @original.draft == old @original.draft
  claim @rewrite.draft == (old self).shown_draft()
  claim @rewrite.draft.cells == old @rewrite.draft.cells or is_one_step_on(@rewrite, old @rewrite)
  claim has_same_locks(@rewrite.draft, old @rewrite.draft)
  claim adds_no_overdraft(
    @original.draft.chars(),
    (old @rewrite.draft).chars(),
    @rewrite.draft.chars(),
  )
  claim if (old self).chosen() is some(offer)
      and (offer.kind is :ending or offer.effect is :finishes) {
    is_anagram(@original.draft.chars(), @rewrite.draft.chars())
  }

  if @choice is none { return }
  outcome = copy @shown_draft()
  _ = @withdraw()
  @rewrite.advance(outcome)
  @suggest()
}

fn App.obstacle(self) -> Obstacle? {
  left = @supply()
  if not left.overdraft().is_empty() { return :overdrawn }
  if left.is_used_up() { return :finished }
  if is_near_end(left) { none } else { :not_near_end }
}

pub fn App.open_picker(edit self) {
  claim @rewrite == old @rewrite

  if @obstacle() is some(reason) {
    @notice = :no_picker(reason)
  } else {
    @open_picker_if_possible()
  }
}

fn App.open_picker_if_possible(edit self, typed: [Char] = [], row: Size = 0) {
  if @obstacle() is not none { return }
  var next = Picker.new(@supply(), @words.usable, @promised, typed, @picker_effort)
  next.adjust(:move_by(row))
  @show_picker(next)
}

// Puts the picker in place of the suggestions, and previews its chosen word.
fn App.show_picker(edit self, take next: Picker) {
  proved require is_current(next, @original.draft, @rewrite.draft, @words)

  @suggestions.clear()
  @choice = none
  if next.chosen() is some(row) {
    @suggestions.push(row.offer(@original.draft.chars(), @rewrite.draft))
    @choice = 0
  }

  @search = :not_due
  @picker = next
}

pub fn App.close_picker(edit self) {
  claim @rewrite == old @rewrite

  @suggest()
}

pub fn App.adjust_picker(edit self, adjustment: Adjustment) {
  claim @rewrite == old @rewrite

  var next = @picker else return
  next.adjust(adjustment)
  @show_picker(next)
}

// Undoes or redoes a step, and leaves the picker open if it could be opened there.
pub fn App.perform_in_picker(edit self, command: Command) {
  @perform(command)
  @open_picker_if_possible()
}

// Takes the picker's chosen word, and goes on to the words that can come next.
pub fn App.take_pick(edit self) {
  claim if old @picker?.chosen() is not none { @rewrite.draft == (old self).shown_draft() }
  claim has_same_locks(@rewrite.draft, old @rewrite.draft)

  row = @picker?.chosen() else return
  _ = @promised.push_unique(Frozen.of(row.rest))
  @accept()
  @open_picker_if_possible()
}

// Strikes the picker's chosen word, or a previewed completion, out of her list.
pub fn App.strike(edit self) {
  claim @rewrite == old @rewrite

  word = @word_to_strike() else {
    @notice = :nothing_to_strike
    return
  }

  closed = @withdraw()
  @words.strike(word)
  @notice = :struck(word)
  @follow_list(closed, closed?.choice else 0)
}

fn App.word_to_strike(self) -> Text? {
  offer = try @chosen()
  if offer.kind is :completion | :pick { offer.label } else { none }
}

pub fn App.restore(edit self) {
  claim @rewrite == old @rewrite

  if @words.struck.is_empty() {
    @notice = :nothing_to_restore
    return
  }

  closed = @withdraw()
  @notice = :restored(@words.restore() else panic("a word is struck"))
  @follow_list(closed, 0)
}

// Starts afresh from her list as it is now. A picker opens again as she typed it, at `row`.
fn App.follow_list(edit self, closed: Picker?, row: Size) {
  @suggest()
  if closed is some(earlier) { @open_picker_if_possible(earlier.typed, row) }
}

// Returns the passage that the keys edit.
pub fn App.focused_draft(self) -> read Draft {
  match @stage {
    :pasting => @original.draft
    :writing => @rewrite.draft
  }
}

// Returns the new passage as it would be with the chosen suggestion, if there is one.
pub fn App.shown_draft(self) -> read Draft {
  if @chosen() is some(offer) { offer.outcome } else { @rewrite.draft }
}
