// A change that's offered to the writer. The searches propose changes, and `propose` holds each one
// to the rules, so the searches are free to be clever.
import ./draft { Cell, Draft, Span, has_same_locks, keeps_all_but }
import ./letters { Letter, occurrences }
import ./supply { Supply }

// How many suggestions of each kind are offered.
pub const per_kind = 5

// A `pick` is the word that's chosen in the picker.
pub type Kind = completion | ending | swap | pick

// What taking a suggestion does to the letters that remain.
pub type Effect = finishes | eases | neutral | strains

// `outcome` is the whole draft as it would be afterward, and `added` is where the new text is in
// it.
pub data Suggestion {
  kind: Kind,
  effect: Effect,
  label: Text,
  outcome: Frozen<Draft>,
  added: List<Span>,
}

// Returns where a swap's new word is in its outcome.
pub fn Suggestion.swapped_word(self) -> Span? {
  if @kind is :swap { @added[0] } else { none }
}

pub data Edit { span: Span, text: List<Char> }

spec fn edited(cells: [Cell], change: Edit) -> [Cell] {
  cells[..change.span.start] + change.text.map(char => Cell { char }) + cells[change.span.end..]
}

pub spec fn is_anagram(original: [Char], text: [Char]) -> Bool {
  every letter: Letter { occurrences(text, letter) == occurrences(original, letter) }
}

// Returns whether each letter is within what the original has, or is no more overdrawn than before.
pub spec fn adds_no_overdraft(original: [Char], before: [Char], after: [Char]) -> Bool {
  every letter: Letter {
    occurrences(after, letter) <= max(occurrences(original, letter), occurrences(before, letter))
  }
}

// The rules that every suggestion keeps.
pub spec fn is_sound(offer: Suggestion, original: [Char], current: Draft) -> Bool {
  has_same_locks(offer.outcome, current)
    and adds_no_overdraft(original, current.chars(), offer.outcome.chars())
    and if offer.kind is :ending or offer.effect is :finishes {
      is_anagram(original, offer.outcome.chars())
    }
}

// Makes the edits, from left to right, on a copy of the draft. An edit that breaks a rule is a bug
// in the search that proposed it.
pub fn propose(
  original: [Char],
  current: Draft,
  kind: Kind,
  take label: Text,
  edits: [Edit],
  effect: Effect,
) -> Suggestion {
  claim is_sound(result, original, current)
  claim if edits is [change] { keeps_all_but(result.outcome, current, change.span) }
  claim if edits is [first, second] {
    result.outcome.cells == edited(edited(current.cells, first), second)
  }

  must_finish = kind is :ending or effect is :finishes
  outcome = checked_outcome(original, current, edits, must_finish) catch breach {
    panic("a suggestion breaks a rule: {breach}")
  }

  added = edits.map(change => Span { ..change.span, end: change.span.start + change.text.size })
  Suggestion { kind, effect, label, outcome: Frozen.of(outcome), added }
}

type Breach = changes_a_lock | overdraws | does_not_finish

fn checked_outcome(original: [Char], current: Draft, edits: [Edit], must_finish: Bool) -> Draft {
  var outcome = current
  for done, change in edits {
    invariant has_same_locks(outcome, current)

    // These are for the claims about one or two edits, which start from the draft as it is.
    invariant if done == 0 { outcome == current }
    invariant if done == 1 { outcome.cells == edited(current.cells, edits[0]) }
    invariant if done == 2 {
      outcome.cells == edited(edited(current.cells, edits[0]), edits[1])
    }

    if not outcome.replace(change.span, change.text) { fail Breach.changes_a_lock }
  }

  before = Supply.of(original, current.chars())
  after = Supply.of(original, outcome.chars())
  if after.letters().any(letter => after.remaining(letter) < min(before.remaining(letter), 0)) {
    fail Breach.overdraws
  }

  if must_finish and not after.is_used_up() { fail Breach.does_not_finish }
  outcome
}
