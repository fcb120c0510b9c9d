// Shares out the rows of the writing screen. A short terminal leaves out the least needed parts.
import ./suggestion { per_kind }

const gauge_rows = 2
const heading_rows = 4

// How many rows these parts would need to be shown whole.
pub data Needs { original: Size, ledger: Size, footer: Size }

// `verdict` is the row that gives the overdraft, and `footer` has the keys or a notice. An open
// picker takes over some of these rows, as `with_picker` says.
pub data Heights {
  original: Size,
  passage: Size,
  ledger: Size,
  gauges: Size,
  verdict: Size,
  offers: Size,
  footer: Size,
  headings: Size,
}

pub fn Heights.of(rows: Size, needs: Needs) -> Heights {
  require needs.original > 0 and needs.footer > 0

  // Nothing is pushed off the screen.
  claim rows
    == result.original
      + result.passage
      + result.ledger
      + result.gauges
      + result.verdict
      + result.offers
      + result.footer
      + result.headings

  // She never types blind, or overdraws without being told.
  claim if rows >= 1 { result.passage >= 1 }
  claim if rows >= 2 { result.verdict == 1 }
  claim if rows >= 5 {
    result.original >= 1 and result.footer >= 1 and result.offers >= 1
  }

  claim if rows >= 7 { result.gauges == 2 }
  claim if rows >= 11 { result.headings == 4 }
  claim if rows >= 11 + needs.ledger { result.ledger == needs.ledger }
  claim result.original <= needs.original

  var spare = rows
  passage = grant(edit spare, 1)
  verdict = grant(edit spare, 1)
  var original = grant(edit spare, 1)
  var footer = grant(edit spare, 1)
  var offers = grant(edit spare, 1)
  gauges = grant(edit spare, gauge_rows)
  headings = grant(edit spare, heading_rows)
  ledger = if headings > 0 { grant(edit spare, needs.ledger) } else { 0 }
  footer += grant(edit spare, needs.footer - 1)

  // The suggestions get a third of what's left, and the passages share the rest.
  offers += grant(edit spare, min((spare + 1) / 3, per_kind - 1))
  original += grant(edit spare, min(spare / 2, needs.original - 1))
  Heights { original, passage: passage + spare, ledger, gauges, verdict, offers, footer, headings }
}

// The rows between the ledger and the footer, while the picker is open.
pub data PickerHeights { verdict: Size, heading: Size, list: Size }

// The picker lists its words in the rows of the gauges and the suggestions. It's never open on an
// overdraft, so its heading comes before the verdict, which only gets the suggestions' heading row.
pub fn Heights.with_picker(self) -> PickerHeights {
  PickerHeights { verdict: Int(@headings > 0), heading: @verdict, list: @gauges + @offers }
}

// Takes all the rows that are wanted, or none if there aren't that many.
fn grant(edit spare: Size, wanted: Size) -> Size {
  if wanted > spare { return 0 }
  spare -= wanted
  wanted
}
