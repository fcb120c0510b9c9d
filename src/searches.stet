// What the searches for endings, swaps and the picker's rows share: when they begin, what they
// report, and how the words that they find go at the end of her passage.
import ./draft { Draft, Span }
import ./lexicon { Lexicon }
import ./phrases { Phrase }
import ./suggestion { Edit, Suggestion }
import ./supply { Supply }
import ./wording { as_new_words }

// The searches begin when this many letters are left.
pub const near_end = 24

pub fn is_near_end(left: Supply) -> Bool { left.spare().size <= near_end and not left.is_used_up() }

// If `is_cut_short`, the search stopped before it had tried everything.
pub data Results { offers: List<Suggestion> = [], is_cut_short: Bool = false }

pub fn phrase_text(phrase: Phrase, words: Lexicon) -> Text {
  phrase.map(position => words.words[position].text).join(" ")
}

pub fn closing_edit(current: Draft, text: Str) -> Edit {
  end = current.cells.size
  Edit { span: Span { start: end, end }, text: as_new_words(current, end, text) }
}
