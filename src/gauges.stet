// Draws the account of letters.
import unicode
import extra/term_ui as ui
import extra/tui { Style }
import ./letters { Letter }
import ./supply { Supply }
import ./theme

// A band is a row of letters above a row of their counts.
const max_bands = 2

fn cell_width(left: Supply) -> Size {
  widths = left.letters().map(letter => "{left.remaining(letter)}".size)
  max(widths.max() else 0, 2) + 1
}

fn letters_per_band(left: Supply, columns: Size) -> Size { max(columns / cell_width(left), 1) }

pub fn ledger_height(left: Supply, columns: Size) -> Size {
  2 * min(left.letters().size.ceil_div(letters_per_band(left, columns)), max_bands)
}

// Shows how many of each letter remain. An overdraft is a negative count.
pub fn ledger(left: Supply, columns: Size) {
  (width, per_band) = (cell_width(left), letters_per_band(left, columns))
  shown = shown_letters(left, per_band * max_bands)
  ui.canvas(height: :fixed(ledger_height(left, columns)), (edit frame) => {
    for at, letter in shown {
      (column, row) = (at % per_band * width, at / per_band * 2)
      count = left.remaining(letter)
      style = count_style(count)
      frame.put(column, row, unicode.pad_start("{letter}", width - 1), style)
      frame.put(column, row + 1, "{count}".pad_start(width - 1), Style { ..style, bold: false })
    }
  })
}

// If there isn't room for every letter, the overdrawn ones come first and the used-up ones last.
fn shown_letters(left: Supply, room: Size) -> List<Letter> {
  by_urgency = left.letters().sorted_by(letter => {
    count = left.remaining(letter)
    (count == 0, count > 0)
  })

  by_urgency.first_items(room).sorted()
}

fn count_style(count: Int) -> Style {
  if count < 0 { theme.danger } else if count == 0 { theme.faded } else { theme.strong }
}

// Says that the anagram is finished, or else what's overdrawn.
pub fn verdict(left: Supply) {
  if left.is_used_up() {
    return ui.label("★ A perfect anagram! Every letter is used exactly.", style: theme.good)
  }

  debts = left.overdraft().chunks_by(letter => letter).map(run => "{run[0]}×{run.size}")
  ui.label(if debts.is_empty() { "" } else { "Overdrawn: {debts.join(" ")}" }, style: theme.danger)
}
