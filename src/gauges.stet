// Draws the account of letters, and the gauges of their balance.
import unicode
import extra/term_ui as ui
import extra/tui { Run, Style, display_width }
import ./balance { Balance, Reading, Severity, awkwardness_of }
import ./letters { Letter, text_of }
import ./supply { Supply }
import ./theme

// A band is a row of letters above a row of their counts.
const max_bands = 2

fn cell_width(left: Supply) -> Size {
  widths = left.letters().map(letter => "{left.remaining(letter)}".size)
  max(widths.max() else 0, 2) + 1
}

fn letters_per_band(left: Supply, columns: Size) -> Size { max(columns / cell_width(left), 1) }

pub fn ledger_height(left: Supply, columns: Size) -> Size {
  2 * min(left.letters().size.ceil_div(letters_per_band(left, columns)), max_bands)
}

// Shows how many of each letter remain. An overdraft is a negative count.
pub fn ledger(left: Supply, columns: Size) {
  (width, per_band) = (cell_width(left), letters_per_band(left, columns))
  shown = shown_letters(left, per_band * max_bands)
  ui.canvas(height: :fixed(ledger_height(left, columns)), (edit frame) => {
    for at, letter in shown {
      (column, row) = (at % per_band * width, at / per_band * 2)
      count = left.remaining(letter)
      style = count_style(count)
      frame.put(column, row, unicode.pad_start("{letter}", width - 1), style)
      frame.put(column, row + 1, "{count}".pad_start(width - 1), Style { ..style, bold: false })
    }
  })
}

// If there isn't room for every letter, the overdrawn ones come first and the used-up ones last.
fn shown_letters(left: Supply, room: Size) -> List<Letter> {
  by_urgency = left.letters().sorted_by(letter => {
    count = left.remaining(letter)
    (count == 0, count > 0)
  })

  by_urgency.first_items(room).sorted()
}

fn count_style(count: Int) -> Style {
  if count < 0 { theme.danger } else if count == 0 { theme.faded } else { theme.strong }
}

// Says that the anagram is finished, or else what's overdrawn.
pub fn verdict(left: Supply, is_preview: Bool, columns: Size) {
  if left.is_used_up() {
    news = if is_preview { "This would use every letter." } else { "★ A perfect anagram!" }
    return ui.label(news, style: theme.good)
  }

  debts = left.overdraft()
  if debts.is_empty() { return ui.label("") }

  // If the list will be cut short, the total comes first.
  listed = "Overdrawn: {tally(debts)}"
  totaled = "Overdrawn by {debts.size}: {tally(debts)}"
  ui.label(if display_width(listed) <= columns { listed } else { totaled }, style: theme.danger)
}

// The reading at which a gauge's bar is full.
const full_scale = 70
const max_bar_width = 20

// A gauge's title and its longest warning need this many columns, and its bar gets the rest.
const words_width = 23

pub fn balance_gauges(left: Supply, columns: Size) {
  bar_width = (columns - words_width).clamp(0, max_bar_width)
  heap = Balance.of(left.spare())
  vowels = heap.vowel_reading()
  share = vowels.map(reading => "{reading.percent}% of what's left") else ""
  gauge("Vowels ", vowels, share, bar_width)
  gauge("Awkward", heap.awkward_reading(), awkward_letters(left), bar_width)
}

fn gauge(title: Str, reading: Reading?, detail: Str, bar_width: Size) {
  Reading { percent, level } =
    reading else return ui.label("{title} {"·".repeat(bar_width)}", theme.muted)

  filled = min((percent * bar_width).ceil_div(full_scale), bar_width)
  style = severity_style(level.severity)
  runs: List<Run> = [
    Run { text: "{title} " },
    Run { text: "■".repeat(filled), style },
    Run { text: "·".repeat(bar_width - filled), style: theme.muted },
    Run { text: " {level.label.pad_end(14)}", style },
    Run { text: detail, style: theme.muted },
  ]
  ui.styled_text(runs, wraps: false)
}

table severity_style(severity: Severity) -> Style {
  :fine    => theme.good
  :caution => theme.caution
  :danger  => theme.danger
}

// Lists the awkward letters that remain, the worst first.
fn awkward_letters(left: Supply) -> Text {
  awkward = left.spare().filter(letter => awkwardness_of(letter) > 0)
  listed = tally(awkward.sorted_by(letter => -awkwardness_of(letter)))
  needs_u = left.remaining('q') > max(left.remaining('u'), 0)
  if needs_u { "no u for a q! {listed}" } else { listed }
}

// Writes sorted letters as in "d×2 z".
fn tally(sorted: [Letter]) -> Text {
  runs = sorted.chunks_by(letter => letter)
  runs.map(run => if run.size == 1 { text_of(run) } else { "{run[0]}×{run.size}" }).join(" ")
}
