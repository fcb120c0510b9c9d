// How easy a heap of letters is to make English words from.
import ./letters { Letter }

// `size` counts only a to z, since nothing is known here about other letters. A y is half a vowel.
pub data Balance { size: Size, half_vowels: Size, awkwardness: Size }

table half_vowels_in(letter: Letter) -> Size {
  'a' or 'e' or 'i' or 'o' or 'u' => 2
  'y'                             => 1
  else                            => 0
}

pub table awkwardness_of(letter: Letter) -> Size {
  'j' or 'q' or 'x' or 'z'        => 4
  'k' or 'v'                      => 2
  'b' or 'f' or 'g' or 'p' or 'w' => 1
  else                            => 0
}

pub fn Balance.of(letters: [Letter]) -> Balance {
  Balance {
    size: letters.count(letter => letter is 'a'..='z'),
    half_vowels: letters.sum(letter => half_vowels_in(letter)),
    awkwardness: letters.sum(letter => awkwardness_of(letter)),
  }
}

// Returns false if these letters plainly can't include all of those.
pub fn Balance.holds(self, part: Balance) -> Bool {
  part.size <= @size and part.half_vowels <= @half_vowels and part.awkwardness <= @awkwardness
}

// Returns the balance once some of these letters are taken out.
pub fn Balance.without(self, part: Balance) -> Balance {
  require @holds(part)

  Balance {
    size: @size - part.size,
    half_vowels: @half_vowels - part.half_vowels,
    awkwardness: @awkwardness - part.awkwardness,
  }
}

// Ordinary English has about 39 vowels in 100 letters. This is none if there are no letters.
pub fn Balance.vowel_percent(self) -> Int? {
  if @size == 0 { none } else { 50 * @half_vowels / @size }
}

// Ordinary English has about 15 points in 100 letters. This is none if there are no letters.
pub fn Balance.awkward_percent(self) -> Int? {
  if @size == 0 { none } else { 100 * @awkwardness / @size }
}

pub type Severity = fine | caution | danger

pub table Level | severity: Severity | label: Str {
  starved       | :danger            | "starved"
  short         | :caution           | "running short"
  enough        | :fine              | "enough"
  surplus       | :caution           | "too many"
  light         | :fine              | "light"
  heavy         | :caution           | "heavy"
  clogged       | :danger            | "clogged"
}

pub fn vowel_level(percent: Int) -> Level {
  match percent {
    ..25 => :starved
    25..33 => :short
    33..=55 => :enough
    else => :surplus
  }
}

pub fn awkward_level(percent: Int) -> Level {
  if percent <= 25 { :light } else if percent <= 45 { :heavy } else { :clogged }
}

// One number for both gauges, where lower is easier. It's the awkwardness, plus four times the
// distance of the vowels' share from a comfortable 38 to 45 percent. It's in millionths, so that
// one word still makes a difference to a long passage.
pub fn Balance.strain(self) -> Int {
  if @size == 0 { return 0 }
  vowel_share = 500_000 * @half_vowels / @size
  distance = max(max(380_000 - vowel_share, vowel_share - 450_000), 0)
  4 * distance + 1_000_000 * @awkwardness / @size
}
