// How easy a heap of letters is to make English words from.
import ./letters { Letter }

// `size` counts only a to z, since nothing is known here about other letters. A y is half a vowel.
pub data Balance { size: Size, half_vowels: Size, awkwardness: Size }

table half_vowels_in(letter: Letter) -> Size {
  'a' or 'e' or 'i' or 'o' or 'u' => 2
  'y'                             => 1
  else                            => 0
}

pub table awkwardness_of(letter: Letter) -> Size {
  'j' or 'q' or 'x' or 'z'        => 4
  'k' or 'v'                      => 2
  'b' or 'f' or 'g' or 'p' or 'w' => 1
  else                            => 0
}

pub fn Balance.of(letters: [Letter]) -> Balance {
  Balance {
    size: letters.count(letter => letter is 'a'..='z'),
    half_vowels: letters.sum(letter => half_vowels_in(letter)),
    awkwardness: letters.sum(letter => awkwardness_of(letter)),
  }
}

// Returns false if these letters plainly can't include all of those.
pub fn Balance.holds(self, part: Balance) -> Bool {
  part.size <= @size and part.half_vowels <= @half_vowels and part.awkwardness <= @awkwardness
}

// Returns the balance once some of these letters are taken out.
pub fn Balance.without(self, part: Balance) -> Balance {
  require @holds(part)

  Balance {
    size: @size - part.size,
    half_vowels: @half_vowels - part.half_vowels,
    awkwardness: @awkwardness - part.awkwardness,
  }
}

pub type Severity = fine | caution | danger

pub table Level | severity: Severity | label: Str {
  starved       | :danger            | "starved"
  short         | :caution           | "running short"
  enough        | :fine              | "enough"
  surplus       | :caution           | "too many"
  light         | :fine              | "light"
  heavy         | :caution           | "heavy"
  clogged       | :danger            | "clogged"
}

// What a gauge shows.
pub data Reading { percent: Int, level: Level }

// Ordinary English has about 39 vowels in 100 letters. This is none if there are no letters.
pub fn Balance.vowel_reading(self) -> Reading? {
  claim (result is none) == (@size == 0)

  // The limits apply to the exact share, which is this divided by the size.
  spec scaled = 50 * @half_vowels
  claim if result is some(reading) {
    (reading.level is :starved) == (scaled < 25 * @size)
      and (reading.level is :short) == (25 * @size <= scaled < 33 * @size)
      and (reading.level is :enough) == (33 * @size <= scaled <= 55 * @size)
      and (reading.level is :surplus) == (scaled > 55 * @size)
  }

  claim if result is some(reading) { (reading.percent * @size - scaled).abs() < @size }

  if @size == 0 { return none }

  // Rounding away from a half keeps the figure on the same side of each limit as the share is.
  percent = if @half_vowels > @size {
    (50 * @half_vowels).ceil_div(@size)
  } else {
    50 * @half_vowels / @size
  }

  Reading { percent, level: vowel_level(percent) }
}

fn vowel_level(percent: Int) -> Level {
  match percent {
    ..25 => :starved
    25..33 => :short
    33..=55 => :enough
    else => :surplus
  }
}

// Ordinary English has about 15 points in 100 letters. This is none if there are no letters.
pub fn Balance.awkward_reading(self) -> Reading? {
  claim (result is none) == (@size == 0)

  spec scaled = 100 * @awkwardness
  claim if result is some(reading) {
    (reading.level is :light) == (scaled <= 25 * @size)
      and (reading.level is :heavy) == (25 * @size < scaled <= 45 * @size)
      and (reading.level is :clogged) == (scaled > 45 * @size)
  }

  if @size == 0 { return none }

  // Rounding up keeps a share that's just over a limit over it.
  percent = (100 * @awkwardness).ceil_div(@size)
  Reading { percent, level: awkward_level(percent) }
}

fn awkward_level(percent: Int) -> Level {
  if percent <= 25 { :light } else if percent <= 45 { :heavy } else { :clogged }
}

// One number for both gauges, where lower is easier. It's the awkwardness, plus four times the
// distance of the vowels' share from a comfortable 38 to 45 percent. It's in millionths, so that
// one word still makes a difference to a long passage.
pub fn Balance.strain(self) -> Int {
  if @size == 0 { return 0 }
  vowel_share = 500_000 * @half_vowels / @size
  distance = max(max(380_000 - vowel_share, vowel_share - 450_000), 0)
  4 * distance + 1_000_000 * @awkwardness / @size
}
