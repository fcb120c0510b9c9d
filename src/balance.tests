import ./letters { clean, letters_in }

fn balance_of(text: Str) -> Balance { Balance.of(letters_in(clean(text))) }

fn levels(text: Str) -> (Level?, Level?) {
  heap = balance_of(text)
  (heap.vowel_reading()?.level, heap.awkward_reading()?.level)
}

test "ordinary English raises no warning" {
  text = each(
    "It was the best of times, it was the worst of times, it was the age of wisdom",
    "To be, or not to be, that is the question",
  )
  expect levels(text) == (:enough, :light)
}

test "each kind of trouble is named" {
  expect levels("strength") == (:starved, :light)
  expect levels("strands one") == (:short, :light)
  expect levels("aerie") == (:surplus, :light)
  expect levels("evoke the rain") == (:enough, :heavy)
  expect levels("quiz") == (:enough, :clogged)
}

// Returns the balance of 1,000 letters, of which this many are `letter` and the rest are t.
fn thousand_with(count: Size, letter: Str) -> Balance {
  balance_of(letter.repeat(count) + "t".repeat(1000 - count))
}

test "the vowels' level changes exactly at 25%, 33% and 55%, and the figure agrees with it" {
  (count, percent, level) = each(
    (249, 24, Level.starved),
    (250, 25, :short),
    (329, 32, :short),
    (330, 33, :enough),
    (550, 55, :enough),
    (551, 56, :surplus),
  )
  expect thousand_with(count, "e").vowel_reading() == Reading { percent, level }
}

test "the awkward level changes exactly at 25 and 45 points" {
  (count, level) = each((250, Level.light), (251, :heavy), (450, :heavy), (451, :clogged))
  expect thousand_with(count, "b").awkward_reading()?.level == level
}

test "a share that's over a limit by less than 1% is over it" {
  expect levels("education").0 == :surplus
  expect levels("jkb" + "t".repeat(24)).1 == :heavy
}

test "each letter has its weight" {
  letter = each("abcdefghijklmnopqrstuvwxyz".char_list())
  half_vowels = "aaeeiioouuy".count("{letter}")
  awkwardness = "jjjjqqqqxxxxzzzzkkvvbfgpw".count("{letter}")
  expect Balance.of([letter]) == Balance { size: 1, half_vowels, awkwardness }
}

test "a y is half a vowel" { expect balance_of("my").vowel_reading()?.percent == 25 }

test "there's no reading without English letters" {
  expect levels(each("", "λόγος")) == (none, none)
}

test "strain is the awkwardness, and four times the vowels' distance from 38% to 45%" {
  expect thousand_with(each(380, 450), "e").strain() == 0
  expect thousand_with(each(379, 451), "e").strain() == 4_000
  expect balance_of("beast").strain() == 200_000
}

test "strain falls when what's in surplus is spent, and rises when what's scarce is" {
  heap = balance_of("strengths of a jinx")
  expect heap.without(balance_of("nth")).strain() < heap.strain()
  expect heap.without(balance_of("jinx")).strain() < heap.strain()
  expect heap.without(balance_of("tea")).strain() > heap.strain()
}
