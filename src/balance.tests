import ./letters { clean, letters_in }

fn balance_of(text: Str) -> Balance { Balance.of(letters_in(clean(text))) }

fn levels(text: Str) -> (Level?, Level?) {
  heap = balance_of(text)
  (
    heap.vowel_percent().map(percent => vowel_level(percent)),
    heap.awkward_percent().map(percent => awkward_level(percent)),
  )
}

test "ordinary English raises no warning" {
  text = each(
    "It was the best of times, it was the worst of times, it was the age of wisdom",
    "To be, or not to be, that is the question",
  )
  expect levels(text) == (:enough, :light)
}

test "each kind of trouble is named" {
  expect levels("strength") == (:starved, :light)
  expect levels("strands one") == (:short, :light)
  expect levels("aerie") == (:surplus, :light)
  expect levels("evoke the rain") == (:enough, :heavy)
  expect levels("quiz") == (:enough, :clogged)
}

test "a y is half a vowel" { expect balance_of("my").vowel_percent() == 25 }

test "there's no reading without English letters" {
  expect levels(each("", "λόγος")) == (none, none)
}

test "strain falls when what's in surplus is spent, and rises when what's scarce is" {
  heap = balance_of("strengths of a jinx")
  expect heap.without(balance_of("nth")).strain() < heap.strain()
  expect heap.without(balance_of("jinx")).strain() < heap.strain()
  expect heap.without(balance_of("tea")).strain() > heap.strain()
}
