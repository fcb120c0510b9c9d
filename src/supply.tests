import ./letters { clean, letters_in, text_of }

fn supply_of(original: Str, draft: Str) -> Supply { Supply.of(clean(original), clean(draft)) }

// Returns the unpaired letters of `text`, with a dot for each other character.
fn unpaired_text(text: Str, other: Str) -> Text {
  chars = clean(text)
  flags = unpaired(chars, clean(other))
  text_of(List.filled_by(chars.size, at => if flags[at] { chars[at] } else { '.' }))
}

test "what's used is taken from what remains" {
  supply = supply_of("Dormitory", "dirty")
  expect text_of(supply.spare()) == "moor" and supply.overdraft().is_empty()
  expect not supply.is_used_up()
  expect supply_of("Dormitory", "Dirty room!").is_used_up()
}

test "an overdraft is negative, even of a letter that the original lacks" {
  supply = supply_of("tea", "teeez")
  expect supply.remaining('e') == -2 and supply.remaining('z') == -1
  expect text_of(supply.overdraft()) == "eez" and text_of(supply.spare()) == "a"
}

test "an overdraft of one letter doesn't cancel a spare copy of another" {
  expect not supply_of("cat", "cot").is_used_up()
}

test "the first copies fade, and the last copies are the overdraft" {
  expect unpaired_text("Banana!", "a nab") == "....na."
  expect unpaired_text("a baboon", "banana") == "....boo."
}

type Sample = Int where 0 <= it < 8

fn chars_of(samples: [Sample]) -> List<Char> {
  alphabet = "aAébeλ '".char_list()
  samples.map(sample => alphabet[sample])
}

fn unpaired_letters(text: [Char], other: [Char]) -> List<Letter> {
  var found = List<Char>()
  for at, is_unpaired in unpaired(text, other) {
    if is_unpaired { found.push(text[at]) }
  }

  letters_in(found).sorted()
}

test "the unpaired letters are the spare ones and the overdraft" (
  a: List<Sample>,
  b: List<Sample>,
) {
  (original, draft) = (chars_of(a), chars_of(b))
  supply = Supply.of(original, draft)
  expect unpaired_letters(original, draft) == supply.spare()
  expect unpaired_letters(draft, original) == supply.overdraft()
  expect (letters_in(draft) + supply.spare()).sorted()
    == (letters_in(original) + supply.overdraft()).sorted()
}
