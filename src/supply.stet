// The account of letters: how many of each remain, and which are overdrawn.
import ./letters { Letter, letter_of, occurrences }

pub type Supply { counts: Map<Letter, Int> }

// Returns what remains of the original's letters once the draft's are taken out.
pub fn Supply.of(original: [Char], draft: [Char]) -> Supply {
  claim every letter: Letter {
    occurrences(draft, letter) + result.remaining(letter) == occurrences(original, letter)
  }

  var supply = Supply { counts: Map() }
  supply.put_back(original)
  supply.spend(draft)
  supply
}

// This is negative if the letter is overdrawn.
pub fn Supply.remaining(self, letter: Letter) -> Int { @counts.get(letter) else 0 }

pub fn Supply.put_back(edit self, text: [Char]) {
  claim every letter: Letter {
    @remaining(letter) == (old self).remaining(letter) + occurrences(text, letter)
  }

  for at, char in text {
    invariant every letter: Letter {
      @remaining(letter) == (old self).remaining(letter) + occurrences(text[..at], letter)
    }

    if letter_of(char) is some(letter) { @counts[letter] = @remaining(letter) + 1 }
  }
}

pub fn Supply.spend(edit self, text: [Char]) {
  claim every letter: Letter {
    @remaining(letter) == (old self).remaining(letter) - occurrences(text, letter)
  }

  for at, char in text {
    invariant every letter: Letter {
      @remaining(letter) == (old self).remaining(letter) - occurrences(text[..at], letter)
    }

    if letter_of(char) is some(letter) { @counts[letter] = @remaining(letter) - 1 }
  }
}

// Returns whether nothing remains and nothing is overdrawn.
pub fn Supply.is_used_up(self) -> Bool {
  claim result == every letter: Letter { @remaining(letter) == 0 }

  @counts.all((_, count) => count == 0)
}

// Returns each letter of either passage, in order.
pub fn Supply.letters(self) -> List<Letter> {
  claim every letter: Letter {
    if @remaining(letter) != 0 { result.has(letter) }
  }

  claim every letter: Letter { result.count(other => other == letter) <= 1 }

  @counts.keys().sorted()
}

// Returns every copy of the letters that remain, in order.
pub fn Supply.spare(self) -> List<Letter> {
  claim every letter: Letter { result.has(letter) == (@remaining(letter) > 0) }
  claim every letter: Letter {
    result.count(other => other == letter) == max(@remaining(letter), 0)
  }

  repeated(@letters(), letter => max(@remaining(letter), 0))
}

// Returns every copy of the letters that are overdrawn, in order.
pub fn Supply.overdraft(self) -> List<Letter> {
  claim every letter: Letter { result.has(letter) == (@remaining(letter) < 0) }
  claim every letter: Letter {
    result.count(other => other == letter) == max(-@remaining(letter), 0)
  }

  repeated(@letters(), letter => max(-@remaining(letter), 0))
}

fn repeated(letters: [Letter], times: fn(Letter) -> Size) -> List<Letter> {
  var copies = List<Letter>()
  for at, next in letters {
    invariant every letter: Letter {
      copies.count(other => other == letter)
        == letters[..at].count(other => other == letter) * times(letter)
    }

    copies.append(List.filled(times(next), next))
  }

  copies
}

// Returns how many copies of a letter are flagged.
spec fn flagged(text: [Char], flags: [Bool], letter: Letter) -> Int {
  range_list(0, min(text.size, flags.size)).count(at => flags[at] and letter_of(text[at]) == letter)
}

// Returns, for each character of `text`, whether it's a letter that `other` has no copy left to
// pair with. Copies are paired from the start. In the original these are the letters that haven't
// faded, and in the draft they're the overdraft.
pub fn unpaired(text: [Char], other: [Char]) -> List<Bool> {
  claim result.size == text.size
  claim every at in 0..text.size {
    result[at]
      == (letter_of(text[at]) is some(letter)
        and occurrences(text[..at], letter) >= occurrences(other, letter))
  }

  // So what hasn't faded is just what's left, and what's marked is just the overdraft.
  claim every letter: Letter {
    flagged(text, result, letter) == max(occurrences(text, letter) - occurrences(other, letter), 0)
  }

  var partners = Supply.of(other, []), flags = List<Bool>()
  for at, char in text {
    invariant flags.size == at
    invariant every letter: Letter {
      partners.remaining(letter) == occurrences(other, letter) - occurrences(text[..at], letter)
    }

    invariant every letter: Letter {
      flagged(text, flags, letter) == max(-partners.remaining(letter), 0)
    }

    flags.push(letter_of(char) is some(letter) and partners.remaining(letter) <= 0)
    partners.spend([char])
  }

  flags
}
