// The account of letters: how many of each remain, and which are overdrawn.
import ./letters { Letter, letter_of, occurrences }

pub type Supply { counts: Map<Letter, Int> }

// Returns what remains of the original's letters once the draft's are taken out.
pub fn Supply.of(original: [Char], draft: [Char]) -> Supply {
  claim every letter: Letter {
    occurrences(draft, letter) + result.remaining(letter) == occurrences(original, letter)
  }

  var supply = Supply { counts: Map() }
  supply.put_back(original)
  supply.spend(draft)
  supply
}

// This is negative if the letter is overdrawn.
pub fn Supply.remaining(self, letter: Letter) -> Int { @counts.get(letter) else 0 }

pub fn Supply.put_back(edit self, text: [Char]) {
  claim every letter: Letter {
    @remaining(letter) == (old self).remaining(letter) + occurrences(text, letter)
  }

  for at, char in text {
    invariant every letter: Letter {
      @remaining(letter) == (old self).remaining(letter) + occurrences(text[..at], letter)
    }

    if letter_of(char) is some(letter) { @counts[letter] = @remaining(letter) + 1 }
  }
}

pub fn Supply.spend(edit self, text: [Char]) {
  claim every letter: Letter {
    @remaining(letter) == (old self).remaining(letter) - occurrences(text, letter)
  }

  for at, char in text {
    invariant every letter: Letter {
      @remaining(letter) == (old self).remaining(letter) - occurrences(text[..at], letter)
    }

    if letter_of(char) is some(letter) { @counts[letter] = @remaining(letter) - 1 }
  }
}

// Returns whether nothing remains and nothing is overdrawn.
pub fn Supply.is_used_up(self) -> Bool {
  claim result == every letter: Letter { @remaining(letter) == 0 }

  @counts.all((_, count) => count == 0)
}

// Returns each letter of either passage, in order.
pub fn Supply.letters(self) -> List<Letter> {
  claim every letter: Letter {
    if @remaining(letter) != 0 { result.has(letter) }
  }

  @counts.keys().sorted()
}

// Returns every copy of the letters that remain, in order.
pub fn Supply.spare(self) -> List<Letter> {
  claim every letter: Letter { result.has(letter) == (@remaining(letter) > 0) }

  @letters().flat_map(letter => List.filled(max(@remaining(letter), 0), letter))
}

// Returns every copy of the letters that are overdrawn, in order.
pub fn Supply.overdraft(self) -> List<Letter> {
  claim every letter: Letter { result.has(letter) == (@remaining(letter) < 0) }

  @letters().flat_map(letter => List.filled(max(-@remaining(letter), 0), letter))
}

// Returns, for each character of `text`, whether it's a letter that `other` has no copy left to
// pair with. Copies are paired from the start. In the original these are the letters that haven't
// faded, and in the draft they're the overdraft.
pub fn unpaired(text: [Char], other: [Char]) -> List<Bool> {
  claim result.size == text.size
  claim every at in 0..text.size {
    result[at]
      == (letter_of(text[at]) is some(letter)
        and occurrences(text[..at], letter) >= occurrences(other, letter))
  }

  var partners = Supply.of(other, []), flags = List<Bool>()
  for at, char in text {
    invariant flags.size == at
    invariant every letter: Letter {
      partners.remaining(letter) == occurrences(other, letter) - occurrences(text[..at], letter)
    }

    flags.push(letter_of(char) is some(letter) and partners.remaining(letter) <= 0)
    partners.spend([char])
  }

  flags
}
