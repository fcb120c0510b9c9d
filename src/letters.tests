fn spent_by(text: Str) -> Text { text_of(letters_in(clean(text))) }

test "case and accents don't matter" {
  expect spent_by("Café NAÏVE") == "cafenaive"
  expect spent_by("cafe\u{301} İ") == "cafei"
}

test "spaces, digits and punctuation are free" {
  expect spent_by("It's 4 o’clock, isnʼt it? 🙂") == "itsoclockisntit"
}

test "letters outside a to z are counted as themselves" {
  expect spent_by("Øß Λόγος 한") == "øßλογοσ한"
}

// A word's letters are counted again when they're spent, and must stay the same letters.
test "every letter counts as itself, and a letter's cases count alike" {
  for code in 0..0x20000 {
    char = Char.of(u32(code)) else continue
    letter = letter_of(char) else continue
    expect letter_of(letter) == letter
    if char != 'ı' { expect letter_of(unicode.upper_char(char)) == letter }
  }
}

test "pasted text is cleaned" {
  expect text_of(clean("\u{feff}a\r\nb\rc\td\x1b\u{7}ﬁn\u{ad}e")) == "a\nb\nc dfine"
}

test "clean text is safe to print" (text: Text) {
  expect clean(text).all(char => char == '\n' or not char.is_unsafe_to_print())
}
