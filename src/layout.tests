import ./letters { clean, text_of }

fn wrapped(text: Str, columns: Size) -> List<Text> {
  layout = Layout.new(clean(text), columns)
  layout.rows.map(span => text_of(layout.text[span.start..span.end]))
}

test "rows break after spaces and at line ends, and inside a word that's too long" {
  expect wrapped("one two three\nfour", 8) == ["one two ", "three\n", "four"]
  expect wrapped("a bcdefgh", 5) == ["a ", "bcde", "fgh"]
  expect wrapped("漢字漢字", 6) == ["漢字", "漢字"]
  expect wrapped(" aa漢", 4) == [" ", "aa", "漢"]
  expect wrapped("❤\u{fe0f}ab", 4) == ["❤\u{fe0f}a", "b"]
  expect wrapped("", 8) == [""]
}

test "a column past the end of a row leads to the end of that row" {
  layout = Layout.new(clean("ab\nlonger"), 20)
  expect layout.position_at(5, 0) == 2 and layout.position_at(9, 1) == 9
  expect layout.position_at(1, -1) == 0 and layout.position_at(1, 2) == 9
}

type Sample = Int where 0 <= it < 5
type Columns = Int where 0 <= it <= 12

test "every position has a place of its own" (samples: List<Sample>, columns: Columns) {
  layout = Layout.new(samples.map(sample => ['a', 'b', ' ', '\n', '漢'][sample]), columns)
  for position in 0..=samples.size {
    (column, row) = layout.place_of(position)
    expect layout.position_at(column, row) == position
    if columns > 3 { expect column < columns }
  }
}
