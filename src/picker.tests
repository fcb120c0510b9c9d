import ./letters { clean, text_of }
import ./plain { Remainder, SmallLetter, SmallWords, fewest_words, lexicon_of, spelled, without }

fn picker_for(pool: Str, list: Str, effort: Int = max_effort) -> Picker {
  Picker.new(Supply.of(clean(pool), []), Frozen.of(Lexicon.parse(list)), effort: effort)
}

fn Picker.listed(self) -> Text { @rows.map(row => row.word).join(" ") }

test "rows with fewer words come first, and ties go by the list's order" {
  picker = picker_for("Dormitory", "my room dirty dry rod moor riot dormitory")
  expect picker.rows.map(row => "{row.word}: {row.rest.join(" ")}") == [
    "dormitory: ", "room: dirty", "dirty: room", "moor: dirty", "my: rod riot", "rod: my riot",
    "riot: my rod",
  ]
}

test "typing narrows the rows with an exact match first, and erasing widens them" {
  var picker = picker_for("no no noon", "noon no on")
  expect picker.listed() == "noon no on" and picker.rows[0].rest == ["noon"]
  picker.type_in(clean(each("NO", "nÓ", "no\u{332}")))
  expect picker.listed() == "no noon"
  picker.type_in(['x'])
  expect picker.listed() == "" and picker.chosen() is none
  for expected in ["no noon", "noon no", "noon no on", "noon no on"] {
    picker.erase()
    expect picker.listed() == expected
  }
}

test "a word's own case and accents are ignored, and any apostrophe matches any other" {
  (typed, expected) = each(("ete", "Été"), ("e’", "e'te"), ("'", "’tee"), ("t", ""))
  var picker = picker_for("tee", "Été e'te ’tee")
  picker.type_in(clean(typed))
  expect picker.listed() == expected
}

test "the choice stops at the ends, and goes back to the first row after typing or erasing" {
  var picker = picker_for("no no noon", "noon no on")
  for (step, choice) in [(-1, 0), (1, 1), (7, 2), (-7, 0), (2, 2)] {
    picker.move_by(step)
    expect picker.choice == choice
  }

  picker.type_in(['n'])
  expect picker.choice == 0
  picker.move_by(1)
  picker.erase()
  expect picker.choice == 0
}

test "after the search gives up, typing finds a word that it missed, which then stays listed" {
  var picker = picker_for("Dormitory", "dry dirt trod rim my rod riot", effort: 150)
  expect picker.has_given_up() and picker.listed() == ""
  picker.type_in(clean("rio"))
  expect not picker.has_given_up() and picker.listed() == "riot"
  for _ in 0..3 { picker.erase() }
  expect picker.has_given_up() and picker.listed() == "my rod riot"
}

test "a promised ending is listed with no search, if its letters are left and its words aren't struck" {
  promises: List<List<Text>> = [["my", "rod"], ["dirty", "moor"], ["riot", "my", "rod"]]
  picker = Picker.new(
    Supply.of(clean("Dormitory"), []),
    Frozen.of(Lexicon.parse("my room dirty rod riot")),
    promises.map(promise => Frozen.of(promise)),
    effort: 0,
  )

  expect picker.has_given_up() and picker.listed() == "my rod riot"
}

// Each key types a letter, or else erases one.
type Keys = List<SmallLetter?> where it.size <= 4

test "after any typing, the rows are a plain search's, unless it says that it gave up" (
  remainder: Remainder,
  list: SmallWords,
  keys: Keys,
  effort: u8?,
) {
  (pool, words) = (spelled(remainder), lexicon_of(list))
  all_words = words.words.map(word => word.text.char_list())
  budget = effort.map(steps => 4 * Int(steps)) else max_effort
  var picker = Picker.new(Supply.of(pool, []), Frozen.of(words), effort: budget)
  var typed = List<Char>()
  for key in keys {
    if key is some(letter) {
      picker.type_in(spelled([letter]))
      typed.append(spelled([letter]))
    } else {
      picker.erase()
      _ = typed.pop()
    }
  }

  for row in picker.rows {
    expect (row.word + row.rest.join("")).char_list().sorted() == pool.sorted()
    expect row.word.starts_with(text_of(typed))
  }

  if effort is none { expect not picker.has_given_up() }
  if picker.has_given_up() { return }

  matching = all_words.filter(word => word.first_items(typed.size) == typed)
  expected = matching.filter_map(word => {
    (text_of(word), try fewest_words(try without(pool, word), all_words))
  })

  expect picker.rows.map(row => (row.word, row.rest.size))
    == expected.sorted_by(((word, more)) => (word != text_of(typed), more))
}
