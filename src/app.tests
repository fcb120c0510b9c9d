// Plays generated games, and judges each suggestion from the text alone.
import ./fixtures { draft_of, locked_words, marked }
import ./letters { clean, text_of }
import ./picker { Row }
import ./plain { is_joined_between }

type Piece = Int where 0 <= it < 10

type Step =
  | type_in(Piece)
  | erase_word
  | go_left
  | go_to_end
  | lock
  | undo
  | take_offer(u8)
  | add_to_original(Piece)
  | take_from_picker(u8)

const pieces: [Str] = ["tea ", "Rose", "a", " ", "no", "z", "'", ". ", "t", "it's "]

const word_list =
  "a I to no on so it is it's tea eat rose sore note stone ten rat art rest nose zoo"

fn App.play(edit self, step: Step) {
  match step {
    :type_in(piece) => @perform(:insert(clean(pieces[piece])))
    :erase_word => @perform(:erase(:word_left))
    :go_left => @perform(:move(:word_left))
    :go_to_end => @perform(:move(:end))
    :lock => @perform(:toggle_lock)
    :undo => @perform(:undo)
    :take_offer(turns) => {
      for _ in 0..=turns % 15 { @choose_next(1) }
      @accept()
    }
    :add_to_original(piece) => {
      @edit_original()
      @perform(:insert(clean(pieces[piece])))
      @start_writing()
    }
    :take_from_picker(row) => {
      @open_picker()
      @adjust_picker(:move_by(row % 15))
      @take_pick()
    }
  }
}

fn copies(passage: Draft, letter: Char) -> Int {
  passage.cells.count(cell => cell.char.lower_ascii() == letter)
}

test "every suggestion keeps the rules, whatever came before" (steps: List<Step>) {
  var app = App.new(clean("Senator Otis"), Lexicon.parse(word_list))
  for step in steps.first_items(15) {
    app.play(step)
    app.run_search()
    (source, current) = (app.original.draft, app.rewrite.draft)
    for offer in app.suggestions {
      expect locked_words(offer.outcome) == locked_words(current)
      expect text_of(offer.outcome.chars()) != text_of(current.chars())
      for letter in "aeinorstz".chars {
        used = copies(offer.outcome, letter)
        expect used <= max(copies(source, letter), copies(current, letter))
        if offer.effect is :finishes { expect used == copies(source, letter) }
      }
    }
  }
}

// Awkward characters: quotes, marks, letters whose capitals are odd, and ones of other alphabets.
const odd_chars = "aAiIıİßẞςΣǅŉé\u{301}'’ʼ\"“-. \n1한\u{1161}ﬁ"

fn odd_text(picks: [u8]) -> List<Char> {
  chars = odd_chars.char_list()
  clean(text_of(picks.map(pick => chars[pick % chars.size])))
}

type Picks = List<u8> where it.size <= 5

// A search whose suggestion broke a rule would panic, and the key that she pressed would be lost.
test "no odd text makes a search break a rule" (list: List<Picks>, keys: List<(Picks, Step)>) {
  entries = list.first_items(6).map(picks => text_of(odd_text(picks))).join(" ")
  var app = App.new(clean("Tea {entries}"), Lexicon.parse("tea a {entries}"))
  for (picks, step) in keys.first_items(6) {
    app.perform(:insert(odd_text(picks)))
    app.play(step)
    app.run_search()
    for offer in app.suggestions {
      expect marked(offer.outcome).count("[") == marked(app.rewrite.draft).count("[")
      if offer.effect is :finishes {
        expect letters_in(offer.outcome.chars()).sorted()
          == letters_in(app.original.draft.chars()).sorted()
      }
    }
  }
}

test "taking the first suggestion each time finishes a real passage" {
  set_time_limit(120s)
  passage = "It was the best of times, it was the worst of times, it was the age of wisdom"
  var app = App.new(clean(passage), Lexicon.starter())
  for _ in 0..20 {
    app.choose_next(1)
    if app.suggestions.find_where(offer => offer.effect is :finishes) is some(position) {
      for _ in 0..position { app.choose_next(1) }
    }

    app.accept()
  }

  expect app.supply().is_used_up()
}

test "no kind of suggestion doubles a word's first apostrophe, or leaves out its capital" {
  (kind, written) =
    each((Kind.completion, each("", "'")), (:ending, each("", "'")), (:swap, each("Tis", "'Tis")))
  var app = App.new(clean("swat"), Lexicon.parse("'twas"))
  app.perform(:insert(clean(written)))
  app.run_search()
  expect marked(app.suggestions[app.positions_of(kind)[0]].outcome).trim_end() == "'Twas"
}

test "every kind of suggestion is spaced and capitalized to suit every kind of quote" {
  (open, close) = each(("'", "'"), ("‘", "’"), (`"`, `"`), ("“", "”"))
  (written, added) = each(
    ("dirty {open}", "room"),
    ("dirty ({open}", "room"),
    ("dirty. {open}", "Room"),
    ("{open}dirty,{close}", " room"),
    ("{open}dirty,{close} ", "room"),
    ("{open}dirty—{close}", " room"),
    ("{open}dirty!{close}", " Room"),
    ("{open}dirty!{close} ", "Room"),
  )
  (kind, typed) = each((Kind.completion, "dirty"), (:ending, "dirty"), (:swap, "dizzy"))
  var app = App.new(clean("Dormitory"), Lexicon.parse("dirty room"))
  app.perform(:insert(clean(written.replace("dirty", typed))))
  app.run_search()
  expect marked(app.suggestions[app.positions_of(kind)[0]].outcome).trim_end() == written + added
}

fn App.rows(self) -> List<Row> {
  if @picker is some(open) { copy open.rows.value } else { [] }
}

type Errand = stay | type_a_word | undo_and_redo | close_and_open | strike_and_restore

// Each of these leaves the picker open on the same letters, with nothing typed.
fn App.run_errand(edit self, errand: Errand) {
  match errand {
    :stay => {}
    :type_a_word => {
      @adjust_picker(:type_in(['t']))
      @adjust_picker(:erase)
    }
    :undo_and_redo => for command in [Command.undo, :redo] { @perform_in_picker(command) }
    :close_and_open => {
      @perform(:insert([',']))
      @open_picker()
    }
    :strike_and_restore => {
      @strike()
      @restore()
    }
  }
}

type Turns = List<(u8, Errand)> where 1 <= it.size <= 4

test "whichever rows she takes, the picker leads her to the end, however little it can search" (
  first: Piece,
  turns: Turns,
  effort: u8,
) {
  original = clean("A rose is no stone, Otis, to rest on")
  var app = App.new(original, Lexicon.parse(word_list), 1000 + 20 * Int(effort))
  app.perform(:insert(clean("no stone")))
  app.open_picker()
  app.adjust_picker(:type_in(clean(pieces[first]).first_items(1).filter(char => char is 'a'..='z')))
  if app.rows().is_empty() { return }

  // From here on, the search finds nothing that takes more than a lookup.
  if effort % 2 == 0 { app.picker_effort = 0 }
  for turn in 0..24 {
    for row in app.rows() {
      whole = app.rewrite.draft.chars() + clean(row.word + row.rest.join(""))
      expect letters_in(whole).sorted() == letters_in(original).sorted()
    }

    (step, errand) = turns[turn % turns.size]
    app.adjust_picker(:move_by(step % app.rows().size))
    taken = app.rows()[app.picker?.choice else 0]
    app.take_pick()
    if taken.rest.is_empty() { break }

    app.run_errand(errand)
    expect taken.rest.all(word => app.rows().any(row => row.word == word))
  }

  expect app.picker is none and app.supply().is_used_up()
}

type Move = play(Step) | strike_offer(u8) | strike_row(u8) | restore
type Moves = List<Move> where it.size <= 10

// Returns the words of her list that are on offer in any way.
fn App.words_on_offer(self) -> List<Text> {
  labels = @suggestions.map(offer => offer.label.split_text("→").last() else "")
  offered = labels.flat_map(label => label.replace(", then", "").words().map(word => "{word}"))
  (offered + @rows().flat_map(row => [row.word] + row.rest)).map(word => word.lower_ascii())
}

test "a struck word is never on offer, and the rest is as if her list had never had it" (
  moves: Moves,
) {
  var app = App.new(clean("Senator Otis"), Lexicon.parse(word_list)), struck = List<Text>()
  for move in moves {
    match move {
      :play(step) => {
        app.close_picker()
        app.play(step)
      }
      :strike_offer(turns) => {
        app.close_picker()
        for _ in 0..=turns % 7 { app.choose_next(1) }
        if app.chosen() is some(offer) and offer.kind is :completion { struck.push(offer.label) }
        app.strike()
      }
      :strike_row(row) => {
        app.close_picker()
        app.open_picker()
        app.adjust_picker(:move_by(row % 15))
        if app.picker?.chosen() is some(chosen) { struck.push(chosen.word) }
        app.strike()
      }
      :restore => {
        app.restore()
        _ = struck.pop()
      }
    }

    app.run_search()
    expect not struck.any(word => app.words_on_offer().has(word.lower_ascii()))

    shorter = word_list.words().filter(word => not struck.has(word)).join(" ")
    var other = App.new(app.original.draft.chars(), Lexicon.parse(shorter))
    other.rewrite = app.rewrite
    other.start_writing()
    if app.picker is none {
      other.run_search()
      expect app.suggestions == other.suggestions
    } else {
      other.open_picker()
      expect app.rows().map(row => (row.word, row.rest.size))
        == other.rows().map(row => (row.word, row.rest.size))
    }
  }
}

table Gap | text: Str {
  space   | " "
  period  | "."
  hyphen  | "-"
  digit   | "3"
  comma   | ","
}

type Gaps = List<Gap> where 1 <= it.size <= 2
type Spelling = Int where 0 <= it < 5
type Prose = List<(Gaps, Spelling)> where it.size <= 4

const spellings: [Str] = ["a", "z", "at", "'a", "t'"]

// Returns the passage that each suggestion gives, whether it's a completion or of any other kind.
fn passages_on_offer(written: Str, are_completions: Bool) -> List<Text> {
  var app = App.new(clean("{written} ant"), Lexicon.parse("at an tan ant za n"))
  app.rewrite = Editor.new(draft_of(written))
  app.start_writing()
  app.run_search()
  listed = app.suggestions
  app.open_picker()
  offers = listed + app.suggestions
  offers
    .filter(offer => (offer.kind is :completion) == are_completions)
    .map(offer => text_of(offer.outcome.chars()))
}

// No suggestion can change a locked word, so this shows that none changes a joined one.
test "locking the joined words changes no suggestion, apart from completing one" (prose: Prose) {
  parts = prose.map(((gaps, word)) => gaps.map(gap => gap.text).join("") + spellings[word])
  (ending, is_completing) = (each("", " ", " a"), each(false, true))
  var locked = ""
  for at, (_, spelling) in prose {
    word = spellings[spelling]
    gap = parts[at].trim_suffix(word)
    after = parts[at + 1..].join("") + ending
    is_joined = is_joined_between(parts[..at].join("") + gap, after)
    is_exempt = is_completing and after.is_empty()
    locked.add(if is_joined and not is_exempt { "{gap}[{word}]" } else { parts[at] })
  }

  expect passages_on_offer(parts.join("") + ending, is_completing)
    == passages_on_offer(locked + ending, is_completing)
}

// Each of these is followed by a straight double quote, which opens a quotation or closes one.
const before_opening = [
  " ",
  "\u{3000}",
  "\n",
  "(",
  "[",
  "\{",
  "“",
  "‘",
  "«",
  ` "`,
  " '",
  `("'`,
  ` '"`,
]

const before_closing = ["", ",", " 3", "—", "-", "/", ")", "”", "’", "»", `"`, "'", `,'"`]

type Earlier = List<Mark> where it.size <= 6

table Mark | text: Str {
  straight | `"`
  single   | "'"
  curly    | "“"
  space    | " "
  line     | "\n"
  digit    | "3"
}

test "a straight quote is spaced by what's just before it, whatever came earlier" (
  earlier: Earlier,
  pick: u8,
  opens: Bool,
) {
  (before, added) = if opens {
    (before_opening[pick % before_opening.size], "room")
  } else {
    (before_closing[pick % before_closing.size], " room")
  }

  written = "{earlier.map(mark => mark.text).join("")} dirty{before}\""
  (kind, typed) = each((each(Kind.completion, :ending, :pick), "dirty"), (:swap, "dizzy"))
  var app = App.new(clean("Dormitory"), Lexicon.parse("dirty room"))
  app.perform(:insert(clean(written.replace("dirty", typed))))
  if kind is :pick { app.open_picker() } else { app.run_search() }
  outcome = app.suggestions[app.positions_of(kind)[0]].outcome
  expect text_of(outcome.chars()).trim_end() == written + added
}

test "straight quotes at the passage's start open quotations" {
  written = each(`"`, `""`, `'"`)
  var app = App.new(clean("room"), Lexicon.parse("room"))
  app.perform(:insert(clean(written)))
  expect marked(app.suggestions[0].outcome) == "{written}Room "
}
