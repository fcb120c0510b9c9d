// Plays generated games, and judges each suggestion from the text alone.
import ./fixtures { marked }
import ./letters { clean, text_of }

type Piece = Int where 0 <= it < 10

type Step =
  | type_in(Piece)
  | erase_word
  | go_left
  | go_to_end
  | lock
  | undo
  | take_offer(u8)
  | add_to_original(Piece)

const pieces: [Str] = ["tea ", "Rose", "a", " ", "no", "z", "'", ". ", "t", "it's "]

const word_list =
  "a I to no on so it is it's tea eat rose sore note stone ten rat art rest nose zoo"

fn App.play(edit self, step: Step) {
  match step {
    :type_in(piece) => @perform(:insert(clean(pieces[piece])))
    :erase_word => @perform(:erase(:word_left))
    :go_left => @perform(:move(:word_left))
    :go_to_end => @perform(:move(:end))
    :lock => @perform(:toggle_lock)
    :undo => @perform(:undo)
    :take_offer(turns) => {
      for _ in 0..=turns % 15 { @choose_next(1) }
      @accept()
    }
    :add_to_original(piece) => {
      @edit_original()
      @perform(:insert(clean(pieces[piece])))
      @start_writing()
    }
  }
}

fn copies(passage: Draft, letter: Char) -> Int {
  passage.cells.count(cell => cell.char.lower_ascii() == letter)
}

fn locked_words(passage: Draft) -> List<Text> {
  marked(passage).split_in(ascii_set(" .")).filter(word => word.has('[')).map(word => "{word}")
}

test "every suggestion keeps the rules, whatever came before" (steps: List<Step>) {
  var app = App.new(clean("Senator Otis"), Lexicon.parse(word_list))
  for step in steps.first_items(15) {
    app.play(step)
    app.run_search()
    (source, current) = (app.original.draft, app.rewrite.draft)
    for offer in app.suggestions {
      expect locked_words(offer.outcome) == locked_words(current)
      expect text_of(offer.outcome.chars()) != text_of(current.chars())
      for letter in "aeinorstz".chars {
        used = copies(offer.outcome, letter)
        expect used <= max(copies(source, letter), copies(current, letter))
        if offer.effect is :finishes { expect used == copies(source, letter) }
      }
    }
  }
}

// Awkward characters: quotes, marks, letters whose capitals are odd, and ones of other alphabets.
const odd_chars = "aAiIıİßẞςΣǅŉé\u{301}'’ʼ\"“-. \n1한\u{1161}ﬁ"

fn odd_text(picks: [u8]) -> List<Char> {
  chars = odd_chars.char_list()
  clean(text_of(picks.map(pick => chars[pick % chars.size])))
}

type Picks = List<u8> where it.size <= 5

// A search whose suggestion broke a rule would panic, and the key that she pressed would be lost.
test "no odd text makes a search break a rule" (list: List<Picks>, keys: List<(Picks, Step)>) {
  entries = list.first_items(6).map(picks => text_of(odd_text(picks))).join(" ")
  var app = App.new(clean("Tea {entries}"), Lexicon.parse("tea a {entries}"))
  for (picks, step) in keys.first_items(6) {
    app.perform(:insert(odd_text(picks)))
    app.play(step)
    app.run_search()
    for offer in app.suggestions {
      expect marked(offer.outcome).count("[") == marked(app.rewrite.draft).count("[")
      if offer.effect is :finishes {
        expect letters_in(offer.outcome.chars()).sorted()
          == letters_in(app.original.draft.chars()).sorted()
      }
    }
  }
}

test "taking the first suggestion each time finishes a real passage" {
  set_time_limit(120s)
  passage = "It was the best of times, it was the worst of times, it was the age of wisdom"
  var app = App.new(clean(passage), Lexicon.starter())
  for _ in 0..20 {
    app.choose_next(1)
    if app.suggestions.find_where(offer => offer.effect is :finishes) is some(position) {
      for _ in 0..position { app.choose_next(1) }
    }

    app.accept()
  }

  expect app.supply().is_used_up()
}

test "no kind of suggestion doubles a word's first apostrophe, or leaves out its capital" {
  (kind, written) =
    each((Kind.completion, each("", "'")), (:ending, each("", "'")), (:swap, each("Tis", "'Tis")))
  var app = App.new(clean("swat"), Lexicon.parse("'twas"))
  app.perform(:insert(clean(written)))
  app.run_search()
  expect marked(app.suggestions[app.positions_of(kind)[0]].outcome).trim_end() == "'Twas"
}

test "every kind of suggestion is spaced and capitalized to suit every kind of quote" {
  (open, close) = each(("'", "'"), ("‘", "’"), (`"`, `"`), ("“", "”"))
  (written, added) = each(
    ("dirty {open}", "room"),
    ("dirty ({open}", "room"),
    ("dirty. {open}", "Room"),
    ("{open}dirty,{close}", " room"),
    ("{open}dirty,{close} ", "room"),
    ("{open}dirty—{close}", " room"),
    ("{open}dirty!{close}", " Room"),
    ("{open}dirty!{close} ", "Room"),
  )
  (kind, typed) = each((Kind.completion, "dirty"), (:ending, "dirty"), (:swap, "dizzy"))
  var app = App.new(clean("Dormitory"), Lexicon.parse("dirty room"))
  app.perform(:insert(clean(written.replace("dirty", typed))))
  app.run_search()
  expect marked(app.suggestions[app.positions_of(kind)[0]].outcome).trim_end() == written + added
}
