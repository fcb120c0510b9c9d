import extra/tui { Key, Mods }
import ./letters { is_zero_width, text_of }
import ./lexicon { Lexicon }

fn App.press(edit self, key: Key, mods: Mods = :plain) {
  expect handle(edit self, :key(key, mods), 80, _ => 1)
}

fn app_with(written: Str) -> App {
  var app = App.new(clean("Dormitory"), Lexicon.parse("dirty dirt dry room my rod riot"))
  app.perform(:insert(clean(written)))
  app
}

// Returns the passage that the keys edit, with a bar at the cursor.
fn App.with_cursor(self) -> Text {
  (chars, cursor) = (@focused_draft().chars(), @focused_draft().cursor)
  text_of(chars[..cursor] + ['|'] + chars[cursor..])
}

// What each key makes of "one th|ree two".
const edits: List<(Key, Mods, Str)> = [
  (:left, :plain, "one t|hree two"),
  (:right, :plain, "one thr|ee two"),
  (:left, :ctrl, "one |three two"),
  (:right, :ctrl, "one three| two"),
  (:home, :plain, "|one three two"),
  (:end, :plain, "one three two|"),
  (:up, :plain, "|one three two"),
  (:down, :plain, "one three two|"),
  (:char('x'), :plain, "one thx|ree two"),
  (:enter, :alt, "one th\n|ree two"),
  (:backspace, :plain, "one t|ree two"),
  (:delete, :plain, "one th|ee two"),
  (:char('w'), :ctrl, "one |ree two"),
  (:char('u'), :ctrl, "|ree two"),
]

test "each editing key does its job in either passage, and Ctrl-Z and Ctrl-Y undo and redo it" {
  var app = each(app_with(""), App.new([], Lexicon.parse("a")))
  app.perform(:insert(clean("one three two")))
  app.perform(:move_to(6))
  (key, mods, expected) = each(edits)
  app.press(key, mods)
  expect app.with_cursor() == expected
  if expected.replace("|", "") != "one three two" {
    app.press(:char('z'), :ctrl)
    expect app.with_cursor() == "one th|ree two"
    app.press(:char('y'), :ctrl)
    expect app.with_cursor() == expected
  }
}

type Piece = Int where 0 <= it < 6
type Columns = Int where 1 <= it <= 8

test "no arrow key leaves the cursor between a character and its mark" (
  pieces: List<Piece>,
  columns: Columns,
) {
  texts = ["a", "e\u{332}", "❤\u{fe0f}", " ", "\n", "\u{332}"]
  chars = clean(pieces.first_items(20).map(piece => texts[piece]).join(""))
  positions = List.filled_by(chars.size + 1, at => at)
  stops = positions.filter(at => at == 0 or not is_zero_width(chars.get(at) else ' '))
  arrows: List<Key> = [:left, :right, :up, :down]
  var app = App.new([], Lexicon.parse("a"))
  app.perform(:insert(chars))
  for from in stops {
    for key in arrows {
      for mods in [Mods.plain, :ctrl] {
        app.perform(:move_to(from))
        _ = handle(edit app, :key(key, mods), columns, _ => 1)
        expect stops.has(app.focused_draft().cursor)
      }
    }
  }
}

test "Tab and Down choose the next suggestion, and Shift-Tab and Up the one before" {
  var app = app_with("d")
  app.press(:tab)
  app.press(each(Key.tab, :down))
  expect app.choice == 1

  (key, mods) = each((Key.tab, Mods.shift), (:up, :plain))
  app.press(key, mods)
  expect app.choice == 0
  app.press(key, mods)
  expect app.choice == app.suggestions.size - 1 and app.with_cursor() == "d|"
}

test "Left and Right go round the kinds of suggestion" {
  var app = app_with("rod ")
  app.press(:tab)
  for (key, kind) in [
    (Key.left, "swap"),
    (:left, "ending"),
    (:right, "swap"),
    (:right, "completion"),
  ] {
    app.press(key)
    expect app.chosen()?.kind.name == kind
  }
}

test "no arrow key leaves the cursor inside an emoji" {
  emoji = each("👍🏽", "👩‍👩‍👧", "🤷‍♀️", "❤️‍🔥", "🇳🇴")
  passage = "{emoji}{emoji} a{emoji}"
  (from, key, expected) = each((Key.end, Key.left, "|{passage}"), (:home, :right, "{passage}|"))
  mods = each(Mods.plain, :ctrl)
  var app = app_with(passage)
  app.press(from)
  for _ in 0..5 {
    app.press(key, mods)
    expect app.with_cursor().count(emoji) == 3
  }

  expect app.with_cursor() == expected
}

test "Backspace takes a skin tone off, and leaves its emoji" {
  var app = app_with("👍🏽")
  app.press(:backspace)
  expect app.with_cursor() == "👍|"
}
