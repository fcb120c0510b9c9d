import ./fixtures { draft_of, marked }
import ./letters { clean }
import ./plain {
  SmallLetter, SmallWord, SmallWords, fewest_words, lexicon_of, spelled, surplus, without,
}

fn offers(original: Str, written: Str, words: Str) -> List<Suggestion> {
  swaps(clean(original), draft_of(written), Lexicon.parse(words)).offers
}

fn outcomes(original: Str, written: Str, words: Str) -> List<Text> {
  offers(original, written, words).map(offer => marked(offer.outcome))
}

test "a swap frees the letters for a closing phrase" {
  [offer] = offers("Dormitory", "Riot,", "dirty room") else panic("there should be one")
  expect offer.label == "Riot → Room, then dirty" and offer.effect == :finishes
  expect marked(offer.outcome) == "Room, dirty"
}

test "a swap that finishes by itself comes before one that needs a phrase" {
  expect outcomes("cats dog", "cat dog", "cats do gs") == ["cats dog", "cat do gs"]
}

test "a locked word is never swapped, though another copy of it may be" {
  expect outcomes("cats", "[cat]", "cats").is_empty()
  expect outcomes("cat cats", "cat [cat]", "cats") == ["cats [cat]"]
}

test "no part of a locked Hindi word is swapped" {
  var current = draft_of("किताब")
  expect current.toggle_lock()
  expect swaps(clean("किताब घर"), current, Lexicon.parse("घर कघर")).offers.is_empty()
}

test "a swap can mend an overdraft, or reduce it" {
  expect outcomes("Dormitory", "dizzy room", "dirty") == ["dirty room"]
  [offer] = offers("Dormitory", "dizzy zoom", "dirty") else panic("there should be one")
  expect marked(offer.outcome) == "dirty zoom" and offer.effect == :eases
}

test "if nothing finishes, a swap that eases the remainder is offered, and no other" {
  // "a" leaves 3 vowels in 11 letters, which is nearer to English than 3 in 4.
  expect outcomes("strength area", "area", "strength a") == ["a"]
  expect outcomes("zoo and the rest", "zoo", "the").is_empty()
}

test "a word that only eases the remainder is offered once" {
  expect outcomes("zoo and the rest", "and the", "zoo").size == 1
}

test "a word isn't swapped for its own letters" {
  expect outcomes("cat dog", "cat", "act dog").all(text => not text.starts_with("act"))
}

test "quotes and capitals stay as they were" {
  expect outcomes("cats", "'CAT'", "cats") == ["'CATS'"]
}

test "among swaps that finish alike, a word like the old one comes first, and then a later word" {
  expect outcomes("baked on", "bed", "on baked") == ["baked on"]
  expect outcomes("cat dogs", "cat dog", "cats dogs") == ["cat dogs", "cats dog"]
}

test "a word that finishes is offered in each place where it does" {
  expect outcomes("a b so", "a b", "s ao bo") == ["a s bo", "s b ao"]
}

test "mending an overdraft comes before easing the gauges, and ties go to the earlier word" {
  expect outcomes("strength area", "area zz", "a e") == ["area e", "a zz"]
  expect outcomes("strength area", "area", "e a") == ["e"]
}

test "the search for swaps begins at 24 letters" {
  expect outcomes("b" + "a".repeat(25), "b", "ab a").is_empty()
  expect outcomes("b" + "a".repeat(24), "b", "ab a").size == 1
}

// A passage whose original has its words, except perhaps one, and a few more letters.
data Game { written: Written, missing: u8, extra: Extra, list: SmallWords, gap: Gap }
data WrittenWord { letters: SmallWord, is_locked: Bool }
type Written = List<WrittenWord> where it.size <= 4
type Extra = List<SmallLetter> where it.size <= 4

// What comes between each two words, and whether it joins them.
table Gap | text: Str | joins: Bool {
  space   | " "       | false
  comma   | ", "      | false
  dash    | "--"      | false
  hyphen  | "-"       | true
}

fn Game.original(self) -> List<Char> {
  var letters = spelled(@extra)
  for at, word in @written {
    if at != @missing % 8 { letters.append(spelled(word.letters)) }
  }

  letters
}

fn Game.draft(self) -> Draft {
  words = @written.map(word => {
    text = text_of(spelled(word.letters))
    if word.is_locked { "[{text}]" } else { text }
  })

  draft_of(words.join(@gap.text))
}

// What swapping the passage's word at `position` for `word` leads to. `closing` is how many more
// words finish the anagram, if any do.
data Swap { position: Size, word: List<Char>, closing: Int?, trouble: (Int, Int) }

fn trouble_of(original: [Char], used: [Char]) -> (Int, Int) {
  (surplus(used, original).size, Balance.of(surplus(original, used)).strain())
}

// The plain version, from NOTES.md: tries every word of the list in place of every word that's
// neither locked nor joined.
fn Game.every_swap(self) -> List<Swap> {
  if @gap.joins and @written.size > 1 { return [] }

  original = @original()
  words = @written.map(word => spelled(word.letters))
  trouble_now = trouble_of(original, words.flat_map(word => word))
  var found = List<Swap>()
  for position, written in reverse @written {
    if written.is_locked or @written[position + 1..].has(written) { continue }

    kept = (words[..position] + words[position + 1..]).flat_map(word => word)
    list =
      @list.map(word => spelled(word)).filter(word => word.sorted() != words[position].sorted())
    for word in list {
      rest = without(surplus(original, kept), word) else continue
      trouble = trouble_of(original, kept + word)
      closing = if trouble.0 == 0 { fewest_words(rest, list) } else { none }
      if closing is not none or trouble < trouble_now {
        found.push(Swap { position, word, closing, trouble })
      }
    }
  }

  found
}

// Reads from an offer's passage which swap it is.
fn Game.swap_in(self, offer: Suggestion) -> Swap {
  parts = offer.outcome.chars().split_where(char => char is ' ' | ',' | '-')
  words = parts.map(part => copy part).filter(part => not part.is_empty())
  changed =
    List.filled_by(@written.size, at => at).filter(at => words[at] != spelled(@written[at].letters))
  [position] = changed else panic("a swap changes one word")
  Swap {
    position,
    word: words[position],
    closing: if offer.effect is :finishes { words.size - @written.size } else { none },
    trouble: trouble_of(@original(), words[..@written.size].flat_map(word => word)),
  }
}

// Fewer closing words are better, and any swap that finishes is better than one that doesn't.
fn Swap.merit(self) -> (Int, Int, Int) {
  if @closing is some(count) { (0, count, 0) } else { (1, @trouble.0, @trouble.1) }
}

test "each word's best swap is offered, as a plain search finds it" (game: Game) {
  results = swaps(game.original(), game.draft(), lexicon_of(game.list))
  offered = results.offers.map(offer => game.swap_in(offer))
  is_finished = game.original().sorted() == letters_in(game.draft().chars()).sorted()
  possible = if is_finished { List<Swap>() } else { game.every_swap() }

  // This is what "No unlocked word has one" says.
  expect not results.is_cut_short and offered.is_empty() == possible.is_empty()
  expect offered.all(swap => possible.has(swap)) and offered.map(swap => swap.merit()).is_sorted()
  for position in 0..game.written.size {
    best =
      possible.filter(swap => swap.position == position).min_by(swap => swap.merit()) else continue
    merits = offered.filter(swap => swap.position == position).map(swap => swap.merit())

    // A word that only eases the remainder is left out if it's offered in a better place.
    is_repeat = best.closing is none and offered.any(other => {
      other.position != position and other.word == best.word and other.merit() <= best.merit()
    })

    expect merits == if is_repeat { [] } else { [best.merit()] }
  }
}

test "a search that misses a swap says that it gave up" (game: Game, total: u8, per_word: u8) {
  words = lexicon_of(game.list)
  hurried = swaps(game.original(), game.draft(), words, Budget { total, per_word })
  if not hurried.is_cut_short {
    expect hurried.offers.map(offer => game.swap_in(offer).merit())
      == swaps(game.original(), game.draft(), words).offers
        .map(offer => game.swap_in(offer).merit())
  }
}

test "the search gives up when either of its budgets runs out" {
  (original, current, words) = (clean("at a zzz"), draft_of("at a"), Lexicon.parse("z a t"))
  expect swaps(original, current, words) is Results { offers: [_, ..], is_cut_short: false }
  budget = each(Budget { total: 0 }, Budget { per_word: 0 })
  expect swaps(original, current, words, budget).is_cut_short
}

test "a swap of I has a capital only at the start of a sentence" {
  (original, written, list, expected) = each(
    ("Then we ran", "Then I ran", "we", "Then we ran"),
    ("Then we ran", "Then I’ll ran", "we", "Then we ran"),
    ("So we ran", "So. I ran", "we", "So. We ran"),
    ("Then Tom ran", "Then I ran", "Tom", "Then Tom ran"),
    ("Then we ran", "Then Tom ran", "we", "Then We ran"),
  )
  expect outcomes(original, written, list) == [expected]
}

test "whatever the words, the quotes and the place, a swap's case is right in label and preview" {
  // Each old word, and what it makes of "we", "Tom" and "'twas" in mid-sentence and at a start.
  as_listed = (["we", "Tom", "'twas"], ["We", "Tom", "'Twas"])
  lower = (as_listed.0, as_listed.0)
  capital = (as_listed.1, as_listed.1)
  upper = (["WE", "TOM", "'TWAS"], ["WE", "TOM", "'TWAS"])
  (old_word, (within, at_start)) = each(
    ("I", as_listed),
    ("I" + each("'", "’", "ʼ") + each("m", "d", "ll", "ve"), as_listed),
    (each("i", "i'm", "ann"), lower),
    (each("Ann", "A", "Í", "It", "Ill", "Id", "I's", "It'll"), capital),
    (each("I'LL", "I'M", "II"), upper),
  )
  (before, is_start) = each(
    (each("[so] ", "[so], “", "[so]\n", "[so]—"), false),
    (each("", "[so]. ", "[so]?” ", "[so]!\n\""), true),
  )
  at = each(0..3)
  listed = as_listed.0[at]
  new_word = if is_start { at_start[at] } else { within[at] }
  [offer] = offers(before + listed, before + old_word, listed) else panic("there should be one")
  expect marked(offer.outcome) == before + new_word and offer.label == "{old_word} → {new_word}"
}

test "a piece of a numeral, an abbreviation or a compound isn't swapped" {
  expect outcomes("Money for death", "On the 3rd of May.", "red thee") == ["On thee 3rd of May."]
  expect outcomes("In the so", each("In the 1990s.", "In the 1990's."), "so").is_empty()
  expect outcomes("USA t", "U.S.A.", "at").is_empty()
}

test "of a repeated word, the last copy that's neither locked nor joined is tried" {
  expect outcomes("in mother-in-law s", "in mother-in-law", "sin") == ["sin mother-in-law"]
  expect outcomes("in in in ins", "in in [in] 2in", "sin") == ["in sin [in] 2in"]
}

test "a word is swapped just when nothing joins it on either side, in any script" {
  (letter, digit) = (each("x", "É", "ж", "x\u{332}", "कि"), each("3", "٣"))
  joint = each(".", "-", "\u{2010}", "\u{2011}")
  (neighbor, gap, is_joined) = each(
    (digit, "", true),
    (each(letter, digit), joint, true),
    (each(letter, digit), each(" ", "\n", ",", "/", "—", joint + joint, joint + " "), false),
    (each("", "$", "❤\u{fe0f}"), joint, false),
  )
  (before, after) = each((neighbor + gap, ""), ("", gap + neighbor))
  found = outcomes("{neighbor} cats", "{before}cat{after}", "cats")
  expect found.has("{before}cats{after}") == not is_joined
}
