import unicode
import ./fixtures { draft_of, marked, orchard }
import ./letters { clean, text_of }
import ./plain { SmallLetter, SmallWord, lexicon_of, spelled, surplus, without }

fn offers(original: Str, written: Str, words: Str) -> List<Suggestion> {
  completions(clean(original), draft_of(written), Lexicon.parse(words))
}

fn outcomes(original: Str, written: Str, words: Str) -> List<Text> {
  offers(original, written, words).map(offer => marked(offer.outcome))
}

test "a completion starts with what's typed, goes further, and fits the letters" {
  expect outcomes("Dormitory", "dirty ro", "ro rod room roof moor") == ["dirty room "]
}

test "when vowels are short, words that spare them come first" {
  found = offers("strengths on the north side", "s", "see stone strength so")
  expect found.map(offer => offer.label) == ["strength", "so", "stone", "see"]
  expect found.map(offer => offer.effect) == [:eases, :strains, :strains, :strains]
}

test "words that spend awkward letters come first, and ties keep the list's order" {
  found = offers("a quiet zone is a nice one to rest in", "", "tone note zone")
  expect found.map(offer => offer.label) == ["zone", "tone", "note"]
}

test "a completion that uses the last letters is marked" {
  expect offers("Dormitory", "dirty r", "room")[0].effect == :finishes
}

test "a completion that finishes isn't crowded out by words that leave an easy remainder" {
  expect completions(clean("certainly"), draft_of("c"), Lexicon.starter())[0].label == "certainly"
}

test "a completion follows the case, quotes and punctuation around it" {
  (written, expected) = each(
    ("", "Room "),
    ("Ro", "Room "),
    ("RO", "ROOM "),
    ("dirty,", "dirty, room "),
    ("dirty. ", "dirty. Room "),
    ("dirty 'ro", "dirty 'room "),
    (`dirty "`, `dirty "room `),
    (`"dirty"`, `"dirty" room `),
    ("'dirty,'", "'dirty,' room "),
    ("dirty ❤\u{fe0f}", "dirty ❤\u{fe0f} room "),
  )
  expect outcomes("Dormitory", written, "room") == [expected]
}

test "a letter stays in lower case if its capital would count as another letter" {
  expect outcomes("ılık", "", "ılık") == ["ılık "]
  expect outcomes("kılık", "KıL", "kılık") == ["KıLık "]
  expect outcomes("saçı", "SA", "saçı") == ["SAÇı "]
}

test "a typed apostrophe has to be in the word" {
  expect outcomes("well west", "we’", "west we'll") == ["we'll "]
}

test "a word that begins with an apostrophe is completed, with just the one" {
  (written, expected) = each(("'T", "'Twas "), ("so ’tw", "so ’twas "), ("so '", "so 'twas "))
  expect outcomes("so it was", written, "'twas") == [expected]
}

test "a locked word isn't completed, and nor is the middle of a word" {
  expect outcomes("cats", "[cat]", "cats").is_empty()
  var current = draft_of("cat")
  current.move_to(2)
  expect completions(clean("cats"), current, Lexicon.parse("cats cast")).is_empty()
}

test "an overdraft of one letter doesn't stop words without it" {
  expect outcomes("Dormitory", "zz d", "dizzy dirt") == ["zz dirt "]
}

test "any start of any listed word is completed to that word" {
  word = each("", "'") + each("a", "é", "कि") + each("", "'") + each("bc", "ñ'")
  chars = clean(word)
  typed = text_of(chars[..each(0..chars.size)])
  expect outcomes("so {word}", "so {typed}", word) == ["so {word} "]
}

test "when just one word's letters are left, the first completion finishes" {
  set_time_limit(120s)
  (words, typed) = (Lexicon.starter(), each(0, 1))
  for word in words.words.filter(word => word.letters.size > 1) {
    found = completions(word.letters, Draft.new(word.letters[..typed]), words)
    expect found[0].effect == :finishes
  }
}

type Letters = List<SmallLetter> where it.size <= 12
type Prefix = List<SmallLetter> where it.size <= 1

fn strain_of(letters: [Char]) -> Int { Balance.of(letters).strain() }

// Returns the best five words, each with its mark and whether it adds an n to an article.
// `others` is the letters of her passage, apart from those that she has typed of this word.
fn plain_completions(
  original: [Char],
  others: [Char],
  typed: [Char],
  words: Lexicon,
  follows_article: Bool,
) -> List<(Text, Effect, Bool)> {
  pool = surplus(original, others)
  is_overdrawn = not surplus(others, original).is_empty()
  strain_now = strain_of(surplus(pool, typed))

  var expected = List<(Int, (Text, Effect, Bool))>()
  for word in words.words {
    letters = word.text.char_list()
    if letters.size == typed.size or letters.first_items(typed.size) != typed { continue }
    var rest = without(pool, letters) else continue
    has_n = follows_article and letters[0] is 'a' | 'e' | 'i' | 'o' and rest.has('n')
    if has_n { rest = surplus(rest, ['n']) }

    strain = strain_of(rest)
    effect: Effect = match (strain - strain_now).sign() {
      _ if rest.is_empty() and not is_overdrawn => :finishes
      -1 => :eases
      0 => :neutral
      else => :strains
    }

    expected.push((if rest.is_empty() { -1 } else { strain }, (word.text, effect, has_n)))
  }

  expected.sorted_by(entry => entry.0).first_items(5).map(entry => entry.1)
}

test "the completions are the best five of a plain search, each with the right mark" (
  source: Letters,
  earlier: SmallWord,
  prefix: Prefix,
  list: List<SmallWord>,
) {
  (original, typed, words) = (spelled(source), spelled(prefix), lexicon_of(list))
  best = plain_completions(original, spelled(earlier), typed, words, spelled(earlier) == ['a'])
  found = completions(original, Draft.new(spelled(earlier) + [' '] + typed), words)
  expect found.map(offer => (offer.label, offer.effect)) == best.map(entry => (entry.0, entry.1))
}

// What she has written before the word, and what that becomes if its article can take an n.
table Opening | written: Str | with_n: Str {
  small       | "a "         | "an "
  capital     | "No. A\n"    | "No. An\n"
  quoted      | "[to] 'a  "  | "[to] 'an  "
  locked      | "[a] "       | "[a] "
  initial     | "to A "      | "to A "
  part_of_one | "na "        | "na "
  joined      | "to-a "      | "to-a "
  after_dash  | "to--a "     | "to--an "
}

// These letters often make the word and the article compete for the last n.
fn spelled_with_n(word: [SmallLetter]) -> List<Char> {
  word.map(letter => "nout".char_list()[letter])
}

test "after an article, the completions and their passages are those of a plain search" (
  source: Letters,
  opening: Opening,
  prefix: Prefix,
  list: List<SmallWord>,
  may_overdraw: Bool,
) {
  others = letters_in(clean("{opening.written}a"))
  original = spelled_with_n(source) + if may_overdraw { [] } else { others }
  typed = spelled_with_n(prefix)
  words = Lexicon.parse(list.map(word => text_of(spelled_with_n(word))).join(" "))
  var current = draft_of("{opening.written}{text_of(typed)}, [a]")
  current.move_to(current.cursor - 3)

  best = plain_completions(original, others, typed, words, opening.with_n != opening.written)
  found = completions(original, current, words)
  expect found.map(offer => (offer.label, offer.effect)) == best.map(entry => (entry.0, entry.1))
  for at, (word, _, has_n) in best {
    outcome = found[at].outcome
    expect marked(outcome) == "{if has_n { opening.with_n } else { opening.written }}{word}, [a]"
    expect outcome.cursor == outcome.cells.size - 3
  }
}

test "a completion of I keeps its capital" {
  (typed, word) = each(("I", "It"), ("I'm", "I'mma"))
  offers =
    completions(clean("so {word}"), draft_of("so {typed}"), Lexicon.parse(word.lower_ascii()))
  expect offers.map(offer => marked(offer.outcome)) == ["so {word} "]
}

test "the article is a whole a, or an A that begins a sentence, with only spaces after it" {
  (written, expected) = each(
    ("A or", "An orange "),
    ("Fine. A or", "Fine. An orange "),
    ("Find 'a or", "Find 'an orange "),
    ("Fine! “A OR", "Fine! “An ORANGE "),
    ("'A or", "'An orange "),
    ("Find (a or", "Find (an orange "),
    ("Find a\nap", "Find an\napple "),
    ("Find a  \n\n ap", "Find an  \n\n apple "),
    ("a a ap", "a an apple "),
    ("Plan A or", "Plan A orange "),
    ("Plan\n'A or", "Plan\n'A orange "),
    ("an ap", "an apple "),
    ("a, ap", "a, apple "),
    ("a 'ap", "a 'apple "),
    ("'a' ap", "'a' apple "),
    ("sofa ap", "sofa apple "),
    ("l'a ap", "l'a apple "),
    ("à ap", "à apple "),
    ("a\u{332} ap", "a\u{332} apple "),
  )
  expect outcomes(orchard, written, "apple pear useful orange") == [expected]
}

test "only a word that's spelled with a, e, i or o first turns a into an" {
  (word, article) = each(
    (each("apple", "élan", "idea", "one", "Oslo", "Île"), "an"),
    (each("useful", "umbrella", "hour", "pear", "'em", "øl"), "a"),
  )
  expect outcomes("Find an {word}", "Find a ", word) == ["Find {article} {word} "]
}

test "a locked article stays, and one beside other locks doesn't" {
  expect outcomes(orchard, "Find [a] ap", "apple") == ["Find [a] apple "]
  expect outcomes(orchard, "Find ['a] ap", "apple") == ["Find ['a] apple "]
  expect outcomes(orchard, "[Find] a ap", "apple") == ["[Find] an apple "]
}

test "the article stays if there's no n left for it, and the word is still offered" {
  (original, written, expected) = each(
    ("a apple", "a ap", "a apple "),
    ("an apple", "nn a ap", "nn a apple "),
    ("a one", each("a ", "a o", "a on"), "a one "),
    ("an one", each("a ", "a o", "a on"), "an one "),
  )
  expect outcomes(original, written, expected.words().last() else "") == [expected]
}

test "the article's n counts toward a completion's rank and mark" {
  ranked = offers("an oak", "a o", "ok oak").map(offer => (offer.label, offer.effect))
  expect ranked[0] == ("oak", Effect.finishes)

  // The earlier word leaves "ators", and no letters have less strain than those.
  expect outcomes("an orators", "a o", "or orators") == ["an orators ", "an or "]

  // Both words leave "tonals", which is short of vowels until its n is spent too.
  expect outcomes("a tea tonals", "a ", "tea eat") == ["an eat ", "a tea "]
  expect outcomes("a tea tonals", "[a] ", "tea eat") == ["[a] tea ", "[a] eat "]
}

const sample = "It is a truth universally acknowledged, that a single man in possession of "
  + "a good fortune, must be in want of a wife."

test "the end of a numeral, an abbreviation or a compound isn't an article" {
  (written, expected) = each(
    ("U.S.A or", "U.S.A orange "),
    ("a.k.a or", "a.k.a orange "),
    ("seat 3a or", "seat 3a orange "),
    ("vitamin-a or", "vitamin-a orange "),
    ("Fine.A or", "Fine.A orange "),
    ("So...a or", "So...an orange "),
    ("So--a or", "So--an orange "),
    ("3 a or", "3 an orange "),
  )
  expect outcomes(sample, written, "orange") == [expected]
}

test "a joined word can be completed, and locked" {
  expect outcomes(sample, "pine-or", "orange") == ["pine-orange "]
  expect outcomes(sample, "[pine]-or", "orange") == ["[pine]-orange "]
}

test "a name is completed as it's listed, or else keeps the capitals that she typed" {
  (list, typed, expected) = each(
    ("O'Brien", "O'B", "O'Brien"),
    ("O'Brien", "o'b", "O'Brien"),
    ("O'Brien", "O'BR", "O'BRIEN"),
    ("mcdonald", "McD", "McDonald"),
    ("orange", "Or", "Orange"),
    ("orange", "OR", "ORANGE"),
  )
  expect outcomes(sample, "Ask {typed}", list) == ["Ask {expected} "]
}

// Returns the text with a capital for each character whose bit is set.
fn with_capitals(text: Str, bits: Int) -> List<Char> {
  chars = text.char_list()
  List.filled_by(chars.size, at => {
    if (bits >> at) % 2 == 1 { unicode.upper_char(chars[at]) } else { chars[at] }
  })
}

test "however a word is listed and typed, its completion keeps her capitals and invents none" {
  (word, start) = each(("abcd", "abc"), ("é'жb", "e’ж"))
  listed = with_capitals(word, each(0..16))
  typed = with_capitals(start, each(0..8))[..each(1..=3)]
  [offer] = offers("so {word}", "so {text_of(typed)}", text_of(listed)) else panic("there's one")
  completed = offer.outcome.chars()[3..7]

  hers = typed.map(char => unicode.is_upper(char))
  is_as_listed = hers == listed[..typed.size].map(char => unicode.is_upper(char))
  is_shouted = hers.count(it => it) > 1 and not typed.any(char => unicode.is_lower(char))
  for at, char in listed {
    is_raised = not is_as_listed and (is_shouted or hers.get(at) == true)
    expect completed[at] == if is_raised { unicode.upper_char(char) } else { char }
  }
}

test "a capital that she typed stays, even if the list's letter has none of its own" {
  (list, typed, expected) =
    each(("straße", "STRAẞ", "STRAẞE"), ("ǰak", "J", "Jak"), ("ᾅδης", "ᾍ", "ᾍδης"))
  expect outcomes("so {list}", "so {typed}", list) == ["so {expected} "]
}

test "a word that begins with an apostrophe keeps her capitals in their places" {
  expect outcomes("so it was", "so 'tW", "'twas") == ["so 'tWas "]
}
