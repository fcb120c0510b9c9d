import ./letters { clean }
import ./plain { Remainder, SmallLetter, SmallWords, fewest_words, lexicon_of, spelled, without }

const plenty = 100_000_000

// Returns each word that was found, with its ending.
fn found(pool: Str, list: Str, prefix: Str = "", effort: Int = plenty) -> List<Text> {
  words = Lexicon.parse(list)
  var ways = Ways.new()
  _ = ways.search(Supply.of(clean(pool), []), words, prefix.char_list(), effort)
  ways.endings.keys().sorted().map(position => {
    ending = ways.endings.get(position) else panic("it's a key")
    "{words.words[position].text}: {ending.map(at => words.words[at].text).join(" ")}"
  })
}

test "each word has its shortest ending, with the earliest of any anagrams" {
  expect found("dormitory", "my room dirty dry rod moor riot dormitory") == [
    "my: my rod riot",
    "room: room dirty",
    "dirty: room dirty",
    "rod: my rod riot",
    "moor: dirty moor",
    "riot: my rod riot",
    "dormitory: dormitory",
  ]
}

test "an ending may repeat a word" {
  expect found("no no noon", "noon no") == ["noon: noon noon", "no: noon no no"]
}

test "the largest pools can be searched, whether their letters are all alike or all different" {
  pool = each("a".repeat(near_end), "abcdefghijklmnopqrstuvwλ", "aabbccddeeffgghhiijjkkll")
  singles = Set.of(pool.char_list()).keys().map(letter => "{letter}")
  expect found(pool, singles.join(" ")).map(way => way.words().count())
    == List.filled(singles.size, 1 + near_end)
}

// After "hard", 19 letters are left. No pairs add up to that, but there are many ways to try.
fn hard_list() -> Text {
  alphabet = "bcefgijklmnopqstuvw".char_list()
  pairs = alphabet.flat_map(a => alphabet.filter(b => a < b).map(b => "{a}{b}"))
  "hard {pairs.join(" ")} hardb"
}

const hard_pool = "hard bcefgijklmnopqstuvw"

test "a word that's hard to rule out doesn't keep a later one from being found" {
  expect found(hard_pool, hard_list(), each("", "har", "hard"), 600_000)
    .any(way => way.starts_with("hardb: "))
}

test "a word that's typed in full is searched for before the words that begin with it" {
  list = "abcdefghijklmnopqrstuvw".char_list().map(letter => "z{letter} {letter}").join(" ") + " z"
  expect found("zabcdefghijklmnopqrstuvw", list, "z", 6_000).any(way => way.starts_with("z: "))
}

test "it agrees with a plain search, unless it says that it gave up" (
  remainder: Remainder,
  list: SmallWords,
  typed: SmallLetter?,
  effort: u8?,
) {
  (pool, words) = (spelled(remainder), lexicon_of(list))
  all_letters = words.words.map(word => word.letters)
  prefix = if typed is some(letter) { spelled([letter]) } else { List<Char>() }
  var ways = Ways.new()
  is_complete =
    ways.search(Supply.of(pool, []), words, prefix, effort.map(n => 4 * Int(n)) else plenty)
  if effort is none { expect is_complete }

  for position, ending in ways.endings {
    expect ending.has(position) and ending.flat_map(at => all_letters[at]).sorted() == pool.sorted()
  }

  for position, letters in all_letters {
    if not is_complete or letters.first_items(prefix.size) != prefix { continue }
    fewest = if without(pool, letters) is some(rest) {
      fewest_words(rest, all_letters)
    } else {
      none
    }

    expect ways.endings.get(position).map(ending => ending.size - 1) == fewest
  }
}
