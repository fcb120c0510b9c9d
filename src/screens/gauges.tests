// The counts of each letter, the overdraft and the gauges.
import ../theme
import ./player { Player, Strokes }
import ./reading { copies, ledger_count, section }

test "the ledger counts each letter, and the overdraft is spelled out" {
  var player = Player.new("Dormitory")
  frame = player.press("dizzy odd").text()
  expect frame.contains("Letters left · 5 of 9")
  expect frame.contains("  d  i  m  o  r  t  y  z\n -2  0  1  1  2  1  0 -2\n")
  expect frame.contains("Overdrawn: d×2 z×2")
}

test "a ledger with no room for every letter keeps the overdrawn ones" {
  var player = Player.new("abcdefghijklmnopqrstuvwxy", (20, 24))
  expect player.press("z").text().contains("-1")
}

test "a ledger of two bands keeps each count under its letter, and drops used-up letters first" {
  var player = Player.new("abc" + "d".repeat(100) + "efgh", (20, 24))
  frame = player.press("az")
  expect frame.text()
    .contains("   b   c   d   e\n   1   1 100   1\n   f   g   h   z\n   1   1   1  -1\n")
  expect copies(section(frame, "Letters left")[..4], 'z', theme.danger) == 1
}

test "the anagram is perfect only when the letters match exactly" {
  (typed, is_perfect) =
    each(("Dirty room!", true), ("dirty roo", false), ("dirty rooms", false), ("dirty roam", false))
  var player = Player.new("Dormitory")
  expect player.press(typed).text().contains("A perfect anagram") == is_perfect
}

test "the gauges warn as the vowels run out and the awkward letters pile up" {
  var player = Player.new("To be, or not to be, that is the question")
  at_first = player.press("").text()
  expect at_first.contains("enough        43% of what's left") and at_first.contains("light")
  later = player.press("out to see it on a toe").text()
  expect later.contains("starved") and later.contains("heavy         no u for a q! q b×2")
}

test "each level of a gauge has its color, and the bar grows with the share" {
  (original, title, bar, label, style) = each(
    ("strength", "Vowels", 4, "starved", theme.danger),
    ("strands one", "Vowels", 9, "running short", theme.caution),
    ("beast", "Vowels", 12, "enough", theme.good),
    ("aerie", "Vowels", 20, "too many", theme.caution),
    ("beast", "Awkward", 6, "light", theme.good),
    ("bat", "Awkward", 10, "heavy", theme.caution),
    ("quiz", "Awkward", 20, "clogged", theme.danger),
  )
  var player = Player.new(original)
  row = section(player.press(""), "Letters left")[if title == "Vowels" { 2 } else { 3 }]
  colored = row.filter(run => run.style == style).map(run => run.text).join("")
  expect colored.trim() == "{"■".repeat(bar)} {label}"
}

test "a narrow terminal still says that the vowels are starved" {
  var player = Player.new("strength", (28, 24))
  expect player.press("").text().contains("starved")
}

test "each warning can be read at every width, and is whole from 26 columns" {
  (original, warning) = each(
    ("strength", "starved"),
    ("strands one", "running short"),
    ("aerie", "too many"),
    ("bat", "heavy"),
    ("quiz", "clogged"),
  )
  columns = each(20..=50)
  var player = Player.new(original, (columns, 24))
  expect player.press("")
    .text()
    .contains(if columns < 26 { warning.first_bytes(8) } else { warning })
}

test "a q is only warned of once there's no u for it" {
  var player = Player.new("quiz")
  expect not player.press("").text().contains("no u for a q")
  expect player.press("u").text().contains("no u for a q")
}

test "a gauge's figure is on the same side of a limit as its warning" {
  var player = Player.new("education")
  expect player.press("").text().contains("too many      56% of what's left")
}

test "an overdraft that's too long to list has its total" {
  var player = Player.new("Dormitory", (20, 4))
  expect player.press("abcefghzzz").text().contains("Overdrawn by 10:")
}

// This reads only the screen, as she would.
test "the passages, the fading and the counts agree after any keys" (strokes: Strokes) {
  var player = Player.new("Dormitory")
  for stroke in strokes {
    frame = player.press(stroke.keys)
    (source, rewrite) = (section(frame, "Original"), section(frame, "Your passage"))
    var is_exact = true, is_overdrawn = false
    for letter in "deimortyz".chars {
      remaining = copies(source, letter) - copies(rewrite, letter)
      expect ledger_count(frame, letter) == remaining
      expect copies(source, letter, theme.strong) == max(remaining, 0)
      expect copies(source, letter, theme.faded) == copies(source, letter) - max(remaining, 0)
      expect copies(rewrite, letter, theme.overdrawn) == max(-remaining, 0)
      is_exact = is_exact and remaining == 0
      is_overdrawn = is_overdrawn or remaining < 0
    }

    text = frame.text()
    expect text.contains("A perfect anagram") == (is_exact and not text.contains("preview"))
    expect text.contains("would use every letter") == (is_exact and text.contains("preview"))
    expect text.contains("Overdrawn") == is_overdrawn
  }
}
