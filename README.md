# Whole Passage Anagrams

A toy editor for rewriting a paragraph with exactly the same letters, in a full-screen terminal.

Paste a passage, press Enter, and start writing. Used letters fade from the original, and any that you overdraw turn red. Two gauges warn when what's left is short of vowels or heavy with awkward consonants. Completions marked ▲ improve that balance, and those marked ▽ worsen it. In the last 24 letters, the toy searches for endings, and for single earlier words that you could swap. A ★ finishes the anagram.

    stet build
    tmp/main                                   # paste a passage, or press Tab for a sample
    echo Dormitory > passage.txt
    echo dirty room moor > words.txt
    tmp/main --words words.txt passage.txt     # type "dirty ", then Tab and Enter

A word list is UTF-8, with spaces or lines between its words, and does best with its commonest words first. Without one, a built-in list of about 4,500 is used. Nothing is saved: your passage is printed when you quit, and you can paste it back in later.

| Key | What it does |
|-|-|
| Tab, Shift-Tab | Preview a suggestion. Then the arrows choose, Enter takes it, and Esc goes back |
| Ctrl-K | Lock or unlock the word at the cursor |
| Ctrl-Z, Ctrl-Y | Undo, redo |
| Arrows, Ctrl-Left, Ctrl-Right, Home, End | Move the cursor |
| Ctrl-W, Ctrl-U | Erase a word, or everything before the cursor |
| PgUp, PgDn | Scroll a long original |
| Ctrl-O | Go back and correct the original |
| Ctrl-Q, Ctrl-C | Quit |

## What's proved
- For every letter, the number used plus the number remaining is the original's count, with an overdraft as a negative remainder. The letters count as used up just when every remainder is 0.
- The copies of a letter that are picked to fade are the first ones, as many as you've used. Those picked as overdrawn are the ones past the original's count.
- A lock covers one whole word. Taking a suggestion leaves the locked words as they were, with nothing joined to them, and gives exactly the passage that was previewed.

## What's checked on every suggestion
An ending, or anything else with a ★, uses up the remainder exactly, and no suggestion adds to an overdraft. The searches aren't proved. Each result is checked before it's offered, and it's proved that nothing that breaks these rules can be on offer, even after either passage changes.

## What's only tested
- That the searches find what's there, and how suggestions are ranked. On small cases the phrase search is compared with a plain one. It's also run on 400,000 words and a 50,000-letter passage, where it takes under a second.
- Which characters outside ASCII count as which letters.
- The gauges, undo, the keys, everything that's drawn, and the printing at the end.
