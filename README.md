# Whole Passage Anagrams

A toy editor for rewriting a paragraph with exactly the same letters, in a full-screen terminal.

Paste a passage, press Enter, and start writing. Used letters fade from the original, and any that you overdraw turn red. Two gauges warn when what's left is short of vowels or heavy with awkward consonants. Completions marked ▲ improve that balance, and those marked ▽ worsen it. In the last 24 letters, the toy searches for endings, and for single earlier words that you could swap. A ★ finishes the anagram.

The spaces and capitals that a suggestion comes with follow English usage, whatever the passage's language.

A completion that begins with a, e, i or o turns the article "a" just before it into "an", so "a id" becomes "an idea". Spelling alone decides: "a umbrella" and "a hour" stay, and "a one" becomes "an one". The "a" also stays if you've locked it, or have no n left for it.

A piece of a numeral, an abbreviation or a compound is never swapped, and is never the article, so "3rd", "U.S.A" and "mother-in-law" stay as you wrote them. Such a word is *joined*: a digit touches it, or one period or one hyphen is all that parts it from another letter or a digit. So in "Fine.A", with its space missing, both words are joined. You can still complete a joined word, and lock it.

To build an ending yourself, press Ctrl-F in those last 24 letters. The picker lists every word that's part of some ending, each with a way to finish after it in the fewest words. Take one, and it lists the words that can come next. With a very large list the search may give up, and the heading says so. Type a word to ask about it. Ctrl-X strikes out a word that you don't want suggested, until you restore it or quit.

Accents and other marks are free, since a passage doesn't say which language's alphabet it means. So й spends an и, ñ spends an n, and a Hindi vowel sign spends nothing.

    stet build
    tmp/main                                   # paste a passage, or press Tab for a sample
    echo Dormitory > passage.txt
    echo dirty room moor > words.txt
    tmp/main --words words.txt passage.txt     # type "dirty ", then Tab and Enter

A word list is UTF-8, with spaces or lines between its words, and does best with its commonest words first. Without one, a built-in list of about 4,500 is used. The program's input and output both have to be the terminal, and not a pipe or a file.

Your passage is printed when you quit, and isn't saved. If the editor ends any other way, as when its window closes or a signal stops it, a passage that isn't blank also goes into a rescue file that only you can read. Look for `rescued-N.txt` in `$XDG_STATE_HOME/anagrams`, or in `~/.local/state/anagrams` if that variable isn't set. The highest N is the latest. To carry on, give the original again, and paste the file's text back in as your passage. While any rescue file is there, each start shows a notice that names the latest, and deleting the files ends that notice. A crash, a signal such as SIGKILL or SIGABRT, or a power cut leaves no rescue file.

| Key | What it does |
|-|-|
| Tab, Shift-Tab | Preview a suggestion. Then the arrows choose, Enter takes it, and Esc goes back |
| Ctrl-F | Open the picker. Then Up, Down, PgUp and PgDn choose, letters narrow the rows, Backspace widens them, Enter or Space takes a word, and Esc closes it |
| Ctrl-X | Strike out the picker's chosen word, or a previewed completion |
| Ctrl-R | Restore the latest word that's still struck |
| Ctrl-K | Lock or unlock the word at the cursor |
| Ctrl-Z, Ctrl-Y | Undo, redo |
| Arrows, Ctrl-Left, Ctrl-Right, Home, End | Move the cursor |
| Ctrl-W, Ctrl-U | Erase a word, or everything before the cursor |
| PgUp, PgDn | Scroll a long original |
| Ctrl-O | Go back and correct the original |
| Ctrl-Q, Ctrl-C | Quit |

## What's proved
The proofs are about what the editor works out, and don't rule out a crash. Which key does what, and what's drawn on the screen, are only tested. So is that a suggestion writes the very word that its row shows.

- For every letter, the number used plus the number remaining is the original's count, in a preview too. An overdraft is a negative remainder. Outside a preview, you've finished just when the two passages have the same letters.
- The first copies of a letter fade, and as many stay unfaded as you have left. The copies past the original's count are the overdrawn ones.
- A lock covers one whole word, and any word that has a letter can be locked. Typing and erasing never change a locked word, or join a letter to it.
- Taking a suggestion, or a word from the picker, gives exactly the passage that was previewed. Taking a suggestion is one undo step.
- Previewing, searching, narrowing the picker, striking, restoring and correcting the original leave your passage and its locks alone.
- An ending only adds to the end of your passage. That a swap changes just one earlier word is only tested.
- A completion changes only the word at the cursor, and may add one n to an "a" or "A" just before it. That "a" is the only letter of its word, and wasn't found to be joined. Finding which words are joined is only tested. So is when the n is added, and that the completion begins with what you typed.
- Striking a word takes just that word out of your list, and restoring puts the latest one back in its place. No struck word is listed as a completion, or in any row of the picker. That endings and swaps have none is only tested.
- The case that a swap gives its new word never changes which letters it spends. Which case it gets is only tested.
- Undo brings back whatever you erase or replace in either passage, and no earlier step is ever dropped. You can redo what you undid until you make a new change. How typing is grouped into steps is only tested.
- When the editor ends, your passage is printed as you left it, unless it's blank, even if the terminal reports an error. That doesn't cover a kill, or that a terminal is still there to show it.
- If the editor is interrupted, it tries to rescue that same text, and it never does otherwise. A rescue that succeeds has saved all of the text, under the name that it gives. No file is ever replaced. That a rescue does succeed is only tested.
- Each gauge's warning changes at exactly the limits in NOTES.md, and the vowels' percentage is off by less than a point. Counting the vowels and the awkward letters is only tested.
- The writing screen sets aside a row for your passage, and one for the overdraft if the terminal has two. The rows of all its parts add up to the terminal's. That each part keeps to its rows is only tested.

## What's checked on every suggestion
The searches aren't proved. Each result is checked against these rules before it's offered, and it's proved that nothing that breaks one can be on offer, even after either passage changes.

- No suggestion, and no word from the picker, changes a locked word or joins a letter to it.
- None adds to an overdraft.
- An ending, or anything else that's marked as finishing, uses up your remaining letters exactly.
- So does each row of the picker, counting its word and its way to finish.

## What's only tested
- That the searches find what's there, or say that they gave up, and how suggestions are ranked. On small generated cases, the completions, endings and swaps are each compared with a plain search. They're also run on 400,000 words and a 50,000-letter passage, where they take under a second.
- That the picker lists every word of an ending, in order and with its shortest way, or says that it gave up. It's compared with a plain search too, and run on the same large inputs.
- That once you take a row's word, the rest of that row's words are listed, even if the search gives up, and that the word goes at the end.
- That keys typed ahead in the picker act as they do when typed slowly. NOTES.md has the exceptions, which are a few keys right behind an Esc.
- Which characters outside ASCII count as which letters, or as parts of a word, and that each letter can be seen to fade.
- That no suggestion changes a joined word, other than the one that you're completing.
- The spaces and capitals that a suggestion comes with, which completions turn "a" into "an", and that nothing else does.
- The keys, and everything that's drawn, including the ★. Generated keys check that the fading, the counts and the overdraft agree on the screen, and that your writing, a previewed swap's word and your overdraft stay in view from 20 columns by 2 rows. They also check that the cursor is shown where your next letter goes in, among emoji too.
- That a closed window, a failed keyboard and each signal that can be caught interrupt the editor, and that Ctrl-Q and Ctrl-C don't count as that. Besides SIGHUP, SIGINT, SIGQUIT and SIGTERM, signals are caught only on Linux.
- The rescue files' names, their privacy and their notice. Rescues are tried with eight windows closing together, a terminal that has stalled, slow searches that were typed ahead, and a disk that's full, failing or hung.
- That piped or redirected input is refused.
