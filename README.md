# Whole Passage Anagrams

This is a toy editor for rewriting a paragraph with exactly the same letters. You give it a passage, and write a new one in a full-screen terminal. It keeps count of the letters that you have left, warns you when they're becoming hard to use, and suggests words that help you finish.

## Try it
Run these commands in the project's folder. They build the program, and start it with the passage "Dormitory" and a list of three words.

    stet build
    echo Dormitory > tmp/passage.txt
    echo dirty room moor > tmp/words.txt
    tmp/main --words tmp/words.txt tmp/passage.txt

Type `dirty` and a space. Press Tab to preview the suggestion "room", and Enter to take it. The screen says "★ A perfect anagram!". Press Ctrl-Q to quit, and the program prints `dirty room`.

To use a passage of your own, run `tmp/main` by itself. Paste the passage, or press Tab for a sample, and then press Enter to start writing.

Without `--words`, the program uses a built-in list of about 4,500 words. Your own list has to be UTF-8, with spaces or lines between its words, and does best with its commonest words first.

## Writing
The letters that you use fade from the original, and any that you overdraw turn red. Two gauges warn you when what's left is short of vowels or heavy with awkward consonants.

As you type, the toy lists completions from your word list. Those marked ▲ improve the balance of what's left, those marked ▽ worsen it, and a ★ finishes the anagram. In the last 24 letters, it also searches for endings, and for single earlier words that you could swap. Lock a word if you want it kept as it is.

To build an ending yourself, open the picker in those last 24 letters. It lists every word that's part of some ending, each with a way to finish after it in the fewest words. Take one, and it lists the words that can come next. If you don't want a word suggested, strike it out, and it stays out until you restore it or quit.

| Key | What it does |
|-|-|
| Tab, Shift-Tab | Preview a suggestion. Then the arrows choose, Enter takes it, and Esc goes back |
| Ctrl-F | Open the picker. Then Up, Down, PgUp and PgDn choose, letters narrow the rows, Backspace widens them, Enter or Space takes a word, and Esc closes it |
| Ctrl-X | Strike out the picker's chosen word, or a previewed completion |
| Ctrl-R | Restore the latest word that's still struck |
| Ctrl-K | Lock or unlock the word at the cursor |
| Ctrl-Z, Ctrl-Y | Undo, redo |
| Arrows, Ctrl-Left, Ctrl-Right, Home, End | Move the cursor |
| Ctrl-W, Ctrl-U | Erase a word, or everything before the cursor |
| PgUp, PgDn | Scroll a long original |
| Ctrl-O | Go back and correct the original |
| Ctrl-Q, Ctrl-C | Quit |

## Keeping your work
Your passage is printed when you quit, and isn't saved. Ctrl-C quits at once, so don't press it to copy text. Your locks, your strikes and the original are never saved.

If the editor ends any other way, as when its window closes or a signal stops it, a passage that isn't blank also goes into a rescue file that only you can read. Look for `rescued-N.txt` in `$XDG_STATE_HOME/anagrams`, or in `~/.local/state/anagrams` if that variable isn't set. The highest N is the latest. To carry on, give the original again, and paste the file's text back in as your passage. While any rescue file is there, each start shows a notice that names the latest, and deleting the files ends that notice.

A crash, a signal such as SIGKILL or SIGABRT, or a power cut leaves no rescue file. Signals other than SIGHUP, SIGINT, SIGQUIT and SIGTERM are caught only on Linux.

## Fine points and limits
### Letters and words
- Accents and other marks are free, since a passage doesn't say which language's alphabet it means. So й spends an и, ñ spends an n, and a Hindi vowel sign spends nothing.
- Letters such as œ count as themselves, so "oeuf" overdraws "œuf".
- A lock covers just one part of a hyphenated word.
- Entries of a word list that aren't one word, such as "dirty," or "moor/S", are dropped with no notice.

### Suggestions
- The spaces and capitals that a suggestion comes with follow English usage, whatever the passage's language.
- A completion in the middle of your passage gets no space after it.
- A completion replaces the accents that you typed with those in the list. A swap leaves the apostrophe of "goin'" behind.
- A completion that begins with a, e, i or o turns the article "a" just before it into "an", so "a id" becomes "an idea". Spelling alone decides, so "a umbrella" and "a hour" stay, and "a one" becomes "an one". The "a" also stays if you've locked it, or have no n left for it.
- A piece of a numeral, an abbreviation or a compound is never swapped, and is never the article, so "3rd", "U.S.A" and "mother-in-law" stay as you wrote them. Such a word is *joined*: a digit touches it, or one period or one hyphen is all that parts it from another letter or a digit. So in "Fine.A", with its space missing, both words are joined. You can still complete a joined word, and lock it.
- With a very large list, the picker's search may give up, and its heading says so. You can then type a word to ask about it.

### The terminal
- The program's input and output both have to be the terminal, and not a pipe or a file.
- Pasting needs a terminal that marks pastes. If yours doesn't, give the original as a file.
- Outside the picker, Esc and a very quick next key can both be lost.

## What's proved
The proofs are about what the editor works out. They don't rule out a crash, and they don't cover the keys or the screen.

- For every letter, the number used plus the number remaining is the original's count, in a preview too. An overdraft is a negative remainder. Outside a preview, you've finished just when the two passages have the same letters.
- The first copies of a letter fade, and as many stay unfaded as you have left. The copies past the original's count are the overdrawn ones.
- A lock covers one whole word, and any word that has a letter can be locked. Typing and erasing never change a locked word, or join a letter to it.
- Taking a suggestion, or a word from the picker, gives exactly the passage that was previewed. Taking a suggestion is one undo step.
- Previewing, searching, narrowing the picker, striking, restoring and correcting the original leave your passage and its locks alone.
- An ending only adds to the end of your passage.
- A completion changes only the word at the cursor, and may add one n to an "a" or "A" just before it. That "a" is the only letter of its word, and wasn't found to be joined.
- Striking a word takes just that word out of your list, and restoring puts the latest one back in its place. No struck word is listed as a completion, or in any row of the picker.
- The case that a swap gives its new word never changes which letters it spends.
- Undo brings back whatever you erase or replace in either passage, and no earlier step is ever dropped. You can redo what you undid until you make a new change.
- When the editor ends, your passage is printed as you left it, unless it's blank, even if the terminal reports an error. That doesn't cover a kill, or that a terminal is still there to show it.
- If the editor is interrupted, it tries to rescue that same text, and it never does otherwise. A rescue that succeeds has saved all of the text, under the name that it gives. No file is ever replaced.
- Given the counts of vowels and awkward letters, each gauge's warning changes at exactly the limits in NOTES.md, and the vowels' percentage is off by less than a point.
- The writing screen sets aside a row for your passage, and one for the overdraft if the terminal has two. The rows that it sets aside for all its parts add up to the terminal's.

## What's checked on every suggestion
The searches aren't proved. Each result is checked against these rules before it's offered, and it's proved that nothing that breaks one can be on offer, even after either passage changes.

- No suggestion, and no word from the picker, changes a locked word or joins a letter to it.
- None adds to an overdraft.
- An ending, or anything else that's marked as finishing, uses up your remaining letters exactly.
- So does each row of the picker, counting its word and its way to finish.

## What's only tested
- The searches find what's there, or say that they gave up, and they rank it as NOTES.md says. On small generated cases, the completions, endings and swaps are each compared with a plain search. They're also run on 400,000 words and a 50,000-letter passage, where they take under a second.
- The picker lists every word of an ending, in order and with its shortest way, or says that it gave up. It's compared with a plain search too, and run on the same large inputs.
- Once you take a row's word, the rest of that row's words are listed, even if the search gives up. The word goes at the end of your passage.
- A suggestion writes the very word that its row shows. A completion begins with what you typed, and a swap changes just one earlier word.
- No ending or swap has a struck word.
- The right words are found to be joined, and no suggestion changes one, other than the one that you're completing.
- A suggestion gets the right spaces and capitals. The right completions turn "a" into "an", and nothing else does.
- Characters outside ASCII count as the right letters, or as parts of a word, and each letter can be seen to fade. The gauges count the vowels and the awkward letters correctly.
- Each key does its job, and typing is undone a word at a time.
- Keys typed ahead in the picker act as they do when typed slowly. NOTES.md has the exceptions, which are a few keys right behind an Esc.
- The screen draws the right things, including the ★, and each part keeps to its rows. Generated keys check that the fading, the counts and the overdraft agree, and that your writing, a previewed swap's word and your overdraft stay in view from 20 columns by 2 rows. They also check that the cursor is shown where your next letter goes in, among emoji too.
- A closed window, a failed keyboard and each signal that can be caught interrupt the editor, and Ctrl-Q and Ctrl-C don't count as that.
- A rescue succeeds if its folder can be written, and its file has the right name, privacy and notice. Rescues are tried with eight windows closing together, a terminal that has stalled, slow searches that were typed ahead, and a disk that's full, failing or hung.
- Piped or redirected input is refused.
