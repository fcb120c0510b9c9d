# Whole Passage Anagrams

A toy editor for rewriting a paragraph with exactly the same letters, in a full-screen terminal.

Paste a passage, press Enter, and start writing. Used letters fade from the original, and any that you overdraw turn red. Two gauges warn when what's left is short of vowels or heavy with awkward consonants. Completions marked ▲ improve that balance, and those marked ▽ worsen it. In the last 24 letters, the toy searches for endings, and for single earlier words that you could swap. A ★ finishes the anagram.

A completion that begins with a, e, i or o turns the article "a" just before it into "an", so "a id" becomes "an idea". Spelling alone decides: "a umbrella" and "a hour" stay, and "a one" becomes "an one". The "a" also stays if you've locked it, or have no n left for it.

To build an ending yourself, press Ctrl-F in those last 24 letters. The picker lists every word that's part of some ending, each with a way to finish after it in the fewest words. Take one, and it lists the words that can come next. With a very large list the search may give up, and the heading says so. Type a word to ask about it. Ctrl-X strikes out a word that you don't want suggested, until you restore it or quit.

Accents and other marks are free, since a passage doesn't say which language's alphabet it means. So й spends an и, ñ spends an n, and a Hindi vowel sign spends nothing.

    stet build
    tmp/main                                   # paste a passage, or press Tab for a sample
    echo Dormitory > passage.txt
    echo dirty room moor > words.txt
    tmp/main --words words.txt passage.txt     # type "dirty ", then Tab and Enter

A word list is UTF-8, with spaces or lines between its words, and does best with its commonest words first. Without one, a built-in list of about 4,500 is used. The program's input and output both have to be the terminal, and not a pipe or a file.

Your passage is printed when you quit, and isn't saved. If the editor ends any other way, as when its window closes or a signal stops it, a passage that isn't blank also goes into a rescue file that only you can read. Look for `rescued-N.txt` in `$XDG_STATE_HOME/anagrams`, or in `~/.local/state/anagrams` if that variable isn't set. The highest N is the latest. To carry on, give the original again, and paste the file's text back in as your passage. While any rescue file is there, each start shows a notice that names the latest, and deleting the files ends that notice. A crash, a signal such as SIGKILL or SIGABRT, or a power cut leaves no rescue file.

| Key | What it does |
|-|-|
| Tab, Shift-Tab | Preview a suggestion. Then the arrows choose, Enter takes it, and Esc goes back |
| Ctrl-F | Open the picker. Then Up, Down, PgUp and PgDn choose, letters narrow the rows, Backspace widens them, Enter or Space takes a word, and Esc closes it |
| Ctrl-X | Strike out the picker's chosen word, or a previewed completion |
| Ctrl-R | Restore the latest word that's still struck |
| Ctrl-K | Lock or unlock the word at the cursor |
| Ctrl-Z, Ctrl-Y | Undo, redo |
| Arrows, Ctrl-Left, Ctrl-Right, Home, End | Move the cursor |
| Ctrl-W, Ctrl-U | Erase a word, or everything before the cursor |
| PgUp, PgDn | Scroll a long original |
| Ctrl-O | Go back and correct the original |
| Ctrl-Q, Ctrl-C | Quit |

## What's proved
The proofs cover calls that return. They stop at the values that the screen is drawn from.

- For every letter, the number used plus the number remaining is the original's count, with an overdraft as a negative remainder. That holds for a preview too. The lists of spare and overdrawn letters have just that many copies of each. Outside a preview, the letters count as used up just when the two passages have the same ones.
- The copies of a letter that are picked to fade are the first ones, and as many stay unfaded as you have left. Those picked as overdrawn are the ones past the original's count. Which passages the screen asks about is only tested.
- A lock covers one whole word, and can be set just on a word that has a letter. Typing and erasing leave the locked words as they were, with nothing joined to them. So does taking a suggestion or a word from the picker, which gives exactly the passage that was previewed.
- Previewing, searching, narrowing the picker, striking, restoring and correcting the original leave your passage and its locks alone. An ending only adds to the end. That a swap changes just one word is only tested.
- A completion changes only the word at the cursor, except that it may add one n to a lone "a" or "A" that has just spaces and line breaks between it and that word. When it adds the n is only tested. Taking a suggestion that changes your passage is one undo step.
- The list that the searches use is yours without the struck words, in its old order, and restoring brings back the latest. No struck word is a completion, or is in any row of the picker. That endings and swaps have none is only tested, as is which word Ctrl-X strikes.
- Whatever case a swap gives its new word, that word has the same letters as it does in the list. Which case it gets is only tested.
- After any one action, each passage is as it was, has one more character, or is one undo or redo from what it was. Undo goes back a step whenever there is one, and no earlier step is dropped. Only a new step drops what you could redo. How typing is grouped into steps is only tested.
- Once the editor has run, your passage is printed as you left it, unless it's blank, even if the terminal reports an error. That doesn't cover a crash or a kill, or that a terminal is still there to show it.
- If the editor reports that it was interrupted, a rescue is tried with just the text that's printed, unless that's blank, and none is tried otherwise. A rescue that succeeds has saved all of that text under the name that it gives. The only calls that write are the library's for making folders and for saving under a name that's free, so no file is replaced. That the file does get written is only tested.
- Each gauge's warning changes at exactly the limits in NOTES.md, and the vowels' figure is less than a point from their share. Adding up the letters' weights is only tested.
- The rows given to the writing screen's parts add up to the terminal's. Your passage gets one if there's one, and the overdraft gets one if there are two. That the parts keep to their rows is only tested.

## What's checked on every suggestion
An ending, or anything else that's marked as finishing, uses up the remainder exactly, and no suggestion adds to an overdraft. The searches aren't proved. Each result is checked before it's offered, and it's proved that nothing that breaks these rules can be on offer, even after either passage changes. Each row of the picker is checked in the same way: its word and its way to finish use up just the letters that you have left.

## What's only tested
- That the searches find what's there, or say that they gave up, and how suggestions are ranked. On small generated cases, the completions, endings and swaps are each compared with a plain search. They're also run on 400,000 words and a 50,000-letter passage, where they take under a second.
- That the picker lists every word of an ending, in order and with its shortest way, or says that it gave up. It's compared with a plain search too, and run on the same large inputs.
- That once you take a row's word, the rest of that row's words are listed, even if the search gives up, and that the word goes at the end.
- That keys typed ahead in the picker act as they do when typed slowly. NOTES.md has the exceptions, which are a few keys right behind an Esc.
- Which characters outside ASCII count as which letters, or as parts of a word, and that each letter can be seen to fade.
- The spaces and capitals that a suggestion comes with, which completions turn "a" into "an", and that nothing else does.
- The keys, and everything that's drawn, including the ★. Generated keys check that the fading, the counts and the overdraft agree on the screen, and that your writing and overdraft stay in view from 20 columns by 2 rows.
- That a closed window, a failed keyboard and each signal that can be caught interrupt the editor, and that Ctrl-Q and Ctrl-C don't count as that. Besides SIGHUP, SIGINT, SIGQUIT and SIGTERM, signals are caught only on Linux.
- The rescue files' names, their privacy and their notice. Rescues are tried with eight windows closing together, a terminal that has stalled, slow searches that were typed ahead, and a disk that's full, failing or hung.
- That piped or redirected input is refused.
