# Reviews

## 2027-01-09, at 4491030
I ran the built program on real terminals. I tried the article rule at its edges, odd text in a dozen scripts, and about 5,000 random sessions with resizes down to 1 column. I tried rescues through linked and oddly named folders and by signals of many kinds, and 400,000 words with a 10,000-word passage, where no step took much over a second. I saw no lost writing, no wrong count, no changed lock and no ending that fails to finish.

### Bugs
**1. A completion adds an n to the end of an abbreviation or a label.**
- Input: with the sample passage and the built-in list, write `The U.S.A i`, and press Tab and Enter.
- Right answer: `The U.S.A inviting`. That A isn't an article, and the ticket says that any other "A" stays. Rule 15 in NOTES.md lets a completion change only its word and an article. NOTES.md's definitions of a word and a sentence do let this through, but no owner would want it.
- What it did: `The U.S.An inviting`, which also spends an n. In the same way, `Elvis, a.k.a i` gives `Elvis, a.k.an ignoring`. With "orange" in the list, `seat 3a or` gives `seat 3an orange`, and `vitamin-a or` gives `vitamin-an orange`.

**2. After an emoji with a skin tone, or a joined one, the cursor is shown in the wrong place.**
- Input: paste `👩‍👩‍👧 dirty room` as her passage, press Left four times, and type X.
- Right answer: the cursor is on the r of "room", where the X goes in (rule 8: "I can see where I'm writing"). It is there after a plain 👍.
- What it did: the cursor is four columns too far right, after "room", yet she gets `dirty Xroom`. After 👍🏽, 🤷‍♀️ or ❤️‍🔥 it's two columns off, for the rest of that row. This isn't the terminal's doing: for `👍🏽 ab`, the program itself draws " ab" in columns 4 to 6, and puts the cursor in column 9.

### For the owner to decide
- **A swap's preview may not show the swapped word.** At 80 by 24, with nine rows of writing, previewing "Zebras → Zebra, then cat" showed only the last five rows, and "Zebras" was in the first. She takes a change that she can't see in its sentence.
- **Entries of a word list are dropped with no notice.** The list `dirty, room, moor/S, door` loads as just "door". With the letters of "room" left, the screen then says "None in your word list."
- **A rescue keeps neither the original nor the locks.** If she pasted or corrected the original, she has to find that exact text again to carry on.
- **Outside the picker, Esc and a quick next key are both lost.** Write `Find a ap`, press Tab, then Esc and t together, then Enter: she gets the completion that she had dismissed. Keys typed during a search arrive together, and Tab's search takes 0.4 s on 400,000 words.
- **A completion gets no space after it in mid-passage.** Just before the quote in `I saw "pear"`, it gives `I saw apple"pear"`. It also gives `apple(pear)` and `apple42`.
- **Some letters that look Latin count as letters of their own,** such as œ, ª, 𝐁 and a full-width Ｆ. So "oeuf" overdraws "œuf", and no word of the built-in list can spend one of them.

### Seen, but not counted
Drawing a scrolled original can panic (`Range at src/passages.stet:47`). With a 30-character original at 10 by 7, press PgDn to its end. Then, within a millisecond, resize to 34 by 24, press Ctrl-F, resize to 10 by 21 and type a letter. It happens on some tries, and the editor carries on with nothing lost. Thousands of tries at 20 columns or more never showed it.

## 2027-01-09, second review, at 8694654
I ran the built program on real terminals, where the first review hadn't looked. I tried swaps and completions in prose with numerals, names and quotes. I tried linked, piped, cut-short and UTF-16 files, odd terminal settings, suspending and resuming, slow pastes, Esc with nearly every key in the picker, and rescues from a preview, the picker and the original's screen. I typed, erased and undid 2,000 words. With the built-in list, I compared the endings and the picker with a search of my own on 400 remainders of 2 to 24 letters, and the finishing swaps on 199 of them. They all agreed, and no search gave up. I saw no lost writing, wrong count, changed lock or panic. The program hasn't changed since the first review.

### Bugs
All three are small, show in the preview, and can be undone.

**1. A swap rewrites the letters of a numeral as if they were a word.**
- Input: the original is `Money for death`, with the built-in list. Write `On the 3rd of May.`, and press Tab and Enter.
- Right answer: a swap of a whole word, such as "the → thee", which is listed second. SPEC.md offers swaps of "single earlier words", and "rd" isn't one. NOTES.md's definition of a word lets it through, but no owner would want it.
- What it did: the first suggestion is "★ rd → red", which gives `On the 3red of May.` With an o left, `We met in the 1990s.` is offered "★ s → so", which gives `1990so`. This is like the first review's bug 1, but mending the article rule won't mend it.

**2. After one unpaired straight quote, suggestions are spaced wrongly at each later one.**
- Input: the original is `Dormitory`, and the list is `dirty room`. Write `12" "dirty"`, and press Ctrl-F and Enter.
- Right answer: `12" "dirty" room`. NOTES.md says that a suggestion gets a space before it if it needs one, and it does get one without the `12"`.
- What it did: `12" "dirty"room`. An ending and a completion do the same, and after an opening quote there's a stray space, as in `A 12" pan is " acknowledging`. Speech that runs over two paragraphs does it too, since only the last is closed: `"Room.`, a blank line and `"Dirty."` give `"Dirty."Room`. So does a German closing quote, as in `„dirty“room`.

**3. A completion gets the case wrong in a name that has an inner capital.**
- Input: with the sample passage and the list `O'Brien`, write `Ask O'B`, and press Tab and Enter.
- Right answer: `Ask O'Brien`, which is how both she and the list spell it. `O'` and `O'Br` do give that.
- What it did: `Ask O'BRIEN`. And if the list has `mcdonald`, even along with `McDonald`, then `Ask McD` gives `Ask Mcdonald`. That lowers a capital that she typed, though NOTES.md says that a completed word keeps its case.

### For the owner to decide
- **A lock covers only one part of a hyphenated word.** Write `mother-in-law` with an s left, and press Ctrl-K. Only "law" is locked, and the first swap gives `mother-sin-law`.
- **Ctrl-C quits at once, and saves nothing.** She may press it to copy text. The passage is printed, but if the window closes along with the program, that's lost. Her locks, strikes and pasted original go in any case.
- **A paste goes wrong if the terminal doesn't mark it as one.** Only its first line becomes the original, and the rest goes into her passage. If it begins with a tab, the sample passage is put in front of it. Such a paste of 2,000 words into her passage took 100 seconds.
- **A swap leaves behind an apostrophe that belonged to the old word.** `goin'` becomes `tin'`, and `'Tis` becomes `'This`.
- **A completion can replace the accents and vowel signs that she typed.** `naï` gives `naive` if the list spells it so, `कि` gives `कमल`, and `が` gives `かっこう`. The last two are different words.
- **Spaces and capitals follow English rules.** A suggestion gets a space after `¿`, `«` or `„`. A sentence's first word gets a capital even in Georgian, which doesn't use one there, and "eBay" becomes "EBay".

### Seen, but not counted
If a paste's start arrives and its end never does, even Ctrl-Q and Ctrl-C do nothing. A signal still rescues the passage. Erasing 2,000 words a letter at a time took the program to 625 MB.
