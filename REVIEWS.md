# Reviews

## 2027-01-09, at 4491030
I ran the built program on real terminals. I tried the article rule at its edges, odd text in a dozen scripts, and about 5,000 random sessions with resizes down to 1 column. I tried rescues through linked and oddly named folders and by signals of many kinds, and 400,000 words with a 10,000-word passage, where no step took much over a second. I saw no lost writing, no wrong count, no changed lock and no ending that fails to finish.

### Bugs
**1. A completion adds an n to the end of an abbreviation or a label.**
- Input: with the sample passage and the built-in list, write `The U.S.A i`, and press Tab and Enter.
- Right answer: `The U.S.A inviting`. That A isn't an article, and the ticket says that any other "A" stays. Rule 15 in NOTES.md lets a completion change only its word and an article. NOTES.md's definitions of a word and a sentence do let this through, but no owner would want it.
- What it did: `The U.S.An inviting`, which also spends an n. In the same way, `Elvis, a.k.a i` gives `Elvis, a.k.an ignoring`. With "orange" in the list, `seat 3a or` gives `seat 3an orange`, and `vitamin-a or` gives `vitamin-an orange`.

**2. After an emoji with a skin tone, or a joined one, the cursor is shown in the wrong place.**
- Input: paste `👩‍👩‍👧 dirty room` as her passage, press Left four times, and type X.
- Right answer: the cursor is on the r of "room", where the X goes in (rule 8: "I can see where I'm writing"). It is there after a plain 👍.
- What it did: the cursor is four columns too far right, after "room", yet she gets `dirty Xroom`. After 👍🏽, 🤷‍♀️ or ❤️‍🔥 it's two columns off, for the rest of that row. This isn't the terminal's doing: for `👍🏽 ab`, the program itself draws " ab" in columns 4 to 6, and puts the cursor in column 9.

### For the owner to decide
- **A swap's preview may not show the swapped word.** At 80 by 24, with nine rows of writing, previewing "Zebras → Zebra, then cat" showed only the last five rows, and "Zebras" was in the first. She takes a change that she can't see in its sentence.
- **Entries of a word list are dropped with no notice.** The list `dirty, room, moor/S, door` loads as just "door". With the letters of "room" left, the screen then says "None in your word list."
- **A rescue keeps neither the original nor the locks.** If she pasted or corrected the original, she has to find that exact text again to carry on.
- **Outside the picker, Esc and a quick next key are both lost.** Write `Find a ap`, press Tab, then Esc and t together, then Enter: she gets the completion that she had dismissed. Keys typed during a search arrive together, and Tab's search takes 0.4 s on 400,000 words.
- **A completion gets no space after it in mid-passage.** Just before the quote in `I saw "pear"`, it gives `I saw apple"pear"`. It also gives `apple(pear)` and `apple42`.
- **Some letters that look Latin count as letters of their own,** such as œ, ª, 𝐁 and a full-width Ｆ. So "oeuf" overdraws "œuf", and no word of the built-in list can spend one of them.

### Seen, but not counted
Drawing a scrolled original can panic (`Range at src/passages.stet:47`). With a 30-character original at 10 by 7, press PgDn to its end. Then, within a millisecond, resize to 34 by 24, press Ctrl-F, resize to 10 by 21 and type a letter. It happens on some tries, and the editor carries on with nothing lost. Thousands of tries at 20 columns or more never showed it.
