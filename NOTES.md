# Notes

## Open questions
None.

## Rules that must always hold
1. For every letter, the number I've used plus the number remaining is the number in the original. If I use too many, I'm shown the overdraft.
2. The letters that haven't faded from the original are exactly the ones I have left.
3. A suggested ending uses up my remaining letters exactly.
4. No suggestion changes a word that I've locked, splits it, or joins anything to it.
5. No suggestion spends a letter that I don't have, and a swap's case never changes which letters it spends.
6. I'm told that I've finished only when the two passages have exactly the same letters.
7. I don't lose my writing: an edit can be undone, and the passage is printed when the program ends.
8. I can see where I'm writing, and that I'm overdrawn, on any terminal of at least 20 columns by 2 rows. When I preview a swap, the word that it changes counts as where I'm writing.
9. The cursor is shown where my next letter goes in. In a preview, that's once I've taken it.
10. If the window closes or the program is told to stop, my passage is in a rescue file, whole, provided that the folder can be written. A rescue never replaces or changes a file that's already there.
11. The picker never leads me into a dead end. Each row uses up my letters exactly, and once I take its word, the rest of that row's words are listed, even if the search gives up.
12. A word that I've struck is never suggested until I restore it.
13. A completion changes nothing but the word at my cursor and the article just before it. Taking it gives just the passage that I previewed, and one undo takes back both the word and any n that it added.
14. No suggestion changes a joined word, unless it's the one that I'm completing.

## Other rules
These add to what SPEC.md and README.md say.

### Letters and words
- **Letters.** Case is ignored. A letter of any other alphabet, or one like ø or ß, counts as itself, but typeset ligatures such as ﬁ are spelled out. Everything else is free, including a letter that can't be seen, and a Hangul vowel or final that forms no modern syllable.
- **Words.** A word is a run of letters, their accents or vowel signs, and apostrophes, so "don't" is one and "well-read" is two. It has at least one letter. Of two in a word list that differ only in case, the lower-case one is kept.
- **Joined words.** A word can be joined on either side. Its apostrophes are part of it, so the 's of "1990's" is joined. A digit is a decimal one of any script, and a hyphen may be a typeset one, but not a dash.
- **Gauges.** They read only the letters a to z that remain. A y is half a vowel. Vowels are running short under 33%, starved under 25%, and too many over 55%. A j, q, x or z has 4 points of awkwardness, a k or v has 2, and a b, f, g, p or w has 1. The remainder is heavy over 25 points in 100 letters, and clogged over 45. These limits apply to the exact shares. The vowels' figure is rounded away from 50%, so that it agrees with its warning: 55.6% reads "too many, 56%".

### Suggestions
- **Completions.** They're ranked by how easy a remainder they leave. No remainder is the easiest, and ties go to the earlier word in the list. Between words, any word that fits is a completion.
- **The article.** It's the whole word "a", or an "A" that begins a sentence, with any quotes before it and only spaces and line breaks after it. The completion's first letter is read without its case or accents, and a word such as 'em begins with its apostrophe. The completion gets its own n's first, and is offered even if the article has to stay "a". The added n is in lower case, is previewed as new text, and counts toward the completion's rank and mark. The list shows the word alone, and Ctrl-X strikes that. An "an" never becomes "a".
- **Spaces.** A suggestion gets a space before it if it needs one, so it has one after a closing quote and none after an opening one. A straight double quote opens a quotation if it's at the passage's start, or just after a space, a line break, an opening bracket or an opening quote. Any other closes one, whatever quotes came earlier. An apostrophe that's already there serves for the first one of a word such as 'twas.
- **Case.** A new word is as in the list, with a capital if it begins a sentence. It begins one if nothing but spaces, line breaks and quotes come between it and the passage's start, a period, a ! or a ?. A word that's completed or swapped instead follows what it replaces. It's all in capitals if that has two or more and no small letter, gets a first capital if that has one, and is otherwise as in the list. But a swap of I, I'm, I'd, I'll or I've, with any apostrophe, is cased as a new word. And a completion keeps each capital that she typed, and is as in the list if she typed its start in just that case, whatever its accents.
- **Endings.** An ending treats the last word as finished. It's a set of words in the list's order, with no regard to grammar, and may repeat a word. Those with fewer words come first. If more than five are found, those that repeat another's longest word are the first to be left out.
- **Swaps.** One that lets her finish comes with its closing phrase, and taking it makes both changes. Others are offered if they shrink the overdraft or ease the gauges. Of a repeated word, only the last copy that's neither locked nor joined is tried. Each word is offered its best swap alone, and a new word that doesn't let her finish is offered only in its best place. Neither the new word nor a word of the closing phrase has just the old word's letters, since that would free nothing.
- **Giving up.** A search is limited by its work, and not by time. If it finds nothing, the screen says whether it gave up or tried everything.
- **Strikes.** A strike takes out one entry, so its anagrams stay, and so does an entry with other accents or apostrophes. It isn't an undo step, and outlasts correcting the original. Ctrl-X on a previewed ending or swap only gives a notice. Ctrl-R works on either screen, and outside the picker, restoring a word ends any preview.

### The picker
- **Its rows.** Those with fewer words come first, and ties go by the list's order, as does a row's way to finish. What she types ignores case and accents, but an apostrophe has to match, as in a completion. Words that are spelled just so come first. If the search gave up, typing searches again among the matching words, the exact match first, and keeps what was found. The rest of a row that she took is listed whenever just those letters are left, even after an undo or closing the picker, unless she has struck one of its words.
- **Its keys.** If Ctrl-F can't open the picker, it changes nothing, so a preview stays. It gives being overdrawn as the reason before any other, and does nothing on the original's screen. A word that she takes goes in as an ending does, as one undo step. Taking, undo and redo clear what she typed, and striking and restoring don't. The picker stays open after them if Ctrl-F could open it there. Backspace erases a letter along with its marks. After a strike, the choice keeps its row number, or goes to the last. After typing, erasing, taking, undo, redo or restoring, it's the first row, unless a Backspace or Ctrl-R had nothing to do. Esc and a quick next key are taken as two keys, though a terminal sends them just as it sends Alt and that key, so Alt-D closes the picker and types a d. The exceptions are Alt-B, Alt-F, Alt-Backspace, Alt-Left and Alt-Right, which close it and then move or erase by a word, and O and [, which begin other keys' codes.

### The screen
- **Columns.** The cursor, wrapping, Up and Down all go by the columns in which the text is drawn. An emoji with a skin tone, a joined one or a flag takes two. No row ends inside one and no arrow stops there, though Backspace and Delete erase it a part at a time.
- **Small terminals.** A short one leaves out the counts of each letter, then the headings, the gauges, the suggestions, the keys and the original. A notice takes the place of the keys. A narrow one shortens the gauges' bars before their warnings. If the counts need more than two bands, the used-up letters are left out first and the overdrawn ones last. An overdraft that's too long to list in its row begins with its total.
- **The picker's pages.** Its rows are shown a page at a time, and a page is what PgUp and PgDn move by. Its heading stays on a terminal that has no room for the others, or for its rows. If the warning that it gave up doesn't fit, the count says "or more".
- **A swap's preview.** It shows the passage's end, with any closing phrase, if that fits in view along with the new word. Otherwise the word is near the middle, and the cursor is hidden. A word that's too long for the rows that her passage has is shown from its start.

### Stopping
- **Rescue files.** One holds just what quitting would have printed, and the program may write nowhere but its own folder. Its N is one more than the highest there, or the first that's free if the folder can be written but not read. Only a whole number from 1 with no leading zero counts, and other names are ignored. One line on standard error names the file, or says that it couldn't be written. Failing to print never stops the rescue, and a failed rescue never stops the printing. A signal leaves the program 5 seconds, so it handles keys that she typed ahead for just a fifth of a second more, drops the rest, and gives up on the disk after 4 seconds. At the next start, the file's notice takes the place of the notice that the original has no letters, and stays until her first key or paste. A missing or unreadable folder gives no notice and no error.
