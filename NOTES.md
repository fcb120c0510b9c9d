# Notes

## Open questions
None.

## Rules that must always hold
1. For every letter, the number I've used plus the number remaining is the number in the original. If I use too many, I'm shown the overdraft.
2. The letters that haven't faded from the original are exactly the ones I have left.
3. A suggested ending uses up my remaining letters exactly.
4. No suggestion changes a word that I've locked, splits it, or joins anything to it.
5. No suggestion spends a letter that I don't have.
6. I'm told that I've finished only when the two passages have exactly the same letters.
7. I don't lose my writing: an edit can be undone, and the passage is printed when the program ends.
8. I can see where I'm writing, and that I'm overdrawn, on any terminal of at least 20 columns by 2 rows. When I preview a swap, the word that it changes counts as where I'm writing.
9. If the window closes or the program is told to stop, my passage is in a rescue file, whole, provided that the folder can be written.
10. A rescue never replaces or changes a file that's already there.
11. A swap's case never changes which letters it spends.
12. The picker never leads me into a dead end. Each row uses up my letters exactly, and once I take its word, the rest of that row's words are listed, even if the search gives up.
13. A word that I've struck is never suggested until I restore it.
14. Taking a completion gives just the passage that I previewed, and one undo takes back both the word and any n that it added to the article.
15. A completion changes nothing but the word at my cursor and the article just before it.
16. No suggestion changes a joined word, unless it's the one that I'm completing.
17. The cursor is shown where my next letter goes in. In a preview, that's once I've taken it.

## Other rules
- The rescue file is all that's saved. Locks and the original aren't. It holds just what quitting would have printed, and the program may write nowhere but its own folder.
- A rescue file's N is one more than the highest there. It's a whole number from 1 with no leading zero, and other names are ignored. If the folder can be written but not read, N is the first that's free.
- The notice of a rescue file stays until her first key or paste. At the start, it takes the place of the notice that the original has no letters. A missing or unreadable folder gives no notice and no error.
- After a rescue, the passage is still printed, and one line on standard error names the file or says that it couldn't be written. Failing to print never stops the rescue, and a failed rescue never stops the printing. A signal leaves the program 5 seconds, so it gives up on the disk after 4.
- Once the program is told to stop, keys that she typed ahead are handled for a fifth of a second more, and the rest are dropped, so that slow searches can't keep it from rescuing her passage.
- Case and accents are ignored, so É spends an e. A letter of any other alphabet, or one like ø or ß, is counted as itself. Typeset ligatures such as ﬁ are spelled out. Everything else is free, including a letter that can't be seen.
- Marks are free, even those that some alphabets treat as letters, since a passage doesn't say which language's alphabet it means. So is a Hangul vowel or final that forms no modern syllable.
- The first copies of a letter fade from the original, and the last copies in the new passage are the overdraft.
- A word is a run of letters, their accents or vowel signs, and apostrophes, so "don't" is one and "well-read" is two. It has at least one letter.
- A word is joined if a digit touches it, or if a single period or a single hyphen is all that comes between it and another letter or a digit, on either side. Its apostrophes are part of it, so the 's of "1990's" is joined. A digit is a decimal one of any script, and a hyphen may be a typeset one, but not a dash. A joined word is never swapped and is never the article, but she can complete it and lock it.
- A lock stops her own edits too, so a held Backspace stops at a locked word.
- The cursor, wrapping, Up and Down all go by the columns in which the text is drawn. An emoji with a skin tone, a joined one or a flag takes two. No row ends inside one and no arrow stops there, though Backspace and Delete erase it a part at a time.
- Near the end means 24 letters left, or fewer.
- The gauges read only the letters a to z that remain. A y is half a vowel. Vowels are running short under 33%, starved under 25%, and too many over 55%.
- A j, q, x or z has 4 points of awkwardness, a k or v has 2, and a b, f, g, p or w has 1. The remainder is heavy over 25 points in 100 letters, and clogged over 45.
- Those limits apply to the exact shares. The vowels' figure is rounded away from 50%, so that it agrees with its warning: 55.6% reads "too many, 56%".
- Completions are ranked by how easy a remainder they leave. No remainder is the easiest, and ties go to the earlier word in the list. Between words, any word that fits is a completion.
- A completion that begins with a, e, i or o, ignoring case and accents, turns the article just before it into "an". The article is the whole word "a", or an "A" that begins a sentence, with any quotes before it and only spaces and line breaks after it. A word such as 'em begins with its apostrophe. Nothing but a completion adjusts an article, and an "an" never becomes "a".
- The article stays "a" if it's locked (rule 4), or if no n would be left once the completion has its own letters (rule 5). The completion is still offered.
- The article's n is always in lower case, and is previewed as new text. It counts toward the completion's rank and mark, but the list shows the word alone, and Ctrl-X strikes that.
- A word list's entries that aren't one word, such as "well-read", are left out. Of two that differ only in case, the lower-case one is kept.
- A suggestion gets a space before it if it needs one, and a capital if it begins a sentence. An apostrophe that's already there serves for the first one of a word such as 'twas.
- A word that's completed or swapped follows the case of what it replaces. It's all in capitals if that has two or more and no small letter, gets a first capital if that has one, and is otherwise as in the list.
- One exception is a swap of I, I'm, I'd, I'll or I've, with any apostrophe. The new word is spelled as in the list, with a capital added only if it begins a sentence.
- The others are for completions. If she has typed a word's start in just the case that the list gives it, whatever its accents, the completion is spelled as in the list. And a capital that she typed always stays a capital.
- A straight double quote opens a quotation if it's at the passage's start, or just after a space, a line break, an opening bracket or an opening quote. Any other closes one, and quotes earlier in the passage make no difference. A suggestion gets a space after a closing quote, and none after an opening one.
- A word begins a sentence if nothing but spaces, line breaks and quotes come between it and the passage's start, a period, a ! or a ?. So one that follows a bracket or a dash doesn't.
- An ending goes at the end of the passage, and treats the last word as finished. Endings with fewer words come first. They're sets of words in the list's order, with no regard to grammar.
- If more than five endings are found, those that repeat another's longest word are the first to be left out.
- A search does a bounded amount of work. If it finds nothing, the screen says whether it gave up or tried everything.
- A swap that lets her finish comes with its closing phrase, and taking it makes both changes. Other swaps are offered if they shrink the overdraft or ease the gauges. Of a repeated word, only the last copy that's neither locked nor joined is tried.
- A swap's preview shows the passage's end, with any closing phrase, if that fits in view along with the new word. Otherwise the word is near the middle, and the cursor is hidden. A word that's too long for the rows that her passage has is shown from its start. Once she takes the swap or leaves the preview, the view follows her cursor again.
- Each word is offered its best swap alone, and a new word that doesn't let her finish is offered only in its best place. Neither the new word nor a word of the closing phrase has just the old word's letters, since that would free nothing.
- If Ctrl-F can't open the picker, it changes nothing, so a preview stays. Being overdrawn is the reason given before any other. On the original's screen it does nothing.
- The picker lists each word that's part of some ending, and an ending may repeat a word. Rows with fewer words come first, and ties go by the list's order. A row's way to finish is in the list's order too.
- What she types in the picker ignores case and accents, but an apostrophe has to match, as in a completion. Words that are spelled just so come first. Backspace erases a letter along with its marks.
- The picker's word goes in as an ending does, as one undo step. Taking it, undo and redo clear what she typed, and striking and restoring don't. The picker stays open after them if Ctrl-F could open it there.
- After typing, erasing, taking, undo, redo or restoring, the first row is chosen. After a strike, the choice keeps its row number, or goes to the last. A Backspace or Ctrl-R that has nothing to do leaves it alone.
- A terminal sends Esc and a quick next key just as it sends Alt and that key. In the picker they're taken as two keys, so Alt-D closes it and types a d. The exceptions are Alt-B, Alt-F, Alt-Backspace, Alt-Left and Alt-Right, which keep their meanings, and O and [, which begin other keys' codes.
- If the picker's search gives up, typing searches again among the matching words, the exact match first, and keeps what was found. Its limit is on work and not on time, so keys typed ahead give the same result as keys typed slowly.
- The rest of a row that she took is listed whenever just those letters are left, even after an undo or closing the picker, unless she has struck one of its words.
- A strike takes one entry out of her list, so its anagrams stay, and so does an entry with other accents or apostrophes. It isn't an undo step, isn't saved, and outlasts correcting the original. She can still type the word.
- Ctrl-R works on either screen, and restores the latest word that's still struck to its old place. Outside the picker, that ends any preview. Ctrl-X on a previewed ending or swap only gives a notice.
- A short terminal leaves out the counts of each letter, then the headings, the gauges, the suggestions, the keys and the original. A notice takes the place of the keys. A narrow one shortens the gauges' bars before their warnings.
- The picker's rows are shown a page at a time, and a page is what PgUp and PgDn move by. Its heading stays on a terminal that has no room for the others, or for its rows. If the warning that it gave up doesn't fit, the count says "or more".
- If the counts need more than two bands, the used-up letters are left out first and the overdrawn ones last. An overdraft that's too long to list in its row begins with its total.
