// Which characters are drawn together, so that no style, row or cursor can come between them.
import unicode
import extra/tui { display_width }
import ./letters { is_word_part, is_zero_width, text_of }

// Returns whether each character is drawn as part of the one before it. A mark is, and so is the
// rest of an emoji that has a skin tone, is joined from several, or is a flag. A letter never is,
// since it has to fade by itself.
pub fn attached_in(text: [Char]) -> List<Bool> {
  var is_attached = text.map(char => is_zero_width(char)), start = 0
  for cluster in unicode.graphemes(text_of(text)) {
    end = start + cluster.char_count()
    if end > start + 1 and not is_word_part(text[start]) and display_width(cluster) == 2 {
      for at in start + 1..end {
        if not is_word_part(text[at]) { is_attached[at] = true }
      }
    }

    start = end
  }

  is_attached
}
