// What the editing keys do to a draft, with undo.
import ./draft { Draft, Motion, Span }
import ./letters { is_word_part }

pub type Command =
  | insert(List<Char>)
  | erase(Motion)  // from the cursor to where the motion leads
  | move(Motion)
  | move_to(Size)
  | toggle_lock
  | undo
  | redo

pub type Refusal = locked | no_word | nothing_to_undo | nothing_to_redo

pub type Editor {
  pub readonly draft: Draft,
  past: List<Frozen<Draft>> = [],
  future: List<Frozen<Draft>> = [],
  // The last command typed part of a word, so more of that word joins the same undo step.
  is_mid_word: Bool = false,
}

pub fn Editor.new(take draft: Draft) -> Editor { Editor { draft } }

// Returns the reason if the command can't be carried out.
pub fn Editor.perform(edit self, command: Command) -> Refusal? {
  claim if result is not none { @draft == old @draft }

  was_mid_word = replace(edit @is_mid_word, false)
  cursor = @draft.cursor
  var next = @draft
  match command {
    :insert(text) => {
      if not next.replace(Span { start: cursor, end: cursor }, text) { return :locked }
      if was_mid_word and text.size == 1 { @draft = next } else { @advance(next) }
      @is_mid_word = text is [char] and is_word_part(char)
    }
    :erase(motion) => {
      other = next.destination(motion)
      span = Span { start: min(cursor, other), end: max(cursor, other) }
      if not next.replace(span, []) { return :locked }
      @advance(next)
    }
    :toggle_lock => {
      if not next.toggle_lock() { return :no_word }
      @advance(next)
    }
    :move(motion) => @draft.move_to(next.destination(motion))
    :move_to(position) => @draft.move_to(position)
    :undo => {
      earlier = @past.pop() else return :nothing_to_undo
      @future.push(Frozen.of(replace(edit @draft, earlier)))
    }
    :redo => {
      later = @future.pop() else return :nothing_to_redo
      @past.push(Frozen.of(replace(edit @draft, later)))
    }
  }

  none
}

// Goes on to a new draft, as one step that can be undone.
pub fn Editor.advance(edit self, take next: Draft) {
  claim @draft == next

  if next.cells != @draft.cells {
    @past.push(Frozen.of(@draft))
    @future.clear()
  }

  @draft = next
  @is_mid_word = false
}
