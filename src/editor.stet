// What the editing keys do to a draft, with undo.
import ./draft { Draft, Span, has_same_locks }
import ./letters { is_word_part }
import ./motions { Motion, cursor_after, erased_by }

pub type Command =
  | insert(List<Char>)
  | erase(Motion)  // from the cursor to where the motion leads
  | move(Motion)
  | move_to(Size)
  | toggle_lock
  | undo
  | redo

pub type Refusal = locked | no_word | nothing_to_undo | nothing_to_redo

pub type Editor {
  pub readonly draft: Draft,
  past: List<Frozen<Draft>> = [],
  future: List<Frozen<Draft>> = [],
  // The last command typed part of a word, so more of that word joins the same undo step.
  is_mid_word: Bool = false,
}
  // So even a word that's half typed can be undone.
  claim if @is_mid_word { not @past.is_empty() and @future.is_empty() }

// Returns whether `after` has gone on from `before` by one step, which undo would take back.
pub spec fn is_one_step_on(after: Editor, before: Editor) -> Bool {
  after.past == before.past + [Frozen.of(before.draft)]
}

// Returns whether the draft of `before` is still in `after`, at most with one character added, or
// else is one undo or redo away. Either way, none of the earlier drafts is dropped, and only a new
// step drops what could be redone.
pub spec fn keeps_writing(after: Editor, before: Editor) -> Bool {
  (cells, at) = (after.draft.cells, before.draft.cursor)
  is_intact = cells == before.draft.cells
    or (at < cells.size and cells[..at] + cells[at + 1..] == before.draft.cells)
  is_undone =
    is_one_step_on(before, after) and after.future == before.future + [Frozen.of(before.draft)]
  has_same_history = after.past == before.past and after.future == before.future
  (is_intact and has_same_history) or is_one_step_on(after, before) or is_undone
}

pub fn Editor.new(take draft: Draft) -> Editor { Editor { draft } }

// Returns the reason if the command can't be carried out.
pub fn Editor.perform(edit self, command: Command) -> Refusal? {
  claim if result is not none { @draft == old @draft }
  claim keeps_writing(self, old self)
  claim if command is not :toggle_lock | :undo | :redo { has_same_locks(@draft, old @draft) }

  // Undo and redo each go one step through the history, whenever there is one.
  claim if command is :undo {
    (result is none) == not (old @past).is_empty()
      and (result is not none or is_one_step_on(old self, self))
  }

  claim if command is :redo {
    (result is none) == not (old @future).is_empty()
      and (result is not none or old @future == @future + [Frozen.of(@draft)])
  }

  was_mid_word = replace(edit @is_mid_word, false)
  cursor = @draft.cursor
  var next = @draft
  match command {
    :insert(text) => {
      if not next.replace(Span { start: cursor, end: cursor }, text) { return :locked }
      if was_mid_word and text.size == 1 { @draft = next } else { @advance(next) }
      @is_mid_word = text is [char] and is_word_part(char)
    }
    :erase(motion) => {
      if not next.replace(erased_by(@draft, motion), []) { return :locked }
      @advance(next)
    }
    :toggle_lock => {
      if not next.toggle_lock() { return :no_word }
      @advance(next)
    }
    :move(motion) => @draft.move_to(cursor_after(next, motion))
    :move_to(position) => @draft.move_to(position)
    :undo => {
      earlier = @past.pop() else return :nothing_to_undo
      @future.push(Frozen.of(replace(edit @draft, earlier)))
    }
    :redo => {
      later = @future.pop() else return :nothing_to_redo
      @past.push(Frozen.of(replace(edit @draft, later)))
    }
  }

  none
}

// Goes on to a new draft, as one step that can be undone.
pub fn Editor.advance(edit self, take next: Draft) {
  claim @draft == next
  claim next.cells == old @draft.cells or is_one_step_on(self, old self)

  if next.cells != @draft.cells {
    @past.push(Frozen.of(@draft))
    @future.clear()
  }

  @draft = next
  @is_mid_word = false
}
