// The program's state, and what the user can do to it. This module knows nothing about the screen.
import ./draft { Draft }
import ./editor { Command, Editor, Refusal }
import ./letters { letters_in }
import ./supply { Supply }

// Which of the two passages the keys edit.
pub type Stage = pasting | writing

pub type Notice = refused(Refusal) | no_letters

pub type App {
  pub readonly stage: Stage = :pasting,
  pub readonly original: Editor,
  pub readonly rewrite: Editor,
  // Why the last key did nothing.
  pub notice: Notice? = none,
}

// Starts at the writing if the original has any letters.
pub fn App.new(original: [Char]) -> App {
  var app = App { original: Editor.new(Draft.new(original)), rewrite: Editor.new(Draft.new([])) }
  if not original.is_empty() { app.start_writing() }
  app
}

pub fn App.start_writing(edit self) {
  if letters_in(@original.draft.chars()).is_empty() {
    @notice = :no_letters
  } else {
    @stage = :writing
  }
}

pub fn App.edit_original(edit self) { @stage = :pasting }

pub fn App.perform(edit self, command: Command) {
  refusal = match @stage {
    :pasting => @original.perform(command)
    :writing => @rewrite.perform(command)
  }

  @notice = refusal.map(reason => Notice.refused(reason))
}

// Returns the passage that the keys edit.
pub fn App.focused_draft(self) -> read Draft {
  match @stage {
    :pasting => @original.draft
    :writing => @rewrite.draft
  }
}

pub fn App.supply(self) -> Supply { Supply.of(@original.draft.chars(), @rewrite.draft.chars()) }
