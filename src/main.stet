// anagrams [--words FILE] [PASSAGE]
//
// An editor for rewriting a passage with exactly the same letters.
import cli
import error
import io
import screen_io { ScreenIo }
import terminal
import extra/term_ui as ui
import ./app { App }
import ./letters { clean, text_of }
import ./lexicon { Lexicon }
import ./view { Screen }

// Rewrite a passage with exactly the same letters. The new passage is printed when you quit.
data Options {
  passage: cli.File?,  // a file that holds the original, if you'd rather not paste it
  words: cli.File?,    // your own word list, in place of the one that's built in
}

Options is cli.Cli { passage as "PASSAGE", words as "-w --words FILE" }

// How long the program has to finish after a signal such as SIGTERM.
const time_to_stop = 5s

fn load(options: Options) -> App {
  original = if options.passage is some(file) { io.read_text(file.path()) } else { "" }
  words = if options.words is some(file) { read_words(file.path()) } else { Lexicon.starter() }
  App.new(clean(original.trim_end()), words)
}

fn read_words(path: Path) -> Lexicon {
  words = Lexicon.parse(io.read_text(path))
  if words.words.is_empty() { fail error.other("the word list has no words") }
  words
}

// Takes over the terminal, runs the view until it ends, and then puts the terminal back.
fn run_on_screen(edit state: Screen) -> ui.Ending {
  // The mouse is left to the terminal, so that text can be selected and copied.
  options = ui.Options { uses_mouse: false }
  (ending, received) = terminal.full_screen(time_to_stop, screen => with ScreenIo = screen.io() {
    ui.run(edit state, options, (edit draft, edit provider) => with ui.View = edit provider {
      view.show(edit draft)
    })
  })

  // If a signal stopped the program, it exits by that signal once main has returned.
  if received is some(signal) { Signals.exit_with_signal(signal) }
  ending
}

// Nothing is saved, so this is done however the program ends.
fn print_rewrite(state: App) {
  spec written = text_of(state.rewrite.draft.chars())
  claim written.is_blank() or io.printed() == "{written}\n".bytes

  text = text_of(state.rewrite.draft.chars())
  if not text.is_blank() { Console.print(text) }
}

// Runs the editor until it ends, and returns the exit code.
fn edit_and_print(edit state: Screen) -> u8 {
  // What's printed is the passage as she left it.
  claim any print_rewrite(printed) returned _ { printed.rewrite.draft == state.app.rewrite.draft }

  ending = run_on_screen(edit state) catch e {
    print_rewrite(state.app)
    return io.report(1, "anagrams: can't use the terminal: {e}")
  }

  print_rewrite(state.app)
  match ending {
    :quit => 0
    :interrupted => 130  // as a shell reports Ctrl-C
  }
}

fn main() -> u8 {
  claim after ui.run returned _ { print_rewrite returned _ }

  options = cli.read<Options>("anagrams") catch e { return cli.report(e) }
  loaded = load(options) catch e { return io.report(1, "anagrams: {e}") }
  var state = Screen { app: loaded }
  edit_and_print(edit state)
}
