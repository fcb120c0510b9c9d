// anagrams [--words FILE] [PASSAGE]
//
// An editor for rewriting a passage with exactly the same letters.
import cli
import cores
import error
import io
import screen_io { ScreenIo }
import tasks
import terminal
import extra/term_ui as ui
import ./app { App }
import ./letters { clean, text_of }
import ./lexicon { Lexicon }
import ./rescue
import ./stopping
import ./view { Screen }

// Rewrite a passage with exactly the same letters. The new passage is printed when you quit.
data Options {
  passage: cli.File?,  // a file that holds the original, if you'd rather not paste it
  words: cli.File?,    // your own word list, in place of the one that's built in
}

Options is cli.Cli { passage as "PASSAGE", words as "-w --words FILE" }

// How long the program has to finish after a signal such as SIGTERM.
const time_to_stop = 5s

// A disk that hangs has to leave some of that time for printing.
const time_to_rescue = 4s

// No file is replaced, changed or removed.
claim never uses files except [files.read, io.make_folders, io.save_new_private]

fn load(options: Options) -> App {
  original = if options.passage is some(file) { io.read_text(file.path()) } else { "" }
  words = if options.words is some(file) { read_words(file.path()) } else { Lexicon.starter() }
  var state = App.new(clean(original.trim_end()), words)
  if rescue.latest() is some(file) { state.notice = :rescued(file.display()) }
  state
}

fn read_words(path: Path) -> Lexicon {
  words = Lexicon.parse(io.read_text(path))
  if words.words.is_empty() { fail error.other("the word list has no words") }
  words
}

// Takes over the terminal, runs the view until it ends, and then puts the terminal back.
fn run_on_screen(edit state: Screen) -> ui.Ending {
  // The mouse is left to the terminal, so that text can be selected and copied.
  options = ui.Options { uses_mouse: false }
  (ending, received) = terminal.full_screen(time_to_stop, screen => {
    cause = with Stdout = stopping.InterruptibleOutput {}, ScreenIo = screen.io() {
      ui.run(edit state, options, (edit draft, edit provider) => with ui.View = edit provider {
        ui.intercept_keys(_ => draft.last_keys.is_too_late())
        view.show(edit draft)
      })
    }

    // This comes before the terminal is put back, which may fail or never finish.
    if cause is :interrupted { rescue_rewrite(state.app) }
    cause
  })

  // If a signal stopped the program, it exits by that signal once main has returned.
  if received is some(signal) { Signals.exit_with_signal(signal) }
  ending
}

fn rescue_rewrite(state: App) {
  spec written = text_of(state.rewrite.draft.chars())
  claim before rescue.save(contents) { not written.is_blank() and contents == "{written}\n" }
  claim written.is_blank() or rescue.save called

  text = text_of(state.rewrite.draft.chars())
  if text.is_blank() { return }

  // Calls on files would otherwise ignore the time limit.
  file = tasks.uncanceled(time_to_rescue, () => cores.without_blocking(() => {
    rescue.save("{text}\n")
  })) catch e {
    return Log.line("anagrams: the rescue file couldn't be written: {e}")
  }

  Log.line("anagrams: your passage is in {file}")
}

// This is done however the program ends.
fn print_rewrite(state: App) {
  spec written = text_of(state.rewrite.draft.chars())
  claim written.is_blank() or io.printed() == "{written}\n".bytes

  text = text_of(state.rewrite.draft.chars())
  if not text.is_blank() { Console.print(text) }
}

// Runs the editor until it ends, and returns the exit code.
fn edit_and_print(edit state: Screen) -> u8 {
  // What's printed or rescued is the passage as she left it.
  claim any print_rewrite(printed) returned _ { printed.rewrite.draft == state.app.rewrite.draft }
  claim every rescue_rewrite(saved) returned _ { saved.rewrite.draft == state.app.rewrite.draft }

  ending = run_on_screen(edit state) catch e {
    print_rewrite(state.app)
    return io.report(1, "anagrams: can't use the terminal: {e}")
  }

  print_rewrite(state.app)

  // A shell reports Ctrl-C as 130.
  if ending is :interrupted or state.has_pressed_ctrl_c { 130 } else { 0 }
}

fn main() -> u8 {
  claim after ui.run returned _ { print_rewrite returned _ }

  // There's a rescue just when the editor ends without her quitting it.
  claim after ui.run returned :interrupted { rescue_rewrite returned _ }
  claim before rescue.save(_) { last ui.run returned :interrupted }

  options = cli.read<Options>("anagrams") catch e { return cli.report(e) }
  loaded = load(options) catch e { return io.report(1, "anagrams: {e}") }
  if Terminal.is_terminal(:output) and not Terminal.is_terminal(:input) {
    return io.report(
      1,
      "anagrams: input can't be a pipe or a file; give the passage's file as an argument, or paste it",
    )
  }

  var state = Screen { app: loaded }
  stopping.until_other_signal(() => edit_and_print(edit state))
}
