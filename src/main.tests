// These tests run the real main on a fake terminal. Time is simulated, so waiting takes no time.
import sockets { FakeSignals }
import system { FakeDisk, FakeEnv, FakeLog, FakeStdin, FakeStdout }
import unix { FakeProcess, FakeTerminal }

with Env = FakeEnv.new(),
  Fs, Disk = FakeDisk.new(),
  Log = FakeLog.new(),
  Process = FakeProcess.new(),
  Signals = FakeSignals.new(),
  Stdin = FakeStdin { input: [], stays_open: true },
  Stdout, Console = FakeStdout.new(),
  Terminal = FakeTerminal.new()

test "the new passage is printed after Ctrl-Q or Ctrl-C" {
  run_as_written()  // If the key were lost, the program would rightly keep running.
  (key, exit_code) = each(("\x11", 0), ("\x03", 130))
  Stdin.after(1s, "Dormitory\rdirty room")
  Stdin.after(2s, key)
  expect main() == exit_code and Terminal.mode is :normal
  expect Stdout.out.ends_with("dirty room\n")
}

test "the new passage is printed after a signal, and the terminal is put back" {
  run_as_written()  // If the signal were lost, the program would rightly keep running.
  Stdin.after(1s, "Dormitory\rdirty")
  signal = each(unix.SignalKind.term, :int, :hup, :quit)
  Signals.after(2s, signal)
  _ = main()
  expect Terminal.mode is :normal and Signals.exit_signal == signal
  expect Stdout.out.ends_with("dirty\n")
}

test "the new passage is printed if the keyboard fails or closes" {
  run_as_written()
  Stdin.read.answer_next(:ok(copy "Dormitory\rdirty".bytes))
  Stdin.read.answer_next(each(:failed(:other), :closed))
  expect main() == 130 and Terminal.mode is :normal
  expect Stdout.out.ends_with("dirty\n")
}

// The fake terminal's errors only reach the program as it starts, so this begins with some writing.
test "the new passage is printed if the terminal can't be used" {
  run_as_written()
  var state = Screen { app: App.new(clean("Dormitory"), Lexicon.parse("room")) }
  state.app.perform(:insert(clean("dirty")))
  Terminal.set_input_mode.answer_next(:failed(:other))
  expect edit_and_print(edit state) == 1 and Stdout.out.ends_with("dirty\n")
  expect Log.lines.any(line => line.contains("can't use the terminal"))
}

test "what's printed is her own writing, even from a preview or the original's screen" {
  run_as_written()
  Stdin.after(1s, "Dormitory\rdirty ro" + each("\t", "\x0f") + "\x11")
  expect main() == 0 and Stdout.out.ends_with("dirty ro\n")
}

test "the original can come from a file" {
  run_as_written()
  Env.arguments = ["passage.txt"]
  Fs.files["passage.txt"] = copy "Dormitory\n".bytes
  Stdin.after(1s, "dirty\x11")
  expect main() == 0 and Stdout.out.contains("Dormitory") and Stdout.out.ends_with("dirty\n")
}

test "completions come from her own word list" {
  run_as_written()
  Env.arguments = ["--words", "words.txt"]
  Fs.files["words.txt"] = copy "dory\ntroy\n".bytes
  Stdin.after(1s, "Dormitory\rd\t\r\x11")
  expect main() == 0 and Stdout.out.ends_with("dory \n")
}

test "a word list with no words is refused" {
  run_as_written()
  Env.arguments = ["--words", "words.txt"]
  Fs.files["words.txt"] = copy "1 2 3".bytes
  Stdin.after(1s, "\x11")
  expect main() == 1 and Log.lines.any(line => line.contains("has no words"))
}

test "it says so if a file can't be read" {
  run_as_written()
  Env.arguments = ["missing.txt"]
  expect main() == 1 and Log.lines.any(line => line.contains("missing.txt"))
}

test "it says so if there's no terminal" {
  Terminal.attached = false
  expect main() == 1 and Log.lines.any(line => line.contains("can't use the terminal"))
}

test "the editor runs on a system that lacks the rarer signals" {
  run_as_written()
  Process.system.answer_next(:macos)
  Stdin.after(1s, "Dormitory\rdirty\x11")
  expect main() == 0 and Stdout.out.ends_with("dirty\n")
  expect Signals.open_queue never called
}
