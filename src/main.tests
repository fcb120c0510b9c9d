// These tests run the real main on a fake terminal. Time is simulated, so waiting takes no time.
import sockets { FakeSignals }
import system { FakeDisk, FakeEnv, FakeLog, FakeStdin, FakeStdout }
import unix { FakeTerminal }

with Env = FakeEnv.new(),
  Fs, Disk = FakeDisk.new(),
  Log = FakeLog.new(),
  Signals = FakeSignals.new(),
  Stdin = FakeStdin { input: [], stays_open: true },
  Stdout, Console = FakeStdout.new(),
  Terminal = FakeTerminal.new()

test "the new passage is printed after Ctrl-Q or Ctrl-C" {
  run_as_written()  // If the key were lost, the program would rightly keep running.
  (key, exit_code) = each(("\x11", 0), ("\x03", 130))
  Stdin.after(1s, "Dormitory\rdirty room")
  Stdin.after(2s, key)
  expect main() == exit_code and Terminal.mode is :normal
  expect Stdout.out.ends_with("dirty room\n")
}

test "the new passage is printed after SIGTERM, and the terminal is put back" {
  run_as_written()  // If the signal were lost, the program would rightly keep running.
  Stdin.after(1s, "Dormitory\rdirty")
  Signals.after(2s, :term)
  _ = main()
  expect Terminal.mode is :normal and Signals.exit_signal == :term
  expect Stdout.out.ends_with("dirty\n")
}

test "the original can come from a file" {
  run_as_written()
  Env.arguments = ["passage.txt"]
  Fs.files["passage.txt"] = copy "Dormitory\n".bytes
  Stdin.after(1s, "dirty\x11")
  expect main() == 0 and Stdout.out.contains("Dormitory") and Stdout.out.ends_with("dirty\n")
}

test "completions come from her own word list" {
  run_as_written()
  Env.arguments = ["--words", "words.txt"]
  Fs.files["words.txt"] = copy "dory\ntroy\n".bytes
  Stdin.after(1s, "Dormitory\rd\t\r\x11")
  expect main() == 0 and Stdout.out.ends_with("dory \n")
}

test "a word list with no words is refused" {
  run_as_written()
  Env.arguments = ["--words", "words.txt"]
  Fs.files["words.txt"] = copy "1 2 3".bytes
  Stdin.after(1s, "\x11")
  expect main() == 1 and Log.lines.any(line => line.contains("has no words"))
}

test "it says so if a file can't be read" {
  run_as_written()
  Env.arguments = ["missing.txt"]
  expect main() == 1 and Log.lines.any(line => line.contains("missing.txt"))
}

test "it says so if there's no terminal" {
  Terminal.attached = false
  expect main() == 1 and Log.lines.any(line => line.contains("can't use the terminal"))
}
