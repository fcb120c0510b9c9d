// These tests run the program as a process, on a simulated machine and under its limits.
import unix { SignalKind }
import extra/tui
import server/scenarios {
  DiskFault, HostProcess, main_host, read_file, set_disk_fault, start_command, wait,
}
import ./main

with scenarios

const home = "HOME=/home/her"
const own_folder = "/home/her/.local/state/anagrams"

fn on_machine(files: [(Str, [u8])] = [], settings: [Str] = [home], scene: fn()) {
  scenarios.run(main.main, autostart: false, settings, files, scene)
}

// Opens a window, gives "Dormitory" as the original, and then presses these keys.
fn open_window(keys: Str, arguments: Str = "") -> HostProcess {
  window = start_command(arguments, has_terminal: true)
  wait(1s)
  window.type_text("Dormitory\r{keys}")
  wait(1s)
  window
}

fn close_window(window: HostProcess) {
  window.signal(:hup)
  window.close_input()
}

test "closing the window leaves her passage in a rescue file, which the next start names" {
  on_machine(() => {
    window = open_window("dirty ro")
    close_window(window)
    expect window.wait_for_exit(10s) == 129
    expect read_file("{own_folder}/rescued-1.txt") == "dirty ro\n"

    next = start_command("", has_terminal: true)
    wait(1s)
    expect screen_of(next).contains("{own_folder}/rescued-1.txt")
    next.type_text("D")
    wait(1s)
    expect not screen_of(next).contains("rescued")
  })
}

// Returns the path and the contents of every file on the machine.
fn all_files() -> Map<Text, List<u8>> { main_host().edit_disk(disk => copy disk.files) }

type Departure = window_closes | keyboard_ends | signaled(SignalKind)

// These don't end a program.
const harmless_signals: List<SignalKind> = [:winch, :chld, :cont, :urg, :tstp]

fn departures() -> List<Departure> {
  signals = SignalKind.all.filter(kind => kind.can_be_received and not harmless_signals.has(kind))
  [Departure.window_closes, :keyboard_ends] + signals.map(kind => Departure.signaled(kind))
}

// Ends the program, and checks its exit status.
fn depart(window: HostProcess, departure: Departure) {
  match departure {
    :window_closes => close_window(window)
    :keyboard_ends => window.close_input()
    :signaled(kind) => window.signal(kind)
  }

  exit_code = match departure {
    :window_closes => 129
    :keyboard_ends => 130
    :signaled(kind) => 128 + kind.number
  }

  expect window.wait_for_exit(10s) == exit_code
}

// Returns what the program printed after it left its screen.
fn printed_by(window: HostProcess) -> Text {
  output = window.stdout()
  parts = output.split_text("\x1b[?1049l").list()
  expect parts.size == 2
  parts[1].replace("\r\n", "\n")
}

test "every ending but her own quitting prints her passage and rescues it" {
  departure = each(departures())
  on_machine(() => {
    window = open_window("dirty ro")
    depart(window, departure)
    expect read_file("{own_folder}/rescued-1.txt") == "dirty ro\n"
    expect printed_by(window) == "dirty ro\n"
    expect window.stderr() == "anagrams: your passage is in {own_folder}/rescued-1.txt\n"
  })
}

type Key = Int where 0 <= it < 9
type Keys = List<Key> where it.size <= 6

// They write, preview, take a suggestion, lock, undo and go back to the original.
const strokes: [Str] = ["dirty ", "ro", " ", "É❤\u{fe0f}", "\t", "\r", "\x0b", "\x1a", "\x0f"]

test "after any keys, all that's saved is what quitting would have printed" (
  pressed: Keys,
  choice: u8,
) {
  typed = pressed.map(key => strokes[key]).join("")
  on_machine(files: [("words.txt", "dirty room")], () => {
    var expected = all_files()
    quitter = open_window("{typed}\x11", "--words words.txt")
    expect quitter.wait_for_exit(10s) == 0 and all_files() == expected

    depart(open_window(typed, "--words words.txt"), departures()[choice % departures().size])
    passage = printed_by(quitter)
    if not passage.is_empty() { expected["{own_folder}/rescued-1.txt"] = copy passage.bytes }
    expect all_files() == expected
  })
}

test "a rescue takes the next number under XDG_STATE_HOME, and has nothing of a preview" {
  files: List<(Str, [u8])> = [
    ("/state/anagrams/rescued-2.txt", "two"),
    ("/state/anagrams/rescued-10.txt", "ten"),
    ("/state/anagrams/notes.txt", "notes"),
    ("words.txt", "dirty room"),
  ]

  on_machine(files, [home, "XDG_STATE_HOME=/state"], () => {
    var expected = all_files()
    window = open_window("dirty \t", "--words words.txt")
    expect screen_of(window).contains("dirty room")
    depart(window, :signaled(:term))
    expect printed_by(window) == "dirty \n"
    expect window.stderr() == "anagrams: your passage is in /state/anagrams/rescued-11.txt\n"
    expected["/state/anagrams/rescued-11.txt"] = copy "dirty \n".bytes
    expect all_files() == expected
  })
}

fn screen_of(window: HostProcess) -> Text {
  var pane = tui.Pane.new(80, 24, 0)
  _ = pane.push(window.terminal_output().bytes)
  pane.frame(0).text()
}

fn has_made_a_folder() -> Bool {
  main_host().edit_disk(disk => disk.is_folder("/home/her/.local"))
}

test "Ctrl-Q and Ctrl-C print the passage, and make no file or folder" {
  (key, exit_code) = each(("\x11", 0), ("\x03", 130))
  on_machine(() => {
    window = open_window("dirty ro" + each("", "\t", "\x0f") + key)
    expect window.wait_for_exit(10s) == exit_code and printed_by(window) == "dirty ro\n"
    expect window.stderr() == "" and all_files().is_empty() and not has_made_a_folder()
  })
}

test "a blank passage makes no file or folder" {
  on_machine(() => {
    window = open_window(each("", "   ", " \r"))
    depart(window, :window_closes)
    expect printed_by(window) == "" and all_files().is_empty() and not has_made_a_folder()
  })
}

test "if there can't be a folder, it says so and still prints the passage" {
  settings: List<Str> = each([home], [])
  on_machine([("/home/her/.local", "a plain file")], settings, () => {
    window = open_window("dirty ro")
    depart(window, :signaled(:term))
    expect printed_by(window) == "dirty ro\n"
    expect window.stderr().lines() is [complaint]
      and complaint.starts_with("anagrams: the rescue file couldn't be written: ")
  })
}

test "a signal that doesn't end a program doesn't end the editor" {
  on_machine(() => {
    window = open_window("dirty")
    window.signal(each(harmless_signals.filter(kind => kind is not :tstp)))
    wait(1s)
    window.type_text(" ro\x11")
    expect window.wait_for_exit(10s) == 0 and printed_by(window) == "dirty ro\n"
  })
}

test "eight windows that close together leave eight files, in whatever order they're written" {
  set_time_limit(120s)
  on_machine([("words.txt", "dirty room")], () => {
    passages = List.filled_by(8, at => "dirty {at}")
    windows = passages.map(passage => open_window(passage, "--words words.txt"))
    set_disk_fault(:slow(each(1ms, 400ms)))
    for window in windows { close_window(window) }
    for window in windows { expect window.wait_for_exit(10s) == 129 }

    saved = List.filled_by(8, at => read_file("{own_folder}/rescued-{at + 1}.txt") else "missing")
    expect saved.sorted() == passages.map(passage => "{passage}\n") and all_files().size == 9
  })
}

test "a disk that's full, failing or hung doesn't stop the printing" {
  on_machine([("/home/her/notes.txt", "notes")], () => {
    window = open_window("dirty ro")
    set_disk_fault(each(DiskFault.full, :error, :stalled("/home/her")))
    depart(window, :signaled(each(SignalKind.term, :usr1)))
    expect printed_by(window) == "dirty ro\n"
    expect window.stderr().lines() is [complaint] and complaint.contains("couldn't be written")
  })
}

test "a second signal doesn't cut a rescue short" {
  (first, second) = (each(SignalKind.hup, :term, :usr1), each(SignalKind.hup, :term, :quit, :usr1))
  on_machine(() => {
    window = open_window("dirty ro")
    set_disk_fault(:slow(100ms))
    window.signal(first)
    wait(50ms)
    window.signal(second)
    expect window.wait_for_exit(10s) is not none and printed_by(window) == "dirty ro\n"
    expect read_file("{own_folder}/rescued-1.txt") == "dirty ro\n"
  })
}

test "the notice names the highest file on either screen, and stays until any key or paste" {
  files: List<(Str, [u8])> = [
    ("{own_folder}/rescued-2.txt", "two"),
    ("{own_folder}/rescued-10.txt", "ten"),
    ("letters.txt", "Dormitory"),
    ("digits.txt", "42"),
  ]

  on_machine(files, () => {
    window = start_command(each("", "letters.txt", "digits.txt"), has_terminal: true)
    wait(1m)
    window.resize(80, 23)
    wait(1s)
    expect screen_of(window).contains("{own_folder}/rescued-10.txt")
    window.type_text(each("d", "\x1b[6~", "\x1bOP", "\x1b[200~d\x1b[201~"))
    wait(1s)
    expect not screen_of(window).contains("rescued")
  })
}

test "with no rescue file to be found, a start has no notice and no error" {
  file = each("/home/her/notes.txt", "/home/her/.local", own_folder, "{own_folder}/notes.txt")
  settings: List<Str> = each([home], [])
  on_machine([(file, "notes")], settings, () => {
    window = start_command("", has_terminal: true)
    wait(1s)
    expect screen_of(window).contains("^Q quit") and window.stderr() == ""
  })
}

const piped_refusal = "anagrams: input can't be a pipe or a file; "
  + "give the passage's file as an argument, or paste it\n"

test "piped input is refused with a message that says what to do" {
  on_machine(() => {
    window = start_command("", piped_input: "Dormitory\n", has_terminal: true)
    expect window.wait_for_exit(10s) == 1 and window.stderr() == piped_refusal
  })
}

test "nothing of the picker's preview is printed or rescued" {
  is_quitting = each(true, false)
  on_machine([("words.txt", "my room dirty dry rod moor riot dormitory")], () => {
    window = open_window("dirty \x06mo", "--words words.txt")
    expect screen_of(window).contains("dirty moor")
    if is_quitting {
      window.type_text("\x11")
      expect window.wait_for_exit(10s) == 0
    } else {
      depart(window, :window_closes)
      expect read_file("{own_folder}/rescued-1.txt") == "dirty \n"
    }

    expect printed_by(window) == "dirty \n"
  })
}
