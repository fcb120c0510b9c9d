// These tests run the program as a process, on a simulated machine and under its limits.
import unix { SignalKind }
import server/scenarios { HostProcess, main_host, read_file, start_command, wait }
import ./main

with scenarios

const home = "HOME=/home/her"
const own_folder = "/home/her/.local/state/anagrams"

fn on_machine(files: [(Str, [u8])] = [], settings: [Str] = [home], scene: fn()) {
  scenarios.run(main.main, autostart: false, settings, files, scene)
}

// Opens a window, gives "Dormitory" as the original, and then presses these keys.
fn open_window(keys: Str, arguments: Str = "") -> HostProcess {
  window = start_command(arguments, has_terminal: true)
  wait(1s)
  window.type_text("Dormitory\r{keys}")
  wait(1s)
  window
}

fn close_window(window: HostProcess) {
  window.signal(:hup)
  window.close_input()
}

test "closing the window leaves her passage in a rescue file" {
  on_machine(() => {
    window = open_window("dirty ro")
    close_window(window)
    expect window.wait_for_exit(10s) == 129
    expect read_file("{own_folder}/rescued-1.txt") == "dirty ro\n"
  })
}

// Returns the path and the contents of every file on the machine.
fn all_files() -> Map<Text, List<u8>> { main_host().edit_disk(disk => copy disk.files) }

type Departure = window_closes | keyboard_ends | signaled(SignalKind)

// These don't end a program.
const harmless_signals: List<SignalKind> = [:winch, :chld, :cont, :urg, :tstp]

fn departures() -> List<Departure> {
  signals = SignalKind.all.filter(kind => kind.can_be_received and not harmless_signals.has(kind))
  [Departure.window_closes, :keyboard_ends] + signals.map(kind => Departure.signaled(kind))
}

// Ends the program, and checks its exit status.
fn depart(window: HostProcess, departure: Departure) {
  match departure {
    :window_closes => close_window(window)
    :keyboard_ends => window.close_input()
    :signaled(kind) => window.signal(kind)
  }

  exit_code = match departure {
    :window_closes => 129
    :keyboard_ends => 130
    :signaled(kind) => 128 + kind.number
  }

  expect window.wait_for_exit(10s) == exit_code
}

// Returns what the program printed after it left its screen.
fn printed_by(window: HostProcess) -> Text {
  output = window.stdout()
  parts = output.split_text("\x1b[?1049l").list()
  expect parts.size == 2
  parts[1].replace("\r\n", "\n")
}

test "every ending but her own quitting prints her passage and rescues it" {
  departure = each(departures())
  on_machine(() => {
    window = open_window("dirty ro")
    depart(window, departure)
    expect read_file("{own_folder}/rescued-1.txt") == "dirty ro\n"
    expect printed_by(window).ends_with("dirty ro\n")
  })
}

type Key = Int where 0 <= it < 9
type Keys = List<Key> where it.size <= 6

// They write, preview, take a suggestion, lock, undo and go back to the original.
const strokes: [Str] = ["dirty ", "ro", " ", "É❤\u{fe0f}", "\t", "\r", "\x0b", "\x1a", "\x0f"]

test "after any keys, all that's saved is what quitting would have printed" (
  pressed: Keys,
  choice: u8,
) {
  typed = pressed.map(key => strokes[key]).join("")
  on_machine(files: [("words.txt", "dirty room")], () => {
    var expected = all_files()
    quitter = open_window("{typed}\x11", "--words words.txt")
    expect quitter.wait_for_exit(10s) == 0 and all_files() == expected

    depart(open_window(typed, "--words words.txt"), departures()[choice % departures().size])
    passage = printed_by(quitter)
    if not passage.is_empty() { expected["{own_folder}/rescued-1.txt"] = copy passage.bytes }
    expect all_files() == expected
  })
}
