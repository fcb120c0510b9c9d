// These tests run the program as a process, on a simulated machine and under its limits.
import server/scenarios { HostProcess, read_file, start_command, wait }
import ./main

with scenarios

const home = "HOME=/home/her"
const own_folder = "/home/her/.local/state/anagrams"

fn on_machine(files: [(Str, [u8])] = [], settings: [Str] = [home], scene: fn()) {
  scenarios.run(main.main, autostart: false, settings, files, scene)
}

// Opens a window, gives "Dormitory" as the original, and then presses these keys.
fn open_window(keys: Str, arguments: Str = "") -> HostProcess {
  window = start_command(arguments, has_terminal: true)
  wait(1s)
  window.type_text("Dormitory\r{keys}")
  wait(1s)
  window
}

fn close_window(window: HostProcess) {
  window.signal(:hup)
  window.close_input()
}

test "closing the window leaves her passage in a rescue file" {
  on_machine(() => {
    window = open_window("dirty ro")
    close_window(window)
    expect window.wait_for_exit(10s) == 129
    expect read_file("{own_folder}/rescued-1.txt") == "dirty ro\n"
  })
}
