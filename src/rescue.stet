// The rescue files, which keep her passage when the editor ends without her quitting it.
import big { Nat }
import io
import settings
import system
import tasks

fn own_folder() -> Path {
  settings.path("XDG_STATE_HOME/anagrams")
    else settings.path("HOME/.local/state/anagrams")
    else fail settings.invalid("HOME", "it isn't set")
}

fn numbered_file(folder: Path, number: Nat) -> Path { "{folder}/rescued-{number.decimal()}.txt" }

fn number_in(name: Str) -> Nat? {
  digits = try (try name.strip_prefix("rescued-")).strip_suffix(".txt")
  if digits.starts_with("0") { none } else { Nat.parse_decimal(digits) }
}

// Returns none if the folder has no rescue file, or can't be read.
fn highest_number(folder: Path) -> Nat? {
  names = io.list_names(folder) catch _ { return none }
  var numbers = names.filter_map(name => number_in(name))
  numbers.sort_with((a, b) => a.compare(b) < 0)
  numbers.pop()
}

// Writes the next rescue file, and returns its path.
pub fn save(contents: Str) -> Path {
  claim if succeeds {
    any io.save_new_private(file, saved, _) returned _ {
      file == result and saved == contents.bytes
    }
  }

  // make_private_folders would add a line to standard error if she had made the folder herself.
  system.private_file_modes()
  folder = own_folder()
  io.make_folders(folder)

  var number = highest_number(folder) else Nat.zero()
  loop {
    number = number.add(Nat.from_u64(1))
    file = numbered_file(folder, number)
    io.save_new_private(file, contents, wait: 0s) catch e {
      // Another window has taken this name, or is taking it, and there's no time to wait for it.
      if e.reason is :exists | :busy and not tasks.is_canceled() { continue }
      fail e
    }

    return file
  }
}

// Returns the highest-numbered rescue file, if there's one to be found.
pub fn latest() -> Path? {
  folder = own_folder() catch _ { return none }
  numbered_file(folder, try highest_number(folder))
}
