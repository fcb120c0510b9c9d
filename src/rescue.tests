import file_details
import system { FakeDisk, FakeEnv }

with Env = FakeEnv { vars: Map.of_pairs([("HOME", "/her")]) },
  Fs, Disk, FileInfo, FileControl = FakeDisk.new()

const place = "/her/.local/state/anagrams"

fn put(name: Str) { Fs.files["{place}/{name}"] = copy name.bytes }

test "the next number is one more than the highest, however large, and other names are ignored" {
  (name, next) = each(
    ("rescued-9.txt", "10"),
    ("rescued-10.txt", "11"),
    ("rescued-9223372036854775807.txt", "9223372036854775808"),
    ("rescued-99999999999999999999999.txt", "100000000000000000000000"),
    (each("rescued-.txt", "rescued-07.txt", "rescued-+7.txt", "rescued--7.txt"), "3"),
    (each("rescued-7", "rescued-7.txt~", "old-rescued-7.txt", "rescued-7_0.txt"), "3"),
  )
  put("rescued-2.txt")
  put(name)
  expect save("dirty\n").display() == "{place}/rescued-{next}.txt"
  expect latest()?.display() == "{place}/rescued-{next}.txt"
}

test "only she can read the folder and the file" {
  file = save("dirty\n")
  expect file_details.metadata(file, true)?.mode == 0o600
  expect file_details.metadata(own_folder(), true)?.mode == 0o700
}

test "a folder that can be written but not read still gets the passage" {
  put("rescued-1.txt")
  file_details.chmod(own_folder(), 0o300)
  expect latest() is none
  expect save("dirty\n").display() == "{place}/rescued-2.txt"
  expect Fs.files["{place}/rescued-1.txt"] == "rescued-1.txt".bytes
  expect Fs.files["{place}/rescued-2.txt"] == "dirty\n".bytes
}

test "wherever the disk fails or the power is cut, old files stay and a new one is whole" {
  _ = save("first\n")
  step = each(0..12)
  if each(false, true) { Disk.power_loss_after = step } else { Fs.failing_changes = [step] }
  is_saved = {
    _ = save("second\n")
    true
  } catch _ {
    false
  }

  Disk.restart(each(0..5))

  expect Fs.files["{place}/rescued-1.txt"] == "first\n".bytes
  second = Fs.files.get("{place}/rescued-2.txt")
  expect second == "second\n".bytes or (second is none and not is_saved)
}
