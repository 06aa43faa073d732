import file_details
import system { FakeDisk, FakeEnv, FileTime }

const correct = "def is_adult(age, limit):\n    return age >= limit\n"
const faulty = "def is_adult(age, limit):\n    return age < limit\n"

fn project() -> FakeDisk {
  var disk = FakeDisk.new()
  disk.files["src/age.py"] = correct.bytes
  disk
}

with Fs, Disk, FileInfo, FileControl = project()
with Env = FakeEnv { vars: Map.of_pairs([("HOME", "/home")]) }

fn top() -> io.Folder { io.Folder.open_to_edit(".") }
fn source() -> Text { io.read_text("src/age.py") }
fn modified_second() -> Int { file_times.modified(top(), "src/age.py").seconds }

fn plant_one() -> Undo {
  plant(top(), "src/age.py", correct, faults.candidates(correct, :python)[0])
}

fn recovered() -> Restored? { (try recover(top())).1 }

test "a restored file has its old bytes and mode, and a newer time" {
  file_details.chmod("src/age.py", 0o751)
  undo = plant_one()
  expect source() == faulty
  planted_second = modified_second()
  expect restore(top(), undo) == :exactly
  expect source() == correct and modified_second() > planted_second
  expect file_details.metadata("src/age.py", false)?.mode == 0o751
  expect io.list_names(".faultline") == [".gitignore"]
}

test "any bytes come back as they were, from the saved record alone" (
  before: List<u8>,
  after: List<u8>,
) {
  original = concat([before, "\nx = 1\n", after])
  io.save("src/any.c", original)
  fault = Fault { at: before.size + 5, correct: "1", faulty: "0" }
  _ = plant(top(), "src/any.c", original, fault)
  expect io.read("src/any.c") == concat([before, "\nx = 0\n", after])
  Disk.restart(0)
  expect recovered() == :exactly and io.read("src/any.c") == original
}

test "recovery keeps an edit" {
  _ = plant_one()
  io.save("src/age.py", "import os\n{faulty}x = 1\n")
  expect recovered() is some(:among_edits(_, at)) and at == Position { line: 3, column: 16 }
  expect source() == "import os\n{correct}x = 1\n"
  expect recovered() is none
}

test "a file that was mended from an old backup still gets a newer time" {
  _ = plant_one()
  planted_second = modified_second()
  io.save("src/age.py", correct)
  file_details.set_times("src/age.py", FileTime.from_seconds(9), FileTime.from_seconds(9))
  expect recovered() == :already_mended
  expect modified_second() > planted_second
}

test "an unclear fault is left alone, and stays on record until it's clear" {
  _ = plant_one()
  io.save("src/age.py", faulty + faulty)
  expect recovered() fails Unclear { .. }
  expect source() == faulty + faulty
  io.remove("src/age.py")
  expect recovered() fails Unclear { .. }
  expect not io.exists("src/age.py")
  io.save("src/age.py", faulty)
  expect recovered() == :exactly
}

test "nothing is planted in a file that has changed since it was read" {
  io.save("src/age.py", "x = 1")
  expect plant_one() fails Edited { .. }
  expect source() == "x = 1"
}

test "nothing is planted on a disk that can't swap" {
  Fs.supports_swaps = false
  expect plant_one() fails io.Error { reason: :unsupported, .. }
  expect recovered() == :never_planted and source() == correct
}

test "the fault is removed even if the tests removed its record" {
  undo = plant_one()
  io.remove_tree(".faultline")
  expect restore(top(), undo) == :exactly and source() == correct
}

test "a damaged record isn't taken for no record" {
  _ = plant_one()
  io.save(
    ".faultline/undo.json",
    io.read_text(".faultline/undo.json").replace(each(">=", "}"), "?"),
  )
  expect recovered() fails own_folder.Damaged { .. }
}

test "the power can fail at any change" {
  changes = each(0..=80)
  Disk.power_loss_after = changes
  finished = {
    _ = restore(top(), plant_one())
    true
  } catch _ {
    false
  }

  if changes == 80 { expect finished }  // So no change was left out.
  Disk.restart(each(0..6))
  Disk.power_loss_after = -1
  _ = recovered()
  Disk.restart(0)
  expect source() == correct and recovered() is none
}

// Leaves the disk as a kill does, just after a swap that displaced the developer's save.
fn displace_a_save() {
  _ = plant_one()
  top().save(spare_file, "import os\n{correct}")
}

test "a save that a swap displaced is put back, with a newer time" {
  displace_a_save()
  planted_second = modified_second()
  expect recovered() == :never_planted
  expect source() == "import os\n{correct}" and modified_second() > planted_second
}

test "only recovery puts that save back" {
  displace_a_save()
  expect resolve(top(), each(false, true)) fails SaveDisplaced { .. }
  expect source() == faulty and top().read_text(spare_file) == "import os\n{correct}"
}

test "if the file was edited after that, both versions are kept for the developer to merge" {
  displace_a_save()
  io.save("src/age.py", "import sys\n{faulty}")
  expect recovered() fails exchange.TwoVersions { .. }
  expect resolve(top()) fails exchange.TwoVersions { .. }
  expect source() == "import sys\n{faulty}"
    and top().read_text(spare_file) == "import os\n{correct}"

  io.save("src/age.py", "import os, sys\n{faulty}")
  top().remove(spare_file)
  expect recovered() is some(:among_edits(_, _)) and source() == "import os, sys\n{correct}"
}

test "a fault that comes back after its removal is unclear" {
  var undo = plant_one()
  undo.exchange = none
  exchange.attempt(top(), edit undo, :remove, faulty, correct)
  io.save("src/age.py", "import os\n{faulty.replace("< limit", each("< limit", "< most"))}")
  expect recovered() fails Unclear { .. }
}

test "a power cut after the record is closed can't undo the developer's mending" {
  _ = plant_one()
  match each("edit", "delete", "replace the folder") {
    "edit" => io.save("src/age.py", correct, durable: false)
    "delete" => io.remove("src/age.py", durable: false)
    else => {
      io.rename("src", "old", durable: false)
      io.make_folders("src", durable: false)
      io.save("src/age.py", correct, durable: false)
    }
  }

  expect resolve(top()) == "src/age.py"
  Disk.restart(each(0..10))
  expect read_if_present(top(), "src/age.py") != faulty.bytes and recovered() is none
}

const two_constants = "LOW = 1\nshow(LOW, name)\nHIGH = 5\n"

test "an earlier fault that's saved between two faults gets a record, and a copy of it" {
  stale_save = two_constants.replace("1", "0")
  io.save("src/age.py", stale_save)
  [first, second] = faults.candidates(two_constants, :python) else panic("there are two")
  expect plant(top(), "src/age.py", two_constants, first) fails Edited { .. }
  expect recovered() is none

  expect plant(top(), "src/age.py", two_constants, second) fails CameBack { .. }
  io.remove_tree(".faultline")
  Disk.restart(0)
  expect recovered() fails CameBack { .. }

  // The second fault was never planted, so this is the developer's own change.
  io.save("src/age.py", two_constants.replace("5", "4"))
  expect recovered() == :already_mended and source() == two_constants.replace("5", "4")
}

// Saves a record of the first fault in `two_constants`, as the releases so far have written it.
fn save_record(last_fields: Str) {
  io.make_folders(".faultline")
  io.save(".faultline/undo.json", concat([
    `{"file":"src/age.py","original":"TE9XID0gMQpzaG93KExPVywgbmFtZSkKSElHSCA9IDUK",`,
    `"fault":{"at":6,"correct":"1","faulty":"0"},"latest_time":"9000000000"`,
    "{last_fields}}",
  ]))
}

test "a saved record still says where its fault is, and how far its file was tried" {
  save_record(each("", `,"tried_end":0,"returned":[]`))
  io.save("src/age.py", two_constants.replace("1", "0").replace("5", "4"))
  expect recovered() is some(:among_edits(_, _)) and source() == two_constants.replace("5", "4")

  save_record(`,"tried_end":32,"returned":[]`)
  io.save("src/age.py", two_constants.replace("1", "0").replace("5", "4"))
  expect recovered() fails CameBack { .. }
  expect top()
    .read_text(".faultline/undo.json")
    .ends_with(`"tried_end":32,"returned":[{"at":31,"correct":"5","faulty":"4"}]}`)
}

test "a saved record still says that its own fault is out" {
  save_record(`,"tried_end":32,"returned":[{"at":31,"correct":"5","faulty":"4"}]`)
  io.save("src/age.py", two_constants.replace("1", "0"))
  expect recovered() fails CameBack { .. }
  expect source() == two_constants.replace("1", "0")
}

test "a fault is removed among edits that aren't UTF-8, from a file that never was" {
  (latin_1, zero) = (concat(["# caf", [0xe9], "\n"]), concat(["# ", [0], "\n"]))
  original = concat([latin_1, correct])
  io.save("src/age.py", original)
  _ = plant(top(), "src/age.py", original, faults.candidates(original, :python)[0])
  io.save("src/age.py", concat([zero, latin_1, faulty, latin_1]))
  expect recovered() is some(:among_edits(_, _))
  expect io.read("src/age.py") == concat([zero, latin_1, correct, latin_1])
}
