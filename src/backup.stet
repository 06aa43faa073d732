// Second copies of the tester's files, outside the working folder. A test command that begins with
// `git clean -xfd` removes the first ones, and a kill may come before they're saved again.
import file_trees
import io
import json { Json }
import settings
import ./own_folder { digest }

pub data NoPlace {}

// The user's state folder, which has the copies for all of their working folders.
pub fn state_folder() -> Path? {
  settings.path("XDG_STATE_HOME/faultline") else settings.path("HOME/.local/state/faultline")
}

// A working folder is known by its real path, however the command line spelled it.
pub fn real_path(top: io.Folder) -> Text {
  match FileInfo.real_path_of(top.handle) {
    :ok(path) => path
    :failed(reason) => fail top.error("", reason)
  }
}

pub fn name_of(working_folder: Str, file: Str) -> Text {
  "{digest(concat([working_folder, "/", file]))}.json"
}

fn path_of(working_folder: Str, file: Str) -> Path? {
  copies = try state_folder()
  "{copies}/{name_of(working_folder, file)}"
}

// Fails unless the copies would outlast anything that's done to the working folder.
pub fn check_place(working_folder: Path) {
  copies = state_folder() else fail NoPlace {}
  if io.is_within(copies, working_folder) { fail NoPlace {} }
}

pub fn save(top: io.Folder, file: Str, contents: [u8]) {
  claim if succeeds {
    any io.save_private(_, saved) returned _ { saved == contents }
  }

  io.make_private_folders(state_folder() else fail NoPlace {})
  io.save_private(path_of(real_path(top), file) else fail NoPlace {}, contents)
}

pub fn load<T: Json + Owned>(top: io.Folder, file: Str) -> T? {
  path = try path_of(real_path(top), file)
  saved = io.read(path) catch io.Error { reason: :missing | :not_folder, .. } { return none }
  own_folder.decode<T>(path.display(), saved)
}

// `working_folder` is a real path.
pub fn exists(working_folder: Str, file: Str) -> Bool {
  io.exists(path_of(working_folder, file) else return false)
}

pub fn remove(top: io.Folder, file: Str) {
  path = path_of(real_path(top), file) else return
  io.remove(path) catch io.Error { reason: :missing | :not_folder, .. } {}
}

// A save that's killed leaves a hidden file, whose name includes the one that it was to have.
pub fn remove_unfinished(names: [Text]) {
  copies = state_folder() else return
  found = io.list_names(copies) catch io.Error { reason: :missing | :not_folder, .. } { return }
  for left in found {
    if file_trees.is_unfinished(left) and names.any(name => left.contains(name)) {
      io.remove("{copies}/{left}")
    }
  }
}
