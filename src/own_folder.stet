// The tester's own folder, .faultline. It's inside the working folder, so that it's on the same
// disk as the sources and moves with them. backup.stet has the state folder, which is outside.
import codec
import io
import json { Json }
import sha256

pub const undo_file = ".faultline/undo.json"
pub const spare_file = ".faultline/spare"
pub const progress_file = ".faultline/campaign.json"
pub const log_file = ".faultline/tests.log"

pub data Damaged { file: Text, cause: json.Error }

// Call this before each write, since a test command such as `git clean` may remove the folder.
pub fn prepare(top: io.Folder) {
  top.make_folders(".faultline", mode: 0o700)
  if not top.exists(".faultline/.gitignore") { top.save_new(".faultline/.gitignore", "*\n") }
}

pub fn remove(top: io.Folder) { top.remove_tree(".faultline") }

pub fn remove_spare(top: io.Folder) { top.remove(spare_file) }

pub fn load<T: Json + Owned>(top: io.Folder, file: Str) -> T? {
  saved = top.read(file) catch io.Error { reason: :missing, .. } { return none }
  decode<T>(top.name_of(file), saved)
}

pub fn decode<T: Json + Owned>(name: Str, saved: [u8]) -> T {
  json.decode_saved<T>(saved) catch cause { fail Damaged { file: name, cause } }
}

pub fn digest(contents: [u8]) -> Text { codec.hex(sha256.sha256(contents)) }
