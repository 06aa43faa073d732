// A folder shares its sources with those above it and inside it, but not its lock or its record.
// So each run leaves a marker beside the backups, which holds its folder's real path. The marker is
// locked while the run lasts, and stays if the run is stopped.
import io
import ./backup { NoPlace }
import ./own_folder { digest, undo_file }

// Each names a folder that's above this one or inside it.
pub data Running { folder: Text }
pub data Unrecovered { folder: Text }

const marker_suffix = ".folder"

// Another run only holds this one's marker for long enough to look at it.
const lock_wait = 2s

// Keeps runs out of overlapping folders until the result is dropped. The caller holds the folder's
// own lock.
pub fn reserve(top: io.Folder) -> io.Lock {
  // Of two runs that start together, at least one sees the other.
  claim before markers_near { io.lock returned _ }
  claim if succeeds { check_recovered returned _ }

  io.make_private_folders(backup.state_folder() else fail NoPlace {})
  io.save_private(own_marker(top), backup.real_path(top))
  lock = io.lock(own_marker(top), lock_wait)
  if running(top) is some(folder) { fail Running { folder } }
  check_recovered(top)
  lock
}

// For a folder that has no fault left in it, and no more tests to run.
pub fn release(top: io.Folder) {
  io.remove(own_marker(top)) catch io.Error { reason: :missing | :not_folder, .. } {}
}

pub fn check_recovered(top: io.Folder) {
  if unrecovered(top) is some(folder) { fail Unrecovered { folder } }
}

// Returns an overlapping folder that has a run under way.
pub fn running(top: io.Folder) -> Text? {
  for marker in markers_near(top) {
    if is_locked(marker.path) { return marker.folder }
  }

  none
}

// Returns an overlapping folder that has an undo record.
pub fn unrecovered(top: io.Folder) -> Text? {
  for marker in markers_near(top) {
    if backup.exists(marker.folder, undo_file) { return marker.folder }
  }

  none
}

data Marker { path: Path, folder: Text }

pub fn marker_name(working_folder: Str) -> Text { "{digest(working_folder)}{marker_suffix}" }

fn own_marker(top: io.Folder) -> Path {
  copies = backup.state_folder() else fail NoPlace {}
  "{copies}/{marker_name(backup.real_path(top))}"
}

fn markers_near(top: io.Folder) -> List<Marker> {
  copies = backup.state_folder() else return []
  names = io.list_names(copies) catch io.Error { reason: :missing | :not_folder, .. } { return [] }
  var found = List<Marker>()
  for name in names.filter(name => name.ends_with(marker_suffix)) {
    path: Path = "{copies}/{name}"
    folder = io.read_text(path) catch io.Error { reason: :missing, .. } { continue }
    if overlaps(top, folder) { found.push(Marker { path, folder }) }
  }

  found
}

fn overlaps(top: io.Folder, other: Str) -> Bool {
  own = backup.real_path(top)
  if own.starts_with("{other}/") { return true }

  // A folder that has been deleted holds no fault, and couldn't be recovered.
  inside = other.strip_prefix("{own}/") else return false
  stat = top.stat(inside) catch io.Error { reason: :link | :not_folder, .. } { none }
  stat?.kind == :folder
}

fn is_locked(marker: Path) -> Bool {
  file = io.open(marker) catch io.Error { reason: :missing, .. } { return false }
  file.lock(0s, shared: true) catch io.Error { reason: :busy, .. } { return true }
  false
}
