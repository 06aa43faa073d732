// A working folder that this command has to itself, and the removal of a fault there.
import io
import tasks
import ./journal { Undo }
import ./planting { Restored }

pub data InUse {}
pub data NotRestored { cause: io.Error }

// The tests of a run that was just killed take a moment to die, and hold the lock until then.
const lock_wait = 2s

// The system releases the lock however the program ends, so it's never left stale.
pub type LockedFolder { pub readonly top: io.Folder, pub readonly lock: io.Lock }

pub fn LockedFolder.open(path: Path) -> LockedFolder {
  top = io.Folder.open_to_edit(path)
  lock = top.lock(lock_wait) catch io.Error { reason: :busy, .. } { fail InUse {} }
  LockedFolder { top, lock }
}

// Removes the fault that an earlier run left, and says so. Returns false if there was none.
pub fn LockedFolder.recover(self) -> Bool {
  (file, restored) = removing_fault(() => planting.recover(@top)) else return false
  io.print_error(restored.describe(file))
  true
}

// Removes the fault that this run planted, and says so if that was among edits.
pub fn LockedFolder.restore(self, undo: Undo) -> Restored {
  restored = removing_fault(() => planting.restore(@top, undo))
  if restored is :among_edits(_, _) { io.print_error(restored.describe(undo.file)) }
  restored
}

// A signal doesn't cut this work short, and if the disk does, the user hears what that means.
fn removing_fault<T: Owned, E>(work: fn() -> T fails E | io.Error) -> T {
  tasks.uncanceled(forever, () => work()) catch io.Error(cause) { fail NotRestored { cause } }
}
