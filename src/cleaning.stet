// The command that forgets a folder.
import io
import ./backup
import ./journal
import ./locked_folder { LockedFolder }
import ./overlap
import ./progress
import ./own_folder

pub data NoStateFolder {}

// Removes all that's kept for this folder.
pub fn clean(folder: LockedFolder) {
  // While a fault may be planted, its record stays. So does the spare, which may be the only copy
  // of an edit, and the marker, which warns the folders above and inside. No verdict goes either.
  claim before io.Folder.remove_tree { was_record_closed() }
  claim before overlap.release { was_record_closed() }
  claim before progress.drop_backup { was_record_closed() }
  claim before backup.remove_unfinished { was_record_closed() }

  // The verdicts outlast their copy, which may be older, and would be read in their place.
  claim before io.Folder.remove_tree { backup.remove(_, own_folder.progress_file) returned _ }

  // Its own folder is removed for good, and no other tree is.
  claim if succeeds { io.Folder.remove_tree returned _ }
  claim before io.Folder.remove_tree(_, path, is_durable) { path == ".faultline" and is_durable }

  _ = folder.recover()
  if backup.state_folder() is none { fail NoStateFolder {} }

  real_path = backup.real_path(folder.top)
  backup.remove_unfinished([
    backup.name_of(real_path, own_folder.undo_file),
    backup.name_of(real_path, own_folder.progress_file),
    overlap.marker_name(real_path),
  ])

  progress.drop_backup(folder.top)
  overlap.release(folder.top)
  own_folder.remove(folder.top)
}

spec fn was_record_closed() -> Bool { last journal.load returned none or journal.clear returned _ }
