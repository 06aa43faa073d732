// The undo record. There's at most one, and while it exists its file may hold a fault.
import io
import json { Json }
import system { FileTime }
import ./backup
import ./faults { Fault, has_text_at }
import ./state_folder { undo_file }
import ./syntax { Language }

pub data Undo {
  file: Text,
  original: List<u8>,
  fault: Fault,
  // The latest time that the file is known to have had. An edit may since have set an earlier one.
  latest_time: FileTime,
  exchange: Exchange?,
  // Faults are planted in order, so all those before this one have been. An earlier run may have
  // got further, as far as this offset.
  tried_end: Size = 0,
  // If there are any, `fault` is out, and the record is only kept because these have come back.
  returned: List<Fault> = [],
} where has_text_at(original, fault.at, fault.correct) and not fault.faulty.is_blank()

// A swap of the file with the spare, which may or may not have happened. Its digests are of the
// version that should come out of the file's place, and the one that goes in.
pub data Exchange { purpose: Purpose, outgoing: Text, incoming: Text }
pub type Purpose = plant | remove

pub Undo is Json { is_saved = true }

pub fn Undo.is_planting(self) -> Bool { @exchange is some(pending) and pending.purpose is :plant }

pub fn Undo.language(self) -> Language {
  syntax.language_of(@file) else panic("faults are only planted in sources")
}

pub fn load(top: io.Folder) -> Undo? {
  state_folder.load<Undo>(top, undo_file) else backup.load<Undo>(top, undo_file)
}

// `is_new` is for a record that didn't begin with a planting.
pub fn save(top: io.Folder, undo: Undo, is_new: Bool = false) {
  claim if succeeds {
    any io.Folder.save(_, path, saved, _, is_durable) returned _ {
      path == undo_file and saved == json.encode(undo).bytes and is_durable
    }
  }

  claim if succeeds and (is_new or undo.is_planting()) {
    any backup.save(_, path, saved) returned _ {
      path == undo_file and saved == json.encode(undo).bytes
    }
  }

  encoded = json.encode(undo)
  top.save(undo_file, encoded)

  // The first copy has all that recovery needs, and trouble with a later one would hold up the
  // fault's removal.
  if is_new or undo.is_planting() { backup.save(top, undo_file, encoded) }
}

// The copy goes first, since alone it couldn't tell that the fault had been removed.
pub fn clear(top: io.Folder) {
  backup.remove(top, undo_file)
  top.remove(undo_file)
}
