// The undo record. There's at most one, and while it exists its file may hold a fault.
import io
import json { Json }
import system { FileTime }
import ./backup
import ./faults { Fault, has_text_at }
import ./own_folder { undo_file }
import ./syntax { Language }
import ./tried { Tried }

pub data Undo {
  file: Text,
  original: List<u8>,
  fault: Fault,
  // The latest time that the file is known to have had. An edit may since have set an earlier one.
  latest_time: FileTime,
  exchange: Exchange?,
  tried_end: Size = 0,  // See `Undo.tried`.
  // The earlier faults that the record is being kept for. See `OwnFault`.
  returned: List<Fault> = [],
} where has_text_at(original, fault.at, fault.correct) and not fault.faulty.is_blank()

// A swap of the file with the spare, which may or may not have happened. Its digests are of the
// version that should come out of the file's place, and the one that goes in.
pub data Exchange { purpose: Purpose, outgoing: Text, incoming: Text }
pub type Purpose = plant | remove

pub Undo is Json { is_saved = true }

// A record is made for its own fault. Once that's out, or if it never went in, the record is only
// kept while earlier faults are back in the file.
pub type OwnFault = may_be_planted | out

pub fn Undo.own_fault(self) -> OwnFault {
  // Other claims go by this answer.
  claim (result is :out) == (@returned.size > 0)

  if @returned.is_empty() { :may_be_planted } else { :out }
}

// The record to keep when its own fault is out, and these earlier ones are back.
pub fn Undo.kept_for(self, returned: [Fault]) -> Undo {
  require not returned.is_empty()

  Undo { ..self, exchange: none, returned }
}

// The faults before the record's own have all been tried. An earlier run may have got further.
pub fn Undo.tried(self) -> Tried { Tried { end: @tried_end }.up_to(@fault) }

// For when the record's own fault is known to have been planted.
pub fn Undo.count_as_tried(edit self) { @tried_end = @tried().through(@fault).end }

pub fn Undo.is_planting(self) -> Bool { @exchange is some(pending) and pending.purpose is :plant }

pub fn Undo.language(self) -> Language {
  syntax.language_of(@file) else panic("faults are only planted in sources")
}

pub fn load(top: io.Folder) -> Undo? {
  own_folder.load<Undo>(top, undo_file) else backup.load<Undo>(top, undo_file)
}

// A record's first copy has all that recovery needs, and trouble with a later one would hold up the
// fault's removal. So this only saves a copy while the fault is being planted.
pub fn save(top: io.Folder, undo: Undo) {
  claim if succeeds { was_saved(undo) }
  claim if succeeds and undo.is_planting() { was_copied(undo) }

  if undo.is_planting() { return save_with_copy(top, undo) }
  top.save(undo_file, json.encode(undo))
}

// Every record begins with this.
pub fn save_with_copy(top: io.Folder, undo: Undo) {
  claim if succeeds { was_saved(undo) and was_copied(undo) }

  encoded = json.encode(undo)
  top.save(undo_file, encoded)
  backup.save(top, undo_file, encoded)
}

spec fn was_saved(undo: Undo) -> Bool {
  any io.Folder.save(_, path, saved, _, is_durable) returned _ {
    path == undo_file and saved == json.encode(undo).bytes and is_durable
  }
}

spec fn was_copied(undo: Undo) -> Bool {
  any backup.save(_, path, saved) returned _ {
    path == undo_file and saved == json.encode(undo).bytes
  }
}

// The copy goes first, since alone it couldn't tell that the fault had been removed.
pub fn clear(top: io.Folder) {
  backup.remove(top, undo_file)
  top.remove(undo_file)
}
