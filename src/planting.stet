// Plants a fault in a real file, and takes it out again. An ordinary restore and a recovery after a
// kill are the same code. The caller holds the folder's lock.
import io
import ./exchange { read_if_present }
import ./faults { Fault }
import ./file_times
import ./journal { OwnFault, Undo }
import ./lines { Lines, Position }
import ./locate
import ./stale { Sighting }
import ./own_folder { digest, spare_file }
import ./syntax
import ./tried { Tried }

pub type Restored =
  | exactly
  | among_edits(Fault, at: Position?)  // The place is none if the replaced version has been lost.
  | already_mended
  | never_planted

pub fn Restored.describe(self, file: Str) -> Text {
  match self {
    :exactly => "{file}: removed the fault"
    :among_edits(fault, at) => """
      {file}: removed the fault, and kept the edits around it
      {at?.in_file(file) else file}: `{fault.faulty}` was changed back to `{fault.correct}`
      """
    :already_mended =>
      "{file}: the fault was already gone. Check any commit or stash that was made meanwhile"
    :never_planted => "{file}: the fault was never planted"
  }
}

// The fault's place can't be told, so the file and the undo record were left as they are.
pub data Unclear {
  file: Text,
  fault: Fault,
  planted_at: Position,
  guesses: List<Position>,
  earlier: List<Sighting>,
}

// The latest fault is out, but earlier ones are back, so the undo record stays. `removal` describes
// any change that was just made among the edits.
pub data CameBack { file: Text, earlier: List<Sighting>, removal: Text? }

// The file isn't as the campaign read it, or another program has it open to write.
pub data Edited { file: Text }

// The developer says that the fault is gone, but it can still be seen. If recovery wouldn't remove
// what's there, it may be their own code.
pub data NotMended { file: Text, fault: Fault, at: Position, is_removable: Bool }

// A swap displaced the developer's save, and only recovery puts that back.
pub data SaveDisplaced { file: Text }

// After a failure there may be an undo record, which `recover` deals with.
pub fn plant(
  top: io.Folder,
  file: Str,
  original: [u8],
  fault: Fault,
  tried: Tried = Tried {},
) -> Undo {
  // No fault is planted before its undo record is durable.
  claim before io.Folder.swap(_, _, target, _) {
    last journal.save(_, saved) returned _
      and saved.file == target
      and saved.original == original
      and saved.fault == fault
      and saved.is_planting()
      and saved.own_fault() is :may_be_planted
  }

  claim journal.clear never called
  claim before io.Folder.stage(_, _, contents, _, _, _, _) {
    contents == fault.planted_in(original)
  }

  edited = Edited { file: top.name_of(file) }
  current = read_if_present(top, file) else fail edited
  latest_time = file_times.modified(top, file)
  var undo = Undo { file, original, fault, latest_time, exchange: none, tried_end: tried.end }
  if current != original {
    earlier = earlier_faults(undo, current, own_fault: :out)
    if earlier.is_empty() { fail edited }
    prepare_to_save(top, file)
    journal.save_with_copy(top, undo.kept_for(earlier.map(sighting => sighting.fault)))
    fail CameBack { file: top.name_of(file), earlier, removal: none }
  }

  exchange.attempt(top, edit undo, :plant, original, fault.planted_in(original))
  pending = undo.exchange else panic("an attempt records its exchange")
  if exchange.settle(top, edit undo, pending) is not :made { fail edited }
  file_times.wait_for(undo.latest_time)
  undo
}

// Removes the fault that an earlier run left, if any. Returns its file, and what was done.
pub fn recover(top: io.Folder) -> (Text, Restored)? {
  // No record is passed over.
  claim if succeeds {
    last journal.load returned record and (result is none) == (record is none)
  }

  claim if succeeds and result is not none { restore returned _ and journal.clear returned _ }

  undo = try journal.load(top)
  (undo.file, restore(top, undo))
}

pub fn restore(top: io.Folder, take undo: Undo) -> Restored {
  // The record is only closed, or marked as having no fault of its own left, once that's out.
  claim before close_record(_, closed) { was_taken_out(undo, closed.file) }
  claim before journal.save(_, saved) {
    saved.own_fault() is :may_be_planted or was_taken_out(undo, saved.file)
  }

  claim never uses journal.save_with_copy except [journal.save]

  // Nor is it closed while an earlier fault can be seen in the file.
  claim before close_record(_, closed) { was_seen_without_earlier(closed) }

  var restored = Restored.already_mended
  if undo.own_fault() is :may_be_planted {
    restored = remove_fault(top, edit undo)
    if restored is not :never_planted { undo.count_as_tried() }
  }

  if read_if_present(top, undo.file) is some(current) {
    earlier = earlier_faults(undo, current, own_fault: :out)
    if not earlier.is_empty() {
      keep_record(top, undo, earlier)
      removal = if restored is :among_edits(_, _) { restored.describe(undo.file) } else { none }
      fail CameBack { file: top.name_of(undo.file), earlier, removal }
    }

    // A version is dated before it's swapped in. If the swap came later than that date, the fault
    // may have been built in between.
    if undo.own_fault() is :out or file_times.has_come(undo.latest_time) {
      mark_newer(top, edit undo)
    }
  }

  close_record(top, undo)
  restored
}

spec fn was_taken_out(undo: Undo, file: Str) -> Bool {
  (last remove_fault(_, record) returned _ and record.file == file)
    or (undo.own_fault() is :out and undo.file == file)
}

spec fn was_seen_without_earlier(undo: Undo) -> Bool {
  last read_if_present(_, file) returned contents
    and file == undo.file
    and if contents is some(current) {
      last earlier_faults(record, searched, _) returned seen
        and record.original == undo.original
        and searched == current
        and seen.is_empty()
    }
}

// Returns the faults that have come back. Once the record's own is out, it may be one of them. The
// caller may know that before the record says so.
fn earlier_faults(undo: Undo, current: [u8], own_fault: OwnFault) -> List<Sighting> {
  language = syntax.language_of(undo.file) else return []
  stale.find(undo.original, current, language, undo.tried(), undo.returned)
    .filter(sighting => own_fault is :out or sighting.fault != undo.fault)
}

// Keeps the record for the sake of earlier faults, now that its own is out.
fn keep_record(top: io.Folder, undo: Undo, earlier: [Sighting]) {
  returned = earlier.map(sighting => sighting.fault)
  if returned == undo.returned { return }
  prepare_to_save(top, undo.file)
  journal.save(top, undo.kept_for(returned))
}

// What a record says of its file mustn't be durable before that version of the file is.
fn prepare_to_save(top: io.Folder, file: Str) {
  sync_source(top, file)
  own_folder.prepare(top)
}

// For `resolved`. Closes the record on the developer's word that they took the fault out, and
// returns its file.
pub fn resolve(top: io.Folder, is_forced: Bool = false) -> Text? {
  // No source's contents change, so nothing that they wrote does.
  claim io.Folder.swap never called

  // Their word isn't taken if the fault can be seen in the file, unless they insist.
  claim before close_record(_, closed) {
    last read_if_present(_, file) returned contents
      and file == closed.file
      and if contents is some(current) {
        last locate.find_unmended(fault, _, original, searched) returned seen
          and fault == closed.fault
          and original == closed.original
          and searched == current
          and (seen is none or (is_forced and was_found_unremovable(closed, current)))
      }
  }

  // Nor is it if an earlier fault can.
  claim before close_record(_, closed) { is_forced or was_seen_without_earlier(closed) }

  var undo = try journal.load(top)
  own_fault = examine_own_fault(top, undo)
  if read_if_present(top, undo.file) is some(current) {
    if locate.find_unmended(undo.fault, undo.language(), undo.original, current) is some(offset) {
      // Recovery changes nothing once it knows that its own fault is out.
      is_removable = own_fault is :may_be_planted
        and locate.find(undo.fault, undo.language(), undo.original, current) is :planted(_)
      if is_removable or not is_forced {
        at = Lines.of(current).position(offset)
        fail NotMended { file: top.name_of(undo.file), fault: undo.fault, at, is_removable }
      }
    }

    if not is_forced and earlier_faults(undo, current, own_fault) is [first, ..] {
      file = top.name_of(undo.file)
      fail NotMended { file, fault: first.fault, at: first.at, is_removable: false }
    }

    mark_newer(top, edit undo)
  }

  close_record(top, undo)
  undo.file
}

// A kill may have come between a swap and the record of how it went. This changes nothing.
fn examine_own_fault(top: io.Folder, undo: Undo) -> OwnFault {
  pending = undo.exchange else return undo.own_fault()
  settled = exchange.examine(top, undo, pending)
    else fail SaveDisplaced { file: top.name_of(undo.file) }
  match (pending.purpose, settled) {
    (:plant, :not_made) | (:remove, :made) => :out
    (:plant, :made) | (:remove, :not_made) | (_, :unknown) => :may_be_planted
  }
}

// The fault was seen to be out or never swapped in, or else the search couldn't place it.
spec fn was_found_unremovable(undo: Undo, current: [u8]) -> Bool {
  undo.own_fault() is :out
    or (last exchange.examine(_, _, pending) returned some(:made) and pending.purpose is :remove)
    or (last exchange.examine(_, _, pending) returned some(:not_made) and pending.purpose is :plant)
    or (last locate.find(fault, _, original, searched) returned :removed | :unclear(_)
      and fault == undo.fault
      and original == undo.original
      and searched == current)
}

fn remove_fault(top: io.Folder, edit undo: Undo) -> Restored {
  // A version is replaced only if the fault was found in it, and only by itself less the fault.
  claim before exchange.attempt(_, record, _, outgoing, incoming) {
    last locate.find(fault, language, original, searched) returned :planted(at)
      and fault == record.fault
      and language == syntax.language_of(record.file)
      and original == record.original
      and searched == outgoing
      and incoming == record.fault.removed_from(outgoing, at)
  }

  // It only returns once it has seen that the fault was swapped out, was never swapped in, or has
  // been mended.
  claim if succeeds {
    match result {
      :exactly | :among_edits(_, _) =>
        last exchange.settle(_, _, pending) returned :made and pending.purpose is :remove
      :never_planted =>
        last exchange.settle(_, _, pending) returned :not_made and pending.purpose is :plant
      :already_mended => last locate.find(_, _, _, searched) returned :removed
        and last read_if_present(_, file) returned some(current)
        and file == undo.file
        and searched == current
    }
  }

  for _ in 0..exchange.max_attempts {
    if finish_exchange(top, edit undo) is some(restored) { return restored }
    current = read_if_present(top, undo.file) else fail unclear(top, undo, [], [])
    match locate.find(undo.fault, undo.language(), undo.original, current) {
      :planted(at) => {
        exchange.attempt(top, edit undo, :remove, current, undo.fault.removed_from(current, at))
      }
      :removed => {
        mark_newer(top, edit undo)
        return :already_mended
      }
      :unclear(guesses) => fail unclear(top, undo, current, guesses)
    }
  }

  fail top.error(undo.file, :busy)
}

// Settles the exchange that's on record. Returns none if the fault may still be in the file.
fn finish_exchange(top: io.Folder, edit undo: Undo) -> Restored? {
  pending = try undo.exchange
  match (pending.purpose, exchange.settle(top, edit undo, pending)) {
    (:plant, :not_made) => :never_planted
    (:remove, :made) => {
      check_still_removed(top, undo, pending.incoming)
      if pending.incoming == digest(undo.original) { return :exactly }
      :among_edits(undo.fault, place_in_spare(top, undo))
    }
    (:plant, :made) | (:remove, :not_made) | (_, :unknown) => {
      prepare_to_save(top, undo.file)
      undo.exchange = none
      journal.save(top, undo)
      none
    }
  }
}

// The spare holds the version that the fault was removed from, even if a killed run removed it.
fn place_in_spare(top: io.Folder, undo: Undo) -> Position? {
  replaced = try read_if_present(top, spare_file)
  :planted(at) = locate.find(undo.fault, undo.language(), undo.original, replaced) else return none
  Lines.of(replaced).position(at)
}

// If the fault is back, an editor may have saved a stale copy, or the developer may have meant it.
fn check_still_removed(top: io.Folder, undo: Undo, restored_digest: Str) {
  current = read_if_present(top, undo.file) else return
  if digest(current) == restored_digest { return }
  if locate.find_returned(undo.fault, undo.language(), undo.original, current) is some(at) {
    fail unclear(top, undo, current, [at])
  }
}

// A developer who mends a file by `cp -p` or `mv` gives it an older time than the faulty build's.
fn mark_newer(top: io.Folder, edit undo: Undo) {
  latest = max(undo.latest_time, file_times.modified(top, undo.file))
  undo.latest_time = file_times.advance(top, undo.file, latest)
}

fn close_record(top: io.Folder, undo: Undo) {
  // The version with no fault is durable first, and so is each name on the way to it.
  claim before journal.clear {
    was_synced(undo.file) and was_synced("") and every at, byte in undo.file.bytes {
      if byte == '/' { was_synced(undo.file[..at]) }
    }
  }

  claim io.Folder.swap never called

  sync_source(top, undo.file)
  journal.clear(top)
  own_folder.remove_spare(top)
  file_times.wait_for(undo.latest_time)
}

// An editor, or a run that was killed, may have left the version that we see unsynced. A power cut
// could then bring the fault back. So it could if the file or a folder above it was just removed.
fn sync_source(top: io.Folder, file: Str) {
  sync_if_present(top, file)
  for at, byte in reverse file.bytes {
    if byte == '/' { sync_if_present(top, file[..at]) }
  }

  top.sync("")
}

// Or else there was no file or folder there to sync.
spec fn was_synced(path: Str) -> Bool {
  io.Folder.sync(_, path) returned _ or any io.Folder.sync(_, tried) failed e {
    tried == path and e.reason is :link | :not_folder | :not_file
  }
}

fn sync_if_present(top: io.Folder, path: Str) {
  top.sync(path) catch e {
    if e.reason is not :link | :not_folder | :not_file { fail e }
  }
}

fn unclear(top: io.Folder, undo: Undo, current: [u8], guesses: [Size]) -> Unclear {
  current_lines = Lines.of(current)
  Unclear {
    file: top.name_of(undo.file),
    fault: undo.fault,
    planted_at: Lines.of(undo.original).position(undo.fault.at),
    guesses: guesses.map(at => current_lines.position(at)),
    earlier: earlier_faults(undo, current, own_fault: :may_be_planted),
  }
}
