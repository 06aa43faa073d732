// The only way that a source file's contents are changed.
//
// Editors take no lock, so a save may land between our read of a file and our write. A rename would
// destroy that save. So the new version is written to a spare file and swapped with the real one,
// and what came out is then examined. Even after a crash, the spare says what happened.
import io
import tasks
import ./file_times
import ./journal { Exchange, Purpose, Undo }
import ./own_folder { digest, spare_file }

// How long to put up with a file that keeps changing, or that another program has open to write.
pub const max_attempts = 20
pub const retry_delay = 100ms

// The spare and the file each hold an edit that the other lacks.
pub data TwoVersions { file: Text, spare: Text }

// Tries to replace `outgoing` with `incoming`. `settle` then says whether that happened.
pub fn attempt(top: io.Folder, edit undo: Undo, purpose: Purpose, outgoing: [u8], incoming: [u8]) {
  // While an exchange is on record, the spare may be the only copy of an edit.
  require undo.exchange is none
  claim before io.Folder.stage(_, _, contents, at, _, _, _) {
    contents == incoming and at == spare_file
  }

  claim before journal.save(_, saved) {
    saved.exchange is some(pending)
      and pending.outgoing == digest(outgoing)
      and pending.incoming == digest(incoming)
  }

  own_folder.prepare(top)
  own_folder.remove_spare(top)
  top.stage(undo.file, incoming, at: spare_file)
  undo.exchange = Exchange { purpose, outgoing: digest(outgoing), incoming: digest(incoming) }
  swap_with_spare(top, edit undo)
}

// The result is `unknown` if someone has removed the spare.
pub type Settled = made | not_made | unknown

// Finds out whether the exchange was made, and takes it back if it displaced an edit. Once this has
// returned, the spare holds nothing of the developer's.
pub fn settle(top: io.Folder, edit undo: Undo, exchange: Exchange) -> Settled {
  claim if succeeds { was_spare_seen(result, exchange) }

  for _ in 0..max_attempts {
    if examine(top, undo, exchange) is some(settled) { return settled }
    swap_with_spare(top, edit undo)
  }

  fail top.error(undo.file, :busy)
}

// Finds out whether the exchange was made, and changes nothing. Returns none if it displaced an
// edit, which is then in the spare.
pub fn examine(top: io.Folder, undo: Undo, exchange: Exchange) -> Settled? {
  claim if succeeds and result is some(settled) { was_spare_seen(settled, exchange) }

  for _ in 0..max_attempts {
    // A program that opened the file just before the swap is now writing to the spare.
    if top.exists(spare_file) and top.is_open_for_writing(spare_file) == true {
      _ = tasks.sleep(retry_delay)
      continue
    }

    spare = digest(read_if_present(top, spare_file) else return :unknown)
    if spare == exchange.outgoing { return :made }
    if spare == exchange.incoming { return :not_made }
    if read_if_present(top, undo.file).map(current => digest(current)) != exchange.incoming {
      fail TwoVersions { file: top.name_of(undo.file), spare: top.name_of(spare_file) }
    }

    return none
  }

  fail top.error(undo.file, :busy)
}

// The spare is only given up after it was seen to be one of the two known versions, or missing.
spec fn was_spare_seen(settled: Settled, exchange: Exchange) -> Bool {
  any read_if_present(_, file) returned spare {
    file == spare_file and match settled {
      :made => spare is some(contents) and digest(contents) == exchange.outgoing
      :not_made => spare is some(contents) and digest(contents) == exchange.incoming
      :unknown => spare is none
    }
  }
}

// Does nothing to a file that another program has open to write.
fn swap_with_spare(top: io.Folder, edit undo: Undo) {
  claim before io.Folder.swap(_, from, _, is_durable) { from == spare_file and is_durable }

  // What goes in is dated after what comes out, and after any version that's on record.
  claim before io.Folder.swap(_, _, target, _) {
    last file_times.advance(_, dated, _) returned time
      and dated == spare_file
      and time.seconds > (old undo).latest_time.seconds
      and any file_times.modified(_, file) returned had {
        file == target and time.seconds > had.seconds
      }
  }

  latest = max(undo.latest_time, file_times.modified(top, undo.file))
  undo.latest_time = file_times.advance(top, spare_file, latest)
  journal.save(top, undo)
  is_supported = top.swap(spare_file, undo.file) catch io.Error { reason: :busy, .. } {
    _ = tasks.sleep(retry_delay)
    return
  }

  if not is_supported { fail top.error(undo.file, :unsupported) }
}

// Returns none unless a regular file has that name.
pub fn read_if_present(top: io.Folder, file: Str) -> List<u8>? {
  top.read(file) catch e {
    if e.reason is :missing | :link | :not_folder | :is_folder | :not_file { return none }
    fail e
  }
}
