// Gives each new version of a file a time that every build tool sees as newer.
//
// The present isn't enough. Python trusts its bytecode while the source has the same size and was
// modified in the same second, and make trusts an output that's as new as its source.
import file_details
import io
import system { FileTime }
import tasks

// `latest` is the latest time that the file has had. Whatever was built from it is dated `now` or
// earlier.
fn next_time(latest: FileTime, now: FileTime) -> FileTime {
  claim result.seconds > latest.seconds and result.seconds > now.seconds

  // Tools complain of files from the future, so it goes no further than it has to.
  claim if latest.seconds <= now.seconds { result.seconds - now.seconds == 1 }

  FileTime.from_seconds(max(latest.seconds, now.seconds) + 1)
}

// Durably gives `file` a time in a later second than both `latest` and the present, and returns it.
pub fn advance(top: io.Folder, file: Str, latest: FileTime) -> FileTime {
  claim if succeeds { result.seconds > latest.seconds }
  claim if succeeds {
    any Clock.now returned now { result.seconds > FileTime.of(now).seconds }
  }

  claim if succeeds {
    last modified(_, dated) returned stored and dated == file and stored >= result
  }

  time = next_time(latest, FileTime.of(Clock.now()))
  file_details.set_metadata(top, file, modified: time)

  // A disk that can't store a time keeps the nearest one, and reports no error.
  if modified(top, file) < time { fail top.error(file, :unsupported) }
  top.sync(file)
  time
}

pub fn modified(top: io.Folder, file: Str) -> FileTime {
  (top.stat(file) else fail top.error(file, :missing)).modified
}

pub fn has_come(time: FileTime) -> Bool { FileTime.of(Clock.now()) >= time }

// Waits until a time from `advance` has come. One that's far off was inherited from a file that was
// already dated in the future, and isn't waited for.
pub fn wait_for(time: FileTime) {
  remaining = time.moment() - Clock.now()
  if 0s < remaining <= 2s { _ = tasks.sleep(remaining) }
}
