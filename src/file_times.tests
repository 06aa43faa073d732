import system { FakeDisk }

with Fs, Disk, FileInfo, FileControl = FakeDisk.new()

fn folder_with_file() -> io.Folder {
  io.save("a.c", "")
  io.Folder.open_to_edit(".")
}

test "a file gets the next second, which is then waited for" {
  top = folder_with_file()
  before = FileTime.of(Clock.now())
  time = advance(top, "a.c", FileTime.from_seconds(0))
  expect modified(top, "a.c") == FileTime.from_seconds(before.seconds + 1)
  wait_for(time)
  expect FileTime.of(Clock.now()) >= time
}

test "a file from the far future gets newer still, without a wait" {
  top = folder_with_file()
  started = Clock.now()
  future = FileTime.of(started + 24h * 365)
  wait_for(advance(top, "a.c", future))
  expect modified(top, "a.c").seconds == future.seconds + 1
  expect Clock.now() - started < 1s
}
