import system { FakeDisk }

with Fs, Disk, FileInfo, FileControl = FakeDisk.new()

test "a stamp changes with the frame, even if its size doesn't" {
  file = io.open_to_write("f")
  file.write_at(0, wrap("revision 1"))
  before = stamp(file, 0)
  file.write_at(0, wrap("revision 3"))
  expect stamp(file, 0) != before
}
