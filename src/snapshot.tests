import system { FakeDisk }
import tasks

with Fs, Disk, FileInfo, FileControl = FakeDisk.new()

// Returns a scan and a snapshot of it, from before its time changed.
fn touched_scan() -> (io.File, Snapshot) {
  io.save("scan", "885\n")
  file = io.open_to_write("scan")
  at_start = Snapshot(file, file.stat())
  _ = tasks.sleep(1s)
  file.write_at(0, "885\n")
  (file, at_start)
}

test "a file with a new time and its old size has changed" {
  (file, at_start) = touched_scan()
  expect at_start.check(file) fails io.Error { reason: :changed, .. }
}

test "a scan that has no line yet may grow" {
  io.save("scan", each("", "\u{feff}"))
  file = io.open_to_write("scan")
  at_start = Snapshot(file, file.stat())
  file.add("885\n")
  expect at_start.check(file) succeeds
}

test "a line that's being added at the moment of the check isn't a change" {
  (file, at_start) = touched_scan()
  _ = tasks.all(
    () => at_start.check(file),
    () => {
      _ = tasks.sleep(1ms)
      file.add("670\n")
    },
  )
}
