import system { FakeLog, FakeStdout }
import ../tests/viewer { view }

test "the demo's overlapping work is on a second track, and the rest in its own lanes" {
  var stdout = FakeStdout.new()
  code = with Console = edit stdout, Log = FakeLog.new() { main() }
  expect code == 0

  picture = view(stdout.out.utf8_lossy())
  moved = picture.bars.values().filter(bar => bar.track > 1).map(bar => (bar.track, bar.name))
  expect moved
    == [(2, "load orders"), (2, "cache miss"), (4, "select orders"), (3, "upload audit log")]
  expect picture.process_labels.values() == ["api", "db"]
  expect picture.thread_labels.values() == ["request 7", "request 7 #2", "uploads", "main"]
  expect picture.heads.size == 3
}
