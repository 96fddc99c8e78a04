import system { FakeLog, FakeStdout }
import ../tests/viewer { view }

test "the demo's overlapping work is on a second track" {
  var stdout = FakeStdout.new()
  code = with Console = edit stdout, Log = FakeLog.new() { main() }
  expect code == 0

  picture = view(stdout.out.utf8_lossy())
  moved = picture.bars.values().filter(bar => bar.track == 2).map(bar => bar.name)
  expect moved == ["load orders", "cache miss", "upload audit log"]
  expect picture.heads.size == 2
}
