import system { FakeLog, FakeStdout }
import ../tests/support/viewer { view }

test "the demo's overlapping work is on a second track, and the rest in its own lanes" {
  var stdout = FakeStdout.new()
  code = with Console = edit stdout, Log = FakeLog.new() { main() }
  expect code == 0

  picture = view(stdout.out.utf8_lossy())
  moved = picture.bars.values().filter(bar => bar.track > 1).map(bar => (bar.track, bar.name))
  expect moved
    == [(2, "load orders"), (2, "cache miss"), (4, "select orders"), (3, "upload audit log")]
  expect picture.process_labels.values() == ["api", "db"]
  expect picture.thread_labels.values() == ["request 7", "request 7 #2", "uploads", "main"]

  // The query has a link from its parent, and so needs no parent arrow.
  arrows = picture.arrow_names.keys().sorted().map(id => {
    "{picture.arrow_names[id]} {picture.tails[id].span} to {picture.heads[id].span}"
  })

  expect arrows == ["link 3 to 7", "link 3 to 5", "link 5 to 6", "parent 1 to 3", "parent 1 to 6"]
}
