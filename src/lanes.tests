import ./forest { Forest }
import ./recording { Recording }
import ./samples { named, span }

fn lanes_of(spans: [Span]) -> (List<Size>, Directory) {
  forest = Forest.of(Recording { spans })
  (forest.lanes, forest.directory)
}

// Writes each span's lane as "process/lane".
fn names_of(spans: [Span]) -> List<Text> {
  (lanes, directory) = lanes_of(spans)
  lanes.map(lane => "{directory.process_name(lane)}/{directory.lane_name(lane)}")
}

// How many lanes are shown before each span's.
fn span_ranks(spans: [Span]) -> List<Int> {
  (lanes, directory) = lanes_of(spans)
  lanes.map(lane => Int(directory.ranks()[lane]))
}

test "a span with no parent is in main, unless it says otherwise" {
  spans = [span(1, 0, 1), named(span(2, 0, 1), "api"), named(span(3, 0, 1), lane: "io")]
  expect names_of(spans) == ["main/main", "api/main", "main/io"]
}

test "a child has its parent's process, and its lane only within that process" {
  spans = [
    span(7, 0, 1, 4),
    span(2, 0, 1, 1),
    named(span(3, 0, 1, 1), "api"),
    named(span(4, 0, 1, 1), "db"),
    named(span(5, 0, 1, 1), lane: "main"),
    named(span(6, 0, 1, 4), "api"),
    named(span(1, 0, 1), "api", "io"),
  ]

  expect names_of(spans)
    == ["db/main", "api/io", "api/io", "db/main", "api/main", "api/main", "api/io"]
}

test "names are compared exactly, within their process, and main is the default" {
  names = [("main", "main"), ("main", "Main"), ("main", "main "), ("z", "main"), ("z", "main")]
  spans = names.map(((process, lane)) => named(span(0, 0, 1), process, lane)) + [span(0, 0, 1)]
  expect span_ranks(List.filled_by(6, id => Span { ..spans[id], id })) == [1, 0, 2, 3, 3, 1]
}

test "processes and their lanes go by their earliest start, even if that's a child's" {
  spans = [
    named(span(1, 3, 9), "a", "x"),
    named(span(2, 4, 9), "b", "x"),
    named(span(3, 5, 9), "b", "y"),
    span(4, 2, 9, 3),
  ]

  expect span_ranks(spans) == [2, 1, 0, 0]
}

test "ties go by UTF-8 bytes, and not by case or by UTF-16" {
  names = ["😀", "ｚ", "é", "a2", "a10", "a", "Z"]
  is_process = each(false, true)
  spans = List.filled_by(7, id => {
    if is_process {
      named(span(id, 0, 1), names[id])
    } else {
      named(span(id, 0, 1), lane: names[id])
    }
  })

  expect span_ranks(spans) == [6, 5, 4, 3, 2, 1, 0]
}
