// Checks the text itself: its exact lines, its quoting and its chunks.

import timeline { Recording, Span }
import ../src/samples { link, named, span }
import ./support/viewer { view }

expect timeline.to_json(Recording { spans: [] }) == "\{\"traceEvents\":[\n]}\n"

test "the text of an open span and its zero-length child" {
  child = Span { ..span(2, 3, 3, 1), counters: Map.of_pairs([("rows", 12)]) }
  text = timeline.to_json(Recording { spans: [child, span(1, 0, none)], stopped_at: 1ms })
  expect text.lines() == [
    `{"traceEvents":[`,
    `{"ph":"B","ts":0,"pid":1,"tid":1,"name":"span 1","args":{"id":1,"unfinished":true}},`,
    `{"ph":"B","ts":3,"pid":1,"tid":1,"name":"span 2","args":{"id":2,"parent":1,"counters":{"rows":12}}},`,
    `{"ph":"E","ts":3,"pid":1,"tid":1,"name":"span 2"},`,
    `{"ph":"E","ts":1000,"pid":1,"tid":1,"name":"span 1"}`,
    `]}`,
  ]
}

fn first_example() -> Recording {
  rows = Map<Text, Int>.of_pairs([("rows", 42)])
  spans = [
    Span { id: 1, name: "request", start: 0ms, end: 90ms },
    Span { id: 2, name: "query", start: 5ms, end: 40ms, parent: 1, counters: rows },
    Span { id: 3, name: "upload", start: 50ms, end: none, parent: 1 },
  ]

  Recording { spans, links: [link(2, 3)], stopped_at: 100ms }
}

test "the text of README.md's first example, which names no process or lane" {
  text = timeline.to_json(first_example())
  expect text.split('\n').list() == [
    `{"traceEvents":[`,
    `{"ph":"B","ts":0,"pid":1,"tid":1,"name":"request","args":{"id":1}},`,
    `{"ph":"B","ts":5000,"pid":1,"tid":1,"name":"query","args":{"id":2,"parent":1,"counters":{"rows":42}}},`,
    `{"ph":"s","ts":39999,"pid":1,"tid":1,"name":"link","cat":"link","id":1},`,
    `{"ph":"E","ts":40000,"pid":1,"tid":1,"name":"query"},`,
    `{"ph":"B","ts":50000,"pid":1,"tid":2,"name":"upload","args":{"id":3,"parent":1,"unfinished":true}},`,
    `{"ph":"f","ts":50001,"pid":1,"tid":2,"name":"link","cat":"link","id":1,"bp":"e"},`,
    `{"ph":"E","ts":90000,"pid":1,"tid":1,"name":"request"},`,
    `{"ph":"E","ts":100000,"pid":1,"tid":2,"name":"upload"}`,
    `]}`,
    "",
  ]
}

test "parent arrows add just two lines to README.md's first example" {
  plain = timeline.to_json(first_example())
  text = timeline.to_json(Recording { ..first_example(), parent_arrows: true })
  var lines = text.split('\n').list()
  expect lines.remove(8)
    == `{"ph":"f","ts":50001,"pid":1,"tid":2,"name":"parent","cat":"parent","id":2,"bp":"e"},`
  expect lines.remove(5)
    == `{"ph":"s","ts":49999,"pid":1,"tid":1,"name":"parent","cat":"parent","id":2},`
  expect lines.join("\n") == plain
}

test "the text of two processes' labels" {
  spans = [named(span(1, 0, 2), "api", "ui"), span(2, 1, 3, 1), named(span(3, 4, 5), "db")]
  expect timeline.to_json(Recording { spans }).lines()[..12] == [
    `{"traceEvents":[`,
    `{"ph":"M","pid":1,"name":"process_name","args":{"name":"api"}},`,
    `{"ph":"M","pid":1,"name":"process_sort_index","args":{"sort_index":1}},`,
    `{"ph":"M","pid":1,"tid":1,"name":"thread_name","args":{"name":"ui"}},`,
    `{"ph":"M","pid":1,"tid":1,"name":"thread_sort_index","args":{"sort_index":1}},`,
    `{"ph":"M","pid":1,"tid":2,"name":"thread_name","args":{"name":"ui #2"}},`,
    `{"ph":"M","pid":1,"tid":2,"name":"thread_sort_index","args":{"sort_index":2}},`,
    `{"ph":"M","pid":2,"name":"process_name","args":{"name":"db"}},`,
    `{"ph":"M","pid":2,"name":"process_sort_index","args":{"sort_index":2}},`,
    `{"ph":"M","pid":2,"tid":3,"name":"thread_name","args":{"name":"main"}},`,
    `{"ph":"M","pid":2,"tid":3,"name":"thread_sort_index","args":{"sort_index":3}},`,
    `{"ph":"B","ts":0,"pid":1,"tid":1,"name":"span 1","args":{"id":1}},`,
  ]
}

type Name = Text where not it.is_empty()

test "any process and lane names read back" (process: Name, lane: Name) {
  suffix = each("", "\"}},\n\\")
  given = named(span(1, 0, 1), process + suffix, lane + suffix)
  picture = view(timeline.to_json(Recording { spans: [given] }))
  expect picture.process_labels.get(1) == given.process
  expect picture.thread_labels.get((1, 1)) == given.lane
}

test "any id, name, times and counters read back" (
  id: Int,
  name: Text,
  a: Duration,
  b: Duration,
  counters: Map<Text, Int>,
) {
  given = Span { id, name, start: min(a, b), end: max(a, b), counters }
  bar = view(timeline.to_json(Recording { spans: [given] })).bars.values()[0]
  expect bar.args.id == id and bar.name == name and bar.args.counters == counters
  expect bar.start == min(a, b).micros() and bar.end == max(a, b).micros()
}

test "names can't break out of their quotes, or pass for the package's own" {
  name = each("\"},\n\\", "unfinished", "id", "")
  given = Span { ..span(1, 0, 1), name, counters: Map.of_pairs([(name, 7)]) }
  bar = view(timeline.to_json(Recording { spans: [given] })).bars.values()[0]
  expect bar.name == name and bar.args.counters.get(name) == 7
  expect bar.args.id == 1 and not bar.args.unfinished
}

data DiskFull {}

fn long_recording() -> Recording {
  Recording { spans: List.filled_by(2000, i => span(i, i, i + 3)) }
}

test "a long trace comes in chunks that make up the whole" {
  var chunks = List<Text>()
  timeline.write(long_recording(), chunk => chunks.push(chunk))
  expect chunks.size > 1 and view(chunks.join("")).bars.size == 2000
}

test "labels come in chunks too" {
  spans = List.filled_by(2000, i => named(span(i, 0, 1), lane: "lane {i}"))
  var chunks = List<Text>()
  timeline.write(Recording { spans }, chunk => chunks.push(chunk))
  expect chunks.all(chunk => chunk.size < 70_000)
  expect view(chunks.join("")).thread_labels.size == 2000
}

test "writing stops at the first chunk that fails" {
  var calls = 0
  expect timeline.write(long_recording(), _ => {
    calls += 1
    fail DiskFull {}
  }) fails DiskFull {}

  expect calls == 1
}

test "nothing is written for a recording that's refused" {
  var recording = long_recording(), calls = 0
  recording.spans.push(span(-1, 5, 4))
  expect timeline.write(recording, _ => calls += 1) fails :ends_before_start(-1)
  expect calls == 0
}
