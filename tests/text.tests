import timeline { Recording, Span }
import ../src/samples { span }
import ./viewer { view }

expect timeline.to_json(Recording { spans: [] }) == "\{\"traceEvents\":[\n]}\n"

test "the text of an open span and its zero-length child" {
  child = Span { ..span(2, 3, 3, 1), counters: Map.of_pairs([("rows", 12)]) }
  text = timeline.to_json(Recording { spans: [child, span(1, 0, none)], stopped_at: 1ms })
  expect text.lines() == [
    `{"traceEvents":[`,
    `{"ph":"B","ts":0,"pid":1,"tid":1,"name":"span 1","args":{"id":1,"unfinished":true}},`,
    `{"ph":"B","ts":3,"pid":1,"tid":1,"name":"span 2","args":{"id":2,"parent":1,"counters":{"rows":12}}},`,
    `{"ph":"E","ts":3,"pid":1,"tid":1,"name":"span 2"},`,
    `{"ph":"E","ts":1000,"pid":1,"tid":1,"name":"span 1"}`,
    `]}`,
  ]
}

test "any id, name, times and counters read back" (
  id: Int,
  name: Text,
  a: Duration,
  b: Duration,
  counters: Map<Text, Int>,
) {
  given = Span { id, name, start: min(a, b), end: max(a, b), counters }
  bar = view(timeline.to_json(Recording { spans: [given] })).bars.values()[0]
  expect bar.args.id == id and bar.name == name and bar.args.counters == counters
  expect bar.start == min(a, b).micros() and bar.end == max(a, b).micros()
}

test "names can't break out of their quotes, or pass for the package's own" {
  name = each("\"},\n\\", "unfinished", "id", "")
  given = Span { ..span(1, 0, 1), name, counters: Map.of_pairs([(name, 7)]) }
  bar = view(timeline.to_json(Recording { spans: [given] })).bars.values()[0]
  expect bar.name == name and bar.args.counters.get(name) == 7
  expect bar.args.id == 1 and not bar.args.unfinished
}

data DiskFull {}

fn long_recording() -> Recording {
  Recording { spans: List.filled_by(2000, i => span(i, i, i + 3)) }
}

test "a long trace comes in chunks that make up the whole" {
  var chunks = List<Text>()
  timeline.write(long_recording(), chunk => chunks.push(chunk))
  expect chunks.size > 1 and view(chunks.join("")).bars.size == 2000
}

test "writing stops at the first chunk that fails" {
  var calls = 0
  expect timeline.write(long_recording(), _ => {
    calls += 1
    fail DiskFull {}
  }) fails DiskFull {}

  expect calls == 1
}

test "nothing is written for a recording that's refused" {
  var recording = long_recording(), calls = 0
  recording.spans.push(span(-1, 5, 4))
  expect timeline.write(recording, _ => calls += 1) fails :ends_before_start(-1)
  expect calls == 0
}
