// A plain trace viewer, which shares no code with the package. It reads the text in order, with a
// stack for each track, and fails the test if the events don't nest or time runs backward.

import json { Json }

data Trace { trace_events: List<Event> }
Trace is Json { casing = :camel }

data Event { ph: Text, ts: Int, pid: Int, tid: Int, name: Text, args: Args? = none }

pub data Args {
  id: Int,
  parent: Int? = none,
  unfinished: Bool = false,
  counters: Map<Text, Int> = Map(),
}

// A span as it's drawn. `inside` is the id of the one that it's directly nested in.
pub data Bar { name: Text, track: Int, start: Int, end: Int?, inside: Int?, args: Args }

pub data Picture { bars: Map<Int, Bar> = Map() }

pub fn view(text: Str) -> Picture {
  events = json.decode_strict<Trace>(text).trace_events
  expect events.map(event => event.ts).is_sorted()

  var picture = Picture {}, stacks = Map<(Int, Int), List<Int>>()
  for event in events {
    edit stack = stacks.get_or_insert((event.pid, event.tid), [])
    match event.ph {
      "B" => picture.begin(event, edit stack)
      "E" => picture.end(event, edit stack)
      else => panic("unknown phase")
    }
  }

  expect stacks.all((_, stack) => stack.is_empty())
  picture
}

fn Picture.begin(edit self, event: Event, edit stack: List<Int>) {
  args = event.args else panic("a begin has no args")
  expect not @bars.has(args.id)
  inside = stack.last()
  @bars[args.id] = Bar {
    name: event.name,
    track: event.tid,
    start: event.ts,
    end: none,
    inside,
    args,
  }

  stack.push(args.id)
}

fn Picture.end(edit self, event: Event, edit stack: List<Int>) {
  id = stack.pop() else panic("an end has nothing to close")
  edit bar = @bars.get(id) else panic("an open span has a bar")
  expect bar.name == event.name
  bar.end = event.ts
}
