// A plain trace viewer, which shares no code with the package. It reads the text in order, with a
// stack for each track, and fails the test if the events don't nest or time runs backward.

import json { Json }

data Trace { trace_events: List<Event> }
Trace is Json { casing = :camel }

data Event {
  ph: Text,
  ts: Int,
  pid: Int,
  tid: Int,
  name: Text,
  args: Args? = none,
  cat: Text? = none,
  id: Int? = none,
  bp: Text? = none,
}

// A metadata event, which has no time.
data Label { ph: Text, pid: Int, tid: Int? = none, name: Text, args: LabelArgs }
Label is Json
data LabelArgs { name: Text? = none, sort_index: Int? = none }

pub data Args {
  id: Int,
  parent: Int? = none,
  unfinished: Bool = false,
  counters: Map<Text, Int> = Map(),
}

// A span as it's drawn. `inside` is the id of the one that it's directly nested in.
pub data Bar {
  name: Text,
  process: Int,
  track: Int,
  start: Int,
  end: Int?,
  inside: Int?,
  args: Args,
}

// The span that one end of an arrow is attached to, and when.
pub data Point { span: Int, time: Int }

// A begin or an end, and the id of its span.
pub data Step { span: Int, is_begin: Bool, time: Int }

// Bars are keyed by their spans' ids, and tails, heads and names by their arrows' ids. Labels are
// keyed by their process's number, and a thread's by its own too.
pub data Picture {
  bars: Map<Int, Bar> = Map(),
  tails: Map<Int, Point> = Map(),
  heads: Map<Int, Point> = Map(),
  arrow_names: Map<Int, Text> = Map(),
  steps: List<Step> = [],
  process_labels: Map<Int, Text> = Map(),
  thread_labels: Map<(Int, Int), Text> = Map(),
}

pub fn Picture.bar(self, id: Int) -> Bar { @bars.get(id) else panic("a span is missing") }

pub fn Picture.threads_of(self, ids: [Int]) -> List<Int> { ids.map(id => @bar(id).track) }

// A line for each arrow, in the order of their ids. "1@9" is span 1 at 9us.
pub fn Picture.arrows(self) -> List<Text> {
  @tails.keys().sorted().map(id => {
    (tail, head) = (@tails[id], @heads[id])
    "{@arrow_names[id]} {id}: {tail.span}@{tail.time} to {head.span}@{head.time}"
  })
}

// A line for each thread: its process, its label and its spans. "2<1" is span 2 inside span 1.
pub fn Picture.rows(self) -> List<Text> {
  @thread_labels.map(((pid, tid), label) => {
    bars = @bars.values().filter(bar => bar.track == tid).map(bar => {
      if bar.inside is some(outer) { "{bar.args.id}<{outer}" } else { "{bar.args.id}" }
    })

    "{pid} {@process_labels[pid]} | {tid} {label} | {bars.join(" ")}"
  })
}

// The positions of a span's begin and its end among the steps.
pub fn Picture.begin_of(self, id: Int) -> Int {
  @steps.find_where(step => step.span == id) else panic("a span has no begin")
}

pub fn Picture.end_of(self, id: Int) -> Int {
  @steps.find_last_where(step => step.span == id) else panic("a span has no end")
}

pub fn view(text: Str) -> Picture {
  // Labels are only understood before all other events.
  lines = text.lines()
  body = 1 + lines.count(line => line.starts_with(`{"ph":"M"`))
  events = json.decode_strict<Trace>((lines[..1] + lines[body..]).join("\n")).trace_events
  expect events.map(event => event.ts).is_sorted()

  var picture = Picture {}, stacks = Map<(Int, Int), List<Int>>()
  for event in events {
    edit stack = stacks.get_or_insert((event.pid, event.tid), [])
    match event.ph {
      "B" => picture.begin(event, edit stack)
      "E" => picture.end(event, edit stack)
      "s" | "f" => picture.attach(event, stack)
      else => panic("unknown phase")
    }
  }

  expect stacks.all((_, stack) => stack.is_empty())
  expect picture.tails.size == picture.heads.size
  if body > 1 { picture.label(lines[1..body]) }
  picture
}

// Each process and thread that has a span needs one name and one sort index, and no other has any.
fn Picture.label(edit self, lines: [Str]) {
  var seen = Set<(Text, Int, Int?)>()
  for line in lines {
    label = json.decode_strict<Label>(line.strip_suffix(",") else panic("a comma is missing"))
    expect seen.add((label.name, label.pid, label.tid))
    expect @bars.any(
      (_, bar) => bar.process == label.pid and (label.tid is none or label.tid == bar.track)
    )
    match (label.name[..], label.tid, label.args.name, label.args.sort_index) {
      ("process_name", none, some(name), none) => @process_labels[label.pid] = name
      ("process_sort_index", none, none, some(index)) => expect index == label.pid
      ("thread_name", some(tid), some(name), none) => @thread_labels[(label.pid, tid)] = name
      ("thread_sort_index", some(tid), none, some(index)) => expect index == tid
      else => panic("unknown label")
    }
  }

  expect @process_labels.size == Set.of(@bars.map((_, bar) => bar.process)).size
  expect @thread_labels.size == Set.of(@bars.map((_, bar) => (bar.process, bar.track))).size
  expect lines.size == 2 * (@process_labels.size + @thread_labels.size)
}

fn Picture.begin(edit self, event: Event, edit stack: List<Int>) {
  args = event.args else panic("a begin has no args")
  expect not @bars.has(args.id)
  inside = stack.last()
  @bars[args.id] = Bar {
    name: event.name,
    process: event.pid,
    track: event.tid,
    start: event.ts,
    end: none,
    inside,
    args,
  }

  stack.push(args.id)
  @steps.push(Step { span: args.id, is_begin: true, time: event.ts })
}

fn Picture.end(edit self, event: Event, edit stack: List<Int>) {
  id = stack.pop() else panic("an end has nothing to close")
  edit bar = @bars.get(id) else panic("an open span has a bar")
  expect bar.name == event.name
  bar.end = event.ts
  @steps.push(Step { span: id, is_begin: false, time: event.ts })
}

fn Picture.attach(edit self, event: Event, stack: [Int]) {
  expect event.cat == event.name
  id = event.id else panic("an arrow has no id")
  span = stack.last() else panic("an arrow has nothing to attach to")
  if event.ph == "s" {
    expect not @tails.has(id)
    @tails[id] = Point { span, time: event.ts }
    @arrow_names[id] = event.name
  } else {
    expect @tails.has(id) and not @heads.has(id) and event.bp == "e"
    expect @arrow_names[id] == event.name
    @heads[id] = Point { span, time: event.ts }
  }
}

// What a viewer that goes by time alone attaches a point to, as Chrome's does: the deepest span on
// the track that contains its time. This is none at any span's very edge, where such a viewer may
// take a neighbor or, through rounding, miss them all.
pub fn Picture.span_by_time(self, point: Point) -> Int? {
  track = @bar(point.span).track
  touched = @bars.values().filter(bar => {
    bar.track == track and bar.end is some(end) and bar.start <= point.time <= end
  })

  if touched.any(bar => bar.start == point.time or bar.end == point.time) { return none }
  touched.last()?.args.id
}
