// Writes events in the JSON Trace Event Format, one on each line.

import json
import ./events { Event }
import ./layout { Layout }
import ./recording { Recording, Span }

const chunk_size = 64 * 1024

// A track as the format numbers it. `in_lane` is 1 for its lane's first track, 2 for the next, and
// so on.
data Thread { pid: Int, tid: Int, in_lane: Int, starts_process: Bool }

pub fn write<E>(layout: Layout, recording: Recording, emit: fn(Str) fails E) fails E {
  proved require every event in layout.events {
    has_its_span(event, recording) and event.track < layout.track_lanes.size
  }

  proved require every lane in layout.track_lanes { lane < layout.directory.lane_count() }

  threads = threads_of(layout)
  ids = parent_arrow_ids(layout.events, recording)
  var out: Text = `{"traceEvents":[`
  if layout.directory.has_names {
    for track, thread in threads {
      emit_if_full(edit out, emit)
      add_labels(edit out, track, thread, layout)
    }
  }

  for index, event in layout.events {
    emit_if_full(edit out, emit)
    out.add(if index == 0 { "\n" } else { ",\n" })
    add_event(edit out, event, threads[event.track], recording, ids)
  }

  out.add("\n]}\n")
  emit(out)
}

fn emit_if_full<E>(edit out: Text, emit: fn(Str) fails E) fails E {
  if out.size >= chunk_size {
    emit(out)
    out.clear()
  }
}

// Returns a thread for each track. They're numbered from 1, because some viewers take thread 0 for
// the kernel's idle task.
fn threads_of(layout: Layout) -> List<Thread> {
  proved require every lane in layout.track_lanes { lane < layout.directory.lane_count() }
  claim result.size == layout.track_lanes.size

  (lanes, directory) = (layout.track_lanes, layout.directory)
  var threads = List<Thread>(), pid = 0, in_lane = 0
  for track, lane in lanes {
    starts_process =
      track == 0 or directory.process_of(lanes[track - 1]) != directory.process_of(lane)
    if starts_process { pid += 1 }
    in_lane = if track > 0 and lanes[track - 1] == lane { in_lane + 1 } else { 1 }
    threads.push(Thread { pid, tid: track + 1, in_lane, starts_process })
  }

  threads
}

// The id of each child's parent arrow. They follow the links' ids, as the children are listed.
fn parent_arrow_ids(events: [Event], recording: Recording) -> List<Int> {
  proved require every event in events { has_its_span(event, recording) }
  claim result.size == if recording.parent_arrows { recording.spans.size } else { 0 }

  if not recording.parent_arrows { return [] }

  var has_arrow = List.filled(recording.spans.size, false)
  for event in events {
    if event.kind is :parent_tail(child) { has_arrow[child] = true }
  }

  var ids = List<Int>(), latest: Int = recording.links.size
  for has_one in has_arrow {
    if has_one { latest += 1 }
    ids.push(latest)
  }

  ids
}

// Labels a track, and its process if it's the first there.
fn add_labels(edit out: Text, track: Size, thread: Thread, layout: Layout) {
  proved require track < layout.track_lanes.size
  proved require layout.track_lanes[track] < layout.directory.lane_count()

  lane = layout.track_lanes[track]
  if thread.starts_process {
    add_label(
      edit out,
      "process",
      "\"pid\":{thread.pid}",
      layout.directory.process_name(lane),
      thread.pid,
    )
  }

  var name: Text = layout.directory.lane_name(lane)
  if thread.in_lane > 1 { name.add(" #{thread.in_lane}") }
  add_label(edit out, "thread", "\"pid\":{thread.pid},\"tid\":{thread.tid}", name, thread.tid)
}

// Writes the two metadata events of a process or a thread. Each ends in a comma, since a span's
// events are still to come.
fn add_label(edit out: Text, kind: Str, ids: Str, name: Str, number: Int) {
  out.add("\n\{\"ph\":\"M\",{ids},\"name\":\"{kind}_name\",\"args\":\{\"name\":")
  json.quote_into(edit out, name)
  out.add("}},\n\{\"ph\":\"M\",{ids},\"name\":\"{kind}_sort_index\",")
  out.add("\"args\":\{\"sort_index\":{number}}},")
}

fn add_event(edit out: Text, event: Event, thread: Thread, recording: Recording, ids: [Int]) {
  proved require has_its_span(event, recording)
  proved require not recording.parent_arrows or ids.size == recording.spans.size

  spans = recording.spans
  match event.kind {
    :begin(span) => {
      open_event(edit out, "B", spans[span].name, event.time, thread)
      add_args(edit out, spans[span])
    }
    :end(span) => open_event(edit out, "E", spans[span].name, event.time, thread)
    :tail(link) => open_arrow(edit out, "s", "link", link + 1, event.time, thread)
    :head(link) => open_arrow(edit out, "f", "link", link + 1, event.time, thread)
    :parent_tail(child) => open_arrow(edit out, "s", "parent", ids[child], event.time, thread)
    :parent_head(child) => open_arrow(edit out, "f", "parent", ids[child], event.time, thread)
  }

  out.push('}')
}

// Writes the members that all timed events have.
fn open_event(edit out: Text, phase: Str, name: Str, time: Duration, thread: Thread) {
  out.add("\{\"ph\":\"{phase}\",\"ts\":{time.micros()},\"pid\":{thread.pid},\"tid\":{thread.tid}")
  out.add(`,"name":`)
  json.quote_into(edit out, name)
}

// A viewer pairs an arrow's two events by their name, category and id.
fn open_arrow(edit out: Text, phase: Str, name: Str, id: Int, time: Duration, thread: Thread) {
  open_event(edit out, phase, name, time, thread)
  out.add(",\"cat\":\"{name}\",\"id\":{id}")

  // This attaches a head to the enclosing span, and not to the next one.
  if phase == "f" { out.add(`,"bp":"e"`) }
}

// Counters have an object of their own, so that none can pass for the id or the unfinished mark.
fn add_args(edit out: Text, span: Span) {
  out.add(",\"args\":\{\"id\":{span.id}")
  if span.parent is some(parent) { out.add(",\"parent\":{parent}") }
  if span.end is none { out.add(`,"unfinished":true`) }
  if not span.counters.is_empty() {
    out.add(`,"counters":`)
    json.encode_to(span.counters, edit out)
  }

  out.push('}')
}

spec fn has_its_span(event: Event, recording: Recording) -> Bool {
  match event.kind {
    :begin(span) | :end(span) => span < recording.spans.size
    :parent_tail(span) | :parent_head(span) =>
      recording.parent_arrows and span < recording.spans.size
    :tail(_) | :head(_) => true
  }
}
