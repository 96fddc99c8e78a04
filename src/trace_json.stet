// Writes events in the JSON Trace Event Format, one on each line.

import json
import ./events { Event }
import ./recording { Span }

const chunk_size = 64 * 1024

pub fn write<E>(events: [Event], spans: [Span], emit: fn(Str) fails E) fails E {
  proved require every event in events { has_its_span(event, spans) }

  var out: Text = `{"traceEvents":[`
  for index, event in events {
    if out.size >= chunk_size {
      emit(out)
      out.clear()
    }

    out.add(if index == 0 { "\n" } else { ",\n" })
    add_event(edit out, event, spans)
  }

  out.add("\n]}\n")
  emit(out)
}

fn add_event(edit out: Text, event: Event, spans: [Span]) {
  proved require has_its_span(event, spans)

  match event.kind {
    :begin(span) => {
      open_event(edit out, "B", spans[span].name, event)
      add_args(edit out, spans[span])
    }
    :end(span) => open_event(edit out, "E", spans[span].name, event)
    :tail(link) => open_arrow(edit out, "s", link, event)
    :head(link) => {
      open_arrow(edit out, "f", link, event)
      out.add(`,"bp":"e"`)  // This attaches it to the enclosing span, and not to the next one.
    }
  }

  out.push('}')
}

// Writes the members that all events have. Tracks are threads, numbered from 1 because some viewers
// take thread 0 for the kernel's idle task.
fn open_event(edit out: Text, phase: Str, name: Str, event: Event) {
  out.add("\{\"ph\":\"{phase}\",\"ts\":{event.time.micros()},\"pid\":1,\"tid\":{event.track + 1}")
  out.add(`,"name":`)
  json.quote_into(edit out, name)
}

// A viewer pairs an arrow's two events by their name, category and id.
fn open_arrow(edit out: Text, phase: Str, link: Size, event: Event) {
  open_event(edit out, phase, "link", event)
  out.add(",\"cat\":\"link\",\"id\":{link + 1}")
}

// Counters have an object of their own, so that none can pass for the id or the unfinished mark.
fn add_args(edit out: Text, span: Span) {
  out.add(",\"args\":\{\"id\":{span.id}")
  if span.parent is some(parent) { out.add(",\"parent\":{parent}") }
  if span.end is none { out.add(`,"unfinished":true`) }
  if not span.counters.is_empty() {
    out.add(`,"counters":`)
    json.encode_to(span.counters, edit out)
  }

  out.push('}')
}

spec fn has_its_span(event: Event, spans: [Span]) -> Bool {
  match event.kind {
    :begin(span) | :end(span) => span < spans.size
    :tail(_) | :head(_) => true
  }
}
