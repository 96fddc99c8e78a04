// What a recording means, in the caller's own ids and times. Only claims use this.

import ./recording { Problem, Recording, Span }

// Whether a span should be drawn up to this time.
pub spec fn is_drawn_end(end: Duration, span: Span, recording: Recording) -> Bool {
  if (span.end else recording.stopped_at) is some(given) { return end == given }
  is_latest_time(end, recording.spans)
}

pub spec fn is_latest_time(time: Duration, spans: [Span]) -> Bool {
  (any span in spans { span.start == time or span.end == time }) and every span in spans {
    span.start <= time and if span.end is some(end) { end <= time }
  }
}

// Whether a refusal would be true of a recording.
pub spec fn has_problem(recording: Recording, problem: Problem) -> Bool {
  spans = recording.spans
  match problem {
    :repeated_id(id) => any j, span in spans {
      span.id == id and any i in 0..j { spans[i].id == id }
    }
    :ends_before_start(id) => any span in spans {
      span.id == id and span.end is some(end) and end < span.start
    }
    :opens_after_stop(id) => any span in spans {
      span.id == id
        and span.end is none
        and recording.stopped_at is some(stop)
        and stop < span.start
    }
    :unknown_parent(id, parent) => not has_id(spans, parent)
      and any span in spans { span.id == id and span.parent == parent }
    :own_ancestor(id) => any generations in 1..=spans.size {
      ancestor_id(id, generations, spans) == id
    }
    :unknown_linked_span(id) => not has_id(spans, id)
      and any link in recording.links { link.cause == id or link.effect == id }
    :effect_before_cause(link) => recording.links.has(link) and any cause in spans {
      cause.id == link.cause and any effect in spans {
        effect.id == link.effect
          and (effect.end else recording.stopped_at) is some(end)
          and end < cause.start
      }
    }
    :empty_name(id) => any span in spans {
      span.id == id and (span.process == "" or span.lane == "")
    }
  }
}

pub spec fn has_id(spans: [Span], id: Int) -> Bool {
  any span in spans { span.id == id }
}

pub spec fn has_link(recording: Recording, cause: Int, effect: Int) -> Bool {
  any link in recording.links { link.cause == cause and link.effect == effect }
}

// The id of the span that's this many generations above another.
pub spec fn ancestor_id(id: Int, generations: Int, spans: [Span]) -> Int? {
  if generations <= 0 { return id }
  below = try ancestor_id(id, generations - 1, spans)
  index = try spans.find_where(span => span.id == below)
  if spans[index].parent is some(parent) { parent } else { none }
}

// The names of a process, and of a lane in it.
pub data Home { process: Text, lane: Text }

// Where a span belongs, given where its parent does if it has one.
pub spec fn home_of(span: Span, parent: Home?) -> Home {
  outer = parent else Home { process: "main", lane: "main" }
  process = span.process else outer.process
  Home { process, lane: span.lane else if process == outer.process { outer.lane } else { "main" } }
}
