// Writes a million spans and links in each of the shapes that would expose a quadratic step or a
// deep recursion, with and without names, and prints how long each took.

import timeline { Link, Recording, Span }

const count = 1_000_000
const lane_count = 100_000
const process_count = 1_000

type Shape = deep | deep_instant | forked_instant | in_turn | overlapping | one_instant

// `inherited` names only the root, at a length that would be slow to copy or hash for each span.
type Naming = unnamed | inherited | many_lanes

fn make_span(shape: Shape, id: Int) -> Span {
  if id == 0 { return Span { id, name: "root", start: 0us, end: none } }

  (start, end, parent) = match shape {
    :deep => (id, 2 * count - id, id - 1)
    :deep_instant => (0, 0, id - 1)
    :forked_instant => (0, 0, max(id - 2, 0))  // Each link crosses between two deep branches.
    :in_turn => (id, id + 1, 0)
    :overlapping => (id, id + count, 0)
    :one_instant => (0, 0, 0)
  }

  Span { id, name: "work", start: start * 1us, end: end * 1us, parent }
}

fn with_names(take span: Span, naming: Naming) -> Span {
  match naming {
    :unnamed => {}
    :inherited => if span.id == 0 { span.process = "p".repeat(1_000_000) }
    :many_lanes => {
      span.process = "service {span.id % process_count}"
      span.lane = "request {span.id % lane_count}"
    }
  }

  span
}

fn make_link(shape: Shape, id: Int) -> Link {
  Link { cause: id, effect: if shape is :in_turn { 0 } else { (id + 1) % count } }
}

fn run(shape: Shape, naming: Naming) {
  recording = Recording {
    spans: List.filled_by(count, id => with_names(make_span(shape, id), naming)),
    links: List.filled_by(count, id => make_link(shape, id)),
  }

  started = Clock.monotonic()
  var lines = 0, labels = 0, processes = 0, extra_tracks = 0
  timeline.write(recording, chunk => {
    lines += chunk.count("\n")
    if naming is not :unnamed {
      labels += chunk.count(`"ph":"M"`)
      processes += chunk.count(`"process_name"`)
      extra_tracks += chunk.count(" #")
    }
  })

  Console.print("{shape}, {naming}: {Clock.monotonic() - started}")

  // Each span and each link has two events, and there's a line before and after them all.
  if lines != 4 * count + labels + 2 { panic("events were lost or repeated") }

  lanes = labels / 2 - processes - extra_tracks
  expected = match naming {
    :unnamed => (0, 0)
    :inherited => (1, 1)
    :many_lanes => (process_count, lane_count)
  }

  if (processes, lanes) != expected { panic("labels were lost or repeated") }
}

fn main() {
  for shape in Shape.all {
    run(shape, :unnamed)
    run(shape, :many_lanes)
  }

  run(:deep, :inherited)
  run(:overlapping, :inherited)
}
