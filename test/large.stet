// Writes a million spans and links in each of the shapes that would expose a quadratic step or a
// deep recursion, with and without names, and some with parent arrows. It prints how long each
// took.

import timeline { Link, Recording, Span }

const count = 1_000_000
const lane_count = 100_000
const process_count = 1_000

type Shape =
  | deep
  | deep_instant
  | forked_instant
  | in_turn
  | in_a_row
  | overlapping
  | one_instant
  | at_start
  | answered

// `inherited` names only the root, at a length that would be slow to copy or hash for each span.
type Naming = unnamed | inherited | two_lanes | many_lanes

fn make_span(shape: Shape, id: Int) -> Span {
  if id == 0 { return Span { id, name: "root", start: 0us, end: none } }

  (start, end, parent) = match shape {
    :deep => (id, 2 * count - id, id - 1)
    :deep_instant => (0, 0, id - 1)
    :forked_instant => (0, 0, max(id - 2, 0))  // Each link crosses between two deep branches.
    :in_turn => (id, id + 1, 0)
    :in_a_row => (id + 1, id + 2, 0)
    :overlapping => (id, id + count, 0)
    :one_instant => (0, 0, 0)
    // The root lasts, so children in other lanes end before it begins.
    :at_start | :answered => (0, Int(id == 1), 0)
  }

  Span { id, name: "work", start: start * 1us, end: end * 1us, parent }
}

fn with_names(take span: Span, naming: Naming) -> Span {
  match naming {
    :unnamed => {}
    :inherited => if span.id == 0 { span.process = "p".repeat(1_000_000) }
    :two_lanes => if span.id > 1 { span.lane = "io" }
    :many_lanes => {
      span.process = "service {span.id % process_count}"
      span.lane = "request {span.id % lane_count}"
    }
  }

  span
}

fn make_link(shape: Shape, id: Int) -> Link {
  // Each of these arrows leaves before the root's first child, and so has to get past all the rest.
  if shape is :in_a_row { return Link { cause: 0, effect: id } }
  Link { cause: id, effect: if shape is :in_turn | :answered { 0 } else { (id + 1) % count } }
}

// Parent arrows are turned on if the caller says how many to expect.
fn run(shape: Shape, naming: Naming, parent_arrows: Int? = none) {
  recording = Recording {
    spans: List.filled_by(count, id => with_names(make_span(shape, id), naming)),
    links: List.filled_by(count, id => make_link(shape, id)),
    parent_arrows: parent_arrows is not none,
  }

  started = Clock.monotonic()
  var lines = 0, labels = 0, processes = 0, extra_tracks = 0, parent_events = 0
  timeline.write(recording, chunk => {
    lines += chunk.count("\n")
    if recording.parent_arrows { parent_events += chunk.count(`"cat":"parent"`) }
    if naming is not :unnamed {
      labels += chunk.count(`"ph":"M"`)
      processes += chunk.count(`"process_name"`)
      extra_tracks += chunk.count(" #")
    }
  })

  Console.print(
    "{shape}, {naming}, {parent_events / 2} parent arrows: {Clock.monotonic() - started}"
  )

  // Each span and each link has two events, and there's a line before and after them all.
  if lines != 4 * count + labels + parent_events + 2 { panic("events were lost or repeated") }
  if parent_events != 2 * (parent_arrows else 0) { panic("parent arrows were lost or repeated") }

  lanes = labels / 2 - processes - extra_tracks
  expected = match naming {
    :unnamed => (0, 0)
    :inherited => (1, 1)
    :two_lanes => (1, 2)
    :many_lanes => (process_count, lane_count)
  }

  if (processes, lanes) != expected { panic("labels were lost or repeated") }
}

fn main() {
  for shape in Shape.all {
    // These are only unlike :one_instant with parent arrows.
    if shape is :at_start | :answered { continue }

    run(shape, :unnamed)
    run(shape, :many_lanes)
  }

  run(:deep, :inherited)
  run(:overlapping, :inherited)

  // The root gets none, and nor does its first child, which it links to. With many lanes, neither
  // do the others in the root's own.
  run(:overlapping, :unnamed, parent_arrows: count - 2)
  run(:at_start, :many_lanes, parent_arrows: count - 1 - count / lane_count)

  // Each child links back to the root, so this instant has to be tried again.
  run(:answered, :two_lanes, parent_arrows: count - 2)
}
