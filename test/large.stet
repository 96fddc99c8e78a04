// Writes a million spans and links in each of the shapes that would expose a quadratic step or a
// deep recursion, with and without names, and some with parent arrows. It prints how long each
// took.

import timeline { Link, Recording, Span }

const count = 1_000_000
const lane_count = 100_000
const process_count = 1_000

// `inherited` names only the root, at a length that would be slow to copy or hash for each span.
type Naming = unnamed | inherited | two_lanes | many_lanes

// Parent arrows are turned on if a run says how many to expect.
data Run { naming: Naming, parent_arrows: Int? = none }

// What a shape has for each id: a span's times in microseconds, its parent, and a link. Span 0 is
// always an open root, so only its link is used.
data Item { start: Int, end: Int, parent: Int = 0, link: Link }

const usual_runs: List<Run> = [Run { naming: :unnamed }, Run { naming: :many_lanes }]

fn main() {
  deep()
  deep_instant()
  forked_instant()
  in_turn()
  in_a_row()
  overlapping()
  one_instant()
  at_start()
  answered()
}

// Each span is inside the one before.
fn deep() {
  try_shape("deep", usual_runs + [Run { naming: :inherited }], id => {
    Item { start: id, end: 2 * count - id, parent: id - 1, link: to_next(id) }
  })
}

// Each span is inside the one before, and none has any length.
fn deep_instant() {
  try_shape("deep_instant", usual_runs, id => {
    Item { start: 0, end: 0, parent: id - 1, link: to_next(id) }
  })
}

// Each link crosses between two deep branches.
fn forked_instant() {
  try_shape("forked_instant", usual_runs, id => {
    Item { start: 0, end: 0, parent: max(id - 2, 0), link: to_next(id) }
  })
}

// The root's children follow each other, and each links back to it.
fn in_turn() {
  try_shape("in_turn", usual_runs, id => Item { start: id, end: id + 1, link: to_root(id) })
}

// Each arrow leaves before the root's first child, and so has to get past all the rest.
fn in_a_row() {
  try_shape("in_a_row", usual_runs, id => {
    Item { start: id + 1, end: id + 2, link: Link { cause: 0, effect: id } }
  })
}

// All the root's children overlap. Each gets a parent arrow but the first, which the root links to.
fn overlapping() {
  runs =
    usual_runs + [Run { naming: :inherited }, Run { naming: :unnamed, parent_arrows: count - 2 }]
  try_shape("overlapping", runs, id => Item { start: id, end: id + count, link: to_next(id) })
}

// The root's children all have no length, at the same instant.
fn one_instant() {
  try_shape("one_instant", usual_runs, id => Item { start: 0, end: 0, link: to_next(id) })
}

// The first child makes the root last, so children in other lanes end before the root begins. That
// child gets no parent arrow, since the root links to it, and nor does any span in the root's lane.
fn at_start() {
  run = Run { naming: :many_lanes, parent_arrows: count - 1 - count / lane_count }
  try_shape("at_start", [run], id => Item { start: 0, end: Int(id == 1), link: to_next(id) })
}

// The spans are those of `at_start`, but each links back to the root, so the instant gets a second
// try. All but the root and its first child are in another lane, and get parent arrows.
fn answered() {
  run = Run { naming: :two_lanes, parent_arrows: count - 2 }
  try_shape("answered", [run], id => Item { start: 0, end: Int(id == 1), link: to_root(id) })
}

fn to_next(id: Int) -> Link { Link { cause: id, effect: (id + 1) % count } }
fn to_root(id: Int) -> Link { Link { cause: id, effect: 0 } }

fn try_shape(shape: Str, runs: [Run], item: fn(Int) -> Item) {
  for run in runs {
    recording = Recording {
      spans: List.filled_by(count, id => with_names(make_span(id, item(id)), run.naming)),
      links: List.filled_by(count, id => item(id).link),
      parent_arrows: run.parent_arrows is not none,
    }

    write_and_check(shape, run, recording)
  }
}

fn make_span(id: Int, item: Item) -> Span {
  if id == 0 { return Span { id, name: "root", start: 0us, end: none } }
  Span { id, name: "work", start: item.start * 1us, end: item.end * 1us, parent: item.parent }
}

fn with_names(take span: Span, naming: Naming) -> Span {
  match naming {
    :unnamed => {}
    :inherited => if span.id == 0 { span.process = "p".repeat(1_000_000) }
    :two_lanes => if span.id > 1 { span.lane = "io" }
    :many_lanes => {
      span.process = "service {span.id % process_count}"
      span.lane = "request {span.id % lane_count}"
    }
  }

  span
}

fn write_and_check(shape: Str, run: Run, recording: Recording) {
  started = Clock.monotonic()
  var lines = 0, labels = 0, processes = 0, extra_tracks = 0, parent_events = 0
  timeline.write(recording, chunk => {
    lines += chunk.count("\n")
    if recording.parent_arrows { parent_events += chunk.count(`"cat":"parent"`) }
    if run.naming is not :unnamed {
      labels += chunk.count(`"ph":"M"`)
      processes += chunk.count(`"process_name"`)
      extra_tracks += chunk.count(" #")
    }
  })

  Console.print(
    "{shape}, {run.naming}, {parent_events / 2} parent arrows: {Clock.monotonic() - started}"
  )

  // Each span and each link has two events, and there's a line before and after them all.
  if lines != 4 * count + labels + parent_events + 2 { panic("events were lost or repeated") }
  if parent_events != 2 * (run.parent_arrows else 0) {
    panic("parent arrows were lost or repeated")
  }

  lanes = labels / 2 - processes - extra_tracks
  expected = match run.naming {
    :unnamed => (0, 0)
    :inherited => (1, 1)
    :two_lanes => (1, 2)
    :many_lanes => (process_count, lane_count)
  }

  if (processes, lanes) != expected { panic("labels were lost or repeated") }
}
