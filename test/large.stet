// Writes a million spans and links in each of the shapes that would expose a quadratic step or a
// deep recursion, and prints how long each took.

import timeline { Link, Recording, Span }

const count = 1_000_000

type Shape = deep | deep_instant | forked_instant | in_turn | overlapping | one_instant

fn make_span(shape: Shape, id: Int) -> Span {
  if id == 0 { return Span { id, name: "root", start: 0us, end: none } }

  (start, end, parent) = match shape {
    :deep => (id, 2 * count - id, id - 1)
    :deep_instant => (0, 0, id - 1)
    :forked_instant => (0, 0, max(id - 2, 0))  // Each link crosses between two deep branches.
    :in_turn => (id, id + 1, 0)
    :overlapping => (id, id + count, 0)
    :one_instant => (0, 0, 0)
  }

  Span { id, name: "work", start: start * 1us, end: end * 1us, parent }
}

fn make_link(shape: Shape, id: Int) -> Link {
  Link { cause: id, effect: if shape is :in_turn { 0 } else { (id + 1) % count } }
}

fn main() {
  for shape in Shape.all {
    recording = Recording {
      spans: List.filled_by(count, id => make_span(shape, id)),
      links: List.filled_by(count, id => make_link(shape, id)),
    }

    started = Clock.monotonic()
    var lines = 0
    timeline.write(recording, chunk => lines += chunk.count("\n"))
    Console.print("{shape}: {Clock.monotonic() - started}")

    // Each span and each link has two events, and there's a line before and after them all.
    if lines != 4 * count + 2 { panic("events were lost or repeated") }
  }
}
