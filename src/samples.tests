// Short ways for tests to write recordings. Times are in microseconds.

import ./recording { Link, Span }

pub fn span(id: Int, start: Int, end: Int?, parent: Int? = none) -> Span {
  Span { id, name: "span {id}", start: start * 1us, end: end.map(time => time * 1us), parent }
}

pub fn named(given: Span, process: Text? = none, lane: Text? = none) -> Span {
  Span { ..given, process, lane }
}

pub fn link(cause: Int, effect: Int) -> Link { Link { cause, effect } }
