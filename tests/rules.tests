// Tries the rules that must always hold on generated recordings, and on every small one.

import random
import timeline { Link, Recording, Span }
import ../src/samples { link, named, span }
import ./support/checks { draw_and_check, draw_off_and_on, draw_with_parents }
import ./support/generators {
  plain_or_named, possible_links, random_recording, three_threads, with_names, without_ties,
}
import ./support/meaning { drawn_end, parent_in_lane }
import ./support/viewer { Bar }

test "the rules hold for any spans, names and links" (seed: u32) {
  var rng = random.new(seed)
  for _ in 0..5 {
    recording = random_recording(edit rng)
    _ = draw_and_check(recording)
    _ = draw_and_check(with_names(recording, edit rng))
  }
}

test "the switch for parent arrows only adds arrows" (seed: u32) {
  var rng = random.new(seed)
  for max_links in [0, 4, 24] {
    recording = random_recording(edit rng, max_links)
    _ = draw_with_parents(recording)
    _ = draw_with_parents(with_names(recording, edit rng))
  }
}

fn depth_of(id: Int, recording: Recording) -> Int {
  parent = recording.spans.first_where(given => given.id == id)?.parent else return 0
  depth_of(parent, recording) + 1
}

test "where calls only go down a chain of services, no tie costs a child its arrow" (seed: u32) {
  var rng = random.new(seed)
  for _ in 0..5 {
    drawn = random_recording(edit rng, max_links: 0)
    spans = drawn.spans.map(given => named(given, "service {depth_of(given.id, drawn)}"))
    picture = draw_with_parents(Recording { ..drawn, spans })
    expect picture.heads.size == spans.count(child => {
      child.parent is some(parent) and picture.bar(parent).start <= drawn_end(child, drawn).micros()
    })
  }
}

test "the rules hold at the ends of time, and for the largest ids" {
  last = Duration.from_seconds(Int.max_value())
  (low, high) = (Int.min_value(), Int.max_value())
  spans: List<Span> = [
    Span { id: low, name: "always", start: -last, end: none },
    Span { id: high, name: "last", start: last, end: last, parent: low },
    Span { id: 0, name: "first", start: -last, end: -last, parent: low },
  ]

  links: List<Link> = [link(0, high), link(high, low), link(low, 0)]
  picture = draw_and_check(Recording { spans, links, stopped_at: each(none, some(last)) })
  expect picture.bars.all((_, bar) => bar.track == 1)
}

test "the rules hold for all families of three spans, with each link and with all links" {
  set_time_limit(120s)
  times = [(0, 0), (0, 1), (0, 2), (1, 1), (1, 2), (2, 2)]
  second_parent: Int? = each(none, some(1))
  third_parent: Int? = each(none, some(1), some(2))
  for a in times {
    for b in times {
      for c in times {
        spans = [
          span(3, c.0, c.1, third_parent),
          span(1, a.0, a.1),
          span(2, b.0, b.1, second_parent),
        ]
        links = possible_links(Recording { spans })
        for only in links { _ = draw_and_check(Recording { spans, links: [only] }) }
        _ = draw_and_check(Recording { spans, links })
      }
    }
  }
}

test "the rules hold with parent arrows for all families of three spans in two lanes" {
  set_time_limit(120s)
  times = [(0, 0), (0, 1), (1, 1), (1, 2)]
  lanes: List<Text> = ["a", each("a", "b"), each("a", "b")]
  third_parent = each(1, 2)
  for a in times {
    for b in times {
      for c in times {
        spans = [
          named(span(3, c.0, c.1, third_parent), lane: lanes[2]),
          named(span(1, a.0, a.1), lane: lanes[0]),
          named(span(2, b.0, b.1, 1), lane: lanes[1]),
        ]
        _ = draw_with_parents(Recording { spans })
        for only in possible_links(Recording { spans }) {
          _ = draw_with_parents(Recording { spans, links: [only] })
        }
      }
    }
  }
}

test "where no times tie, every link and parent arrow joins its spans by time alone" (seed: u32) {
  var rng = random.new(seed)
  recording = without_ties(plain_or_named(random_recording(edit rng), edit rng), edit rng)

  // A child with a link from its parent gets no parent arrow, so those are drawn without the links.
  for picture in [draw_and_check(recording), draw_off_and_on(recording.spans)] {
    for point in picture.tails.values() + picture.heads.values() {
      expect picture.span_by_time(point) == point.span
    }
  }
}

fn is_open_at(bar: Bar, time: Int) -> Bool { bar.end is some(end) and bar.start <= time < end }

fn is_within(inner: Bar, outer: Bar) -> Bool {
  outer.start <= inner.start and inner.end is some(a) and outer.end is some(b) and a <= b
}

test "a child that fits leaves its parent only for a sibling that's in the way" (seed: u32) {
  var rng = random.new(seed)
  recording = plain_or_named(random_recording(edit rng, max_links: 0), edit rng)
  bars = draw_and_check(recording).bars
  for _, child in bars {
    id = parent_in_lane(child.args.id, recording) else continue
    if bars.get(id) is some(parent) and is_within(child, parent) and child.inside != id {
      expect bars.any((_, sibling) => sibling.inside == id and is_open_at(sibling, child.start))
    }
  }
}

test "ordinary calls stay in their callers, however coarse the clock" (seed: u32) {
  var rng = random.new(seed)
  picture = draw_and_check(three_threads(edit rng, each(false, true)))
  expect picture.bars.all((_, bar) => bar.inside == bar.args.parent)
}

test "threads that each have a lane take one track each, however they signal" (seed: u32) {
  var rng = random.new(seed)
  picture = draw_and_check(three_threads(edit rng, has_lanes: true))
  expect picture.thread_labels.all((_, label) => not label.contains("#"))
}
