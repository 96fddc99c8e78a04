// Checks the rules in NOTES.md on what a viewer makes of the text.

import random { Rng }
import timeline { Link, Recording, Span }
import ../src/samples { link, named, span }
import ./drawn {
  Home, drawn_end, home_of, parent_in_lane, plain_or_named, possible_links, random_recording,
  with_names,
}
import ./viewer { Bar, Picture, Step, view }

// The viewer itself checks nesting and the order of times.
pub fn draw_and_check(recording: Recording) -> Picture {
  picture = view(timeline.to_json(recording))
  expect picture.bars.size == recording.spans.size

  for given in recording.spans {
    bar = picture.bars.get(given.id) else panic("a span is missing")
    expect bar.name == given.name and bar.args.parent == given.parent
    expect bar.start == given.start.micros() and bar.end == drawn_end(given, recording).micros()
    expect bar.args.unfinished == (given.end is none) and bar.args.counters == given.counters
    expect bar.inside is none or bar.inside == given.parent
  }

  for index, given in recording.links {
    expect picture.tails.get(index + 1)?.span == given.cause
    expect picture.heads.get(index + 1)?.span == given.effect
    expect picture.arrow_names.get(index + 1) == "link"
  }

  check_parent_arrows(picture, recording)

  if recording.spans.all(given => given.process is none and given.lane is none) {
    expect picture.process_labels.is_empty() and picture.bars.all((_, bar) => bar.process == 1)
  } else {
    check_lanes(picture, recording)
  }

  picture
}

// Expects every arrow after the links' to be a parent arrow, with its children in their order.
fn check_parent_arrows(picture: Picture, recording: Recording) {
  var id: Int = recording.links.size
  for child in recording.spans {
    parent = child.parent else continue
    is_stray =
      picture.bar(child.id).inside != parent and not recording.links.has(link(parent, child.id))
    if not recording.parent_arrows or not is_stray { continue }

    if picture.heads.get(id + 1)?.span == child.id {
      id += 1
      expect picture.tails[id].span == parent and picture.arrow_names[id] == "parent"
    } else {
      expect drawn_end(child, recording).micros() <= picture.bar(parent).start
    }
  }

  expect picture.heads.size == id
}

// Walks through the lanes in their order, and expects each to have the next threads to itself.
fn check_lanes(picture: Picture, recording: Recording) {
  lanes = picture.bars.values().group_by(bar => home_of(bar.args.id, recording))
  homes = lanes.keys().sorted_by(home => {
    in_process = lanes.filter((other, _) => other.process == home.process).values().join([])
    (earliest(in_process), home.process.bytes, earliest(lanes[home]), home.lane.bytes)
  })

  var processes = List<Text>(), tid = 0
  for home in homes {
    processes.push_unique(home.process)
    pid = processes.size
    expect picture.process_labels.get(pid) == home.process
    expect lanes[home].all(bar => bar.process == pid)
    for index, track in Set.of(lanes[home].map(bar => bar.track)).keys().sorted() {
      tid += 1
      label = if index == 0 { home.lane } else { "{home.lane} #{index + 1}" }
      expect track == tid and picture.thread_labels.get((pid, tid)) == label
    }
  }
}

fn earliest(bars: [Bar]) -> Int {
  bars.map(bar => bar.start).min() else panic("a lane is empty")
}

test "the rules hold for any spans, names and links" (seed: u32) {
  var rng = random.new(seed)
  for _ in 0..5 {
    recording = random_recording(edit rng)
    _ = draw_and_check(recording)
    _ = draw_and_check(with_names(recording, edit rng))
  }
}

// Draws a recording with parent arrows and without, and returns the picture that has them.
pub fn draw_with_parents(recording: Recording) -> Picture {
  plain = draw_and_check(Recording { ..recording, parent_arrows: false })
  picture = draw_and_check(Recording { ..recording, parent_arrows: true })
  expect picture.bars == plain.bars and settled_steps(picture) == settled_steps(plain)
  expect picture.process_labels == plain.process_labels
  expect picture.thread_labels == plain.thread_labels
  for id in 1..=recording.links.size {
    expect picture.tails[id] == plain.tails[id] and picture.heads[id] == plain.heads[id]
  }

  picture
}

// The begins and ends in order. Where a child ends as its parent starts on another track, one track
// may have had to wait for another, so each track's steps of that instant are put together.
fn settled_steps(picture: Picture) -> List<Step> {
  touches = picture.bars.filter_map((_, child) => {
    parent = picture.bar(try child.args.parent)
    if child.end == parent.start and child.track != parent.track { parent.start } else { none }
  })

  picture.steps.sorted_by(step => {
    (step.time, if touches.has(step.time) { picture.bar(step.span).track } else { 0 })
  })
}

test "the switch for parent arrows only adds arrows" (seed: u32) {
  var rng = random.new(seed)
  for max_links in [0, 4, 24] {
    recording = random_recording(edit rng, max_links)
    _ = draw_with_parents(recording)
    _ = draw_with_parents(with_names(recording, edit rng))
  }
}

fn depth_of(id: Int, recording: Recording) -> Int {
  parent = recording.spans.first_where(given => given.id == id)?.parent else return 0
  depth_of(parent, recording) + 1
}

test "where calls only go down a chain of services, no tie costs a child its arrow" (seed: u32) {
  var rng = random.new(seed)
  for _ in 0..5 {
    drawn = random_recording(edit rng, max_links: 0)
    spans = drawn.spans.map(given => named(given, "service {depth_of(given.id, drawn)}"))
    picture = draw_with_parents(Recording { ..drawn, spans })
    expect picture.heads.size == spans.count(child => {
      child.parent is some(parent) and picture.bar(parent).start <= drawn_end(child, drawn).micros()
    })
  }
}

test "the rules hold at the ends of time, and for the largest ids" {
  last = Duration.from_seconds(Int.max_value())
  (low, high) = (Int.min_value(), Int.max_value())
  spans: List<Span> = [
    Span { id: low, name: "always", start: -last, end: none },
    Span { id: high, name: "last", start: last, end: last, parent: low },
    Span { id: 0, name: "first", start: -last, end: -last, parent: low },
  ]

  links: List<Link> = [link(0, high), link(high, low), link(low, 0)]
  picture = draw_and_check(Recording { spans, links, stopped_at: each(none, some(last)) })
  expect picture.bars.all((_, bar) => bar.track == 1)
}

test "the rules hold for all families of three spans, with each link and with all links" {
  set_time_limit(120s)
  times = [(0, 0), (0, 1), (0, 2), (1, 1), (1, 2), (2, 2)]
  second_parent: Int? = each(none, some(1))
  third_parent: Int? = each(none, some(1), some(2))
  for a in times {
    for b in times {
      for c in times {
        spans = [
          span(3, c.0, c.1, third_parent),
          span(1, a.0, a.1),
          span(2, b.0, b.1, second_parent),
        ]
        links = possible_links(Recording { spans })
        for only in links { _ = draw_and_check(Recording { spans, links: [only] }) }
        _ = draw_and_check(Recording { spans, links })
      }
    }
  }
}

test "they hold with parent arrows too, wherever the three are put in two lanes" {
  set_time_limit(120s)
  times = [(0, 0), (0, 1), (1, 1), (1, 2)]
  lanes: List<Text> = ["a", each("a", "b"), each("a", "b")]
  third_parent = each(1, 2)
  for a in times {
    for b in times {
      for c in times {
        spans = [
          named(span(3, c.0, c.1, third_parent), lane: lanes[2]),
          named(span(1, a.0, a.1), lane: lanes[0]),
          named(span(2, b.0, b.1, 1), lane: lanes[1]),
        ]
        _ = draw_with_parents(Recording { spans })
        for only in possible_links(Recording { spans }) {
          _ = draw_with_parents(Recording { spans, links: [only] })
        }
      }
    }
  }
}

// Stretches time, and moves each begin and end so that it's at least 2us from all the others.
fn without_ties(recording: Recording, edit rng: Rng) -> Recording {
  var spans = copy recording.spans, offsets = List.filled_by(2 * spans.size, index => index * 2us)
  rng.shuffle(edit offsets)
  for index, given in recording.spans {
    (a, b) = (offsets[2 * index], offsets[2 * index + 1])
    spans[index].start = given.start * 100 + min(a, b)
    spans[index].end = drawn_end(given, recording) * 100 + max(a, b)
  }

  Recording { spans, links: possible_links(Recording { spans }) }
}

test "where no times tie, every arrow joins its spans by time alone" (seed: u32) {
  var rng = random.new(seed)
  recording = without_ties(plain_or_named(random_recording(edit rng), edit rng), edit rng)
  picture = draw_and_check(recording)
  for point in picture.tails.values() + picture.heads.values() {
    expect picture.span_by_time(point) == point.span
  }
}

fn is_open_at(bar: Bar, time: Int) -> Bool { bar.end is some(end) and bar.start <= time < end }

fn is_within(inner: Bar, outer: Bar) -> Bool {
  outer.start <= inner.start and inner.end is some(a) and outer.end is some(b) and a <= b
}

test "a child that fits leaves its parent only for a sibling that's in the way" (seed: u32) {
  var rng = random.new(seed)
  recording = plain_or_named(random_recording(edit rng, max_links: 0), edit rng)
  bars = draw_and_check(recording).bars
  for _, child in bars {
    id = parent_in_lane(child.args.id, recording) else continue
    if bars.get(id) is some(parent) and is_within(child, parent) and child.inside != id {
      expect bars.any((_, sibling) => sibling.inside == id and is_open_at(sibling, child.start))
    }
  }
}

test "where no times tie, every parent arrow joins its spans by time alone" (seed: u32) {
  var rng = random.new(seed)
  recording = without_ties(plain_or_named(random_recording(edit rng), edit rng), edit rng)
  picture = draw_with_parents(Recording { spans: recording.spans })
  for point in picture.tails.values() + picture.heads.values() {
    expect picture.span_by_time(point) == point.span
  }
}

// Three threads make nested calls and signal each other, under a clock that seldom ticks.
fn three_threads(edit rng: Rng, has_lanes: Bool) -> Recording {
  var spans = List<Span>(), links = List<Link>(), now = 0
  var threads = List.filled(3, List<Int>())
  for _ in 0..120 {
    thread = rng.below(threads.size)
    edit calls = threads[thread]
    match rng.below(9) {
      0 => now += 1
      1..=3 => {
        spans.push(span(spans.size, now, none, calls.last()))
        if has_lanes and calls.is_empty() { spans[spans.size - 1].lane = "thread {thread}" }
        calls.push(spans.size - 1)
      }
      4..=6 => if calls.pop() is some(id) { spans[id].end = now * 1us }
      else => if calls.last() is some(id) {
        links.push(link(spans.size - 1 - rng.below(min(spans.size, 5)), id))
      }
    }
  }

  Recording { spans, links, stopped_at: now * 1us }
}

test "ordinary calls stay in their callers, however coarse the clock" (seed: u32) {
  var rng = random.new(seed)
  picture = draw_and_check(three_threads(edit rng, each(false, true)))
  expect picture.bars.all((_, bar) => bar.inside == bar.args.parent)
}

test "threads that each have a lane take one track each, however they signal" (seed: u32) {
  var rng = random.new(seed)
  picture = draw_and_check(three_threads(edit rng, has_lanes: true))
  expect picture.thread_labels.all((_, label) => not label.contains("#"))
}
