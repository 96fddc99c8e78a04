// Makes recordings and links at random. Times come from a small range, so that most of them tie.

import random { Rng }
import timeline { Link, Recording, Span }
import ../../src/samples { link, named, span }
import ./meaning { drawn_end, parent_in_lane }
import ./viewer { Picture, Step }

// A recording that can be drawn. Its times may be negative, it may not say when it stopped, and
// spans may end, or even start, after it did.
pub fn random_recording(edit rng: Rng, max_links: Int = 24) -> Recording {
  first = rng.below(16) - 12
  last = first + rng.below(if rng.below(4) == 0 { 200 } else { 12 })
  stop: Int? = if rng.below(3) == 0 { none } else { between(edit rng, first, last + 2) }

  var recording = Recording {
    spans: random_spans(edit rng, first, last, min(stop else last, last)),
    stopped_at: stop.map(time => time * 1us),
  }

  var links = possible_links(recording)
  rng.shuffle(edit links)
  recording.links = links.first_items(rng.below(max_links + 1))
  if links.size > 0 and max_links > 0 and rng.below(4) == 0 { recording.links.push(links[0]) }
  recording
}

// Half of the children lie within their parents, and the rest have no regard for them. Ids are
// unlike indexes, so that one can't pass for the other.
fn random_spans(edit rng: Rng, first: Int, last: Int, last_opening: Int) -> List<Span> {
  var spans = List<Span>()
  for index in 0..1 + rng.below(16) {
    parent = if rng.below(5) == 0 { none } else { rng.choice(spans) }
    var low = first, high = last
    if parent is some(outer) and rng.below(2) == 0 {
      (low, high) = (outer.start.micros(), outer.end?.micros() else last)
    }

    start = between(edit rng, low, high)
    is_open = start <= last_opening and rng.below(6) == 0
    end: Int? = if is_open { none } else { between(edit rng, start, high) }
    var drawn = span(index * 3 - 10, start, end, parent?.id)
    for counter in 0..index % 3 {
      drawn.counters["counter {counter}"] = index - 4 * counter - 1
    }

    spans.push(drawn)
  }

  rng.shuffle(edit spans)
  spans
}

// A few spans in up to three lanes, most of which begin or end at 10.
pub fn one_busy_instant(edit rng: Rng) -> Recording {
  times = [(10, 10), (10, 10), (10, 10), (0, 10), (10, 20), (10, 30), (0, 20), (20, 30)]
  var spans = List<Span>()
  for id in 0..3 + rng.below(6) {
    (start, end) = times[rng.below(times.size)]
    given = span(id, start, end, if id == 0 { none } else { rng.below(id) })
    spans.push(if rng.below(2) == 0 { given } else { named(given, lane: "lane {rng.below(3)}") })
  }

  rng.shuffle(edit spans)
  var links = possible_links(Recording { spans })
  rng.shuffle(edit links)
  Recording { spans, links: links.first_items(rng.below(4)) }
}

// Gives some spans names from a small pool, so that lanes are shared, left and come back to.
pub fn with_names(take recording: Recording, edit rng: Rng) -> Recording {
  names: List<Text> = ["main", "io", "UI"]
  rarity = 2 + rng.below(5)
  for edit given in recording.spans {
    if rng.below(2 * rarity) == 0 { given.process = names[rng.below(names.size)] }
    if rng.below(rarity) == 0 { given.lane = names[rng.below(names.size)] }
  }

  recording
}

// Runs the test that calls it twice: on the recording as it is, and with names.
pub fn plain_or_named(take recording: Recording, edit rng: Rng) -> Recording {
  if each(false, true) { with_names(recording, edit rng) } else { recording }
}

fn between(edit rng: Rng, low: Int, high: Int) -> Int { low + rng.below(high - low + 1) }

pub fn possible_links(recording: Recording) -> List<Link> {
  recording.spans.flat_map(cause => {
    effects = recording.spans.filter(effect => drawn_end(effect, recording) >= cause.start)
    effects.map(effect => link(cause.id, effect.id))
  })
}

// A few large families, whose members all begin and end at a few instants.
pub fn crowded_recording(edit rng: Rng) -> Recording {
  var spans: List<Span> = [span(0, 0, 3), span(1, 0, 3)]
  for id in 2..16 {
    (a, b) = (rng.below(4), rng.below(4))
    spans.push(span(id, min(a, b), max(a, b), rng.below(if rng.below(3) == 0 { id } else { 2 })))
  }

  rng.shuffle(edit spans)
  Recording { spans }
}

// A recording with no links. In a busy one, some spans are cut loose from their parents.
pub fn unlinked_recording(edit rng: Rng) -> Recording {
  if each(false, true) {
    return with_names(random_recording(edit rng, max_links: 0), edit rng)
  }

  var spans = one_busy_instant(edit rng).spans
  for edit given in spans {
    if rng.below(4) == 0 { given.parent = none }
  }

  Recording { spans }
}

// One thread makes nested calls, under a clock that seldom ticks. Spans are listed as they begin.
pub fn one_thread(edit rng: Rng) -> (List<Span>, List<Step>) {
  var spans = List<Span>(), steps = List<Step>(), calls = List<Int>(), now = 0
  loop {
    if rng.below(8) == 0 { now += 1 }
    if spans.size < 24 and (calls.size <= 1 or rng.below(2) == 0) {
      steps.push(Step { span: spans.size, is_begin: true, time: now })
      spans.push(span(spans.size, now, none, calls.last()))
      calls.push(spans.size - 1)
    } else {
      id = calls.pop() else return (spans, steps)
      steps.push(Step { span: id, is_begin: false, time: now })
      spans[id].end = now * 1us
    }
  }
}

// Three threads make nested calls and signal each other, under a clock that seldom ticks.
pub fn three_threads(edit rng: Rng, has_lanes: Bool) -> Recording {
  var spans = List<Span>(), links = List<Link>(), now = 0
  var threads = List.filled(3, List<Int>())
  for _ in 0..120 {
    thread = rng.below(threads.size)
    edit calls = threads[thread]
    match rng.below(9) {
      0 => now += 1
      1..=3 => {
        spans.push(span(spans.size, now, none, calls.last()))
        if has_lanes and calls.is_empty() { spans[spans.size - 1].lane = "thread {thread}" }
        calls.push(spans.size - 1)
      }
      4..=6 => if calls.pop() is some(id) { spans[id].end = now * 1us }
      else => if calls.last() is some(id) {
        links.push(link(spans.size - 1 - rng.below(min(spans.size, 5)), id))
      }
    }
  }

  Recording { spans, links, stopped_at: now * 1us }
}

// Stretches time, and moves each begin and end so that it's at least 2us from all the others.
pub fn without_ties(recording: Recording, edit rng: Rng) -> Recording {
  var spans = copy recording.spans, offsets = List.filled_by(2 * spans.size, index => index * 2us)
  rng.shuffle(edit offsets)
  for index, given in recording.spans {
    (a, b) = (offsets[2 * index], offsets[2 * index + 1])
    spans[index].start = given.start * 100 + min(a, b)
    spans[index].end = drawn_end(given, recording) * 100 + max(a, b)
  }

  Recording { spans, links: possible_links(Recording { spans }) }
}

pub fn damaged_recording(seed: u32) -> Recording {
  var rng = random.new(seed), recording = random_recording(edit rng, max_links: 4)
  if rng.below(2) == 0 { recording = with_names(recording, edit rng) }
  for _ in 0..=rng.below(3) { damage(edit recording, edit rng) }
  recording
}

// Makes one small change, which may be harmless.
fn damage(edit recording: Recording, edit rng: Rng) {
  other = copy recording.spans[rng.below(recording.spans.size)]
  id = other.id + Int(rng.below(4) == 0)  // No span has the id after another's.
  time = other.start + (rng.below(3) - 1) * 1us
  at = rng.below(recording.spans.size)
  match rng.below(9) {
    0 => recording.spans[at].id = id
    1 => recording.spans[at].end = time
    2 => recording.spans[at].end = none
    3 | 4 => recording.spans[at].parent = id
    5 => recording.stopped_at = time
    6 => recording.links.push(link(id, recording.spans[at].id))
    7 => recording.links.push(link(recording.spans[at].id, id))
    else => if rng.below(2) == 0 {
      recording.spans[at].process = ""
    } else {
      recording.spans[at].lane = ""
    }
  }
}

// Links whose causes begin before their effects end. Most are close together, so they tie.
pub fn links_within(steps: [Step], edit rng: Rng) -> List<Link> {
  var links = List<Link>()
  for _ in 0..rng.below(3 * steps.size) {
    from = rng.below(steps.size)
    to = steps.get(from + 1 + rng.below(10)) else continue
    if steps[from].is_begin and not to.is_begin { links.push(link(steps[from].span, to.span)) }
  }

  links
}

// Another order for a picture's ties, which leaves each track's own order as it is, and each
// parent's begin and end around those of a child in its lane.
pub fn shuffled_ties(picture: Picture, recording: Recording, edit rng: Rng) -> List<Step> {
  parents = Map.of(recording.spans, given => (given.id, parent_in_lane(given.id, recording)))
  var steps = copy picture.steps
  for _ in 0..20 * steps.size {
    at = rng.below(steps.size - 1)
    (first, second) = (steps[at], steps[at + 1])
    (a, b) = (picture.bar(first.span), picture.bar(second.span))
    is_nested = if first.is_begin {
      parents[second.span] == first.span
    } else {
      parents[first.span] == second.span
    }

    is_held = a.track == b.track or (is_nested and first.is_begin == second.is_begin)
    if first.time == second.time and not is_held { steps.swap(at, at + 1) }
  }

  steps
}
