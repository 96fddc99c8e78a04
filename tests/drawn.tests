// Draws recordings at random, and says from README.md alone what they mean. Times come from a small
// range, so that most of them tie.

import random { Rng }
import timeline { Link, Recording, Span }
import ../src/samples { link, named, span }

// A recording that can be drawn. Its times may be negative, it may not say when it stopped, and
// spans may end, or even start, after it did.
pub fn random_recording(edit rng: Rng, max_links: Int = 24) -> Recording {
  first = rng.below(16) - 12
  last = first + rng.below(if rng.below(4) == 0 { 200 } else { 12 })
  stop: Int? = if rng.below(3) == 0 { none } else { between(edit rng, first, last + 2) }

  var recording = Recording {
    spans: random_spans(edit rng, first, last, min(stop else last, last)),
    stopped_at: stop.map(time => time * 1us),
  }

  var links = possible_links(recording)
  rng.shuffle(edit links)
  recording.links = links.first_items(rng.below(max_links + 1))
  if links.size > 0 and max_links > 0 and rng.below(4) == 0 { recording.links.push(links[0]) }
  recording
}

// Half of the children lie within their parents, and the rest have no regard for them. Ids are
// unlike indexes, so that one can't pass for the other.
fn random_spans(edit rng: Rng, first: Int, last: Int, last_opening: Int) -> List<Span> {
  var spans = List<Span>()
  for index in 0..1 + rng.below(16) {
    parent = if rng.below(5) == 0 { none } else { rng.choice(spans) }
    var low = first, high = last
    if parent is some(outer) and rng.below(2) == 0 {
      (low, high) = (outer.start.micros(), outer.end?.micros() else last)
    }

    start = between(edit rng, low, high)
    is_open = start <= last_opening and rng.below(6) == 0
    end: Int? = if is_open { none } else { between(edit rng, start, high) }
    var drawn = span(index * 3 - 10, start, end, parent?.id)
    for counter in 0..index % 3 {
      drawn.counters["counter {counter}"] = index - 4 * counter - 1
    }

    spans.push(drawn)
  }

  rng.shuffle(edit spans)
  spans
}

// A few spans in up to three lanes, most of which begin or end at 10.
pub fn one_busy_instant(edit rng: Rng) -> Recording {
  times = [(10, 10), (10, 10), (10, 10), (0, 10), (10, 20), (10, 30), (0, 20), (20, 30)]
  var spans = List<Span>()
  for id in 0..3 + rng.below(6) {
    (start, end) = times[rng.below(times.size)]
    given = span(id, start, end, if id == 0 { none } else { rng.below(id) })
    spans.push(if rng.below(2) == 0 { given } else { named(given, lane: "lane {rng.below(3)}") })
  }

  rng.shuffle(edit spans)
  var links = possible_links(Recording { spans })
  rng.shuffle(edit links)
  Recording { spans, links: links.first_items(rng.below(4)) }
}

// Gives some spans names from a small pool, so that lanes are shared, left and come back to.
pub fn with_names(take recording: Recording, edit rng: Rng) -> Recording {
  names: List<Text> = ["main", "io", "UI"]
  rarity = 2 + rng.below(5)
  for edit given in recording.spans {
    if rng.below(2 * rarity) == 0 { given.process = names[rng.below(names.size)] }
    if rng.below(rarity) == 0 { given.lane = names[rng.below(names.size)] }
  }

  recording
}

// Runs the test that calls it twice: on the recording as it is, and with names.
pub fn plain_or_named(take recording: Recording, edit rng: Rng) -> Recording {
  if each(false, true) { with_names(recording, edit rng) } else { recording }
}

fn between(edit rng: Rng, low: Int, high: Int) -> Int { low + rng.below(high - low + 1) }

pub fn possible_links(recording: Recording) -> List<Link> {
  recording.spans.flat_map(cause => {
    effects = recording.spans.filter(effect => drawn_end(effect, recording) >= cause.start)
    effects.map(effect => link(cause.id, effect.id))
  })
}

pub fn drawn_end(given: Span, recording: Recording) -> Duration {
  if (given.end else recording.stopped_at) is some(end) { return end }

  var latest = given.start
  for other in recording.spans {
    latest = max(latest, max(other.start, other.end else latest))
  }

  latest
}

pub data Home { process: Text, lane: Text }

pub fn home_of(id: Int, recording: Recording) -> Home {
  given = recording.spans.first_where(other => other.id == id) else panic("an id is unknown")
  above = given.parent.map(parent => home_of(parent, recording))
    else Home { process: "main", lane: "main" }
  process = given.process else above.process
  Home { process, lane: given.lane else if process == above.process { above.lane } else { "main" } }
}

// A span's parent, if the two share a lane.
pub fn parent_in_lane(id: Int, recording: Recording) -> Int? {
  parent = try recording.spans.first_where(given => given.id == id)?.parent
  if home_of(parent, recording) == home_of(id, recording) { parent } else { none }
}
