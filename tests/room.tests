// Checks that links don't cost a child its place in its parent. Each test starts from an order of
// begins and ends that has room for the children, and draws only links that this order can hold.

import random { Rng }
import timeline { Link, Recording, Span }
import ../src/samples { link, span }
import ./drawn { parent_in_lane, plain_or_named, random_recording }
import ./rules { draw_and_check }
import ./viewer { Bar, Picture, Step }

// Links whose causes begin before their effects end. Most are close together, so they tie.
fn links_within(steps: [Step], edit rng: Rng) -> List<Link> {
  var links = List<Link>()
  for _ in 0..rng.below(3 * steps.size) {
    from = rng.below(steps.size)
    to = steps.get(from + 1 + rng.below(10)) else continue
    if steps[from].is_begin and not to.is_begin { links.push(link(steps[from].span, to.span)) }
  }

  links
}

// One thread makes nested calls, under a clock that seldom ticks. Spans are listed as they begin.
fn one_thread(edit rng: Rng) -> (List<Span>, List<Step>) {
  var spans = List<Span>(), steps = List<Step>(), calls = List<Int>(), now = 0
  loop {
    if rng.below(8) == 0 { now += 1 }
    if spans.size < 24 and (calls.size <= 1 or rng.below(2) == 0) {
      steps.push(Step { span: spans.size, is_begin: true, time: now })
      spans.push(span(spans.size, now, none, calls.last()))
      calls.push(spans.size - 1)
    } else {
      id = calls.pop() else return (spans, steps)
      steps.push(Step { span: id, is_begin: false, time: now })
      spans[id].end = now * 1us
    }
  }
}

test "one thread's calls stay in their callers, however they're listed" (seed: u32) {
  var rng = random.new(seed)
  (spans, steps) = one_thread(edit rng)
  var recording = Recording { spans, links: links_within(steps, edit rng) }
  rng.shuffle(edit recording.spans)
  expect draw_and_check(recording).bars.all((_, bar) => bar.inside == bar.args.parent)
}

test "they're written as they happened, if the zero-length ones are listed so" (seed: u32) {
  var rng = random.new(seed)
  (spans, steps) = one_thread(edit rng)
  var listed = spans.filter(given => given.end == given.start)
  for given in spans {
    if given.end != given.start { listed.insert(rng.below(listed.size + 1), given) }
  }

  picture = draw_and_check(Recording { spans: listed, links: links_within(steps, edit rng) })
  expect picture.steps == steps
}

// Another order for a picture's ties, which leaves each track's own order as it is, and each
// parent's begin and end around those of a child in its lane.
fn shuffled_ties(picture: Picture, recording: Recording, edit rng: Rng) -> List<Step> {
  parents = Map.of(recording.spans, given => (given.id, parent_in_lane(given.id, recording)))
  var steps = copy picture.steps
  for _ in 0..20 * steps.size {
    at = rng.below(steps.size - 1)
    (first, second) = (steps[at], steps[at + 1])
    (a, b) = (picture.bar(first.span), picture.bar(second.span))
    is_nested = if first.is_begin {
      parents[second.span] == first.span
    } else {
      parents[first.span] == second.span
    }

    is_held = a.track == b.track or (is_nested and first.is_begin == second.is_begin)
    if first.time == second.time and not is_held { steps.swap(at, at + 1) }
  }

  steps
}

// A link between these says which of the two gets their parent's track.
fn are_rivals(a: Bar, b: Bar) -> Bool {
  a.args.parent == b.args.parent and a.start == b.start and a.end != a.start and b.end != b.start
}

// A few large families, whose members all begin and end at a few instants.
fn crowded_recording(edit rng: Rng) -> Recording {
  var spans: List<Span> = [span(0, 0, 3), span(1, 0, 3)]
  for id in 2..16 {
    (a, b) = (rng.below(4), rng.below(4))
    spans.push(span(id, min(a, b), max(a, b), rng.below(if rng.below(3) == 0 { id } else { 2 })))
  }

  rng.shuffle(edit spans)
  Recording { spans }
}

test "links that a picture already has room for move no child out of its parent" (seed: u32) {
  var rng = random.new(seed)
  var recording = if each(false, true) {
    crowded_recording(edit rng)
  } else {
    random_recording(edit rng, max_links: 0)
  }

  recording = plain_or_named(recording, edit rng)
  before = draw_and_check(recording)
  for _ in 0..5 {
    recording.links = links_within(shuffled_ties(before, recording, edit rng), edit rng)
      .filter(given => not are_rivals(before.bar(given.cause), before.bar(given.effect)))
    after = draw_and_check(recording)
    for id, bar in before.bars { expect after.bar(id).inside == bar.inside }
  }
}
