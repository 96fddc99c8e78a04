// Compares tracks, arrow times and the order of ties with slow models of what README.md and
// NOTES.md say. Where times tie, "first" means first in the text.

import random
import timeline { Link, Recording, Span }
import ../src/samples { named, span }
import ./support/checks { draw_and_check }
import ./support/generators { plain_or_named, possible_links, random_recording, with_names }
import ./support/meaning { drawn_end, home_of, parent_in_lane }
import ./support/viewer { Picture, Point, Step }

// The innermost span on a track, just before a step.
fn Picture.top(self, track: Int, at: Int) -> Int? {
  open = @steps[..at].filter(step => step.is_begin and @end_of(step.span) >= at)
  open.last_where(step => @bar(step.span).track == track)?.span
}

fn Picture.expected_track(self, id: Int, recording: Recording) -> Int {
  at = @begin_of(id)
  if parent_in_lane(id, recording) is some(parent) and @begin_of(parent) < at {
    track = @bar(parent).track
    top = @top(track, at)
    if top is none or (top == parent and @end_of(id) < @end_of(parent)) { return track }
  }

  lane = @bars.filter((other, _) => home_of(other, recording) == home_of(id, recording))
  var track = lane.map((_, bar) => bar.track).min() else panic("a span is in its own lane")
  while @top(track, at) is not none { track += 1 }
  track
}

test "a span takes its parent's track if it can, and else its lane's lowest idle one" (seed: u32) {
  var rng = random.new(seed)
  recording = plain_or_named(random_recording(edit rng), edit rng)
  picture = draw_and_check(recording)
  for id, bar in picture.bars { expect bar.track == picture.expected_track(id, recording) }
}

// One lane's spans and the links among them, as a recording that has no names.
fn lane_alone(id: Int, recording: Recording) -> Recording {
  ids = recording.spans
    .map(given => given.id)
    .filter(other => home_of(other, recording) == home_of(id, recording))
  spans = recording.spans.filter(given => ids.has(given.id)).map(given => {
    parent = parent_in_lane(given.id, recording)
    Span { ..named(given), parent, end: drawn_end(given, recording) }
  })

  Recording {
    spans,
    links: recording.links.filter(given => ids.has(given.cause) and ids.has(given.effect)),
  }
}

test "a lane is laid out as it would be alone, if no link joins it to another" (seed: u32) {
  var rng = random.new(seed), recording = with_names(random_recording(edit rng), edit rng)
  recording.links = recording.links.filter(given => {
    home_of(given.cause, recording) == home_of(given.effect, recording)
  })

  picture = draw_and_check(recording)
  alone = draw_and_check(lane_alone(recording.spans[0].id, recording))
  expect alone.steps == picture.steps.filter(step => alone.bars.has(step.span))
  expect Set.of(alone.bars.map((id, bar) => picture.bar(id).track - bar.track)).size == 1
}

test "a link across lanes moves no span, unless its effect ends as its cause starts" (seed: u32) {
  var rng = random.new(seed)
  var recording = with_names(random_recording(edit rng, max_links: 0), edit rng)
  before = draw_and_check(recording)
  recording.links = possible_links(recording).filter(given => {
    home_of(given.cause, recording) != home_of(given.effect, recording)
      and before.bar(given.effect).end != before.bar(given.cause).start
  })

  expect draw_and_check(recording).bars == before.bars
}

// Walks back from just before a step, until no child is in the way.
fn Picture.time_before(self, id: Int, step: Int) -> Int {
  var at = step
  while @top(@bar(id).track, at) != id { at -= 1 }
  @steps[at].time
}

// Walks on from just after a step, until no child is in the way.
fn Picture.time_after(self, id: Int, step: Int) -> Int {
  var at = step
  while @top(@bar(id).track, at + 1) != id { at += 1 }
  @steps[at].time
}

// Moves a time by a microsecond, if the span has the new time to itself.
fn Picture.nudged(self, id: Int, time: Int, shift: Int) -> Int {
  if @span_by_time(Point { span: id, time: time + shift }) == id { time + shift } else { time }
}

fn Picture.expected_times(self, link: Link) -> (Int, Int) {
  (cause, effect) = (@bar(link.cause), @bar(link.effect))
  if cause.start < effect.start {
    tail = @time_before(link.cause, min(@end_of(link.cause), @begin_of(link.effect)))
    return (@nudged(link.cause, tail, -1), @nudged(link.effect, effect.start, 1))
  }

  outlasts = effect.start < cause.start and cause.end is some(a) and effect.end is some(b) and a < b
  at = if outlasts { @end_of(link.cause) } else { @begin_of(link.cause) }
  head = @nudged(link.effect, @time_after(link.effect, max(at, @begin_of(link.effect))), 1)
  (min(@nudged(link.cause, @steps[at].time, if outlasts { -1 } else { 1 }), head), head)
}

// Takes an end that's among a span's children to the nearest microsecond in one direction that the
// span has to itself, if there is one.
fn Picture.cleared(self, id: Int, time: Int, step: Int) -> Int {
  bar = @bar(id)
  end = bar.end else panic("a span has no end")
  var moved = time
  while bar.start < moved < end {
    if @span_by_time(Point { span: id, time: moved }) == id { return moved }
    moved += step
  }

  time
}

test "an arrow's ends are at the times that README.md gives" (seed: u32) {
  var rng = random.new(seed)
  recording = plain_or_named(random_recording(edit rng), edit rng)
  picture = draw_and_check(recording)
  for index, link in recording.links {
    (tail, head) = picture.expected_times(link)
    expect picture.tails.get(index + 1)?.time == picture.cleared(link.cause, tail, -1)
    expect picture.heads.get(index + 1)?.time == picture.cleared(link.effect, head, 1)
  }
}

test "a parent arrow has the times that a link in its place would" (seed: u32) {
  var rng = random.new(seed)
  recording = plain_or_named(random_recording(edit rng), edit rng)
  picture = draw_and_check(Recording { ..recording, parent_arrows: true })
  next = recording.links.size + 1
  for id in next..=picture.heads.size {
    (tail, head) = (picture.tails[id], picture.heads[id])
    links = recording.links + [Link { cause: tail.span, effect: head.span }]
    linked = draw_and_check(Recording { ..recording, links })
    expect linked.tails[next] == tail and linked.heads[next] == head
  }
}

test "an arrow with no child in its way has the same times, however spans are listed" (seed: u32) {
  var rng = random.new(seed), recording = plain_or_named(random_recording(edit rng), edit rng)
  first = draw_and_check(recording)
  rng.shuffle(edit recording.spans)
  second = draw_and_check(recording)
  for index, link in recording.links {
    parents = recording.spans.filter_map(given => parent_in_lane(given.id, recording))
    if parents.has(link.cause) or parents.has(link.effect) { continue }

    expect first.tails.get(index + 1) == second.tails.get(index + 1)
    expect first.heads.get(index + 1) == second.heads.get(index + 1)
  }
}

// Ends, then zero-length spans, and then begins.
fn phase(picture: Picture, step: Step) -> Int {
  bar = picture.bar(step.span)
  if bar.end == bar.start { 1 } else if step.is_begin { 2 } else { 0 }
}

// Whether a span has to begin early, to surround a zero-length one that's at its start.
fn opens_on_instant(picture: Picture, id: Int) -> Bool {
  picture.bars.any((child, bar) => {
    bar.args.parent == id
      and bar.start == picture.bar(id).start
      and (bar.end == bar.start or opens_on_instant(picture, child))
  })
}

test "with no links, siblings that tie go by their phase, and then as listed" (seed: u32) {
  var rng = random.new(seed)
  recording = random_recording(edit rng, max_links: 0)
  picture = draw_and_check(recording)
  ids = recording.spans.map(given => given.id)
  for parent, family in recording.spans.group_by(given => given.parent) {
    var steps = picture.steps.filter(step => family.any(given => given.id == step.span))

    // Spans that have no parent needn't take turns, so one that begins early goes ahead alone.
    if parent is none {
      steps.retain(step => phase(picture, step) != 2 or not opens_on_instant(picture, step.span))
    }

    expect steps == steps.sorted_by(step => {
      (step.time, phase(picture, step), ids.find(step.span) else panic("an id is unknown"))
    })
  }
}

test "a chain of zero-length siblings goes causes first, and stays in its parent" (seed: u32) {
  var rng = random.new(seed), chain = List.filled_by(2 + rng.below(6), index => index + 1)
  time = rng.below(3)
  spans = [span(0, 0, 2)] + chain.map(id => span(id, time, time, 0))
  rng.shuffle(edit chain)
  links = List.filled_by(chain.size - 1, i => Link { cause: chain[i], effect: chain[i + 1] })

  picture = draw_and_check(Recording { spans, links })
  expect picture.bars.keys() == [0] + chain
  expect chain.all(id => picture.bar(id).inside == 0)
}
