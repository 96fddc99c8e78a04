// Checks that a link costs no needless track. That's only at stake where its effect ends as its
// cause starts, so each test tries all such links.

import random
import timeline { Link, Recording }
import ./support/checks { draw_and_check }
import ./support/generators { possible_links, unlinked_recording }
import ./support/meaning { Home, home_of, parent_in_lane }
import ./support/viewer { Picture }

fn tied_links(plain: Picture, recording: Recording) -> List<Link> {
  possible_links(recording)
    .filter(given => { plain.bar(given.effect).end == plain.bar(given.cause).start })
}

fn joins_lanes(given: Link, recording: Recording) -> Bool {
  home_of(given.cause, recording) != home_of(given.effect, recording)
}

fn Picture.track_counts(self, recording: Recording) -> Map<Home, Int> {
  var counts = Map<Home, Int>(), seen = Set<Int>()
  for id, bar in @bars {
    if seen.add(bar.track) { counts.increment(home_of(id, recording)) }
  }

  counts
}

fn expect_no_more_tracks(links: [Link], plain: Picture, recording: Recording) {
  before = plain.track_counts(recording)
  for home, count in draw_and_check(Recording { ..recording, links }).track_counts(recording) {
    expect count <= before[home]
  }
}

test "a recording's only link, if it joins two lanes, costs neither a track" (seed: u32) {
  var rng = random.new(seed)
  recording = unlinked_recording(edit rng)
  plain = draw_and_check(recording)
  for only in tied_links(plain, recording) {
    if joins_lanes(only, recording) { expect_no_more_tracks([only], plain, recording) }
  }
}

test "links that all go one way between lanes cost no lane a track" (seed: u32) {
  var rng = random.new(seed)
  recording = unlinked_recording(edit rng)
  plain = draw_and_check(recording)
  downward = tied_links(plain, recording).filter(given => {
    joins_lanes(given, recording) and plain.bar(given.cause).track < plain.bar(given.effect).track
  })

  for _ in 0..5 {
    expect_no_more_tracks(downward.filter(_ => rng.below(2) == 0), plain, recording)
  }
}

// An effect, and the ancestors in its lane that share its end.
fn held_open(effect: Int, plain: Picture, recording: Recording) -> List<Int> {
  parent = parent_in_lane(effect, recording) else return [effect]
  if plain.bar(parent).end != plain.bar(effect).end { return [effect] }
  [effect] + held_open(parent, plain, recording)
}

test "a lone link within a lane keeps nothing open but its effect and its ancestors" (seed: u32) {
  var rng = random.new(seed)
  recording = unlinked_recording(edit rng)
  plain = draw_and_check(recording)
  for only in tied_links(plain, recording) {
    if joins_lanes(only, recording) { continue }

    picture = draw_and_check(Recording { ..recording, links: [only] })
    (home, time) = (home_of(only.cause, recording), picture.bar(only.cause).start)
    held = held_open(only.effect, plain, recording)
    var has_taken_track = false
    for step in picture.steps {
      bar = picture.bar(step.span)
      if step.time != time or bar.inside is not none or home_of(step.span, recording) != home {
        continue
      }

      if step.is_begin { has_taken_track = true }
      if has_taken_track and bar.start < time { expect held.has(step.span) }
    }
  }
}
