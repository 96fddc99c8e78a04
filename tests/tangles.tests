// Checks that only a real tangle costs a child its parent arrow. Wherever one is missing, a search
// tries every way to interleave that instant's tracks, and expects none to have room for them all.

import random
import timeline { Recording }
import ./support/checks { draw_with_parents }
import ./support/generators { one_busy_instant, plain_or_named, random_recording }
import ./support/meaning { drawn_end }
import ./support/viewer { Picture }

// An arrow that has to leave and arrive within one instant.
data Pending { from: Int, to: Int, has_left: Bool = false }

// Each track's innermost spans at an instant, as its begins and ends go by.
fn Picture.tops_at(self, time: Int) -> List<List<Int?>> {
  @steps.group_by(step => @bar(step.span).track).values().map(steps => {
    var tops: List<Int?> = [none]
    for step in steps.filter(step => step.time <= time) {
      if step.time < time { tops.clear() }
      tops.push(if step.is_begin { step.span } else { @bar(step.span).inside })
    }

    tops
  })
}

// Whether the tracks can go on from where they are so that every arrow leaves, and then arrives.
fn has_room(
  tracks: [List<Int?>],
  at: List<Int>,
  take arrows: List<Pending>,
  edit tried: Set<(List<Int>, List<Pending>)>,
) -> Bool {
  tops = List.filled_by(tracks.size, track => tracks[track][at[track]])
  for edit arrow in arrows {
    if tops.has(arrow.from) { arrow.has_left = true }
  }

  arrows.retain(arrow => not (arrow.has_left and tops.has(arrow.to)))
  if arrows.is_empty() { return true }
  if not tried.add((at, arrows)) { return false }

  for track, turns in tracks {
    var next = copy at
    next[track] += 1
    if next[track] < turns.size and has_room(tracks, next, arrows, edit tried) { return true }
  }

  false
}

// The parent arrows between different tracks that are due, and weren't drawn.
fn Picture.missing(self, recording: Recording) -> List<Pending> {
  recording.spans.filter_map(child => {
    parent = try child.parent
    is_due = @bar(parent).track != @bar(child.id).track
      and @bar(parent).start <= drawn_end(child, recording).micros()
    is_drawn = @heads.any((id, head) => head.span == child.id and @tails[id].span == parent)
    if is_due and not is_drawn { Pending { from: parent, to: child.id } } else { none }
  })
}

fn expect_only_tangles_cost_arrows(recording: Recording) {
  picture = draw_with_parents(recording)
  for time, missing in picture.missing(recording).group_by(arrow => picture.bar(arrow.from).start) {
    drawn = picture.tails.filter_map((id, tail) => {
      head = picture.heads[id]
      if tail.time == head.time == time { Pending { from: tail.span, to: head.span } } else { none }
    })

    // A track that no arrow touches can go at any point.
    arrows = missing + drawn
    tracks = picture.tops_at(time).filter(tops => {
      arrows.any(arrow => tops.has(arrow.from) or tops.has(arrow.to))
    })

    var tried = Set<(List<Int>, List<Pending>)>()
    expect not has_room(tracks, List.filled(tracks.size, 0), arrows, edit tried)
  }
}

test "if an order of a busy instant has room for all its parent arrows, all are drawn" (seed: u32) {
  var rng = random.new(seed)
  for _ in 0..20 { expect_only_tangles_cost_arrows(one_busy_instant(edit rng)) }
}

test "in any recording, only a tangle costs a child its parent arrow" (seed: u32) {
  var rng = random.new(seed)
  expect_only_tangles_cost_arrows(
    plain_or_named(random_recording(edit rng, max_links: 4), edit rng)
  )
}
