// Draws a recording, and checks on the picture the rules that hold of every recording.

import timeline { Link, Recording, Span }
import ../../src/samples { link }
import ./meaning { drawn_end, home_of }
import ./viewer { Bar, Picture, Step, view }

// Returns the picture, once it has the right spans, arrows and labels. The viewer itself checks
// nesting and the order of times.
pub fn draw_and_check(recording: Recording) -> Picture {
  picture = view(timeline.to_json(recording))
  expect picture.bars.size == recording.spans.size

  for given in recording.spans {
    bar = picture.bars.get(given.id) else panic("a span is missing")
    expect bar.name == given.name and bar.args.parent == given.parent
    expect bar.start == given.start.micros() and bar.end == drawn_end(given, recording).micros()
    expect bar.args.unfinished == (given.end is none) and bar.args.counters == given.counters
    expect bar.inside is none or bar.inside == given.parent
  }

  for index, given in recording.links {
    expect picture.tails.get(index + 1)?.span == given.cause
    expect picture.heads.get(index + 1)?.span == given.effect
    expect picture.arrow_names.get(index + 1) == "link"
  }

  check_parent_arrows(picture, recording)

  if recording.spans.all(given => given.process is none and given.lane is none) {
    expect picture.process_labels.is_empty() and picture.bars.all((_, bar) => bar.process == 1)
  } else {
    check_lanes(picture, recording)
  }

  picture
}

// `draw_and_check`, for a worked example. Parent arrows are off.
pub fn draw_spans(spans: [Span], links: [Link] = []) -> Picture {
  draw_and_check(Recording { spans, links })
}

// Expects every arrow after the links' to be a parent arrow, with its children in their order.
fn check_parent_arrows(picture: Picture, recording: Recording) {
  var id: Int = recording.links.size
  for child in recording.spans {
    parent = child.parent else continue
    is_stray =
      picture.bar(child.id).inside != parent and not recording.links.has(link(parent, child.id))
    if not recording.parent_arrows or not is_stray { continue }

    if picture.heads.get(id + 1)?.span == child.id {
      id += 1
      expect picture.tails[id].span == parent and picture.arrow_names[id] == "parent"
    } else {
      expect drawn_end(child, recording).micros() <= picture.bar(parent).start
    }
  }

  expect picture.heads.size == id
}

// Walks through the lanes in their order, and expects each to have the next threads to itself.
fn check_lanes(picture: Picture, recording: Recording) {
  lanes = picture.bars.values().group_by(bar => home_of(bar.args.id, recording))
  homes = lanes.keys().sorted_by(home => {
    in_process = lanes.filter((other, _) => other.process == home.process).values().join([])
    (earliest(in_process), home.process.bytes, earliest(lanes[home]), home.lane.bytes)
  })

  var processes = List<Text>(), tid = 0
  for home in homes {
    processes.push_unique(home.process)
    pid = processes.size
    expect picture.process_labels.get(pid) == home.process
    expect lanes[home].all(bar => bar.process == pid)
    for index, track in Set.of(lanes[home].map(bar => bar.track)).keys().sorted() {
      tid += 1
      label = if index == 0 { home.lane } else { "{home.lane} #{index + 1}" }
      expect track == tid and picture.thread_labels.get((pid, tid)) == label
    }
  }
}

fn earliest(bars: [Bar]) -> Int {
  bars.map(bar => bar.start).min() else panic("a lane is empty")
}

// Draws a recording with parent arrows and without, and returns the picture that has them.
pub fn draw_with_parents(recording: Recording) -> Picture {
  plain = draw_and_check(Recording { ..recording, parent_arrows: false })
  picture = draw_and_check(Recording { ..recording, parent_arrows: true })
  expect picture.bars == plain.bars and settled_steps(picture) == settled_steps(plain)
  expect picture.process_labels == plain.process_labels
  expect picture.thread_labels == plain.thread_labels
  for id in 1..=recording.links.size {
    expect picture.tails[id] == plain.tails[id] and picture.heads[id] == plain.heads[id]
  }

  picture
}

// `draw_with_parents`, for a worked example. It checks the picture with the switch off and on.
pub fn draw_off_and_on(spans: [Span], links: [Link] = []) -> Picture {
  draw_with_parents(Recording { spans, links })
}

// The begins and ends in order. Where a child ends as its parent starts on another track, one track
// may have had to wait for another, so each track's steps of that instant are put together.
fn settled_steps(picture: Picture) -> List<Step> {
  touches = picture.bars.filter_map((_, child) => {
    parent = picture.bar(try child.args.parent)
    if child.end == parent.start and child.track != parent.track { parent.start } else { none }
  })

  picture.steps.sorted_by(step => {
    (step.time, if touches.has(step.time) { picture.bar(step.span).track } else { 0 })
  })
}
