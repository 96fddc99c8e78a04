// Checks that links don't cost a child its place in its parent. Each test starts from an order of
// begins and ends that has room for the children, and draws only links that this order can hold.

import random
import timeline { Recording }
import ./support/checks { draw_and_check }
import ./support/generators {
  crowded_recording, links_within, one_thread, plain_or_named, random_recording, shuffled_ties,
}
import ./support/viewer { Bar }

test "one thread's calls stay in their callers, however they're listed" (seed: u32) {
  var rng = random.new(seed)
  (spans, steps) = one_thread(edit rng)
  var recording = Recording { spans, links: links_within(steps, edit rng) }
  rng.shuffle(edit recording.spans)
  expect draw_and_check(recording).bars.all((_, bar) => bar.inside == bar.args.parent)
}

test "one thread's calls are written as they happened, if zero-length ones are so listed" (
  seed: u32,
) {
  var rng = random.new(seed)
  (spans, steps) = one_thread(edit rng)
  var listed = spans.filter(given => given.end == given.start)
  for given in spans {
    if given.end != given.start { listed.insert(rng.below(listed.size + 1), given) }
  }

  picture = draw_and_check(Recording { spans: listed, links: links_within(steps, edit rng) })
  expect picture.steps == steps
}

// A link between these says which of the two gets their parent's track.
fn are_rivals(a: Bar, b: Bar) -> Bool {
  a.args.parent == b.args.parent and a.start == b.start and a.end != a.start and b.end != b.start
}

test "links that a picture already has room for move no child out of its parent" (seed: u32) {
  var rng = random.new(seed)
  var recording = if each(false, true) {
    crowded_recording(edit rng)
  } else {
    random_recording(edit rng, max_links: 0)
  }

  recording = plain_or_named(recording, edit rng)
  before = draw_and_check(recording)
  for _ in 0..5 {
    recording.links = links_within(shuffled_ties(before, recording, edit rng), edit rng)
      .filter(given => not are_rivals(before.bar(given.cause), before.bar(given.effect)))
    after = draw_and_check(recording)
    for id, bar in before.bars { expect after.bar(id).inside == bar.inside }
  }
}
