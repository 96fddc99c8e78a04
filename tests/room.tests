// Checks that links don't cost a child its place in its parent. Each test starts from an order of
// begins and ends that has room for the children, and draws only links that this order can hold.

import random { Rng }
import timeline { Link, Recording, Span }
import ../src/samples { link, span }
import ./rules { draw_and_check }
import ./viewer { Step }

// Links whose causes begin before their effects end. Most are close together, so they tie.
fn links_within(steps: [Step], edit rng: Rng) -> List<Link> {
  var links = List<Link>()
  for _ in 0..rng.below(3 * steps.size) {
    from = rng.below(steps.size)
    to = steps.get(from + 1 + rng.below(10)) else continue
    if steps[from].is_begin and not to.is_begin { links.push(link(steps[from].span, to.span)) }
  }

  links
}

// One thread makes nested calls, under a clock that seldom ticks. Spans are listed as they begin.
fn one_thread(edit rng: Rng) -> (List<Span>, List<Step>) {
  var spans = List<Span>(), steps = List<Step>(), calls = List<Int>(), now = 0
  loop {
    if rng.below(8) == 0 { now += 1 }
    if spans.size < 24 and (calls.size <= 1 or rng.below(2) == 0) {
      steps.push(Step { span: spans.size, is_begin: true, time: now })
      spans.push(span(spans.size, now, none, calls.last()))
      calls.push(spans.size - 1)
    } else {
      id = calls.pop() else return (spans, steps)
      steps.push(Step { span: id, is_begin: false, time: now })
      spans[id].end = now * 1us
    }
  }
}

test "one thread's calls stay in their callers, however they're listed" (seed: u32) {
  var rng = random.new(seed)
  (spans, steps) = one_thread(edit rng)
  var recording = Recording { spans, links: links_within(steps, edit rng) }
  rng.shuffle(edit recording.spans)
  expect draw_and_check(recording).bars.all((_, bar) => bar.inside == bar.args.parent)
}

test "they're written as they happened, if the zero-length ones are listed so" (seed: u32) {
  var rng = random.new(seed)
  (spans, steps) = one_thread(edit rng)
  var listed = spans.filter(given => given.end == given.start)
  for given in spans {
    if given.end != given.start { listed.insert(rng.below(listed.size + 1), given) }
  }

  picture = draw_and_check(Recording { spans: listed, links: links_within(steps, edit rng) })
  expect picture.steps == steps
}
