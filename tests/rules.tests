// Checks the rules in NOTES.md on what a viewer makes of the text. Times are drawn from a small
// range, so that most of them tie.

import random { Rng }
import timeline { Link, Recording, Span }
import ../src/samples { link, span }
import ./viewer { Bar, Picture, view }

// The viewer itself checks nesting and the order of times.
fn draw_and_check(spans: [Span], links: [Link], stop: Duration) -> Picture {
  picture = view(timeline.to_json(Recording { spans, links, stopped_at: stop }))
  expect picture.bars.size == spans.size and picture.heads.size == links.size

  for given in spans {
    bar = picture.bars.get(given.id) else panic("a span is missing")
    expect bar.name == given.name and bar.args.parent == given.parent
    expect bar.start == given.start.micros() and bar.end == (given.end else stop).micros()
    expect bar.args.unfinished == (given.end is none)
    expect bar.inside is none or bar.inside == given.parent
  }

  for index, given in links {
    expect picture.tails.get(index + 1)?.span == given.cause
    expect picture.heads.get(index + 1)?.span == given.effect
  }

  picture
}

fn possible_links(spans: [Span]) -> List<Link> {
  spans.flat_map(cause => {
    effects = spans.filter(effect => not (effect.end is some(end) and end < cause.start))
    effects.map(effect => link(cause.id, effect.id))
  })
}

// Parents are chosen with no regard for times.
fn random_spans(edit rng: Rng, stop: Int) -> List<Span> {
  var spans = List<Span>()
  for id in 0..1 + rng.below(16) {
    start = rng.below(stop + 1)
    end = if rng.below(6) == 0 { none } else { some(start + rng.below(stop - start + 1)) }
    parent = if id == 0 or rng.below(5) == 0 { none } else { some(rng.below(id)) }
    spans.push(span(id, start, end, parent))
  }

  rng.shuffle(edit spans)
  spans
}

test "the rules hold for any spans and links" (seed: u32) {
  var rng = random.new(seed)
  stop = rng.below(12)
  spans = random_spans(edit rng, stop)
  var links = possible_links(spans)
  rng.shuffle(edit links)
  _ = draw_and_check(spans, links.first_items(rng.below(24)), stop * 1us)
}

test "the rules hold for all families of three spans, with each link and with all links" {
  set_time_limit(120s)
  times = [(0, 0), (0, 1), (0, 2), (1, 1), (1, 2), (2, 2)]
  second_parent: Int? = each(none, some(1))
  third_parent: Int? = each(none, some(1), some(2))
  for a in times {
    for b in times {
      for c in times {
        spans = [
          span(3, c.0, c.1, third_parent),
          span(1, a.0, a.1),
          span(2, b.0, b.1, second_parent),
        ]
        links = possible_links(spans)
        for only in links { _ = draw_and_check(spans, [only], 2us) }
        _ = draw_and_check(spans, links, 2us)
      }
    }
  }
}

fn is_open_at(bar: Bar, time: Int) -> Bool { bar.end is some(end) and bar.start <= time < end }

fn is_within(inner: Bar, outer: Bar) -> Bool {
  outer.start <= inner.start and inner.end is some(a) and outer.end is some(b) and a <= b
}

test "a child that fits leaves its parent only for a sibling that's in the way" (seed: u32) {
  var rng = random.new(seed)
  stop = rng.below(12)
  bars = draw_and_check(random_spans(edit rng, stop), [], stop * 1us).bars
  for _, child in bars {
    id = child.args.parent else continue
    if bars.get(id) is some(parent) and is_within(child, parent) and child.inside != id {
      expect bars.any((_, sibling) => sibling.inside == id and is_open_at(sibling, child.start))
    }
  }
}

// Three threads make nested calls and signal each other, under a clock that seldom ticks.
test "ordinary calls stay in their callers, however coarse the clock" (seed: u32) {
  var rng = random.new(seed), spans = List<Span>(), links = List<Link>(), now = 0
  var threads = List.filled(3, List<Int>())
  for _ in 0..120 {
    edit calls = threads[rng.below(threads.size)]
    match rng.below(9) {
      0 => now += 1
      1..=3 => {
        spans.push(span(spans.size, now, none, calls.last()))
        calls.push(spans.size - 1)
      }
      4..=6 => if calls.pop() is some(id) { spans[id].end = now * 1us }
      else => if calls.last() is some(id) {
        links.push(link(spans.size - 1 - rng.below(min(spans.size, 5)), id))
      }
    }
  }

  picture = draw_and_check(spans, links, now * 1us)
  expect picture.bars.all((_, bar) => bar.inside == bar.args.parent)
}
