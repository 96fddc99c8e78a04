// Worked examples of processes and lanes, as a viewer shows them.

import timeline { Link, Recording, Span }
import ../src/samples { link, named, span }
import ./support/checks { draw_and_check }
import ./support/viewer { Picture }

// A line for each thread: its process, its label and its spans. "2<1" is span 2 inside span 1.
fn Picture.rows(self) -> List<Text> {
  @thread_labels.map(((pid, tid), label) => {
    bars = @bars.values().filter(bar => bar.track == tid).map(bar => {
      if bar.inside is some(outer) { "{bar.args.id}<{outer}" } else { "{bar.args.id}" }
    })

    "{pid} {@process_labels[pid]} | {tid} {label} | {bars.join(" ")}"
  })
}

fn draw(spans: [Span], links: [Link] = []) -> Picture { draw_and_check(Recording { spans, links }) }

test "a request's tracks are together, even if another's begins between them" {
  spans = [
    named(span(1, 0, 100), "api", "request 7"),
    span(2, 10, 60, 1),
    span(3, 20, 70, 1),
    named(span(4, 5, 50), "api", "request 8"),
  ]

  expect draw(spans).rows()
    == ["1 api | 1 request 7 | 1 2<1", "1 api | 2 request 7 #2 | 3", "1 api | 3 request 8 | 4"]

  lines = timeline.to_json(Recording { spans }).lines().map(line => line.contains(`"ph":"M"`))
  expect lines[1..10] == List.filled(8, true) + [false]
}

test "a child in another process takes no room, and isn't in an arrow's way" {
  spans = [
    named(span(1, 0, 100), "api", "worker"),
    named(span(2, 10, 60, 1), "db"),
    span(4, 30, 40, 2),
    span(3, 20, 70, 1),
  ]

  picture = draw(spans, [link(1, 4)])
  expect picture.rows() == ["1 api | 1 worker | 1 3<1", "2 db | 2 main | 2 4<2"]
  expect picture.tails[1].time == 19 and picture.heads[1].time == 31
  expect picture.bar(2).args.parent == 1
}

test "a grandchild that comes back to a lane isn't nested in its grandparent" {
  spans = [
    named(span(1, 0, 100), lane: "ui"),
    named(span(2, 10, 90, 1), lane: "io"),
    named(span(3, 20, 30, 2), lane: "ui"),
  ]

  expect draw(spans).rows() == ["1 main | 1 ui | 1", "1 main | 2 ui #2 | 3", "1 main | 3 io | 2"]
}

test "only a late child in the same lane takes its parent's track, and main is the default" {
  spans = [
    named(span(1, 0, 10), lane: "a"),
    named(span(2, 20, 30, 1), lane: "b"),
    span(3, 25, 35, 1),
    span(4, 40, 50),
    named(span(5, 60, 70), "main", "main"),
  ]

  expect draw(spans).rows() == ["1 main | 1 a | 1 3", "1 main | 2 b | 2", "1 main | 3 main | 4 5"]
}

test "processes and lanes that start together go by name, however they're listed" {
  var spans: List<Span> = [
    named(span(1, 0, 5), "b", "x"),
    named(span(2, 0, 5), "a", "x"),
    named(span(3, 0, 0), "a", "Y"),
  ]

  spans.swap(0, each(0, 1, 2))
  spans.swap(1, each(1, 2))
  expect draw(spans).rows() == ["1 a | 1 Y | 3", "1 a | 2 x | 2", "2 b | 3 x | 1"]
}

test "an open span in a lane with quotes in its name has an arrow from another lane" {
  spans = [named(span(1, 0, none), lane: `say "hi"`), named(span(2, 5, 5, 1), lane: "io")]
  picture = draw_and_check(Recording { spans, links: [link(2, 1)], stopped_at: 9us })
  expect picture.rows() == [`1 main | 1 say "hi" | 1`, "1 main | 2 io | 2"]
  expect picture.bar(1).end == 9 and picture.bar(1).args.unfinished
  expect picture.tails[1].span == 2 and picture.heads[1].span == 1
}

test "a recording that only spells out main is labelled" {
  given = each(named(span(1, 0, 1), process: "main"), named(span(1, 0, 1), lane: "main"))
  expect draw([given, span(2, 1, 2)]).rows() == ["1 main | 1 main | 1 2"]
}

test "a lane's name may be the same as the label of another's second track" {
  spans = [
    named(span(1, 0, 10), lane: "io"),
    named(span(2, 5, 15), lane: "io"),
    named(span(3, 7, 9), lane: "io #2"),
  ]

  expect draw(spans).rows() == ["1 main | 1 io | 1", "1 main | 2 io #2 | 2", "1 main | 3 io #2 | 3"]
}

test "a link to their parent doesn't reorder children that begin with it in another lane" {
  spans = [span(1, 0, 9), named(span(2, 0, 5, 1), lane: "z"), named(span(3, 0, 7, 1), lane: "z")]
  expect draw(spans, [link(3, 1)]).rows()
    == ["1 main | 1 main | 1", "1 main | 2 z | 2", "1 main | 3 z #2 | 3"]
}

test "a link to another lane doesn't make a span overlap the one before it" {
  start = each(0, 5)
  spans = [span(1, start, 5), named(span(2, start, 5), lane: "z"), named(span(3, 5, 9), lane: "z")]
  expect draw(spans, [link(3, 1)]).rows() == ["1 main | 1 main | 1", "1 main | 2 z | 2 3"]
}

test "nor overlap a late child that ends as it starts" {
  spans = [
    named(span(1, 0, 10), lane: "ui"),
    span(2, 20, 30, 1),
    named(span(3, 30, 40, each(none, some(2))), lane: "ui"),
    named(span(4, 0, 30), lane: "io"),
  ]

  picture = draw(spans, [link(3, 4)])
  expect picture.rows() == ["1 main | 1 io | 4", "1 main | 2 ui | 1 2 3"]
  expect picture.tails[1].time == 30 and picture.heads[1].time == 30
}

test "within a lane, a link only makes its cause overlap its effect" {
  picture = draw([span(4, 10, 20), span(1, 10, 20), span(3, 20, 30, 1)], [link(3, 4)])
  expect picture.threads_of([4, 1, 3]) == [1, 2, 2]
}

test "that's so among siblings too, and where the effect holds no track" {
  family = [span(9, 0, 99), span(4, 10, 20, 9), span(1, 10, 20, 9), span(3, 20, 30, 1)]
  expect draw(family, [link(3, 4)]).bar(3).track == 2

  spans = [span(9, 0, 99), span(4, 10, 20, 9), span(1, 20, 20), span(3, 20, 30)]
  expect draw(spans, [link(3, 4)]).bars.all((_, bar) => bar.track <= 2)
}

// README.md gives this as a limit: two tracks would do.
test "a lone link within a lane can take a needless track" {
  spans = [span(1, 20, 20), span(2, 20, 30, 1), span(3, 10, 20)]
  expect draw(spans, [link(2, 3)]).threads_of([1, 2, 3]) == [2, 3, 1]
}

test "a link across lanes doesn't begin a span ahead of a zero-length child that needs a track" {
  family: List<Span> = [span(1, 5, 9), span(2, 5, 9), span(3, 5, 5, 2)]
  spans = family + [span(4, 0, 1), span(5, 5, 5, 4), named(span(6, 5, 5), lane: "z")]
  expect draw(spans, [link(each(1, 5), 6)]).thread_labels.values() == ["main", "main #2", "z"]
}

test "freeing a track for one cause never pushes another out of its parent" {
  first = [span(1, 0, 9), span(2, 0, 5, 1), span(3, 0, 5, 1), span(4, 5, 9, 1)]
  second = [span(5, 0, 9), span(6, 5, 9, 5), span(7, 5, 8, 5)]
  picture = draw(first[..] + second, [link(4, 3), link(7, 2)])
  expect picture.bar(2).inside == 1 and picture.bar(4).inside == 1
}

test "nor does it push out a zero-length child of the span that it waits for" {
  spans = [
    span(1, 0, 5),
    named(span(5, 0, 5), lane: "z"),
    span(2, 5, 5, 1),
    span(3, 0, 5, 1),
    span(4, 5, 9, 1),
  ]

  expect draw(spans, [link(2, 5), link(4, 3)]).bar(2).inside == 1
}

test "the example in README.md" {
  spans = [
    named(span(1, 0, 90), "api", "request 7"),
    span(2, 5, 40, 1),
    span(3, 10, 60, 1),
    named(span(4, 15, 55, 3), "db"),
    named(span(5, 8, 9), "api", "request 8"),
  ]

  expect draw(spans).rows() == [
    "1 api | 1 request 7 | 1 2<1",
    "1 api | 2 request 7 #2 | 3",
    "1 api | 3 request 8 | 5",
    "2 db | 4 main | 4",
  ]
}

test "zero-length spans go causes first across lanes too, so that each lane needs one track" {
  spans = [
    span(1, 5, 5),
    span(2, 5, 5),
    named(span(3, 5, 5), lane: "z"),
    named(span(4, 5, 5), lane: "z"),
  ]
  expect draw(spans, [link(4, 1), link(2, 3)]).rows()
    == ["1 main | 1 main | 1 2", "1 main | 2 z | 4 3"]
}

// Making them take turns would change the text of recordings that have no names.
test "a link within a lane doesn't make spans that have no parent take turns" {
  expect draw([span(1, 5, 9), span(2, 5, 9), span(3, 5, 5, 2)], [link(2, 3)]).bar(2).track == 1
}
