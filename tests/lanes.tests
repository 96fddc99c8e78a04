// Worked examples of processes and lanes, as a viewer shows them.

import timeline { Recording, Span }
import ../src/samples { link, named, span }
import ./support/checks { draw_and_check, draw_spans }

test "a request's tracks are together, even if another's begins between them" {
  spans = [
    named(span(1, 0, 100), "api", "request 7"),
    span(2, 10, 60, 1),
    span(3, 20, 70, 1),
    named(span(4, 5, 50), "api", "request 8"),
  ]

  expect draw_spans(spans).rows()
    == ["1 api | 1 request 7 | 1 2<1", "1 api | 2 request 7 #2 | 3", "1 api | 3 request 8 | 4"]

  lines = timeline.to_json(Recording { spans }).lines().map(line => line.contains(`"ph":"M"`))
  expect lines[1..10] == List.filled(8, true) + [false]
}

test "a child in another process takes no room, and isn't in an arrow's way" {
  spans = [
    named(span(1, 0, 100), "api", "worker"),
    named(span(2, 10, 60, 1), "db"),
    span(4, 30, 40, 2),
    span(3, 20, 70, 1),
  ]

  picture = draw_spans(spans, [link(1, 4)])
  expect picture.rows() == ["1 api | 1 worker | 1 3<1", "2 db | 2 main | 2 4<2"]
  expect picture.tails[1].time == 19 and picture.heads[1].time == 31
  expect picture.bar(2).args.parent == 1
}

test "a grandchild that comes back to a lane isn't nested in its grandparent" {
  spans = [
    named(span(1, 0, 100), lane: "ui"),
    named(span(2, 10, 90, 1), lane: "io"),
    named(span(3, 20, 30, 2), lane: "ui"),
  ]

  expect draw_spans(spans).rows()
    == ["1 main | 1 ui | 1", "1 main | 2 ui #2 | 3", "1 main | 3 io | 2"]
}

test "only a late child in the same lane takes its parent's track, and main is the default" {
  spans = [
    named(span(1, 0, 10), lane: "a"),
    named(span(2, 20, 30, 1), lane: "b"),
    span(3, 25, 35, 1),
    span(4, 40, 50),
    named(span(5, 60, 70), "main", "main"),
  ]

  expect draw_spans(spans).rows()
    == ["1 main | 1 a | 1 3", "1 main | 2 b | 2", "1 main | 3 main | 4 5"]
}

test "processes and lanes that start together go by name, however they're listed" {
  var spans: List<Span> = [
    named(span(1, 0, 5), "b", "x"),
    named(span(2, 0, 5), "a", "x"),
    named(span(3, 0, 0), "a", "Y"),
  ]

  spans.swap(0, each(0, 1, 2))
  spans.swap(1, each(1, 2))
  expect draw_spans(spans).rows() == ["1 a | 1 Y | 3", "1 a | 2 x | 2", "2 b | 3 x | 1"]
}

test "an open span in a lane with quotes in its name has an arrow from another lane" {
  spans = [named(span(1, 0, none), lane: `say "hi"`), named(span(2, 5, 5, 1), lane: "io")]
  picture = draw_and_check(Recording { spans, links: [link(2, 1)], stopped_at: 9us })
  expect picture.rows() == [`1 main | 1 say "hi" | 1`, "1 main | 2 io | 2"]
  expect picture.bar(1).end == 9 and picture.bar(1).args.unfinished
  expect picture.tails[1].span == 2 and picture.heads[1].span == 1
}

test "a recording that only spells out main is labelled" {
  given = each(named(span(1, 0, 1), process: "main"), named(span(1, 0, 1), lane: "main"))
  expect draw_spans([given, span(2, 1, 2)]).rows() == ["1 main | 1 main | 1 2"]
}

test "a lane's name may be the same as the label of another's second track" {
  spans = [
    named(span(1, 0, 10), lane: "io"),
    named(span(2, 5, 15), lane: "io"),
    named(span(3, 7, 9), lane: "io #2"),
  ]

  expect draw_spans(spans).rows()
    == ["1 main | 1 io | 1", "1 main | 2 io #2 | 2", "1 main | 3 io #2 | 3"]
}

test "README.md's example of processes and lanes has the tracks that it shows" {
  spans = [
    named(span(1, 0, 90), "api", "request 7"),
    span(2, 5, 40, 1),
    span(3, 10, 60, 1),
    named(span(4, 15, 55, 3), "db"),
    named(span(5, 8, 9), "api", "request 8"),
  ]

  expect draw_spans(spans).rows() == [
    "1 api | 1 request 7 | 1 2<1",
    "1 api | 2 request 7 #2 | 3",
    "1 api | 3 request 8 | 5",
    "2 db | 4 main | 4",
  ]
}
