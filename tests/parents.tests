// Worked examples of parent arrows, as a viewer shows them.

import timeline { Recording, Span }
import ../src/samples { link, named, span }
import ./support/checks { draw_and_check, draw_off_and_on, draw_with_parents }

fn overlapping() -> List<Span> { [span(1, 0, 100), span(2, 10, 60, 1), span(3, 20, 70, 1)] }

test "a child on another track gets a parent arrow, and one that's inside its parent doesn't" {
  picture = draw_off_and_on(overlapping())
  expect picture.bar(2).inside == 1 and picture.bar(3).track == 2
  expect picture.arrows() == ["parent 1: 1@9 to 3@21"]
}

test "there are no parent arrows by default" {
  expect draw_and_check(Recording { spans: overlapping() }).arrows().is_empty()
}

test "a child in another process gets a parent arrow, and its own child doesn't" {
  picture = draw_off_and_on([
    named(span(1, 0, 100), "api"),
    named(span(2, 10, 60, 1), "db"),
    span(3, 30, 40, 2),
  ])
  expect picture.arrows() == ["parent 1: 1@9 to 2@11"]
  expect picture.bar(1).process == 1 and picture.bar(2).process == 2 and picture.bar(3).inside == 2
}

test "a child on its parent's track gets a parent arrow if the parent has ended" {
  picture = draw_off_and_on([span(1, 0, 10), span(2, 20, 30, 1)])
  expect picture.bar(1).track == 1 and picture.bar(2).track == 1
  expect picture.arrows() == ["parent 1: 1@9 to 2@21"]
}

test "a child that has a link from its parent gets no other arrow" {
  off = Recording { spans: overlapping(), links: [link(1, 3)] }
  expect draw_off_and_on(off.spans, off.links).arrows() == ["link 1: 1@9 to 3@21"]
  expect timeline.to_json(Recording { ..off, parent_arrows: true }) == timeline.to_json(off)
}

test "a child that has a link to its parent still gets a parent arrow" {
  expect draw_off_and_on(overlapping(), [link(3, 1)]).arrows()
    == ["link 1: 3@69 to 1@71", "parent 2: 1@9 to 3@21"]
}

test "parent arrows take the ids after the links', in the order that their children are listed" {
  spans = [
    span(1, 0, 100),
    named(span(3, 50, 60, 1), lane: "b"),
    named(span(2, 10, 20, 1), lane: "a"),
  ]

  expect draw_off_and_on(spans, [link(2, 3)]).arrows()
    == ["link 1: 2@19 to 3@51", "parent 2: 1@49 to 3@51", "parent 3: 1@9 to 2@11"]
}

test "a parent arrow leaves before a sibling that ends as its child starts" {
  spans = [span(1, 0, 100), span(2, 10, 50, 1), named(span(3, 50, 60, 1), lane: "io")]
  expect draw_off_and_on(spans).arrows() == ["parent 1: 1@9 to 3@51"]
}

test "a parent arrow leaves before a whole row of siblings, if there's a free microsecond there" {
  (start, end, leaves) = each((10, 30, 9), (10, 29, 9), (0, 30, 50))
  row: List<Span> = [span(1, 0, 100), span(2, start, end, 1), span(3, 30, 50, 1)]
  expect draw_off_and_on(row + [named(span(4, 50, 60, 1), lane: "io")]).arrows()
    == ["parent 1: 1@{leaves} to 4@51"]
}

test "a tail moves to the microsecond after its span's start, but never onto that start" {
  (start, leaves) = each((2, 1), (1, 50))
  spans = [span(1, 0, 100), span(2, start, 50, 1), named(span(3, 50, 60, 1), lane: "io")]
  expect draw_off_and_on(spans).arrows() == ["parent 1: 1@{leaves} to 3@51"]
}

test "negative times are kept, and a parent arrow is drawn among them as anywhere else" {
  picture = draw_off_and_on([span(1, -20, -10), span(2, -5, 0, 1)])
  expect picture.threads_of([1, 2]) == [1, 1]
  expect picture.steps.map(step => step.time) == [-20, -10, -5, 0]
  expect picture.arrows() == ["parent 1: 1@-11 to 2@-4"]
}

test "a child that ends after the stop outlasts its open parent, and so gets an arrow" {
  spans = [span(1, 0, none), span(2, 5, 30, 1)]
  picture = draw_with_parents(Recording { spans, stopped_at: 20us })
  expect picture.threads_of([1, 2]) == [1, 2]
  expect picture.bar(1).end == 20 and picture.bar(1).args.unfinished
  expect picture.bar(2).end == 30 and not picture.bar(2).args.unfinished
  expect picture.arrows() == ["parent 1: 1@4 to 2@6"]
}

test "a parent arrow reaches a zero-length child between its begin and its end" {
  expect draw_off_and_on([span(1, 0, 100), named(span(2, 40, 40, 1), lane: "io")]).arrows()
    == ["parent 1: 1@39 to 2@40"]
}

test "a parent arrow reaches a child that was running before its parent began" {
  expect draw_off_and_on([span(1, 10, 20), span(2, 0, 15, 1)]).arrows()
    == ["parent 1: 1@11 to 2@11"]
  expect draw_off_and_on([span(1, 10, 20), span(2, 0, 30, 1)]).arrows()
    == ["parent 1: 1@19 to 2@21"]
}

test "a child that ends before its parent starts gets no arrow, takes no id and isn't refused" {
  early = named(span(2, 0, 9, 1), lane: each(none, some("io")))
  expect draw_off_and_on([span(1, 10, 20), early, span(3, 30, 40, 1)]).arrows()
    == ["parent 1: 1@19 to 3@31"]
}

test "a child that its parent follows on one track gets no arrow, since a link would move one" {
  spans = [span(1, 10, 20), span(2, 0, 10, 1)]
  picture = draw_off_and_on(spans)
  expect picture.arrows().is_empty() and picture.bar(1).track == 1 and picture.bar(2).track == 1
  expect draw_off_and_on(spans, [link(1, 2)]).bar(1).track == 2
}

test "a child in another lane gets an arrow if it ends as its parent starts, however it's listed" {
  (start, end) = (each(0, 10), each(10, 20))
  var spans: List<Span> = [span(1, 10, end), named(span(2, start, 10, 1), lane: "io")]
  if each(false, true) { spans.reverse() }
  expect draw_off_and_on(spans).arrows() == ["parent 1: 1@10 to 2@10"]
}

test "a child on another track of its parent's lane gets an arrow if it ends as that starts" {
  picture = draw_off_and_on([span(1, 0, 30), span(2, 10, 20, 1), span(3, 5, 10, 2)])
  expect picture.bar(2).inside == 1 and picture.arrows() == ["parent 1: 2@10 to 3@10"]
}

test "a call that goes to another lane and back as its parent starts gets both parent arrows" {
  var spans: List<Span> = [
    named(span(1, 10, 20), lane: "ui"),
    named(span(2, 10, 10, 1), lane: "io"),
    named(span(3, 10, 10, 2), lane: "ui"),
  ]

  if each(false, true) { spans.reverse() }
  picture = draw_off_and_on(spans)
  expect picture.heads.size == 2 and picture.thread_labels.size == 2
}

test "a link keeps its arrow if it leaves from a track that has to wait" {
  spans = [
    named(span(1, 10, 20), lane: "a"),
    named(span(2, 0, 10, 1), lane: "b"),
    named(span(3, 10, 15), lane: "b"),
    named(span(4, 10, 10), lane: "c"),
  ]

  expect draw_off_and_on(spans, [link(3, 4)]).arrows()
    == ["link 1: 3@10 to 4@10", "parent 2: 1@10 to 2@10"]
}

test "a link back to a parent takes no arrow from its other children" {
  calls: List<Span> = [named(span(2, 10, 10, 1), lane: "io"), named(span(3, 10, 10, 1), lane: "io")]
  arrows: List<Text> = ["link 1: 3@10 to 1@10", "parent 2: 1@10 to 2@10", "parent 3: 1@10 to 3@10"]
  picture = draw_off_and_on([named(span(1, 10, 50), lane: "ui")] + calls + [span(4, 10, 30, 1)], [
    link(3, 1),
  ])
  expect picture.arrows() == arrows
  expect picture.threads_of([1, 2, 3, 4]) == [2, 1, 1, 2]
  expect picture.bar(4).inside == 1
  expect draw_off_and_on(calls + [named(span(1, 10, 10), lane: "ui")], [link(3, 1)]).arrows()
    == arrows
}

test "a link back to a parent takes no arrow from any of its 200 children" {
  calls = List.filled_by(200, index => named(span(index + 3, 10, 10, 1), lane: "io"))
  spans = [named(span(1, 10, 50), lane: "ui"), span(2, 10, 30, 1)] + calls
  expect draw_off_and_on(spans, [link(202, 1)]).heads.size == 201
}

test "a call back to the first lane gets its arrow from a grandchild, even if it's listed first" {
  picture = draw_off_and_on([
    named(span(4, 10, 10, 3), lane: "ui"),
    named(span(1, 10, 10), lane: "ui"),
    named(span(2, 10, 10, 1), lane: "io"),
    span(3, 10, 10, 2),
  ])

  expect picture.arrows() == ["parent 1: 3@10 to 4@10", "parent 2: 1@10 to 2@10"]
  expect picture.threads_of([1, 2, 3, 4]) == [2, 1, 1, 2]
  expect picture.bar(3).inside == 2 and picture.bars.keys().filter(id => id is 1 | 4) == [4, 1]
}

test "a link leaves ahead of a zero-length child that has to wait, if that saves an arrow" {
  spans = [
    named(span(1, 9, 10), lane: "a"),
    span(2, 10, 10, 1),
    named(span(3, 10, 10), lane: "b"),
    named(span(4, 10, 20), lane: "b"),
    named(span(5, 0, 10, 4), lane: "c"),
    named(span(6, 10, 20), lane: "c"),
  ]

  expect draw_off_and_on(spans, [link(1, 3), link(6, 2)]).arrows()
    == ["link 1: 1@10 to 3@10", "link 2: 6@10 to 2@10", "parent 3: 4@10 to 5@10"]
}

test "a child that ends as its parent starts gets an arrow, if its grandparent takes its track" {
  picture =
    draw_off_and_on([span(1, 20, 30), span(2, 10, 40, 1), span(4, 5, 10, 2), span(3, 0, 10)])
  expect picture.arrows() == ["parent 1: 1@29 to 2@31", "parent 2: 2@10 to 4@10"]
  expect picture.threads_of([1, 2, 3, 4]) == [2, 1, 1, 2]
}

test "a child that ends as its parent starts gets an arrow, if its grandparent has no length" {
  picture =
    draw_off_and_on([span(1, 20, 20), span(2, 10, 20, 1), span(3, 0, 10, 2), span(4, 10, 20)])
  expect picture.arrows() == ["parent 1: 1@20 to 2@20", "parent 2: 2@10 to 3@10"]
  expect picture.threads_of([1, 2, 3, 4]) == [1, 2, 1, 1]
}

test "a child that ends as its parent starts gets an arrow, if a sibling has that parent's place" {
  picture =
    draw_off_and_on([span(1, 10, 30), span(2, 10, 30, 1), span(3, 10, 20, 1), span(4, 0, 10, 3)])
  expect picture.arrows() == ["parent 1: 1@10 to 3@11", "parent 2: 3@10 to 4@10"]
  expect picture.threads_of([1, 2, 3, 4]) == [1, 1, 2, 1]
}

test "arrows that would each have to wait for the other are left out, and take no ids" {
  spans = [
    named(span(1, 10, 20), lane: "a"),
    named(span(2, 10, 20), lane: "b"),
    named(span(3, 0, 10, 1), lane: "b"),
    named(span(4, 0, 10, 2), lane: "a"),
    named(span(5, 0, 10, 1), lane: "c"),
  ]

  expect draw_off_and_on(spans).arrows() == ["parent 1: 1@10 to 5@10"]
}

test "an arrow that needs no wait is kept, even if it's in a tangle" {
  spans = [
    named(span(1, 10, 20), lane: "a"),
    named(span(2, 0, 10, 1), lane: "b"),
    named(span(3, 10, 10), lane: "b"),
    named(span(4, 10, 10, 3), lane: "a"),
  ]

  expect draw_off_and_on(spans).arrows() == ["parent 1: 3@10 to 4@10"]
}

test "in a tangle, every child whose track would have to wait for its parent loses its arrow" {
  calls = [2, 3, 4].map(id => named(span(id, 10, 10, 1), lane: "io"))
  call_back = named(span(5, 10, 10, 4), lane: "ui")
  picture = draw_off_and_on([named(span(1, 10, 20), lane: "ui")] + calls + [call_back])
  expect picture.threads_of([1, 2, 3, 4, 5]) == [2, 1, 1, 1, 2]
  expect picture.arrows() == ["parent 1: 1@10 to 4@10", "parent 2: 4@10 to 5@10"]
}
