// A mark is a span's begin or its end. In a graph, marks are nodes, and each span has two in a row.

import ./forest { Forest, Interval }

pub type Side = begin | end
pub data Mark { span: Size, side: Side }

pub fn begin(span: Size) -> Mark { Mark { span, side: :begin } }
pub fn end(span: Size) -> Mark { Mark { span, side: :end } }

pub fn Mark.time(self, times: [Interval]) -> Duration {
  require @span < times.size

  match @side {
    :begin => times[@span].start
    :end => times[@span].end
  }
}

pub fn to_node(mark: Mark) -> Int {
  mark.span * 2 + if mark.side is :begin { 0 } else { 1 }
}

pub fn from_node(node: u32) -> Mark {
  if node % 2 == 0 { begin(node / 2) } else { end(node / 2) }
}

pub spec fn mark_at(node: Int) -> Mark {
  Mark { span: Size.of(node / 2) else 0, side: if node % 2 == 0 { :begin } else { :end } }
}

pub spec fn time_of(mark: Mark, forest: Forest) -> Duration {
  times = forest.times.get(mark.span) else return 0s
  if mark.side is :begin { times.start } else { times.end }
}

pub spec fn has_every_mark(marks: [Mark], forest: Forest) -> Bool {
  (every mark in marks { mark.span < forest.times.size })
    and every span in 0..forest.times.size { marks.has(begin(span)) and marks.has(end(span)) }
}
