// Puts every span's begin and end in one sequence. That settles all ties, so later stages compare
// positions in it and not times, and a zero-length span is like any other to them.

import ./forest { Edge, Forest }
import ./marks { Mark, Side, time_of }
import ./ties

// The positions of a span's two marks.
pub data Extent { begin: Size, end: Size }

pub type Order { pub readonly marks: List<Mark>, pub readonly extents: List<Extent> }
  // Each span begins once, and then ends once.
  claim extents_match_marks(@marks, @extents)

pub fn Order.of(forest: Forest) -> Order {
  claim result.extents.size == forest.times.size
  claim is_in_time_order(result.marks, forest)
  claim has_room_for_arrows(result.extents, forest.links)
  claim surrounds_children(result.extents, forest)

  marks = ties.sorted_marks(forest)
  extents = find_extents(marks, forest.times.size)
  prove every span, extent in extents {
    extent.begin < marks.size
      and marks[extent.begin] == Mark { span, side: :begin }
      and extent.end < marks.size
      and marks[extent.end] == Mark { span, side: :end }
  }

  Order { marks, extents }
}

fn find_extents(marks: [Mark], span_count: Size) -> List<Extent> {
  proved require every j, mark in marks {
    mark.span < span_count and every i in 0..j { marks[i] != mark }
  }

  claim result.size == span_count
  claim every position, mark in marks { result[mark.span].position(mark.side) == position }

  var extents = List.filled(span_count, Extent { begin: 0, end: 0 })
  for position, mark in marks {
    match mark.side {
      :begin => extents[mark.span].begin = position
      :end => extents[mark.span].end = position
    }
  }

  extents
}

spec fn Extent.position(self, side: Side) -> Size {
  if side is :begin { @begin } else { @end }
}

// Whether each extent has the positions of its span's two marks, and there are no other marks.
spec fn extents_match_marks(marks: [Mark], extents: [Extent]) -> Bool {
  has_both_marks = every span, extent in extents {
    extent.begin < extent.end < marks.size
      and marks[extent.begin] == Mark { span, side: :begin }
      and marks[extent.end] == Mark { span, side: :end }
  }

  has_no_others = every position, mark in marks {
    mark.span < extents.size and match mark.side {
      :begin => extents[mark.span].begin == position
      :end => extents[mark.span].end == position
    }
  }

  has_both_marks and has_no_others
}

pub spec fn is_in_time_order(marks: [Mark], forest: Forest) -> Bool {
  every j, later in marks {
    every i in 0..j { time_of(marks[i], forest) <= time_of(later, forest) }
  }
}

// Whether each cause begins before its effect ends.
pub spec fn has_room_for_arrows(extents: [Extent], links: [Edge]) -> Bool {
  links.all(link => {
    max(link.cause, link.effect) < extents.size
      and extents[link.cause].begin < extents[link.effect].end
  })
}

// Whether a parent begins before its child, and ends after it, wherever their times allow.
pub spec fn surrounds_children(extents: [Extent], forest: Forest) -> Bool {
  extents.size == forest.times.size and every child, times in forest.times {
    if forest.parents_in_lane[child] is some(parent) {
      (times.start < forest.times[parent].start or extents[parent].begin < extents[child].begin)
        and (forest.times[parent].end < times.end or extents[child].end < extents[parent].end)
    }
  }
}
