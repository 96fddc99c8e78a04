// Puts every span's begin and end in one sequence. That settles all ties, so later stages compare
// positions in it and not times, and a zero-length span is like any other to them.

import ./forest { Edge, Forest, Interval }
import ./ties

pub type Side = begin | end
pub data Mark { span: Size, side: Side }

pub fn Mark.time(self, times: [Interval]) -> Duration {
  match @side {
    :begin => times[@span].start
    :end => times[@span].end
  }
}

// The positions of a span's two marks.
pub data Extent { begin: Size, end: Size }

pub type Order { pub readonly marks: List<Mark>, pub readonly extents: List<Extent> }
  // Each span begins once, and then ends once.
  claim is_paired(@marks, @extents)

pub fn Order.of(forest: Forest) -> Order {
  claim result.extents.size == forest.times.size
  claim is_in_time_order(result.marks, forest.times)
  claim has_room_for_arrows(result.extents, forest.links)

  marks = ties.sorted_marks(forest)
  extents = find_extents(marks, forest.times.size)
  if not is_paired(marks, extents) { panic("each span begins once, and then ends once") }
  if not is_in_time_order(marks, forest.times) { panic("only marks that tie are reordered") }
  if not has_room_for_arrows(extents, forest.links) { panic("effects wait for their causes") }
  Order { marks, extents }
}

fn find_extents(marks: [Mark], span_count: Size) -> List<Extent> {
  var extents = List.filled(span_count, Extent { begin: 0, end: 0 })
  for position, mark in marks {
    match mark.side {
      :begin => extents[mark.span].begin = position
      :end => extents[mark.span].end = position
    }
  }

  extents
}

fn is_paired(marks: [Mark], extents: [Extent]) -> Bool {
  has_both_marks = every span, extent in extents {
    extent.begin < extent.end < marks.size
      and marks[extent.begin] == Mark { span, side: :begin }
      and marks[extent.end] == Mark { span, side: :end }
  }

  has_no_others = every position, mark in marks {
    mark.span < extents.size and match mark.side {
      :begin => extents[mark.span].begin == position
      :end => extents[mark.span].end == position
    }
  }

  has_both_marks and has_no_others
}

pub fn is_in_time_order(marks: [Mark], times: [Interval]) -> Bool {
  every i in 1..marks.size { marks[i - 1].time(times) <= marks[i].time(times) }
}

// Whether each cause begins before its effect ends.
pub fn has_room_for_arrows(extents: [Extent], links: [Edge]) -> Bool {
  links.all(link => {
    max(link.cause, link.effect) < extents.size
      and extents[link.cause].begin < extents[link.effect].end
  })
}
