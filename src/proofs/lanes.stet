part of lanes

spec fn is_given_lane(
  span: Size,
  lanes: [Size],
  directory: Directory,
  spans: [Span],
  parents: [Size?],
) -> Bool {
  lanes.size == spans.size == parents.size
    and span < lanes.size
    and lanes[span] < directory.lane_count()
    and if parents[span] is some(parent) {
      parent < lanes.size
        and lanes[parent] < directory.lane_count()
        and directory.home(lanes[span]) == home_of(spans[span], directory.home(lanes[parent]))
    } else {
      directory.home(lanes[span]) == home_of(spans[span], none)
    }
}

// No two lanes have the same names.
pub proof fn homes_differ(directory: Directory) {
  claim every a in 0..directory.lane_count() {
    every b in 0..directory.lane_count() { a == b or directory.home(a) != directory.home(b) }
  }
}

proof fn parent_is_done(
  at: Int,
  order: [Size],
  lanes: [Size],
  directory: Directory,
  spans: [Span],
  parents: [Size?],
  depths: [Int],
) {
  require are_depths(depths, parents), is_by_depth(order, depths), 0 <= at < order.size
  require every i in 0..at { is_given_lane(order[i], lanes, directory, spans, parents) }
  claim if parents[order[at]] is some(parent) {
    is_given_lane(parent, lanes, directory, spans, parents)
  }

  if parents[order[at]] is some(parent) { prove order.has(parent) }
}
