part of ties

// Within a level, only required waits are left. They lead from ends to deeper ends, then to begins,
// and then to shallower begins.
spec fn rank(node: Int, levels: [Int], forest: Forest) -> Rank {
  mark = mark_at(node)
  (level, depth) = (levels.get(node) else 0, max(forest.depths.get(mark.span) else 0, 0))
  Rank {
    time: time_of(mark, forest),
    height: if mark.side is :begin { (level, 0, depth) } else { (level, 1, -depth) },
  }
}
