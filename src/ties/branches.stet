// Finds where two spans' lines of ancestors part, in a number of steps that's logarithmic in their
// depth. Climbing one parent at a time would be quadratic for many links between deep spans.

import ../ancestry { parents_first }
import ../forest { Forest }

// For each span, an ancestor to skip to, or itself if it has none. These are Myers's skew-binary
// jump pointers, so spans of the same depth skip equally far.
pub fn jumps_of(forest: Forest) -> List<Size> {
  claim are_jumps(result, forest)

  depths = forest.depths
  var jumps: List<Size> =
    List.filled_by(depths.size, span => forest.parents_in_lane[span] else span)
  for span in parents_first(forest.depths) {
    parent = forest.parents_in_lane[span] else continue
    (near, far) = (jumps[parent], jumps[jumps[parent]])
    if depths[parent] - depths[near] == depths[near] - depths[far] { jumps[span] = far }
  }

  jumps
}

// Returns the two siblings that these spans are, or descend from. Spans with no parent count as
// siblings. If one span descends from the other, both answers are that other.
pub fn siblings_above(first: Size, second: Size, jumps: [Size], forest: Forest) -> (Size, Size) {
  proved require are_jumps(jumps, forest), max(first, second) < jumps.size
  claim max(result.0, result.1) < jumps.size
  claim forest.parents_in_lane[result.0] == forest.parents_in_lane[result.1]

  depths = forest.depths
  var a = first, b = second
  while forest.parents_in_lane[a] != forest.parents_in_lane[b] {
    decreases depths[a] + depths[b]

    if depths[a] > depths[b] {
      a = if depths[jumps[a]] >= depths[b] {
        jumps[a]
      } else {
        forest.parents_in_lane[a] else never
      }
    } else if depths[b] > depths[a] {
      b = if depths[jumps[b]] >= depths[a] {
        jumps[b]
      } else {
        forest.parents_in_lane[b] else never
      }
    } else if jumps[a] != jumps[b] {
      (a, b) = (jumps[a], jumps[b])
    } else {
      (a, b) = (forest.parents_in_lane[a] else never, forest.parents_in_lane[b] else never)
    }
  }

  (a, b)
}

// For each span, how far up its ancestors share its begin, and its end, without a break. Each is
// the depth of the highest that does.
pub data Reach { begin: Int, end: Int }

pub fn reaches_of(forest: Forest) -> List<Reach> {
  claim result.size == forest.times.size

  var reaches = forest.depths.map(depth => Reach { begin: depth, end: depth })
  for span in parents_first(forest.depths) {
    parent = forest.parents_in_lane[span] else continue
    (outer, inner) = (forest.times[parent], forest.times[span])
    if inner.start == outer.start { reaches[span].begin = reaches[parent].begin }
    if inner.end == outer.end { reaches[span].end = reaches[parent].end }
  }

  reaches
}

// Whether each span that has a parent skips to a shallower one.
pub spec fn are_jumps(jumps: [Size], forest: Forest) -> Bool {
  jumps.size == forest.depths.size and every span, jump in jumps {
    jump < jumps.size and forest.depths[jump] < max(forest.depths[span], 1)
  }
}
