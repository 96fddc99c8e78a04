// Follows which child is inside each parent as marks are put in order, to say what a child should
// wait for if it's to get in. Only children whose times fit are counted.

import ../forest { Forest }
import ../marks { Mark }

// `waiting` has the children that are yet to begin, with the next one last. It may also have some
// that began out of turn, and those are dropped when they come up.
data Family { inside: Size? = none, waiting: List<Size> = [] }

// A runner-up begins together with a sibling that's ahead of it and has some length.
type Standing = in_line | runner_up | begun | ended

// Both lists have an item for each span.
pub type Room { families: List<Family>, standings: List<Standing> }
  claim @families.size == @standings.size
  claim every family in @families { family.is_among(@standings.size) }

pub fn Room.new(forest: Forest, preferred: [Mark]) -> Room {
  proved require every mark in preferred { mark.span < forest.times.size }
  claim result.span_count() == forest.times.size

  times = forest.times
  var families = List.filled(times.size, Family {})
  var standings = List.filled(times.size, Standing.in_line)
  for mark in reverse preferred {
    if mark.side is :end { continue }
    parent = parent_it_fits_in(mark.span, forest) else continue
    if families[parent].waiting.last() is some(next)
        and times[next].start == times[mark.span].start
        and not times[mark.span].is_instant() {
      standings[next] = :runner_up
    }

    families[parent].waiting.push(mark.span)
  }

  Room { families, standings }
}

// The mark that should come before this one. A child waits for the sibling that's inside to end,
// unless it wouldn't get in anyway, and never takes a free place ahead of its turn.
pub fn Room.wait_for_place_in_parent(self, mark: Mark, forest: Forest) -> Mark? {
  proved require @span_count() == forest.times.size, mark.span < forest.times.size
  claim if result is some(other) { other.span < forest.times.size }

  if mark.side is :end { return none }
  family = @families[try parent_it_fits_in(mark.span, forest)]
  if family.inside is some(sibling) {
    if @standings[mark.span] is :runner_up { none } else { Mark { span: sibling, side: :end } }
  } else {
    Mark { span: try family.waiting.last(), side: :begin }
  }
}

// Whether a span is open outside any parent, or is yet to begin and will find no room in one.
pub fn Room.needs_track(self, span: Size, forest: Forest) -> Bool {
  proved require @span_count() == forest.times.size, span < forest.times.size

  if @standings[span] is :ended { return false }
  parent = parent_it_fits_in(span, forest) else return true
  inside = @families[parent].inside
  if @standings[span] is :begun { return inside != span }
  inside is some(sibling) and forest.times[span].start < forest.times[sibling].end
}

// Notes that a mark has been put in order.
pub fn Room.pass(edit self, mark: Mark, forest: Forest) {
  proved require @span_count() == forest.times.size, mark.span < forest.times.size
  claim @span_count() == forest.times.size

  @standings[mark.span] = if mark.side is :begin { :begun } else { :ended }
  parent = parent_it_fits_in(mark.span, forest) else return
  edit family = @families[parent]
  match mark.side {
    :begin => {
      family.inside = family.inside else mark.span
      while family.waiting.last() is some(next) and @standings[next] is :begun | :ended {
        _ = family.waiting.pop()
      }
    }
    :end => if family.inside == mark.span { family.inside = none }
  }
}

pub spec fn Room.span_count(self) -> Int { @standings.size }

spec fn Family.is_among(self, span_count: Int) -> Bool {
  (if @inside is some(child) { child < span_count })
    and every child in @waiting { child < span_count }
}

// A span's parent, if its times are within that parent's.
fn parent_it_fits_in(span: Size, forest: Forest) -> Size? {
  proved require span < forest.times.size

  parent = try forest.parents_in_lane[span]
  (outer, inner) = (forest.times[parent], forest.times[span])
  if outer.start <= inner.start and inner.end <= outer.end { parent } else { none }
}
