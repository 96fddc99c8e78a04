// Gives each span a track, in one sweep over the marks. A span goes either directly inside its
// parent or on an idle track of its lane, so nesting in a viewer never suggests a parent that isn't
// one.

import ./forest { Forest }
import ./lanes { Directory, ranks_of }
import ./order { Extent, Order }

// `inside` is the span that's innermost on the track when this one begins.
pub data Place { track: Size, inside: Size? }

// `innermost` and `lanes` have an item for each track. `idle` has one for each lane, with all of
// its tracks that have nothing open. It may also have some that a late child has taken since, and
// those are skipped when they come up.
type Tracks { innermost: List<Size?> = [], lanes: List<Size> = [], idle: List<Heap<Size>> }
  claim every lane in @lanes { lane < @idle.size }
  claim @innermost.size == @lanes.size and every lane, heap in @idle {
    every track in heap.items() { track < @lanes.size and @lanes[track] == lane }
  }

// Returns each span's place, and each track's lane.
pub fn assign(order: Order, forest: Forest) -> (List<Place>, List<Size>) {
  require forest.parents_in_lane.size == order.extents.size
  claim result.0.size == order.extents.size
  claim is_stacked(order.extents, result.0, order.marks.size)

  // Every span is on a track of its own lane.
  claim every span, place in result.0 { result.1.get(place.track) == forest.lanes[span] }
  claim every lane in result.1 { lane < forest.directory.lane_count() }

  // No span ends while one that began later on its track is still open.
  claim every outer, a in order.extents {
    every inner, b in order.extents {
      not (result.0[outer].track == result.0[inner].track and a.begin < b.begin < a.end < b.end)
    }
  }

  // A span is only ever directly inside its own parent.
  claim every span, place in result.0 {
    place.inside is none or place.inside == forest.parents_in_lane[span]
  }

  claim keeps_children(order.extents, forest.parents_in_lane, result.0, order.marks.size)

  extents = order.extents
  var places = List.filled(extents.size, Place { track: 0, inside: none })
  var tracks = Tracks { idle: List.filled(forest.directory.lane_count(), Heap<Size>()) }
  for position, mark in order.marks {
    invariant every i, extent in extents {
      if extent.begin < position { tracks.lanes.get(places[i].track) == forest.lanes[i] }
    }

    invariant every track, top in tracks.innermost { is_top(top, track, position, extents, places) }
    invariant is_stacked(extents, places, position)

    span = mark.span
    match mark.side {
      :begin => {
        place = place_with_parent(
          span,
          forest.parents_in_lane[span],
          extents,
          places,
          tracks.innermost,
        ) else Place { track: tracks.lowest_idle(forest.lanes[span]), inside: none }
        places[span] = place
        tracks.innermost[place.track] = span
      }
      :end => tracks.leave(places[span])
    }
  }

  // This is quicker to prove before the tracks are renumbered.
  prove keeps_children(extents, forest.parents_in_lane, places, order.marks.size)

  (numbers, track_lanes) = group_by_lane(tracks.lanes, forest.directory)
  (places.map(place => Place { ..place, track: numbers[place.track] }), track_lanes)
}

// Tracks are numbered as they're needed. This returns a new number for each, which puts a lane's
// together in the same order, and then the lane of each new number.
fn group_by_lane(lanes: [Size], directory: Directory) -> (List<Size>, List<Size>) {
  proved require every lane in lanes { lane < directory.lane_count() }
  claim result.0.size == result.1.size == lanes.size
  claim every track, number in result.0 {
    result.1.get(number) == lanes[track] and every other in 0..track { result.0[other] != number }
  }

  claim every lane in result.1 { lane < directory.lane_count() }

  lane_ranks = directory.ranks()
  numbers = ranks_of(lanes.map(lane => lane_ranks[lane]))
  var grouped = copy lanes
  for track, number in numbers { grouped[number] = lanes[track] }
  (numbers, grouped)
}

// Returns a place on the parent's track, if there's room as the span begins.
fn place_with_parent(
  span: Size,
  maybe_parent: Size?,
  extents: [Extent],
  places: [Place],
  innermost: [Size?],
) -> Place? {
  proved require span < extents.size, places.size == extents.size
  proved require if maybe_parent is some(parent) {
    parent < extents.size
      and (extents[span].begin <= extents[parent].begin or places[parent].track < innermost.size)
  }

  parent = try maybe_parent
  if extents[span].begin <= extents[parent].begin { return none }  // The parent has no track yet.

  track = places[parent].track
  open = innermost[track] else return Place { track, inside: none }
  fits = open == parent and extents[span].end < extents[parent].end
  if fits { Place { track, inside: parent } } else { none }
}

// Adds a track if the lane has none that's idle.
fn Tracks.lowest_idle(edit self, lane: Size) -> Size {
  proved require lane < @idle.size

  while @idle[lane].pop(is_lower) is some(track) {
    decreases @idle[lane].size

    if @innermost[track] is none { return track }
  }

  @innermost.push(none)
  @lanes.push(lane)
  @innermost.size - 1
}

fn Tracks.leave(edit self, place: Place) {
  proved require place.track < @innermost.size

  @innermost[place.track] = place.inside
  if place.inside is none { @idle[@lanes[place.track]].push(place.track, is_lower) }
}

fn is_lower(a: Size, b: Size) -> Bool { a < b }

// Whether a span is open once this many marks have passed.
pub spec fn is_open(extent: Extent, passed: Int) -> Bool { extent.begin < passed <= extent.end }

// Whether a span is open, and lies within all the others that are open on its track.
pub spec fn is_innermost(span: Int, passed: Int, extents: [Extent], places: [Place]) -> Bool {
  0 <= span < extents.size
    and extents.size == places.size
    and is_open(extents[span], passed)
    and every other, extent in extents {
      if places[other].track == places[span].track and is_open(extent, passed) {
        extent.begin <= extents[span].begin and extents[span].end <= extent.end
      }
    }
}

// Whether `top` is the innermost span on a track, or is none because the track is idle.
pub spec fn is_top(
  top: Size?,
  track: Int,
  passed: Int,
  extents: [Extent],
  places: [Place],
) -> Bool {
  if top is some(span) {
    is_innermost(span, passed, extents, places) and places[span].track == track
  } else {
    extents.size == places.size and every other, extent in extents {
      places[other].track != track or not is_open(extent, passed)
    }
  }
}

// Whether each span that has begun knows what it's directly inside, and ends before that does.
pub spec fn is_stacked(extents: [Extent], places: [Place], passed: Int) -> Bool {
  extents.size == places.size and every span, extent in extents {
    if extent.begin < passed {
      is_top(places[span].inside, places[span].track, extent.begin, extents, places)
        and if places[span].inside is some(outer) { extent.end < extents[outer].end }
    }
  }
}

// Whether each child that has begun, and fits in its parent, is inside it unless another span had
// already taken that place.
pub spec fn keeps_children(
  extents: [Extent],
  parents: [Size?],
  places: [Place],
  passed: Int,
) -> Bool {
  extents.size == parents.size == places.size and every child, extent in extents {
    if extent.begin < passed
        and parents[child] is some(parent)
        and is_innermost(parent, extent.begin, extents, places)
        and extent.end < extents[parent].end {
      places[child].inside == parent
    }
  }
}
