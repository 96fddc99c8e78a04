// Gives each span a track, in one sweep over the marks. A span goes either directly inside its
// parent or on an idle track, so nesting in a viewer never suggests a parent that isn't one.

import ./order { Extent, Order }

// `inside` is the span that's innermost on the track when this one begins.
pub data Place { track: Size, inside: Size? }

// `idle` has every track with nothing open. It may also have some that a late child has taken
// since, and those are skipped when they come up.
type Tracks { innermost: List<Size?> = [], idle: Heap<Size> = Heap() }

pub fn assign(order: Order, parents: [Size?]) -> List<Place> {
  extents = order.extents
  var places = List.filled(extents.size, Place { track: 0, inside: none }), tracks = Tracks {}
  for mark in order.marks {
    span = mark.span
    match mark.side {
      :begin => {
        place = place_with_parent(span, parents[span], extents, places, tracks.innermost)
          else Place { track: tracks.lowest_idle(), inside: none }
        places[span] = place
        tracks.innermost[place.track] = span
      }
      :end => tracks.leave(places[span])
    }
  }

  places
}

// Returns a place on the parent's track, if there's room as the span begins.
fn place_with_parent(
  span: Size,
  maybe_parent: Size?,
  extents: [Extent],
  places: [Place],
  innermost: [Size?],
) -> Place? {
  parent = try maybe_parent
  if extents[span].begin <= extents[parent].begin { return none }  // The parent has no track yet.

  track = places[parent].track
  open = innermost[track] else return Place { track, inside: none }
  fits = open == parent and extents[span].end < extents[parent].end
  if fits { Place { track, inside: parent } } else { none }
}

// Adds a track if none is idle.
fn Tracks.lowest_idle(edit self) -> Size {
  while @idle.pop(is_lower) is some(track) {
    if @innermost[track] is none { return track }
  }

  @innermost.push(none)
  @innermost.size - 1
}

fn Tracks.leave(edit self, place: Place) {
  @innermost[place.track] = place.inside
  if place.inside is none { @idle.push(place.track, is_lower) }
}

fn is_lower(a: Size, b: Size) -> Bool { a < b }
