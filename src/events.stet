// Lays out a recording as the events that a viewer reads, in the order that it has to read them.

import ./arrows { Anchor, mark_slot }
import ./forest { Forest }
import ./order { Order }
import ./tracks

pub type Kind = begin(span: Size) | end(span: Size) | tail(link: Size) | head(link: Size)

// Events are sorted by slot.
pub data Event { kind: Kind, track: Size, time: Duration, slot: Int }

pub fn lay_out(forest: Forest) -> List<Event> {
  order = Order.of(forest)
  places = tracks.assign(order, forest.parents)

  var events = List<Event>()
  for position, mark in order.marks {
    events.push(Event {
      kind: if mark.side is :begin { :begin(mark.span) } else { :end(mark.span) },
      track: places[mark.span].track,
      time: mark.time(forest.times),
      slot: mark_slot(position),
    })
  }

  for index, arrow in arrows.route(forest, order, places) {
    link = forest.links[index]
    events.push(anchored(:tail(index), places[link.cause].track, arrow.tail, events))
    events.push(anchored(:head(index), places[link.effect].track, arrow.head, events))
  }

  // The sort is stable, so a tail stays ahead of a head that shares its slot.
  events.sort_by_int(event => event.slot)
  events
}

fn anchored(kind: Kind, track: Size, anchor: Anchor, marks: [Event]) -> Event {
  Event { kind, track, time: marks[anchor.position].time, slot: anchor.slot() }
}
