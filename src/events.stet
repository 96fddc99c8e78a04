// Lays out a recording as the events that a viewer reads, in the order that it has to read them.

import ./arrows { Anchor, mark_slot }
import ./forest { Forest, Interval }
import ./order { Order }
import ./tracks

pub type Kind = begin(span: Size) | end(span: Size) | tail(link: Size) | head(link: Size)

// Events are sorted by slot.
pub data Event { kind: Kind, track: Size, time: Duration, slot: Int }

pub fn lay_out(forest: Forest) -> List<Event> {
  // Every span appears once, and at its own times.
  claim every span in 0..forest.times.size { appears_once(span, result) }
  claim every event in result { is_on_time(event, forest.times) }

  order = Order.of(forest)
  places = tracks.assign(order, forest.parents)

  var events = span_events(order, places, forest.times)
  for index, arrow in arrows.route(forest, order, places) {
    link = forest.links[index]
    events.push(anchored(:tail(index), places[link.cause].track, arrow.tail, events))
    events.push(anchored(:head(index), places[link.effect].track, arrow.head, events))
  }

  // The sort is stable, so a tail stays ahead of a head that shares its slot.
  events.sort_by_int(event => event.slot)
  events
}

// Returns an event for each mark.
fn span_events(order: Order, places: [tracks.Place], times: [Interval]) -> List<Event> {
  claim every span in 0..order.extents.size { appears_once(span, result) }
  claim every event in result { is_on_time(event, times) }

  var events = List<Event>()
  for position, mark in order.marks {
    invariant every span, extent in order.extents {
      events.count(event => event.kind == :begin(span)) == Int(extent.begin < position)
        and events.count(event => event.kind == :end(span)) == Int(extent.end < position)
    }

    events.push(Event {
      kind: if mark.side is :begin { :begin(mark.span) } else { :end(mark.span) },
      track: places[mark.span].track,
      time: mark.time(times),
      slot: mark_slot(position),
    })
  }

  events
}

fn anchored(kind: Kind, track: Size, anchor: Anchor, marks: [Event]) -> Event {
  Event { kind, track, time: marks[anchor.position].time, slot: anchor.slot() }
}

spec fn appears_once(span: Size, events: [Event]) -> Bool {
  events.count(event => event.kind == :begin(span)) == 1
    and events.count(event => event.kind == :end(span)) == 1
}

spec fn is_on_time(event: Event, times: [Interval]) -> Bool {
  match event.kind {
    :begin(span) => times.get(span)?.start == event.time
    :end(span) => times.get(span)?.end == event.time
    :tail(_) | :head(_) => true
  }
}
