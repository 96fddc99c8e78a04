// Lays out a recording as the events that a viewer reads, in the order that it has to read them.

import ./forest { Forest }
import ./order { Order }
import ./tracks

pub type Kind = begin(span: Size) | end(span: Size)
pub data Event { kind: Kind, track: Size, time: Duration }

pub fn lay_out(forest: Forest) -> List<Event> {
  order = Order.of(forest)
  places = tracks.assign(order, forest.parents)
  order.marks.map(mark => Event {
    kind: if mark.side is :begin { :begin(mark.span) } else { :end(mark.span) },
    track: places[mark.span].track,
    time: mark.time(forest.times),
  })
}
