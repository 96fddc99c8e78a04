// How often each kind of event occurs in a sequence, and which comes first. Only claims use this.

import ./events { Event, Kind }

pub spec fn has_kind(events: [Event], kind: Kind) -> Bool {
  any event in events { event.kind == kind }
}

pub spec fn has_no_repeats(events: [Event]) -> Bool {
  every j, later in events {
    every i in 0..j { events[i].kind != later.kind }
  }
}

pub spec fn appears_once(span: Size, events: [Event]) -> Bool {
  events.count(event => event.kind == :begin(span)) == 1
    and events.count(event => event.kind == :end(span)) == 1
}

pub spec fn has_one_arrow(link: Size, events: [Event]) -> Bool {
  events.count(event => event.kind == :tail(link)) == 1
    and events.count(event => event.kind == :head(link)) == 1
}

pub spec fn has_tails_first(events: [Event]) -> Bool {
  every j, later in events {
    every i in 0..j {
      not (later.kind is :tail(link) and events[i].kind == :head(link))
    }
  }
}

pub spec fn has_parent_arrow(child: Size, events: [Event]) -> Bool {
  has_kind(events, :parent_tail(child))
}

// Whether a child has one parent arrow's two events, or none.
pub spec fn has_at_most_one_parent_arrow(child: Size, events: [Event]) -> Bool {
  events.count(event => event.kind == :parent_tail(child))
    == events.count(event => event.kind == :parent_head(child))
    <= 1
}

pub spec fn has_parent_tails_first(events: [Event]) -> Bool {
  every j, later in events {
    every i in 0..j {
      not (later.kind is :parent_tail(child) and events[i].kind == :parent_head(child))
    }
  }
}
