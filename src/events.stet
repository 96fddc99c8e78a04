// The events that a viewer reads: two for each span, and two for each arrow.

pub type Kind =
  | begin(span: Size)
  | end(span: Size)
  | tail(link: Size)
  | head(link: Size)
  | parent_tail(child: Size)
  | parent_head(child: Size)

// Events are sorted by slot, and within a slot by time, unless a track waits for a parent arrow.
pub data Event { kind: Kind, track: Size, time: Duration, slot: Int }

// The kind of the head that goes with a tail.
pub fn head_for(kind: Kind) -> Kind? {
  match kind {
    :tail(link) => :head(link)
    :parent_tail(child) => :parent_head(child)
    :begin(_) | :end(_) | :head(_) | :parent_head(_) => none
  }
}
