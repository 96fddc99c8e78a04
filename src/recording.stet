// What a caller supplies, and the reasons that it may be refused.

// One timed operation. Times count from any origin that the whole recording shares.
pub data Span {
  id: Int,
  name: Text,
  start: Duration,
  // This is none if the span was still open when recording stopped.
  end: Duration?,
  parent: Int? = none,
  counters: Map<Text, Int> = Map(),
  // By default this is its parent's process, or "main" if it has no parent.
  process: Text? = none,
  // By default this is its parent's lane if they're in the same process, and otherwise "main".
  lane: Text? = none,
}

// An arrow between two spans, by their ids.
pub data Link { cause: Int, effect: Int }

// Spans and links may be listed in any order.
pub data Recording {
  spans: List<Span>,
  links: List<Link> = [],
  // Where open spans end. By default, that's the latest start or end of any span.
  stopped_at: Duration? = none,
  // Whether to draw an arrow from a parent to each child that isn't drawn inside it.
  parent_arrows: Bool = false,
}

pub type Problem =
  | repeated_id(span: Int)
  | ends_before_start(span: Int)
  | opens_after_stop(span: Int)
  | unknown_parent(span: Int, parent: Int)
  | own_ancestor(span: Int)
  | unknown_linked_span(span: Int)
  | effect_before_cause(Link)
  | empty_name(span: Int)

Problem is Shown {
  fn text(self) -> LogLine {
    match self {
      :repeated_id(span) => "more than one span has the id {span}"
      :ends_before_start(span) => "span {span} ends before it starts"
      :opens_after_stop(span) => "span {span} is open, but starts after the recording stopped"
      :unknown_parent(span, parent) => "span {span}'s parent, {parent}, isn't in the recording"
      :own_ancestor(span) => "span {span} is its own ancestor"
      :unknown_linked_span(span) => "a link names span {span}, which isn't in the recording"
      :effect_before_cause(link) => "span {link.effect} ends before its cause, {link.cause}, starts"
      :empty_name(span) => "span {span} gives its process or its lane an empty name"
    }
  }
}
