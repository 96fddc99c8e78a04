part of layout

proof fn viewer_finds_same_children(
  events: [Event],
  order: Order,
  places: [Place],
  forest: Forest,
) {
  require reads_as_placed(events, order, places, forest)
  claim arrows_avoid_children(events)
  claim every span: Size {
    every micros: Int {
      has_child_at(micros, span, events) == is_taken(micros, span, places, forest)
    }
  }

  prove every event in events { is_on_time(event, forest.times) }
  prove every span: Size {
    every micros: Int {
      has_child_at(micros, span, events) == is_taken(micros, span, places, forest)
    }
  }
}
