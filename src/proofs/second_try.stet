part of second_try

spec fn are_parent_tracks(tracks: [Size?], places: [Place], forest: Forest) -> Bool {
  tracks.size == places.size == forest.times.size
    and every child, parent in forest.parents_in_lane {
      tracks[child] == (if parent is some(span) { some(places[span].track) } else { none })
        or (tracks[child] is none and may_need_delays(forest.times[child].start, forest))
    }
}

proof fn blocked_are_tied(
  plan: Plan,
  events: [Event],
  parent_tracks: [Size?],
  order: Order,
  places: [Place],
  forest: Forest,
) {
  require are_tracks_settled(order, places, forest), are_early_heads_tied(events, order, forest)
  require is_plan(plan, events, parent_tracks)
  claim every child in plan.blocked { ends_as_parent_starts(child, forest) }
}

proof fn delays_keep_places(
  delayed: [Event],
  events: [Event],
  parent_tracks: [Size?],
  order: Order,
  places: [Place],
  forest: Forest,
) {
  require reads_as_placed(events, order, places, forest),
    are_early_heads_tied(events, order, forest)
  require are_delayed(delayed, events, parent_tracks), has_no_repeats(events)
  require are_parent_tracks(parent_tracks, places, forest)
  claim reads_as_placed(delayed, order, places, forest)

  prove has_each_once(delayed, order, places, forest) by {
    kinds_count_once(events)
    kinds_count_once(delayed)
    prove every kind: Kind {
      has_kind(delayed, kind) == (has_kind(events, kind) and not is_left_out(kind, delayed, events))
    }

    prove every child in 0..places.size { has_at_most_one_parent_arrow(child, delayed) } by {
      prove has_at_most_one_parent_arrow(child, events)
      prove has_kind(events, :parent_tail(child)) == has_kind(events, :parent_head(child))
      prove has_kind(delayed, :parent_tail(child)) == has_kind(delayed, :parent_head(child))
    }
  }
}
