// Works out which process and lane each span is in, and the order that they're shown in. From here
// on, a lane is known by its position in a Directory.

part proofs/lanes

import ./ancestry { are_depths, is_by_depth, parents_first }
import ./meaning { Home, home_of }
import ./recording { Problem, Span }

const default_name = "main"

// `process` is a position among a Directory's processes.
data Lane { process: Size, name: Text }

// Every process and lane that has a span, with the earliest start among its spans.
pub type Directory {
  processes: Map<Text, Duration> = Map(),
  lanes: Map<Lane, Duration> = Map(),
  // Whether any span names a process or a lane.
  pub readonly has_names: Bool,
}
  claim every lane, _ in @lanes { lane.process < @processes.size }

// Returns each span's lane.
pub fn find_lanes(spans: [Span], parents: [Size?], depths: [Int]) -> (List<Size>, Directory)
    fails Problem {
  proved require spans.size == parents.size, are_depths(depths, parents)
  claim if succeeds { are_given_lanes(result.0, result.1, spans, parents) }
  claim if succeeds {
    every span in spans { not has_empty_name(span) }
  }

  claim if fails problem {
    problem is :empty_name(id) and any span in spans { span.id == id and has_empty_name(span) }
  }

  has_names = spans.any(span => span.process is not none or span.lane is not none)
  var lanes: List<Size> = List.filled(spans.size, 0), directory = Directory { has_names }

  // With no names there's only one lane, so any span can stand for them all.
  if not has_names {
    if spans.first() is some(span) { _ = directory.enter(span, none) }
    return (lanes, directory)
  }

  if spans.first_where(has_empty_name) is some(span) { fail :empty_name(span.id) }
  order = parents_first(depths)
  for at, span in order {
    invariant lanes.size == spans.size
    invariant every i in 0..at { is_given_lane(order[i], lanes, directory, spans, parents) }

    proof parent_is_done(at, order, lanes, directory, spans, parents, depths)
    lanes[span] = directory.enter(spans[span], parents[span].map(parent => lanes[parent]))
  }

  (lanes, directory)
}

fn has_empty_name(span: Span) -> Bool { span.process == "" or span.lane == "" }

// Returns a span's lane, given its parent's, and adds that lane if it's new.
fn Directory.enter(edit self, span: Span, parent_lane: Size?) -> Size {
  proved require if parent_lane is some(lane) { lane < @lane_count() }
  claim result < @lane_count()
    and @home(result) == home_of(span, parent_lane.map(lane => (old self).home(lane)))
  claim @lane_count() >= (old self).lane_count()
  claim every lane in 0..(old self).lane_count() { @home(lane) == (old self).home(lane) }

  process = if span.process is none and parent_lane is some(lane) {
    @process_of(lane)
  } else {
    Size(@processes.position_or_insert(span.process else default_name, span.start))
  }

  lane = if span.lane is none and parent_lane is some(same) and @process_of(same) == process {
    same
  } else {
    Size(@lanes.position_or_insert(Lane { process, name: span.lane else default_name }, span.start))
  }

  @processes.value_at(process) = min(@processes.value_at(process), span.start)
  @lanes.value_at(lane) = min(@lanes.value_at(lane), span.start)
  lane
}

// For each lane, how many are shown before it. They go process by process, and both go by their
// earliest start and then by name.
pub fn Directory.ranks(self) -> List<Size> {
  claim result.size == @lane_count()

  processes = ranks_of(List.filled_by(@processes.size, process => {
    (@processes.value_at(process), @processes.key_at(process)[..])
  }))

  ranks_of(List.filled_by(@lanes.size, lane => {
    (processes[@process_of(lane)], @lanes.value_at(lane), @lane_name(lane))
  }))
}

// Where each key would come if they were sorted. Ties stay in order.
pub fn ranks_of<K: Ordered>(keys: [K]) -> List<Size> {
  claim result.size == keys.size
  claim every j, rank in result {
    rank < keys.size and every i in 0..j { result[i] != rank }
  }

  count = keys.size
  var sorted: List<Size> = List.filled_by(count, item => item)
  sorted.sort_with((a, b) => keys[a] < keys[b])

  var ranks: List<Size> = List.filled(count, 0)
  for rank, item in sorted {
    invariant ranks.size == count and every i in 0..rank {
      ranks[sorted[i]] < count and sorted[ranks[sorted[i]]] == sorted[i]
    }

    ranks[item] = rank
  }

  ranks
}

pub fn Directory.lane_count(self) -> Size { @lanes.size }

// Two lanes give the same number exactly when they're in the same process.
pub fn Directory.process_of(self, lane: Size) -> Size {
  proved require lane < @lane_count()

  @lanes.key_at(lane).process
}

pub fn Directory.process_name(self, lane: Size) -> Str {
  proved require lane < @lane_count()

  @processes.key_at(@process_of(lane))
}

pub fn Directory.lane_name(self, lane: Size) -> Str {
  proved require lane < @lane_count()

  @lanes.key_at(lane).name
}

// The names that a lane is written with.
pub spec fn Directory.home(self, lane: Size) -> Home {
  if lane >= @lane_count() { return Home { process: "", lane: "" } }
  Home { process: @process_name(lane), lane: @lane_name(lane) }
}

pub spec fn are_given_lanes(
  lanes: [Size],
  directory: Directory,
  spans: [Span],
  parents: [Size?],
) -> Bool {
  lanes.size == spans.size
    and every span in 0..spans.size { is_given_lane(span, lanes, directory, spans, parents) }
}
