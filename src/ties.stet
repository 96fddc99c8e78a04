// Sorts marks by time, and chooses an order for those that share one.
//
// Each mark has a preferred place, and may have to wait for other marks of the same instant. A
// depth-first search takes the marks in their preferred order, and puts what each waits for first.

part proofs/ties

import graph { Graph }
import ./forest { Forest }
import ./marks { Mark, begin, end, from_node, has_every_mark, mark_at, time_of, to_node }
import ./ties/link_costs { Queues, outermost_turns, pulls_across_lanes }
import ./ties/preferred { preferred_order }
import ./ties/room { Room }
import ./ties/search { Rank, Search, Visit, is_ranked }
import ./ties/waits { is_listed, is_tied, must_wait, required_waits, sibling_turns }
import ./wait_graph { graph_of, levels_of }

// What the search needs to tell which marks should wait, though they don't have to.
data Lookout { room: Room, queues: Queues }

// A node that's only been visited in a trial may be visited once more, outside any.
type Progress = unseen | tried | seen

pub fn sorted_marks(forest: Forest) -> List<Mark> {
  claim has_every_mark(result, forest)
  claim every j, later in result {
    every i in 0..j {
      result[i] != later
        and time_of(result[i], forest) <= time_of(later, forest)
        and not must_wait(result[i], later, forest)
    }
  }

  preferred = preferred_order(forest)
  required = required_waits(forest)
  node_count = forest.times.size * 2

  // Siblings all take turns if they can. Where links would make that deadlock, they only wait as
  // they must to get inside their parent, which the search works out as it goes.
  pulls = pulls_across_lanes(forest)
  var turns = sibling_turns(forest, preferred) + outermost_turns(forest, preferred, pulls)
  levels = levels_of(node_count, turns + required)
  turns.retain(((later, earlier)) => levels[later] != levels[earlier])

  spec ranks = range_list(0, node_count).map(node => rank(node, levels, forest))
  spec edges = turns + required

  // Every wait that's left leads to a lower rank, so there's no cycle.
  prove every wait in edges { search.is_below(ranks[wait.1], ranks[wait.0]) }
  waits = graph_of(node_count, turns + required)
  starts = preferred.map(mark => u32(to_node(mark)))
  prove every node in 0..node_count { starts.has(u32(node)) } by {
    prove preferred.has(mark_at(node))
  }

  lookout = Lookout {
    room: Room.new(forest, preferred),
    queues: Queues.new(forest, preferred, pulls),
  }

  nodes = put_in_order(waits, starts, lookout, forest, proof_only(ranks))
  marks = nodes.map(from_node)
  prove every j, later in marks {
    every i in 0..j { not must_wait(marks[i], later, forest) }
  } by {
    if must_wait(marks[i], later, forest) { is_listed(marks[i], later, edges, forest) }
  }

  prove every span in 0..forest.times.size { marks.has(begin(span)) and marks.has(end(span)) } by {
    prove nodes.has(u32(span * 2)) and nodes.has(u32(span * 2 + 1))
  }

  marks
}

// Returns every node once, after those that it waits for. The loop looks ahead through what a mark
// has to wait for and what it should, which together may have cycles. `placed.finish` then pulls
// forward any wait that a cycle made the loop skip, so all that's ever given up is a child's place
// in its parent, or the use of a track that's about to be free.
//
// Waiting for such a track is only a trial, which is called off if it would leave any other wait
// unmet. `trials` has the size that the path had as each one began.
fn put_in_order(
  waits: Graph,
  starts: [u32],
  take lookout: Lookout,
  forest: Forest,
  ranks: ProofOnly<List<Rank>>,
) -> List<u32> {
  proved require is_ranked(waits, ranks), has_mark_times(ranks, forest)
  proved require lookout.is_for(forest), waits.node_count <= 1 << 30
  proved require every j, start in starts {
    start < ranks.size and every i in 0..j {
      starts[i] < ranks.size and ranks[starts[i]].time <= ranks[start].time
    }
  }

  proved require every node in 0..waits.node_count { starts.has(u32(node)) }
  claim every node in 0..waits.node_count { result.has(u32(node)) }
  claim search.is_in_order(result, waits, ranks)

  var placed = Search { is_done: List.filled(waits.node_count, false) }
  var progress = List.filled(waits.node_count, Progress.unseen)
  var path = List<Visit>(), trials = List<Size>()
  for at, start in starts {
    invariant path.is_empty() and progress.size == ranks.size and lookout.is_for(forest)
    invariant placed.has_reached(if at > 0 { ranks[starts[at - 1]].time } else { 0s }, waits, ranks)
    invariant at > 0 or placed.order.is_empty()
    invariant trials.is_empty()

    progress[start] = :seen
    path.push(Visit { node: start, edges_done: 0 })
    while path.last() is some(Visit { node, edges_done }) {
      invariant progress.size == ranks.size and lookout.is_for(forest)
      invariant placed.has_reached(ranks[start].time, waits, ranks)
      invariant placed.is_done[start] or (path.size > 0 and path[0].node == start)
      invariant every visit in path {
        visit.node < ranks.size and ranks[visit.node].time == ranks[start].time
      }

      invariant every j, size in trials {
        0 < size < path.size and every i in 0..j { trials[i] < size }
      }

      decreases (
        progress.count(given => given == :unseen),
        progress.count(given => given == :tried),
        path.size,
        search.edges_left(path, waits),
      )

      var next: u32? = none
      if placed.is_done[node] {
        _ = path.pop()
      } else if trials.last() is some(size)
          and is_stuck(node, edges_done, waits, placed, progress) {
        path.truncate(size)
      } else if waits.successors(node).get(edges_done) is some(required) {
        path[path.size - 1].edges_done += 1
        next = required
      } else {
        sibling = awaited(node, lookout.room, forest)
        holder = queued(node, start, edit lookout, forest)
        if sibling is some(wanted) and can_visit(progress[wanted], trials) {
          next = wanted
        } else if holder is some(wanted) and progress[wanted] is :unseen {
          trials.push(path.size)
          next = wanted
        } else if trials.last() is some(size) and (sibling else holder) is not none {
          path.truncate(size)
        } else {
          count = placed.order.size
          placed.finish(node, waits, ranks)
          for added in placed.order[count..] { lookout.room.pass(from_node(added), forest) }
          _ = path.pop()
        }
      }

      if next is some(other) and can_visit(progress[other], trials) {
        progress[other] = if trials.is_empty() { :seen } else { :tried }
        path.push(Visit { node: other, edges_done: 0 })
      } else if trials.last() == path.size {
        _ = trials.pop()
      }
    }
  }

  placed.order
}

// Whether a node has to wait for one that a trial can't visit. It only looks before the node's
// waits are followed and after, since looking at each step would be quadratic.
fn is_stuck(
  node: u32,
  edges_done: Size,
  waits: Graph,
  placed: Search,
  progress: [Progress],
) -> Bool {
  proved require node < waits.node_count == progress.size, placed.is_done.size == progress.size
  proved require every to: u32 {
    if waits.has_edge(node, to) { to < progress.size }
  }

  required = waits.successors(node)
  if 0 < edges_done < required.size { return false }
  for other in required {
    if not placed.is_done[other] and progress[other] is not :unseen { return true }
  }

  false
}

fn can_visit(progress: Progress, trials: [Size]) -> Bool {
  progress is :unseen or (progress is :tried and trials.is_empty())
}

// The node that one should wait for to get inside its parent, if that's at the same instant.
fn awaited(node: u32, room: Room, forest: Forest) -> u32? {
  proved require room.span_count() == forest.times.size, node < forest.times.size * 2 <= 1 << 30

  mark = from_node(node)
  other = try room.awaited_by(mark, forest)
  if other == mark { return none }
  if other.time(forest.times) == mark.time(forest.times) { u32(to_node(other)) } else { none }
}

// The end that a node should wait for to reuse a track, if that's at the same instant.
fn queued(node: u32, start: u32, edit lookout: Lookout, forest: Forest) -> u32? {
  proved require lookout.is_for(forest), node < forest.times.size * 2 <= 1 << 30
  claim lookout.is_for(forest)
  claim if result is some(other) { is_tied((node, other), forest) }

  mark = from_node(node)
  other = try lookout.queues.wait_for_free_track(mark, from_node(start), lookout.room, forest)
  if other.time(forest.times) == mark.time(forest.times) { u32(to_node(other)) } else { none }
}
