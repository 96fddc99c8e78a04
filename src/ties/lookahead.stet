// Puts marks in order, as the nodes of a graph of their waits.
//
// It takes each node in its preferred order, and looks ahead, depth first, for any that should go
// before it. Besides the waits in the graph, a begin has two that are optional, and that depend on
// the order so far: for a place in its parent, and for a free track. The second is only a trial,
// which is called off if it would leave any other wait unmet.
//
// With those there may be cycles, which make the lookahead skip a wait. So it only proposes which
// node is next. A `Search` of the graph alone adds that node, after any that it still has to wait
// for. All that's ever given up is an optional wait.

import graph { Graph }
import ../forest { Forest }
import ../marks { Mark, from_node, mark_at, time_of, to_node }
import ./link_costs { Queues }
import ./room { Room }
import ./search { Rank, Search, Visit, edges_left, is_in_order, is_ranked }
import ./trail { Trail }

// What to do next about the last node on the trail.
type Move = follow_edge(u32) | enter(u32) | begin_trial(u32) | call_off_trial | add_to_order | leave

// Returns every node once, after those that it waits for.
pub fn put_in_order(
  preferred: [u32],
  waits: Graph,
  take room: Room,
  take queues: Queues,
  forest: Forest,
  ranks: ProofOnly<List<Rank>>,
) -> List<u32> {
  proved require is_ranked(waits, ranks), has_mark_times(ranks, forest), waits.node_count <= 1 << 30
  proved require room.span_count() == forest.times.size, queues.is_for(forest)
  proved require every j, due in preferred {
    due < ranks.size and every i in 0..j {
      preferred[i] < ranks.size and ranks[preferred[i]].time <= ranks[due].time
    }
  }

  proved require every node in 0..waits.node_count { preferred.has(u32(node)) }
  claim every node in 0..waits.node_count { result.has(u32(node)) }
  claim is_in_order(result, waits, ranks)

  var placed = Search { is_done: List.filled(waits.node_count, false) }
  var trail = Trail.new(waits.node_count)
  for at, due in preferred {
    invariant trail.path.is_empty() and trail.node_count() == ranks.size
    invariant room.span_count() == forest.times.size and queues.is_for(forest)
    invariant placed.has_reached(
      if at > 0 { ranks[preferred[at - 1]].time } else { 0s },
      waits,
      ranks,
    )
    invariant at > 0 or placed.order.is_empty()

    trail.enter(due)
    while trail.path.last() is some(visit) {
      invariant trail.node_count() == ranks.size
      invariant room.span_count() == forest.times.size and queues.is_for(forest)
      invariant placed.has_reached(ranks[due].time, waits, ranks)
      invariant placed.is_done[due] or (trail.path.size > 0 and trail.path[0].node == due)
      invariant every other in trail.path {
        other.node < ranks.size and ranks[other.node].time == ranks[due].time
      }

      decreases (trail.entries_left(), trail.path.size, edges_left(trail.path, waits))

      move = required_move(visit, trail, waits, placed.is_done)
        else optional_move(from_node(visit.node), from_node(due), trail, room, edit queues, forest)
      match move {
        :follow_edge(to) => trail.follow_edge(to)
        :enter(node) => trail.enter(node)
        :begin_trial(node) => trail.begin_trial(node)
        :call_off_trial => trail.call_off_trial()
        :add_to_order => {
          count = placed.order.size
          placed.finish(visit.node, waits, ranks)
          for added in placed.order[count..] { room.pass(from_node(added), forest) }
          trail.leave()
        }
        :leave => trail.leave()
      }
    }
  }

  placed.order
}

// The move that the graph calls for. There's none once all of a node's edges have been followed.
fn required_move(visit: Visit, trail: Trail, waits: Graph, is_done: [Bool]) -> Move? {
  proved require can_look_up(visit.node, trail, waits, is_done)

  if is_done[visit.node] { return :leave }
  if trail.is_in_trial() and is_stuck(visit, trail, waits, is_done) { return :call_off_trial }
  :follow_edge(try waits.successors(visit.node).get(visit.edges_done))
}

// Whether a node has to wait for one that a trial can't enter. It only looks before the node's
// edges are followed and after, since looking at each step would be quadratic.
fn is_stuck(visit: Visit, trail: Trail, waits: Graph, is_done: [Bool]) -> Bool {
  proved require can_look_up(visit.node, trail, waits, is_done)

  required = waits.successors(visit.node)
  if 0 < visit.edges_done < required.size { return false }
  for node in required {
    if not is_done[node] and not trail.is_unseen(node) { return true }
  }

  false
}

// The move for a mark that could go next, but might do better to wait.
fn optional_move(
  mark: Mark,
  due: Mark,
  trail: Trail,
  room: Room,
  edit queues: Queues,
  forest: Forest,
) -> Move {
  proved require mark.span < forest.times.size == room.span_count(), queues.is_for(forest)
  proved require trail.node_count() == forest.times.size * 2 <= 1 << 30
  claim queues.is_for(forest)

  sibling = tied_node(room.wait_for_place_in_parent(mark, forest), mark, forest)
  holder = tied_node(queues.wait_for_free_track(mark, due, room, forest), mark, forest)
  if sibling is some(node) and trail.can_enter(node) { return :enter(node) }
  if holder is some(node) and trail.is_unseen(node) { return :begin_trial(node) }

  is_unmet = sibling is not none or holder is not none
  if is_unmet and trail.is_in_trial() { :call_off_trial } else { :add_to_order }
}

// The node of a mark that's wanted first, if it's another one of the same instant.
fn tied_node(wanted: Mark?, mark: Mark, forest: Forest) -> u32? {
  proved require mark.span < forest.times.size <= 1 << 29
  proved require if wanted is some(other) { other.span < forest.times.size }

  other = try wanted
  is_tied = other != mark and other.time(forest.times) == mark.time(forest.times)
  if is_tied { u32(to_node(other)) } else { none }
}

spec fn has_mark_times(ranks: [Rank], forest: Forest) -> Bool {
  ranks.size == forest.times.size * 2
    and every node, given in ranks { given.time == time_of(mark_at(node), forest) }
}

// Whether a node, and each that it waits for, is in range.
spec fn can_look_up(node: u32, trail: Trail, waits: Graph, is_done: [Bool]) -> Bool {
  node < waits.node_count == is_done.size and trail.node_count() == is_done.size and every to: u32 {
    if waits.has_edge(node, to) { to < is_done.size }
  }
}
