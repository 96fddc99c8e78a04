// Sorts marks by time, and chooses an order for those that share one.
//
// Each mark has a preferred place, and may have to wait for other marks of the same instant. The
// marks are taken in their preferred order, and what each waits for is put first.

part proofs/ties

import ./forest { Forest }
import ./marks { Mark, begin, end, from_node, has_every_mark, mark_at, time_of, to_node }
import ./ties/link_costs { Queues, outermost_turns, pulls_across_lanes }
import ./ties/lookahead { put_in_order }
import ./ties/preferred { preferred_order }
import ./ties/room { Room }
import ./ties/search { Rank, is_below }
import ./ties/waits { is_listed, must_wait, required_waits, sibling_turns }
import ./wait_graph { graph_of, levels_of }

pub fn sorted_marks(forest: Forest) -> List<Mark> {
  claim has_every_mark(result, forest)
  claim every j, later in result {
    every i in 0..j {
      result[i] != later
        and time_of(result[i], forest) <= time_of(later, forest)
        and not must_wait(result[i], later, forest)
    }
  }

  preferred = preferred_order(forest)
  required = required_waits(forest)
  node_count = forest.times.size * 2

  // Siblings all take turns if they can. Where links would make that deadlock, they only wait as
  // they must to get inside their parent, which the lookahead works out as it goes.
  pulls = pulls_across_lanes(forest)
  var turns = sibling_turns(forest, preferred) + outermost_turns(forest, preferred, pulls)
  levels = levels_of(node_count, turns + required)
  turns.retain(((later, earlier)) => levels[later] != levels[earlier])

  spec ranks = range_list(0, node_count).map(node => rank(node, levels, forest))
  spec edges = turns + required

  // Every wait that's left leads to a lower rank, so there's no cycle.
  prove every wait in edges { is_below(ranks[wait.1], ranks[wait.0]) }
  waits = graph_of(node_count, turns + required)
  starts = preferred.map(mark => u32(to_node(mark)))
  prove every node in 0..node_count { starts.has(u32(node)) } by {
    prove preferred.has(mark_at(node))
  }

  (room, queues) = (Room.new(forest, preferred), Queues.new(forest, preferred, pulls))
  nodes = put_in_order(starts, waits, room, queues, forest, proof_only(ranks))
  marks = nodes.map(from_node)
  prove every j, later in marks {
    every i in 0..j { not must_wait(marks[i], later, forest) }
  } by {
    if must_wait(marks[i], later, forest) { is_listed(marks[i], later, edges, forest) }
  }

  prove every span in 0..forest.times.size { marks.has(begin(span)) and marks.has(end(span)) } by {
    prove nodes.has(u32(span * 2)) and nodes.has(u32(span * 2 + 1))
  }

  marks
}
