// Writes timed operations as trace viewer events. Overlapping work goes on extra tracks, so that
// every track nests and every arrow attaches to the spans that it links.

pub module

// A panic would end the program that is being traced.
must only panic explicitly

import ./src/forest { Forest }
import ./src/lanes
import ./src/layout { Layout, lay_out }
import ./src/meaning { has_problem }
import ./src/recording as input
import ./src/rules
import ./src/trace_json

pub type Recording = input.Recording
pub type Span = input.Span
pub type Link = input.Link
pub type Problem = input.Problem

// Returns the whole trace, in the JSON Trace Event Format.
pub fn to_json(recording: Recording) -> Text fails Problem {
  var text = ""
  write(recording, chunk => text.add(chunk))
  text
}

// Passes the same text to `emit` in chunks, so that it needn't all be in memory. A recording is
// only refused before the first chunk. If `emit` fails, writing stops with that failure.
pub fn write<E>(recording: Recording, emit: fn(Str) fails E) fails Problem | E {
  trace_json.write(layout_of(recording), recording, emit)
}

// The tracks and events that both calls write, in order. Turning them into text is only tested.
fn layout_of(recording: Recording) -> Layout fails Problem {
  claim terminates

  // A recording is refused exactly when it has a problem, and for one that it has.
  claim if fails problem { has_problem(recording, problem) }
  claim if succeeds {
    every problem: Problem { not has_problem(recording, problem) }
  }

  claim if succeeds { rules.ends_close_the_innermost(result.events) }
  claim if succeeds { rules.spans_keep_their_times(result.events, recording) }
  claim if succeeds { rules.arrows_join_their_spans(result.events, recording) }
  claim if succeeds {
    rules.parent_arrows_join_their_spans(result.events, recording.spans)
  }

  claim if succeeds { rules.arrows_avoid_children(result.events) }
  claim if succeeds {
    rules.only_strays_have_parent_arrows(result.events, recording)
  }

  claim if succeeds { rules.strays_have_parent_arrows(result.events, recording) }
  claim if succeeds { rules.only_parents_enclose(result.events, recording.spans) }
  claim if succeeds {
    rules.children_stay_when_they_fit(result.events, result.homes(), recording)
  }

  claim if succeeds { rules.time_runs_forward(result.events) }
  claim if succeeds {
    rules.spans_are_in_their_lanes(result.events, result.homes(), recording.spans)
  }

  forest = Forest.of(recording)
  proof lanes.homes_differ(forest.directory)
  lay_out(forest)
}
