// Writes timed operations as trace viewer events. Overlapping work goes on extra tracks, so that
// every track nests and every arrow attaches to the spans that it links.

pub module

import ./src/events
import ./src/forest { Forest }
import ./src/recording as input
import ./src/trace_json

pub type Recording = input.Recording
pub type Span = input.Span
pub type Link = input.Link
pub type Problem = input.Problem

// Returns the whole trace, in the JSON Trace Event Format.
pub fn to_json(recording: Recording) -> Text fails Problem {
  var text = ""
  write(recording, chunk => text.add(chunk))
  text
}

// Passes the same text to `emit` in chunks, so that it needn't all be in memory. A recording is
// only refused before the first chunk. If `emit` fails, writing stops with that failure.
pub fn write<E>(recording: Recording, emit: fn(Str) fails E) fails Problem | E {
  trace_json.write(events.lay_out(Forest.of(recording)), recording.spans, emit)
}
