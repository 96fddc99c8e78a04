// Says what a recording means, from README.md alone. It shares no code with the package or its
// claims.

import timeline { Recording, Span }

pub fn drawn_end(given: Span, recording: Recording) -> Duration {
  if (given.end else recording.stopped_at) is some(end) { return end }

  var latest = given.start
  for other in recording.spans {
    latest = max(latest, max(other.start, other.end else latest))
  }

  latest
}

pub data Home { process: Text, lane: Text }

pub fn home_of(id: Int, recording: Recording) -> Home {
  given = recording.spans.first_where(other => other.id == id) else panic("an id is unknown")
  above = given.parent.map(parent => home_of(parent, recording))
    else Home { process: "main", lane: "main" }
  process = given.process else above.process
  Home { process, lane: given.lane else if process == above.process { above.lane } else { "main" } }
}

// A span's parent, if the two share a lane.
pub fn parent_in_lane(id: Int, recording: Recording) -> Int? {
  parent = try recording.spans.first_where(given => given.id == id)?.parent
  if home_of(parent, recording) == home_of(id, recording) { parent } else { none }
}
