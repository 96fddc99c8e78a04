// Prints the trace of a page request. Two lookups overlap, so one goes on a second track, and an
// upload is still running when recording stops. The request has a lane in the "api" process, a
// query runs in "db", and the upload has a lane of its own. Parent arrows show that the second
// lookup and the upload belong to the request.

import timeline { Link, Recording, Span }

fn main() {
  rows = Map<Text, Int>.of_pairs([("rows", 42)])
  recording = Recording {
    spans: [
      Span { id: 1, name: "GET /orders", start: 0ms, end: 90ms, process: "api", lane: "request 7" },
      Span { id: 2, name: "load user", start: 5ms, end: 40ms, parent: 1 },
      Span { id: 3, name: "load orders", start: 10ms, end: 60ms, parent: 1, counters: rows },
      Span { id: 4, name: "cache miss", start: 10ms, end: 10ms, parent: 3 },
      Span { id: 5, name: "render", start: 60ms, end: 90ms, parent: 1 },
      Span { id: 6, name: "upload audit log", start: 80ms, end: none, parent: 1, lane: "uploads" },
      Span { id: 7, name: "select orders", start: 15ms, end: 55ms, parent: 3, process: "db" },
    ],
    links: [
      Link { cause: 3, effect: 7 },
      Link { cause: 3, effect: 5 },
      Link { cause: 5, effect: 6 },
    ],
    stopped_at: 100ms,
    parent_arrows: true,
  }

  Console.print(timeline.to_json(recording).trim_end())
}
