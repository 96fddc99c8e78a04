# timeline

A Stet package that writes timed operations in the JSON Trace Event Format, which trace viewers such as Perfetto read. Viewers expect each track to nest like parentheses, so work that overlaps goes on extra tracks. No time is altered to make a span fit.

## Using it

Add this folder to your project with `stet add DIR local/timeline`. Then:

```stet
import local/timeline { Link, Recording, Span }

fn main() {
  rows = Map<Text, Int>.of_pairs([("rows", 42)])
  recording = Recording {
    spans: [
      Span { id: 1, name: "request", start: 0ms, end: 90ms },
      Span { id: 2, name: "query", start: 5ms, end: 40ms, parent: 1, counters: rows },
      Span { id: 3, name: "upload", start: 50ms, end: none, parent: 1 },  // It's still open.
    ],
    links: [Link { cause: 2, effect: 3 }],
    stopped_at: 100ms,
  }

  Console.print(timeline.to_json(recording))
}
```

Save the output as trace.json, and open that in a viewer. The query is drawn inside the request. The upload outlasts the request, so it gets a second track, with an arrow from the query. demo/main.stet is a larger example.

| Call | What it does |
|-|-|
| `to_json(recording)` | Returns the trace as text. |
| `write(recording, chunk => …)` | Passes the same text on in chunks. |

- **Ids** are any Ints, and spans and links may be listed in any order.
- **Times** are Durations from an origin that you choose, as in `Clock.monotonic() - began`, and are written as exact microseconds. Choose an origin before the first span, since a viewer may drop negative times.
- **An open span** has `end: none`. It's drawn up to `stopped_at`, which by default is the latest time in any span.
- **A begin event's `args`** has the span's `id`, its `parent` and `counters` if it has them, and `"unfinished": true` if it's open.
- **Tracks** are threads 1, 2, 3… of process 1. A span is only ever nested directly in its own parent.
- **An arrow** points at its effect's start, from the latest moment of the cause until then. If the effect started first and outlasts the cause, the arrow is at the cause's end. Otherwise it's at the cause's start. Where a child is in the way, a tail moves to just before the child, and a head to just after it. This relies on the viewer keeping events that share a timestamp in the order written.

Both calls fail with a `Problem`, before any text is written, if an id is repeated or unknown, a span ends before it starts or is its own ancestor, an open span starts after `stopped_at`, or an effect ends before its cause starts.

A million spans with a million links take about half a second and 550 MB with `write`, counting the recording itself.

## What's proved, and what isn't

Proved, of the layout before it becomes text:
- Spans on one track never cross, so each end closes the most recent open span.
- Every span has exactly one begin event and one end event, zero-length spans included. They have the times that were given, or `stopped_at` if the span is open and that was given.
- A span is directly inside its parent or inside nothing. A child goes inside if the parent is innermost as it begins, and outlasts it. Looking up parents and links by their ids is only tested.
- Each link gets an arrow whose tail is placed where its cause is innermost, and whose head is placed no earlier, where its effect is.

Checked on every call, with a panic if the package has a bug: begins and ends are in time order, each span begins once and then ends once, and each cause begins before its effect ends. The proofs rest on these checks, and don't rule out a panic.

Only tested: turning those tracks and arrows into one sequence of events, the text, counters, the unfinished mark, the default stop, the refusals, and that ties are ordered to keep children with their parents. The tests read the text back with a small viewer of their own, and check all the rules above on generated recordings. The output hasn't been tried in a real viewer.
