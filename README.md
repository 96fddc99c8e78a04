# timeline

This Stet package turns timed operations into a trace that you can look at in a viewer, such as Perfetto or Chrome's chrome://tracing. You give it *spans*, which are named operations with a start, an end and perhaps a parent. You may also give it *links* from causes to their effects, which are drawn as arrows.

Viewers expect the spans on each track to nest like parentheses, and asynchronous work rarely does. So the package puts work that overlaps on extra tracks, and keeps each child inside its parent where there's room. It never alters a time to make a span fit. The output is text in the JSON Trace Event Format.

Before you rely on it, read its [limits](#limits) and [what's proved](#whats-proved).

## Your first trace

Start in the folder that holds this one, which is taken to be named timeline. Make a program, and add the package to it:

```sh
stet new hello tool empty
cd hello
stet add ../timeline local/timeline
```

Replace src/main.stet with this:

```stet
import local/timeline { Link, Recording, Span }

fn main() {
  rows = Map<Text, Int>.of_pairs([("rows", 42)])
  recording = Recording {
    spans: [
      Span { id: 1, name: "request", start: 0ms, end: 90ms },
      Span { id: 2, name: "query", start: 5ms, end: 40ms, parent: 1, counters: rows },
      Span { id: 3, name: "upload", start: 50ms, end: none, parent: 1 },  // It's still open.
    ],
    links: [Link { cause: 2, effect: 3 }],
    stopped_at: 100ms,
  }

  Console.print(timeline.to_json(recording).trim_end())
}
```

Run it, and save what it prints:

```sh
stet run > trace.json
cat trace.json
```

```json
{"traceEvents":[
{"ph":"B","ts":0,"pid":1,"tid":1,"name":"request","args":{"id":1}},
{"ph":"B","ts":5000,"pid":1,"tid":1,"name":"query","args":{"id":2,"parent":1,"counters":{"rows":42}}},
{"ph":"s","ts":39999,"pid":1,"tid":1,"name":"link","cat":"link","id":1},
{"ph":"E","ts":40000,"pid":1,"tid":1,"name":"query"},
{"ph":"B","ts":50000,"pid":1,"tid":2,"name":"upload","args":{"id":3,"parent":1,"unfinished":true}},
{"ph":"f","ts":50001,"pid":1,"tid":2,"name":"link","cat":"link","id":1,"bp":"e"},
{"ph":"E","ts":90000,"pid":1,"tid":1,"name":"request"},
{"ph":"E","ts":100000,"pid":1,"tid":2,"name":"upload"}
]}
```

To see it, choose "Open trace file" in Perfetto, or "Load" in chrome://tracing, and pick trace.json. The query is drawn inside the request. The upload outlasts the request, so it gets a second track, with an arrow from the query. demo/main.stet is a larger example, which `stet run demo/main.stet` runs from this folder.

## Everyday use

There are two calls. `to_json(recording)` returns the trace as text. `write(recording, chunk => …)` passes the same text on in chunks, so that it needn't all be in memory.

- **Ids** are any Ints. You may list spans and links in any order.
- **Times** are Durations from an origin that you choose, as in `Clock.monotonic() - began`. They're written as exact microseconds.
- **An open span** has `end: none`. It's taken to end at `stopped_at`, which by default is the latest time in any span.
- **Counters** are named whole numbers on a span.
- **A span's details** are in its begin event's `args`. That has the span's `id`, its `parent` and `counters` if it has them, and `"unfinished": true` if it's open.
- **Tracks** are written as threads 1, 2, 3 and so on. They all belong to process 1, unless you [name processes](#processes-and-lanes). A span is only ever nested directly in its own parent.

Both calls refuse a recording that can't be drawn. They fail with a `Problem` that says which span or link is at fault, before any text is written. That happens in these cases:
- An id is repeated, or a parent or a link names one that isn't in the recording.
- A span ends before it starts, or is its own ancestor.
- An open span starts after `stopped_at`.
- An effect ends before its cause starts.
- A process or a lane has an empty name.

### Processes and lanes

A span may name its `process`, such as a service, and its `lane`, such as a thread or a request. These spans are drawn as the table shows:

```stet
spans: [
  Span { id: 1, name: "GET /orders", start: 0ms, end: 90ms, process: "api", lane: "request 7" },
  Span { id: 2, name: "load user", start: 5ms, end: 40ms, parent: 1 },
  Span { id: 3, name: "load orders", start: 10ms, end: 60ms, parent: 1 },
  Span { id: 4, name: "select", start: 15ms, end: 55ms, parent: 3, process: "db" },
  Span { id: 5, name: "GET /health", start: 8ms, end: 9ms, process: "api", lane: "request 8" },
],
```

| Process | Thread | Spans |
|-|-|-|
| 1, api | 1, request 7 | GET /orders, with load user inside |
| | 2, request 7 #2 | load orders |
| | 3, request 8 | GET /health |
| 2, db | 4, main | select |

- **Names are inherited.** A span that names no process has its parent's, or "main" if it has no parent. One that names no lane has its parent's if the two are in the same process, and otherwise "main".
- **A name is any text but the empty one.** Names are compared exactly. A lane belongs to its process, so "io" in two processes is two lanes.
- **Each lane has its own tracks.** A child in another lane than its parent's is placed there as if it had no parent, and takes no room from its siblings. It still records its parent's id.
- **A link may join any two spans.** One that joins two lanes costs neither lane a track, unless it tangles with other links. So it doesn't make its cause overlap a span that ends in the cause's lane at that instant.
- **Processes go by their earliest span's start,** and so do the lanes within each. Ties go by the names' UTF-8 bytes. Processes are numbered from 1, and threads from 1 through the whole trace, so a lane's tracks are adjacent.
- **Each process and track is labelled** with a name and a sort index, by metadata events that come before all others. A lane's tracks are "name", "name #2" and so on. There are no labels if no span names a process or a lane, and spelling out "main" counts as naming one.

### Parent arrows

To see whose child a span is when it's drawn elsewhere, turn on `parent_arrows`. It's off by default.

```stet
recording = Recording { spans, links, stopped_at: 100ms, parent_arrows: true }
```

In the first example, that adds an arrow from the request to the upload. The query is inside the request, so it needs none.

- **A child gets an arrow if it isn't drawn inside its parent.** It may be on another track, in another lane or process, or on the same track after its parent has ended. The [limits](#limits) give the exceptions.
- **A child gets no arrow if it already has a link from its parent.** A link the other way doesn't count.
- **The arrow leaves and arrives where a link from the parent to the child would.** Its name and category are "parent", and not "link".
- **Links keep their ids.** Parent arrows take the next ones, with no gaps, in the order that their children are listed.
- **The switch only adds arrows.** Every span keeps its track, and every link keeps its arrow. Where a child ends on another track as its parent starts, that instant's events on different tracks may change places in the text, even a parent's and its child's, so that both are open at once.

## Limits

### What viewers do
- **Ties rely on the viewer.** The package takes it to keep events that share a timestamp in the order written, and to attach an arrow to the innermost open span. Chrome's viewer goes by time alone, so it may attach an arrow to the wrong span if the right one has no microsecond to itself there. That happens when the span has no length, or when a child begins or ends with it. A coarse clock makes it common.
- **Chrome's viewer has two other quirks.** It draws a zero-length span inside a neighbor that it touches, and it rounds ids and counters beyond 2^53.
- **A viewer may drop negative times.** Choose an origin before the first span.
- **A counter isn't drawn as a graph over time.** It's only a number on its span.
- **Today's output hasn't been tried in a real viewer.** Output with and without lanes and parent arrows was tried by hand in the importer of Chrome's viewer, but that was before the latest changes to arrows and ties. It has never been tried in Perfetto.

### Links that cost a track
These need an effect that ends at the very instant that its cause starts.
- **Even a lone link within a lane can take a needless track.** Say that span 1 starts and ends at 20 µs, its child 2 runs from 20 to 30, and span 3 runs from 10 to 20. With a link from 2 to 3, they take three tracks, where two would do.
- **Tangled links get no search.** Where several meet at one instant, a child may move to another track, or a lane may take an extra one, though another order of the ties had room.

### Parent arrows that are left out
The recording isn't refused in these cases, and there's no warning.
- **A child that ends before its parent starts gets no arrow,** since the arrow would arrive before it left. One that ends at that very instant gets an arrow, unless the parent follows it on the same track, or that instant is a tangle.
- **A tangle can cost most of its instant's parent arrows.** A tangle is an instant at which no order of the events has room for every arrow, because tracks would each have to wait for the other. It gets no search for the fewest arrows to leave out. If a request makes 200 calls of no length as it starts, and the last calls back into the request's lane, only 2 of the 201 children may get arrows.

### Time and memory
- **A million spans with a million links take about 650 MB** with `write`, counting the recording itself. They take about a second if they're listed in order, and up to five seconds if they're shuffled and linked at random.
- **Spreading them over 100,000 named lanes** adds about a second and 100 MB.
- **A parent arrow for every span** adds about half a second and 170 MB. If any child ends on another track just as its parent starts, parent arrows add up to five seconds and 550 MB.
- **The package panics if a recording needs more than 2^30 events,** or that many constraints on their order. That takes over a hundred million spans and links.

## What's proved

Both calls work out the tracks and a sequence of events, and then turn those into text. These rules are proved of the tracks and the sequence, for every recording. They assume that the viewer keeps tied events in the order written. An arrow's *tail* is the end that leaves its cause, and its *head* is the end that reaches its effect. The claims are in timeline.stet, and src/rules.stet spells them out.
- On every track, each end closes the most recent open span.
- Every span has exactly one begin and one end, zero-length spans included, and there are no others. They have the times that you gave. An open span ends at `stopped_at`, or by default at the latest time in any span.
- Every link has exactly one arrow, which leaves its cause and then reaches its effect. At each end, that span is the innermost one open on its track.
- Each parent arrow leaves a parent and then reaches a child of its own, and each is innermost at that point. No child has two.
- No arrow's end shares its microsecond with a child inside its span, unless it's at that span's start or end, or the span has no microsecond to itself earlier, for a tail, or later, for a head.
- With the switch on, a child that ends after its parent starts has a parent arrow, unless it's inside that parent or has a link from it. No child has one in those two cases, or with the switch off.
- A span is directly inside its parent, or inside nothing. A child that shares its parent's lane, and whose times are within its parent's, goes inside, unless a sibling is there at the time that it starts. That may be a sibling that ends at the same instant. The sibling is still open in the order written too, unless parent arrows are on and some child ends just then, as its parent starts.
- Every track belongs to one lane of one process, and every span is on a track of the process and lane that it names or inherits.
- Time never runs backward from one event to the next.
- A recording is refused exactly when it has one of the problems listed above, and the `Problem` is true of it.
- Working out the sequence always finishes.

It's also proved that the package's own code, including the part that writes the text, has no index out of range and no overflow. Its one panic is for a recording that's too large, as the limits say. Nothing else is checked at run time.

The proofs take the claims of Stet's standard library and its graph package as given. They don't rule out a panic inside those, or running out of memory.

## What's only tested

- **The text is only tested.** The tests check that it spells out those events, with their names, ids, counters and unfinished marks and their arrows' names and ids. They also check that its chunks make up the whole, and that none is written for a refused recording.
- **It's only tested that the switch for parent arrows changes nothing else,** so that every span keeps its track.
- **It's only tested whether a child gets a parent arrow if it ends just as its parent starts,** and so that only a tangle costs one. That includes a zero-length child at its parent's start, which is common with a coarse clock.
- **Numbers and labels are only tested.** That covers the order of processes and lanes, that a lane's tracks are adjacent, and that the text gives each track its process's number and the right labels.
- **It's only tested which of its lane's tracks a span takes** when it isn't inside its parent, and so how many tracks a lane has. That includes that a lone link between two lanes costs neither a track.
- **The exact times at which an arrow leaves and arrives are only tested.** So is that a viewer that goes by time alone attaches every arrow, where all begins and ends are at least 2 µs apart.
- **The order of siblings that tie is only tested.** That covers that one which ends as another begins makes room for it, and that links don't take that room needlessly, unless they tangle.

The tests read the text back with a small viewer of their own, and compare it with slow models, on generated recordings that are full of ties. Where a parent arrow is missing, they search every order of that instant for room. The recordings have processes and lanes or none, negative times, open spans, spans that outlast the stop, and every reason to be refused. test/large.stet writes a million spans in seven shapes, with no names and in 100,000 lanes, and in three with parent arrows.

To check it all, run `stet prove --thorough` and then `stet test --thorough --scripts`.

## Exactly where an arrow goes

You only need this section if you read the text yourself, or wonder why an arrow is a microsecond from where you expected it. An arrow's times are chosen in four steps.

1. If the cause started first, the arrow points at its effect's start, from the latest moment of the cause until then. If the effect started first and outlasts the cause, the arrow is at the cause's end. Otherwise it's at the cause's start.
2. Where a child on the same track is in the way, a tail moves to just before the child, and a head to just after it.
3. Each end then moves a microsecond further from that begin or end, if its span has that time to itself, so that it's strictly inside.
4. An end that still shares its microsecond with a child inside its span moves on, even if that child only ends or begins there. A tail goes to the latest earlier microsecond that the span has to itself, and a head to the earliest later one, past any number of children in a row. The end stays if there's no such microsecond, or if it's at its own span's start or end.
