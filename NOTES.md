# Notes

## Open questions
None.

## Rules that must always hold
1. On every track, each end closes the most recent open span.
2. Every span appears once, with the times that I gave it, even if it has no length.
3. Each arrow leaves its cause and then reaches its effect, and attaches to no other span.
4. A span is marked as unfinished exactly when it was still open as recording stopped.
5. A child stays inside its parent when there's room, and no span looks like the child of one that isn't its parent. A child has room in its parent only if they share a lane.
6. Time never runs backward from one event to the next.
7. Every span is on a track of its own process and lane, and no track holds spans of two lanes.
8. The switch for parent arrows only adds arrows. Every span keeps its track, and every link keeps its arrow.
9. Each parent arrow joins a parent to a child of its own that isn't drawn inside it, and no child has two.
10. No arrow's end shares its microsecond with a child drawn inside its span, unless it's at that span's own start or end, or the span has no microsecond to itself earlier, for a tail, or later, for a head.
11. If one order of an instant's events has room for all of its parent arrows between different tracks, with no span or link changed, then all of them are drawn. Such an order keeps each track's own begins and ends as they are, and each arrow's times.
12. A recording's only link, if it joins two lanes, costs neither lane a track.

## Other rules
- The output is the JSON Trace Event Format. Viewers are taken to keep ties in the order written, and to attach an arrow to the innermost open span. No child moves for the sake of one that doesn't.
- Each lane has its own tracks, and the rules for placing spans apply within it. In those rules, a child in another lane than its parent's counts as a span with no parent. So it never takes its parent's track or any room there, even where times tie, and is never in an arrow's way.
- Of siblings that overlap, the one that begins first keeps the parent's track.
- A child may start before its parent or end after it. One that starts after its parent has ended takes the parent's track if that's idle.
- Any other span that can't go inside a parent takes its lane's lowest idle track.
- At one instant, spans end, then zero-length spans come and go, and then spans begin, except where a parent has to surround its child or a cause has to begin before its effect ends. Siblings that still tie go as listed, except that a cause moves ahead of an effect that it begins with, if they share a lane or have no length. Between zero-length siblings, a link between their descendants at that instant counts too.
- A parent's begin and end go around its child's even on another track of its lane. If links leave no way to keep that order and every child inside, some move to other tracks. Tangled links get no search, so with several at one instant it isn't always the fewest.
- If an effect ends at the very instant that its cause starts, the arrow may need both to be open at once. They, and their ancestors that share that begin or end, then count as overlapping, and so do tied siblings that begin ahead of them. If the two share a lane, its spans that have some length, and that no link within it holds open, end before them, however they're listed.
- A link to another lane doesn't make its cause overlap a span that ends in its own lane at that instant, unless links tangle.
- A span never has its own start or end to itself, so an arrow's end isn't moved there to get clear of a child. Moving one end clear doesn't move the other.
- A link that's given twice makes two arrows, and a span may be linked to itself.
- An effect that ends before its cause starts is refused. An open effect ends at the stop.
- A counter is a named whole number on a span, and not a graph over time.
- A span with a given end keeps it and is never unfinished, even if that's after the recording stopped. It then outlasts a parent that's open.
- A span that names no process has its parent's, or "main" if it has no parent. One that names no lane has its parent's if they're in the same process, and otherwise "main". Names are compared exactly, and a lane belongs to its process.
- An empty process or lane name is refused, with its span's id. A span's own name may be empty.
- Processes, and the lanes within each, go by their earliest span's start, and then by their names' UTF-8 bytes. Processes are numbered from 1, and so are threads, through the whole trace.
- Each process and track is labelled, before all other events, unless no span names a process or a lane. Spelling out "main" counts as naming one. Labels needn't differ: a lane named "io #2" reads like the second track of "io".
- Parent arrows are off by default. With them on, a child that isn't drawn inside its parent gets one, unless it has a link from that parent. A link the other way doesn't count.
- A parent arrow leaves and arrives where a link would, and its name and category are "parent". Links keep their ids, and parent arrows take the next ones, with no gaps, in the order that their children are listed.
- A child that ends before its parent starts gets no parent arrow, and the recording isn't refused. One that ends at that very instant gets one, unless they follow each other on one track, or that instant is a tangle, where no order has room for every arrow. A tangle gets no search: every child in it whose track would have to wait for its parent loses its arrow.
- To make room for such an arrow, that instant's events on different tracks may change places in the text, even a parent's and its child's.
