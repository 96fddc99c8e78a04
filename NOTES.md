# Notes

## Open questions
None.

## Rules that must always hold
1. On every track, each end closes the most recent open span.
2. Every span appears once, with the times that I gave it, even if it has no length.
3. Each arrow leaves its cause and then reaches its effect, and attaches to no other span. A parent arrow joins a parent to a child of its own that isn't drawn inside it, and no child has two.
4. A span is marked as unfinished exactly when it was still open as recording stopped.
5. A child stays inside its parent when there's room, and no span looks like the child of one that isn't its parent. A child has room in its parent only if they share a lane.
6. Time never runs backward from one event to the next.
7. Every span is on a track of its own process and lane, and no track holds spans of two lanes.
8. The switch for parent arrows only adds arrows. Every span keeps its track, and every link keeps its arrow.
9. No arrow's end shares its microsecond with a child drawn inside its span, unless it's at that span's own start or end, or the span has no microsecond to itself earlier, for a tail, or later, for a head. A span never has its own start or end to itself.
10. If one order of an instant's events has room for all of its parent arrows between different tracks, with no span or link changed, then all of them are drawn. Such an order keeps each track's own begins and ends as they are, and each arrow's times.
11. A recording's only link, if it joins two lanes, costs neither lane a track.

## Other rules
- Of siblings that overlap, the one that begins first keeps the parent's track. A child that starts after its parent has ended takes the parent's track if that's idle. Any other span that can't go inside a parent takes its lane's lowest idle track.
- At one instant, spans end, then zero-length spans come and go, and then spans begin, except where a parent has to surround its child or a cause has to begin before its effect ends. Siblings that still tie go as listed, except that a cause moves ahead of an effect that it begins with, if they share a lane or have no length. Between zero-length siblings, a link between their descendants at that instant counts too.
- Where their times allow, a parent's begin and end go around its child's, even on another track of its lane. If links leave no way to keep that order and every child inside, some children move to other tracks. With parent arrows on, at an instant where a child ends as its parent starts, a child that's drawn elsewhere may be written just before its parent, or before the sibling that has its place.
- If an effect ends at the very instant that its cause starts, the arrow may need both to be open at once. They, and their ancestors that share that begin or end, then count as overlapping, and so do tied siblings that begin ahead of them. If the two share a lane, its spans that have some length, and that no link within it holds open, end before them, however they're listed.
- In a tangle, every child whose track would have to wait for its parent loses its parent arrow.
- Moving one end of an arrow clear of a child doesn't move the other end.
- No child is moved to suit a viewer that goes by time alone.
- A link that's given twice makes two arrows, and a span may be linked to itself.
- A child may start before its parent or end after it. A span with a given end keeps it and is never unfinished, even if that's after the recording stopped, so it then outlasts a parent that's open.
- A span's own name may be empty.
- Labels needn't differ: a lane named "io #2" reads like the second track of "io".
