# Notes

## Open questions
- **Which viewers?** The spec names no format. The output is the JSON Trace Event Format, for a viewer that keeps events with the same timestamp in the order written, and attaches an arrow to the innermost open span. Chrome's viewer goes by time alone, and can get ties wrong, as README.md says. To suit it there too, a linked span's children, and zero-length spans that touch others, would have to move to tracks of their own. Is that wanted? For now they stay with their parents.
- **How hard should it try to keep children when links tangle?** At each instant, tied siblings keep the order given below, and a parent's begin and end go around its child's even on another track. If links leave no way to do that and keep every child inside, some move to other tracks. With several links at one instant, it isn't always the fewest, and another order of siblings might have kept them all. Finding the best takes a search, which could be very slow on a large recording, so it isn't tried.
- **What is a counter?** It's taken to be a named whole number on a span, since the spec lists no counter events. It isn't a graph over time.
- **What if an effect ends before its cause starts?** The recording is refused. An arrow can't run back in time, and times may not be altered.
- **Was a span that ends after `stopped_at` still open?** It's taken not to be, since its real end is known. Only `end: none` says that a span was still open, and gets it marked. So if its parent is open, it outlasts that parent and takes another track, and a link to an open span from one that starts after the stop is refused. The alternative is to mark it too, and to draw open spans up to the latest time.

## Rules that must always hold
1. On every track, each end closes the most recent open span.
2. Every span appears once, with the times that I gave it, even if it has no length.
3. Each arrow leaves its cause and then reaches its effect, and attaches to no other span.
4. A span is marked as unfinished exactly when it was still open as recording stopped.
5. A child stays inside its parent when there's room, and no span looks like the child of one that isn't its parent.
6. Time never runs backward from one event to the next.

## Other rules
- Of siblings that overlap, the one that begins first keeps the parent's track.
- A child may start before its parent or end after it. One that starts after its parent has ended takes the parent's track if that's idle.
- Any other span that can't go inside a parent takes the lowest idle track.
- At one instant, spans end, then zero-length spans come and go, and then spans begin, except where a parent has to surround its child or a cause has to begin before its effect ends. Siblings that still tie go as listed, except that a cause moves ahead of an effect that it begins with. Between zero-length siblings, a link between their descendants at that instant counts too.
- If an effect ends at the very instant that its cause starts, the arrow may need both to be open at once. They, and their ancestors that share that begin or end, then count as overlapping.
- A link that's given twice makes two arrows, and a span may be linked to itself.
- A span that has an end keeps it, even if that's after the recording stopped.
