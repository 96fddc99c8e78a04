# Reviews

## 2027-01-09, at 0357533

I called `to_json` from a program of my own, and read the text with a separate viewer. I tried:
- 60,000 small random recordings full of ties, with and without lanes, links and parent arrows
- 240,000 more with one or two links, to compare their tracks with and without those links
- 30,000 with begins and ends 2 µs apart, read by time alone and listed both ways
- 50,000 with the switch off, against the build from before the switch
- odd names, the extreme ids and times, no spans, and README.md's first example through `stet add`
- 400,000 spans in 12 awkward shapes, of which the slowest took 2 s

No span was lost, mistimed or badly nested, no arrow joined the wrong spans in the order written, and nothing panicked. There are two bugs, and both need times that tie. Below, a span is id(start,end), in microseconds.

### Bug 1: one link back to a parent takes away its other children's parent arrows
**Input.** `parent_arrows` is on. 1(10,50) is in lane "ui". Its children are 2(10,10) and 3(10,10) in lane "io", and 4(10,30), listed in that order. There's one link, from 3 to 1. That's a request that makes two quick calls and hears back from the second, under a coarse clock.

**Right answer.** 2 and 3 each get a parent arrow, as they do without the link. The ticket gives one to each child that's drawn elsewhere, and NOTES.md says that one which ends as its parent starts "gets one if the two can be open at once with no span or link changed". They can. This order has both arrows, and every span and link keeps its track and times: begin 1, both parent tails, begin 2, its head, end 2, begin 3, the link's tail, 3's head, end 3, the link's head, begin 4. NOTES.md excepts tangles, where each track would have to wait for the other, but here 1 needn't wait for anything before its arrows leave.

**What it did.** Only 3 gets one, with no warning. The text even has 1 and 2 open at once: it goes begin 2, begin 1, end 2. With 200 such children in "io" and one link from the last, 199 get no arrow. It also happens without 4, if 1 is (10,10) and is listed after 2 and 3.

### Bug 2: one link to another lane costs its cause's lane an extra track
**Input.** 1(0,10) is in lane "ui", and has a late child 2(20,30). 3(30,40) is in "ui" too, and 4(0,30) is in "io". Neither has a parent. There's one link, from 3 to 4.

**Right answer.** "ui" has one track, with 1, 2 and 3 in turn. NOTES.md says "A link to another lane doesn't make its cause overlap a span that ends in its own lane at that instant, unless links tangle", and one link can't tangle. That's what it draws without the link, or with the link if 2 is in "ui" with no parent.

**What it did.** 3 begins before 2 ends, and goes on a new track, "ui #2", however the spans are listed. The same happens if 3 is 2's child, or if the span that ends is a child that outlasted its parent.

There's a like case with no lanes: 4(10,20), 1(10,20) and 1's child 3(20,30), with a link from 3 to 4. Only 3 and 4 have to overlap, so 3 should follow 1 on thread 2, as it does without the link. It goes on thread 3.

### For the owner to decide
README.md or NOTES.md names each of these, but they could hurt a user.
- **A real tangle can cost many parent arrows.** 1(10,20) in "ui" has 200 children (10,10) in "io", and the last has a child (10,10) back in "ui". There are no links. Only 2 of the 201 children get arrows, and nothing says that any are missing.
- **Clocks that disagree.** If 1(10,20) has a child 2(5,9) in another lane, 2 silently gets no parent arrow. That's the open question in NOTES.md. With a link from 1 to 2, the whole recording is refused, as it is if one span's parent wasn't recorded. No call writes the rest.
- **A viewer that goes by time alone may show the wrong parent.** 1(0,100) has children 2(0,60) and 3(20,70). 3's parent arrow leaves at 0, when its sibling 2 begins on the same track, so such a viewer may draw it from 2. It only takes a first child that starts with its parent. I saw the times in the text, and had no real viewer to try.

## 2027-01-09, second review, at 5d1f36e

The code hasn't changed since the review above, so its two bugs still stand. I looked where it didn't, and tried:
- the importer of Chrome's viewer, run without its screen, on the demo, on odd names, and on 18,000 random recordings with parent arrows and with or without lanes. Their times were near zero, negative, 30 days in, or counted from 1970.
- 420,000 small recordings with no links, checking whether any order of their ties had room for the missing parent arrows
- 160,000 more with no links, for a span with no parent on a needless track
- 20,000 small recordings joined end to end, with and without lanes, against each one alone
- a million spans and links in 10 shapes, for README.md's times and memory

Chrome's importer gave no warning, lost no arrow and showed the right lane labels. It nested every span that has a length as written, and attached every arrow rightly where begins and ends were 2 µs apart. Joining recordings changed none of them. README.md's figures hold: 570 MB and under a second in order, and 1,020 MB and 8 s at worst. I had no Perfetto to try.

There are two more bugs, and both need times that tie.

### Bug 3: an arrow isn't moved clear of a child that ends or begins at its instant, so Chrome's viewer joins the wrong spans
**Input.** `parent_arrows` is on. 1(0,100) has children 2(10,50) and 3(50,60), and 3 is in lane "io". That's a request whose second step starts as its first one ends.

**Right answer.** The parent arrow leaves 1 at 9. README.md says that where a child on the same track is in the way, "a tail moves to just before the child, and a head to just after it, even if that child only ends or begins at the arrow's instant". 1 has that microsecond to itself, and the arrow does leave at 9 if 3 starts at 49.

**What it did.** It leaves at 50, where 2 ends. Chrome's importer makes it a "parent" arrow from 2 to 3, so 3 looks like its sibling's child, with no warning. In a trace of 500 such requests under a millisecond clock, all 500 parent arrows came from the sibling. With 5 µs between the steps, none did. The arrow is right in the order written. README.md's warning about ties is for when the spare microsecond "isn't there", and here it is.

Links do the same, at either end:
- **A tail.** With 3 in 1's own lane and a link from 1 to 3, the arrow leaves at 50 and not 9. Chrome's importer has it leave 2.
- **A head.** 1(0,100) has a child 2(50,80), and 3(10,50) in lane "io" has a link to 1. The head should be at 81, as it is if 2 starts at 49. It's at 50, and Chrome's importer has it reach 2.

### Bug 4: a child loses its parent arrow because of a grandparent that hasn't started yet
**Input.** `parent_arrows` is on, with no links and no lanes. The spans are 1(20,30), its child 2(10,40), 2's child 4(5,10), and 3(0,10), which has no parent. Both children start before their parents, which NOTES.md allows, so this is rarer than bug 3.

**Right answer.** Two parent arrows, from 1 to 2 and from 2 to 4. 4 ends as 2 starts, and NOTES.md gives it an arrow "if the two can be open at once with no span or link changed". They're on different tracks, and nothing tangles: at 10, thread 1 ends 3 and begins 2, thread 2 only ends 4, and there's no other arrow. The order is end 3, begin 2, the tail, the head, end 4. The program writes just that, on the same tracks, if 2 has no parent.

**What it did.** 4 gets no arrow, with no warning, in all 24 ways of listing the spans.

### For the owner to decide
- **Chrome's viewer does show the wrong parent in the last case of the review above.** Its importer draws 3's parent arrow from its sibling 2. In random recordings whose times lay within 40 µs, about 27% of arrows joined a wrong span there, and about 55% within 5 µs. That counts bug 3 too.
- **A tangle can depend on the listing alone.** 1 in "ui" has a child 2 in "io", 2 has a child 3, and 3 has a child 4 back in "ui". All are (10,10), and there are no links. Listed 1, 2, 3, 4 or 4, 3, 2, 1, both 2 and 4 get parent arrows. Listed 4, 1, 2, 3, only 2 does, and nothing says that one is missing.
