# Reviews

## 2027-01-09, at 0357533

I called `to_json` from a program of my own, and read the text with a separate viewer. I tried:
- 60,000 small random recordings full of ties, with and without lanes, links and parent arrows
- 240,000 more with one or two links, to compare their tracks with and without those links
- 30,000 with begins and ends 2 µs apart, read by time alone and listed both ways
- 50,000 with the switch off, against the build from before the switch
- odd names, the extreme ids and times, no spans, and README.md's first example through `stet add`
- 400,000 spans in 12 awkward shapes, of which the slowest took 2 s

No span was lost, mistimed or badly nested, no arrow joined the wrong spans in the order written, and nothing panicked. There are two bugs, and both need times that tie. Below, a span is id(start,end), in microseconds.

### Bug 1: one link back to a parent takes away its other children's parent arrows
**Input.** `parent_arrows` is on. 1(10,50) is in lane "ui". Its children are 2(10,10) and 3(10,10) in lane "io", and 4(10,30), listed in that order. There's one link, from 3 to 1. That's a request that makes two quick calls and hears back from the second, under a coarse clock.

**Right answer.** 2 and 3 each get a parent arrow, as they do without the link. The ticket gives one to each child that's drawn elsewhere, and NOTES.md says that one which ends as its parent starts "gets one if the two can be open at once with no span or link changed". They can. This order has both arrows, and every span and link keeps its track and times: begin 1, both parent tails, begin 2, its head, end 2, begin 3, the link's tail, 3's head, end 3, the link's head, begin 4. NOTES.md excepts tangles, where each track would have to wait for the other, but here 1 needn't wait for anything before its arrows leave.

**What it did.** Only 3 gets one, with no warning. The text even has 1 and 2 open at once: it goes begin 2, begin 1, end 2. With 200 such children in "io" and one link from the last, 199 get no arrow. It also happens without 4, if 1 is (10,10) and is listed after 2 and 3.

### Bug 2: one link to another lane costs its cause's lane an extra track
**Input.** 1(0,10) is in lane "ui", and has a late child 2(20,30). 3(30,40) is in "ui" too, and 4(0,30) is in "io". Neither has a parent. There's one link, from 3 to 4.

**Right answer.** "ui" has one track, with 1, 2 and 3 in turn. NOTES.md says "A link to another lane doesn't make its cause overlap a span that ends in its own lane at that instant, unless links tangle", and one link can't tangle. That's what it draws without the link, or with the link if 2 is in "ui" with no parent.

**What it did.** 3 begins before 2 ends, and goes on a new track, "ui #2", however the spans are listed. The same happens if 3 is 2's child, or if the span that ends is a child that outlasted its parent.

There's a like case with no lanes: 4(10,20), 1(10,20) and 1's child 3(20,30), with a link from 3 to 4. Only 3 and 4 have to overlap, so 3 should follow 1 on thread 2, as it does without the link. It goes on thread 3.

### For the owner to decide
README.md or NOTES.md names each of these, but they could hurt a user.
- **A real tangle can cost many parent arrows.** 1(10,20) in "ui" has 200 children (10,10) in "io", and the last has a child (10,10) back in "ui". There are no links. Only 2 of the 201 children get arrows, and nothing says that any are missing.
- **Clocks that disagree.** If 1(10,20) has a child 2(5,9) in another lane, 2 silently gets no parent arrow. That's the open question in NOTES.md. With a link from 1 to 2, the whole recording is refused, as it is if one span's parent wasn't recorded. No call writes the rest.
- **A viewer that goes by time alone may show the wrong parent.** 1(0,100) has children 2(0,60) and 3(20,70). 3's parent arrow leaves at 0, when its sibling 2 begins on the same track, so such a viewer may draw it from 2. It only takes a first child that starts with its parent. I saw the times in the text, and had no real viewer to try.
