# Notes

## Rules that must always hold
1. If my allocator returns a block that overlaps a live one, is misaligned or leaves the region, I fail. A resized block may overlap its own old place.
2. If my allocator damages a live block, I fail, even if it repairs the damage or hides the error. During a resize, that one block is mine to write.
3. If my allocator keeps its promises, I pass, wherever it puts its blocks, and whether or not its resize moves them.
4. The same submission with the same options gets the same grade every time.
5. Every byte and access that my allocator uses is counted, and I can't earn marks by refusing everything.
6. My feedback names the first promise that I broke, or a technique that I really lack at the sizes that are probed.
7. A long run is checked as quickly at its end as at its start.
8. If my resize loses or changes a byte that it had to keep, I fail, whether it served or refused.
9. With `resizing` off, my resize is never called, and has no part in my grade or feedback.
10. If my heap check finds a problem, I fail, and I'm told the first call after which it did.
11. Walking my heap in a check never costs me marks.
12. With `heap_checks` off, my check is never run, and has no part in my grade, my feedback or how long grading takes.
13. If I panic, my own feedback tells me where, however many classmates were graded before me, and it's the same every time. That needs the course to pass `last_stop`.
14. If my blocks grow into their free buddies, I'm not told that I lack growing in place.

## Other rules
- Reading a live block is allowed, and is counted like any other read. Writing to one is damage, even with the value that it already has.
- Refusing a request is never a failure. It costs marks, by the formula in README.md.
- A call or a check that's over `max_accesses_per_call` is told that it's either stuck or too slow.
- An allocator that runs out of time before it has broken a promise gets no grade, and the course has to decide.
- A panic's place is written as the log writes it. It's left out if the runtime doesn't know it, and where the call is reported for a refusal that it hid.
- Each trial has a new region, calls `set_up` as its call 0, and ends by freeing every block. The accesses of `set_up` count.
- The workloads run before the probes, in the order of README.md, and grading stops at the first breach.
- If a call breaks several promises, a refused access comes first, and then a block that's outside the region, misaligned or overlapping, and then a resized block's contents, in that order. Of the blocks that it hits, the lowest is named, and so is the lowest changed byte, counting from 0.
- Just before each resize, the grader writes new contents to the block, as its owner might. They differ from word to word and from call to call, and no byte is zero. So words that are swapped, shifted or repeated, or left at the new place earlier, don't pass for a copy. Afterward, the block is filled like any other. None of that is counted.
- A resize that's served makes the block "from" that call in the feedback, even if it didn't move. A refused one leaves it from the call that it was.
- "growing blocks" has a slot for each whole 2,048 bytes of region. Each request picks a random slot, and first frees its block if that's over 2,048 bytes. An empty slot asks for 16 to 128 bytes, aligned to 8, 16, 32 or 64. Otherwise its block is resized: three times in four it grows by 1 to 192 bytes, and else it's halved, rounding down, to at least 16. So a resize may ask for the size that the block has.
- A heap check may write wherever a call may, and reads back what it wrote. Its stores count toward its own limit, put no page in use, and are undone when it ends. One to a live block is damage, as in any call. What's saved to undo them counts toward `memory_limit`. So a check can't do the allocator's work for free, and nor can it keep a count of its own, say to walk only every hundredth time.
- A refused access in a check comes before its answer, even if the check catches it. A check that never returns is treated as such a call is, and its time counts toward `time_limit`.
- If a call catches the failure of a refused access and then panics, hangs or runs out of memory, it fails for that access, as `:hidden(kind)`. The feedback names the promise and the call, but not the address, which is lost with the region.
- A trial that's stopped is run again, to find the call and any refusal in it. A plain panic or hang is run once more, so a hang takes twice `time_limit`. After a hidden refusal or a lack of memory, it's up to seven times more, and a hang that hid a refusal takes three times `time_limit`. The log may leave any of those stops out, and those that say "Memory" may be the grader's own.
- If the machine's time or memory cuts off one of those runs before it reaches the call, the grade is the same or there's none.
- The run that finds the call is slow, so it has no time limit. It's only made once a panic has shown that the trial ends.
- A probe fills the region with blocks of 1,000 bytes for each MiB of it, rounded up. It looks for reuse with that size and with 3/4, 1/2 and 1/4 of it, and for splitting with 1/4 and 2/5. In a second try, those follow from the larger blocks.
- A second try comes straight after the first, before the next probe, and is made whether the technique was missing or untested. Its finding replaces the first only if it shows the technique, so there's one finding for each.
- A technique counts as shown if at least half of its probe's holes are used. In either try for merging, a block doesn't count if it only needed one freed block's place, with the gap on one side of that. Without reuse, the feedback doesn't mention splitting, merging, or growing or shrinking in place.
- A probe for merging asks for one byte more than the median distance between blocks. If over seven eighths of the places could hold that with the gap on one side, as when a heap grows by two blocks at a time, it asks for just enough that an eighth can't. Otherwise the discount would name merging that's there as missing, against rule 6.
- If every block has a free scrap after it, in both tries, an allocator that merges only one way never joins two freed blocks, and both ways are named as missing.
- A block "stays" if its resize is served overlapping its old place. The probe for growing in place frees the blocks that the one for reuse does. Each block between two of those is resized, lowest first, to the size that merging asks for, and counts if it stays.
- The probe for growing into a buddy fills the region, and takes the blocks three at a time, lowest first. It frees the outer two, and resizes the middle one to the size that merging asks for. Each six count if either of their two stayed and took part of a freed neighbor's place. If it shows growing in place, that replaces the earlier finding.
- The probe for shrinking in place resizes the blocks that the one for reuse would free to a quarter, lowest first, and then asks for half-size blocks until it's refused. A block counts if it stayed and a new one overlaps its old place.
- "Fast search" is named as missing if `allocate` and `free` make more than 100 loads for each of a workload's requests. Stores and `set_up` don't count toward that, and nor does "growing blocks", since copying isn't searching.
