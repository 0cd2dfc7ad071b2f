# Notes

## Rules that must always hold
1. If my allocator returns a block that overlaps a live one, is misaligned or leaves the region, I fail. A resized block may overlap its own old place.
2. If my allocator damages a live block, I fail, even if it repairs the damage or hides the error. During a resize, that one block is mine to write, but I fail if I lose or change a byte that I had to keep, whether I served or refused.
3. If my allocator keeps its promises, I pass, wherever it puts its blocks, and whether or not its resize moves them.
4. The same submission with the same options gets the same grade and feedback every time, however many classmates were graded before me.
5. Every byte and access that my allocator uses is counted, but walking my heap in a check never costs me marks. I can't earn marks by refusing everything.
6. If I fail, my feedback names the first promise that I broke. A heap check that finds a problem fails me, and I'm told the first call after which it did. If I panic, I'm told where, so long as the course passes `last_stop`.
7. I'm only told that I lack a technique if I really do, at the sizes that are probed. Growing into a free buddy counts as growing in place.
8. A long run is checked as quickly at its end as at its start.
9. My resize is only called with `resizing` on, and my check only with `heap_checks` on. Otherwise each has no part in my grade, my feedback or how long grading takes.

## Other rules
### Trials and calls
- The workloads run in the order that the feedback lists them, and the probes in the order of README.md. Grading stops at the first breach.
- Each trial has a new region, calls `set_up` as its call 0, and ends by freeing every block. The accesses of `set_up` count.
- Reading a live block is allowed, and is counted like any other read. Writing to one is damage, even with the value that it already has.
- If a call breaks several promises, a misstep comes first, and then a block that's outside the region, misaligned or overlapping, and then a resized block's contents, in that order. Of the blocks that it hits, the lowest is named.

### Resizing
- After a resize, the block is filled like any other. Neither that nor the new contents from before the call are counted as the allocator's accesses.
- A resize that's served makes the block "from" that call in the feedback, even if it didn't move. A refused one leaves it from the call that it was.
- "growing blocks" has a slot for each whole 2,048 bytes of region. Each request picks a random slot, and first frees its block if that's over 2,048 bytes. An empty slot asks for 16 to 128 bytes, aligned to 8, 16, 32 or 64. Otherwise its block is resized: three times in four it grows by 1 to 192 bytes, and else it's halved, rounding down, to at least 16. So a resize may ask for the size that the block has.

### Heap checks
- A heap check may write wherever a call may, and reads back what it wrote. Its stores count toward its own limit on accesses, and what's saved to undo them counts toward `memory_limit`.

### Calls and checks that never return
- If one catches a misstep's failure and then panics, hangs or runs out of memory, it fails for that misstep, as `:hidden(kind)`.
- A panic's place is written as the log writes it. It's left out if the runtime doesn't know it, or if the call is reported for a misstep that it hid.
- After a plain panic or hang, the trial is run once more. After a hidden misstep or a lack of memory, it's run up to seven times more. Of those stops, the ones that the log calls "Memory" may be the grader's own.
- The run that finds the call is slow, so it has no time limit. It's only made once a panic has shown that the trial ends.

### Probes and advice
- A probe looks for reuse with the size of the blocks that it filled the region with, and with 3/4, 1/2 and 1/4 of it. It looks for splitting with 1/4 and 2/5.
- A second try comes straight after the first, before the next probe, and is made whether the technique was missing or untested. There's one finding for each technique, however many tries it had.
- A technique counts as shown if at least half of its probe's holes are used. In either try for merging, a block doesn't count if it only needed one freed block's place, with the gap on one side of that. Without reuse, the feedback doesn't mention splitting, merging, or growing or shrinking in place.
- A probe for merging asks for one byte more than the median distance between blocks. If over seven eighths of the places could hold that with the gap on one side, as when a heap grows by two blocks at a time, it asks for just enough that an eighth can't. Otherwise the discount would name merging that's there as missing, against rule 7.
- The probe for growing in place frees the blocks that the one for reuse does. Each block between two of those is resized, lowest first, to the size that merging asks for, and counts if it stays in place.
- The probe for growing into a buddy fills the region, and takes the blocks three at a time, lowest first. It frees the outer two, and resizes the middle one to the size that merging asks for. Each six count if either of their two stayed and took part of a freed neighbor's place.
- The probe for shrinking in place resizes the blocks that the one for reuse would free to a quarter, lowest first, and then asks for half-size blocks until it's refused. A block counts if it stayed and a new one overlaps its old place.
- "Fast search" is named as missing if `allocate` and `free` make more than 100 loads for each of a workload's requests. Stores and `set_up` don't count toward that, and nor does "growing blocks", since copying isn't searching.
