# Reviews

## 2027-01-07, at 754786d
One bug, in the advice. I found no wrong pass, failure or score.

### Bug: a buddy allocator that grows blocks in place is told that it doesn't
**Input.** The default options, with `resizing` on. Take `buddy()` from src/samples.tests. End its `set_up` by allocating 200 bytes for itself, aligned to 8, as it would for its lists' heads. Give it this `resize`, which joins a block with its free higher buddy:
```stet
fn resize(edit region: Region, address: Int, _old: Int, size: Int, _alignment: Int) -> Int? {
  chunk = Int(region.load32(address - 4))
  room = Int(region.load32(chunk)) - 1
  if address + size <= chunk + room { return address }
  if address + size > chunk + 2 * room or (chunk & room) != 0 { return none }
  if region.load32(chunk + room) != room { return none }
  region.store32(chunk, u32(2 * room + 1))
  address
}
```
**Right answer.** Growing in place isn't named as missing. Rule 6 in NOTES.md only allows "a technique that I really lack at the sizes that are probed". This allocator grows blocks of both probed sizes, and neither README.md nor NOTES.md gives a limit on the advice that covers it.

**What it did.** "Missing technique: growing in place. With both neighbors free, 0 of 254 blocks grew where they were." If `set_up` keeps nothing, or 4,000 bytes, the same `resize` gets no such line.

A full buddy allocator, with a free list for each size and 8-byte headers, shows it too. With the lists' heads in the region's last 256 bytes, it's told "No technique is missing." With them in the first 256, it has the same marks, but is told that 0 of 510 blocks grew, just as if its growing were taken out. Yet in that run's workload, call 12032 grew a block in place from 1,000 bytes to 1,107, by joining its buddy. The wrong advice came at all eight region sizes that I tried, from 64 KiB to 16 MiB.

### Known gaps, for the owner to decide
README.md or NOTES.md names each of these, so they aren't counted as bugs. I saw each one.
- **A short run rewards never reusing memory.** With `requests` at 1,000, the demo's bump allocator scores 78, and its free lists 67. A course may well choose so few to make heap checks quick, as the ticket's first case does.
- **A correct but slow heap check can cost the whole grade.** With a check that compares every pair of chunks, the demo's free lists get no grade at the defaults, after two minutes. The message names `time_limit`, and not the check.
- **An endless loop that makes no accesses gets no grade,** rather than a failure, and the student isn't told which call it was in.
- **Advice can name a technique that's there.** `with_slabs(3200)` is told that it lacks splitting, and `with_slabs(8000)` both kinds of merging too. A `first_fit` that grows by 1,040 bytes and merges only with the higher neighbor is told that it lacks both kinds.
- **A check that counts its own runs never gets past one,** since its writes are undone. One that should answer no on every hundredth run passed, so a student who only walks the heap that often is never checked, and isn't told. This is the open question in NOTES.md.

### What else I tried
All of it was from a built program that imports the package as a course would, and all came out right.
- Blocks and stores at negative addresses, both ends of Int, and the last place that fits and the one after it.
- Odd region sizes, extreme seeds, and limits on time, memory and accesses of zero and of the most allowed.
- The ticket's first three cases, a check that writes across rows and to the region's last byte, and 20 seeds and sizes with checks on and off, whose grades were equal.
- The advice for 64 mixes of slabs, heap growth, missing techniques and region size.
- A panic at call 19,995,902 (found in 4 s), an endless search in 1 GiB (failed in 29 s), a check that catches its refusals forever, and 300 crashing submissions in a row (the same feedback each time, in 16 MB).
- Submissions that panic or spin in a shared type's method, or ask for endless memory. Each was contained. Those that print, rebuild or show the region, or keep a shared counter between calls don't compile.

### What's called proved
README.md didn't say that these are only tested, and now does: the last step that calls a student's function and takes its answer, the numbering of calls, that `region_size` and `max_accesses_per_call` reach each trial, that counted accesses and bytes reach the score, and the score's formula. A workload's score of 0 for everyone would meet all of its claims.
