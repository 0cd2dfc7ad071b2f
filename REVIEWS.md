# Reviews

## 2027-01-07, at 754786d
One bug, in the advice. I found no wrong pass, failure or score.

### Bug: a buddy allocator that grows blocks in place is told that it doesn't
**Input.** The default options, with `resizing` on. Take `buddy()` from src/samples.tests. End its `set_up` by allocating 200 bytes for itself, aligned to 8, as it would for its lists' heads. Give it this `resize`, which joins a block with its free higher buddy:
```stet
fn resize(edit region: Region, address: Int, _old: Int, size: Int, _alignment: Int) -> Int? {
  chunk = Int(region.load32(address - 4))
  room = Int(region.load32(chunk)) - 1
  if address + size <= chunk + room { return address }
  if address + size > chunk + 2 * room or (chunk & room) != 0 { return none }
  if region.load32(chunk + room) != room { return none }
  region.store32(chunk, u32(2 * room + 1))
  address
}
```
**Right answer.** Growing in place isn't named as missing. Rule 6 in NOTES.md only allows "a technique that I really lack at the sizes that are probed". This allocator grows blocks of both probed sizes, and neither README.md nor NOTES.md gives a limit on the advice that covers it.

**What it did.** "Missing technique: growing in place. With both neighbors free, 0 of 254 blocks grew where they were." If `set_up` keeps nothing, or 4,000 bytes, the same `resize` gets no such line.

A full buddy allocator, with a free list for each size and 8-byte headers, shows it too. With the lists' heads in the region's last 256 bytes, it's told "No technique is missing." With them in the first 256, it has the same marks, but is told that 0 of 510 blocks grew, just as if its growing were taken out. Yet in that run's workload, call 12032 grew a block in place from 1,000 bytes to 1,107, by joining its buddy. The wrong advice came at all eight region sizes that I tried, from 64 KiB to 16 MiB.

### Known gaps, for the owner to decide
README.md or NOTES.md names each of these, so they aren't counted as bugs. I saw each one.
- **A short run rewards never reusing memory.** With `requests` at 1,000, the demo's bump allocator scores 78, and its free lists 67. A course may well choose so few to make heap checks quick, as the ticket's first case does.
- **A correct but slow heap check can cost the whole grade.** With a check that compares every pair of chunks, the demo's free lists get no grade at the defaults, after two minutes. The message names `time_limit`, and not the check.
- **An endless loop that makes no accesses gets no grade,** rather than a failure, and the student isn't told which call it was in.
- **Advice can name a technique that's there.** `with_slabs(3200)` is told that it lacks splitting, and `with_slabs(8000)` both kinds of merging too. A `first_fit` that grows by 1,040 bytes and merges only with the higher neighbor is told that it lacks both kinds.
- **A check that counts its own runs never gets past one,** since its writes are undone. One that should answer no on every hundredth run passed, so a student who only walks the heap that often is never checked, and isn't told. This is the open question in NOTES.md.

### What else I tried
All of it was from a built program that imports the package as a course would, and all came out right.
- Blocks and stores at negative addresses, both ends of Int, and the last place that fits and the one after it.
- Odd region sizes, extreme seeds, and limits on time, memory and accesses of zero and of the most allowed.
- The ticket's first three cases, a check that writes across rows and to the region's last byte, and 20 seeds and sizes with checks on and off, whose grades were equal.
- The advice for 64 mixes of slabs, heap growth, missing techniques and region size.
- A panic at call 19,995,902 (found in 4 s), an endless search in 1 GiB (failed in 29 s), a check that catches its refusals forever, and 300 crashing submissions in a row (the same feedback each time, in 16 MB).
- Submissions that panic or spin in a shared type's method, or ask for endless memory. Each was contained. Those that print, rebuild or show the region, or keep a shared counter between calls don't compile.

### What's called proved
README.md didn't say that these are only tested, and now does: the last step that calls a student's function and takes its answer, the numbering of calls, that `region_size` and `max_accesses_per_call` reach each trial, that counted accesses and bytes reach the score, and the score's formula. A workload's score of 0 for everyone would meet all of its claims.

## 2027-01-07, at 0386037
A second review of the same code, mostly of how it behaves inside a course's program. Two bugs, both in what someone is told after a stop. I found no wrong pass, failure or score. The buddy allocator's bug above is still open.

### Bug: in a class, some students who panic never get the file and line
**Input.** One program grades forty submissions in a row, with the default options. The even ones are the demo's free lists. Each odd one is the demo's bump allocator with this `free`, in a file of its own, from s01.stet to s39.stet, where N is the file's number:
```stet
fn free(edit region: Region, address: Int) { region.store32(0, u32(-address - N)) }
```
**Right answer.** Standard error has the file and line of all twenty panics. README.md tells a student who panics that "The file and line are logged to standard error", and NOTES.md says "Each stop is logged". The grade has neither the place nor the panic's message, so the log is the only way to learn them.

**What it did.** All twenty failed, rightly, with "Call 32, free(656), panicked." But in most runs the log had only s01 to s19, with nothing for the other ten students and no line to say that any were left out. Over 18 runs, of what `stet build` and `stet release` make, it had from 10 to 16 of the twenty.

### Bug: a shortage of the process's memory is blamed on `memory_limit`
**Input.** Run with `STET_MEMORY=1G`, which sets the process's limit as a container would. Grade the demo's free lists with `Options { region_size: 1 << 30, requests: 1000, memory_limit: 64 << 30 }`.

**Right answer.** No grade, with a message that doesn't say that `memory_limit` was reached. It wasn't, and no value of it would help. Without `STET_MEMORY`, the same submission passes with 70, even at the default `memory_limit`.

**What it did.** "NOT GRADED: the workload of small blocks was cut off, because it reached the memory_limit." That's just what a student who uses too much memory gets, though this one's code never ran. Only the log mentions the process's limit.

### For the owner to decide
These aren't counted as bugs. I saw each one.
- **A correct allocator with a slow merge fails outright.** NOTES.md names this gap. Mine keeps one unordered free list, and when the region is full, compares every pair of free chunks to merge them. At the defaults it gets 0, and is told that call 58097 was still running "as it would if a list led back to itself", though no list does. With `max_accesses_per_call` at 2^32, it passes with 13, in 2 s.
- **A course can't cancel `grade`.** Inside `tasks.within(1ms, …)`, an endless loop still ran for twice its `time_limit`, which is two minutes at the default. README.md doesn't say either way.
- **One student's large array can cost the others their grades, if `memory_limit` is low.** With it at 8 MiB, the demo's free lists pass. Build them into one program with a classmate's check that has a local array of 16 MiB, and they get no grade. The default limit has room for that.

### What else I tried
All of it was from a program that imports the package as a course would, and all came out right.
- 980 gradings of allocators that have every technique, at four region sizes: first, next, best and worst fit, merging at once or later, carving from either end, five ways to grow, and buddies with five sizes of header. None failed, and every probe showed its technique.
- 10,056 submissions that count their own calls, and are set to panic, stray or catch a refusal in a chosen call or the check after it. The 5,442 that reached their fault, in eight different trials, were each told the right call and promise.
- The ticket's cases 4 to 8, word for word.
- bench/ from before heap checks and from now. Every grade and count is the same, and no group takes over a tenth longer.
- Good, crashing, spinning and memory-hungry submissions graded at the same time, and `grade` inside a course's own limits and deadlines.
- Recursive heap checks, an endless recursion, and README.md's time for checks at 8 MiB (86 s).
- Submissions that keep state in the runtime, read its deadline or counters, abort their task or end the program. None compiles.
