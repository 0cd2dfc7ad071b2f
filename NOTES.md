# Notes

## Open questions
- **Is it damage to write a live byte with the value that it already has?** The spec doesn't say. Here it is, since that write would damage any other data.
- **Is refusing a request a failure?** Here it never is, since running out of room follows from placement. It costs marks instead.
- **How are the counts turned into a score?** The spec gives no formula. README.md has the one that was chosen.

## Rules that must always hold
1. If my allocator returns a block that overlaps a live one, is misaligned or leaves the region, I fail.
2. If my allocator damages a live block, I fail, even if it repairs the damage or hides the error.
3. If my allocator keeps its promises, I pass, wherever it puts its blocks.
4. The same submission with the same options gets the same grade every time.
5. Every byte and access that my allocator uses is counted, and I can't earn marks by refusing everything.
6. My feedback names the first promise that I broke, or a technique that I really lack.
7. A long run is checked as quickly at its end as at its start.
