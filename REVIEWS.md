# Reviews

## 2027-01-07, at a399229

**No bug found.**

### What I tried
All of it went through a separate program that added the package as the README says.
- The README's two examples print what it says.
- 7.8 million random steps on arrays, queues and logs in one pool, in an optimized build, beside plain lists and costs that I calculated separately. Fragments were 16 bytes to 64 KiB, and pools had 0 to 9,000 of them and started full of noise. Many lengths were at the edge of a fragment or a level, and limits went from 0 to 2^56. Bytes, runs, depths, counts, the rate of release and 1.3 million refusals all agreed, and each pool then handed out every fragment once.
- An array of 4.5 GiB, cut and regrown across byte 2^32, and then 9 GiB through a log that filled the same pool, with nine fragment sizes from 16 bytes to 1 GiB. The bytes were right. The shrinks, the free and cutting the log to 100 bytes each took at most 25 µs. A request for 2^56 bytes was refused with the right numbers.
- Some 25 ways to leak, copy or reuse an array, or to keep a run after a free: patterns, lists, maps, optionals, `Frozen`, `Box`, and closures that use the pool again. The compiler refused each. Freeing an array into a new pool with the same id panicked.

### For the owner to decide
These agree with the README or the notes, but could hurt a user.
1. **A pool that's remade by `with_mark` accepts the old pool's arrays.** A device that resets its pool with a constant mark could meet this. With 64 fragments of 16 bytes and mark 7, I allocated 100 bytes, remade the pool and allocated 100 more. The old array read the new one's bytes, and freeing both left 74 of 64 fragments available, with no panic. Is the warning enough?
2. **A log that's drained loses its room.** In 10 fragments of 16 bytes, I added 64 bytes to a queue, dropped 32 and allocated an array of 64. Adding one byte with a limit of 64 was then refused, though the log had reached that limit before. Should a log be able to keep its room?
3. **With huge fragments, each growth that needs an index fragment is slow.** Resizing an array of one fragment up by a byte and back took 0.1 ms each time at 1 MiB, 6 ms at 64 MiB and 79 ms at 1 GiB. Is that acceptable?

### What's called proved
- The README said that `edit_runs` is proved to show its closure each byte once and in order. The claims stop at `visit_run`, which calls the closure. In a scratch copy I had it skip the first byte of each run, and `stet prove` still passed. Two tests failed, so that step is only tested.
- "Dropping some bytes and then adding as many is never refused" is proved only with no call in between. In case 2 above, adding the 32 bytes back is refused.
- No claim limits how much a drop or `free_queue` dismantles, other than by its visits, and the README didn't list that gap.
