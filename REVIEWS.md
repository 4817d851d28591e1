# Reviews

## 2027-01-07, at a399229

**No bug found.**

### What I tried
All of it went through a separate program that added the package as the README says.
- The README's two examples print what it says.
- 7.8 million random steps on arrays, queues and logs in one pool, in an optimized build, beside plain lists and costs that I calculated separately. Fragments were 16 bytes to 64 KiB, and pools had 0 to 9,000 of them and started full of noise. Many lengths were at the edge of a fragment or a level, and limits went from 0 to 2^56. Bytes, runs, depths, counts, the rate of release and 1.3 million refusals all agreed, and each pool then handed out every fragment once.
- An array of 4.5 GiB, cut and regrown across byte 2^32, and then 9 GiB through a log that filled the same pool, with nine fragment sizes from 16 bytes to 1 GiB. The bytes were right. The shrinks, the free and cutting the log to 100 bytes each took at most 25 µs. A request for 2^56 bytes was refused with the right numbers.
- Some 25 ways to leak, copy or reuse an array, or to keep a run after a free: patterns, lists, maps, optionals, `Frozen`, `Box`, and closures that use the pool again. The compiler refused each. Freeing an array into a new pool with the same id panicked.

### For the owner to decide
These agree with the README or the notes, but could hurt a user.
1. **A pool that's remade by `with_mark` accepts the old pool's arrays.** A device that resets its pool with a constant mark could meet this. With 64 fragments of 16 bytes and mark 7, I allocated 100 bytes, remade the pool and allocated 100 more. The old array read the new one's bytes, and freeing both left 74 of 64 fragments available, with no panic. Is the warning enough?
2. **A log that's drained loses its room.** In 10 fragments of 16 bytes, I added 64 bytes to a queue, dropped 32 and allocated an array of 64. Adding one byte with a limit of 64 was then refused, though the log had reached that limit before. Should a log be able to keep its room?
3. **With huge fragments, each growth that needs an index fragment is slow.** Resizing an array of one fragment up by a byte and back took 0.1 ms each time at 1 MiB, 6 ms at 64 MiB and 79 ms at 1 GiB. Is that acceptable?

### What's called proved
- The README said that `edit_runs` is proved to show its closure each byte once and in order. The claims stop at `visit_run`, which calls the closure. In a scratch copy I had it skip the first byte of each run, and `stet prove` still passed. Two tests failed, so that step is only tested.
- "Dropping some bytes and then adding as many is never refused" is proved only with no call in between. In case 2 above, adding the 32 bytes back is refused.
- No claim limits how much a drop or `free_queue` dismantles, other than by its visits, and the README didn't list that gap.

## 2027-01-08, at 8c18118

**No bug found.** This review looked where the one above didn't, and skipped the check of what's called proved.

### What I tried
All of it went through separate programs that added the package, in optimized builds unless a line says otherwise.
- **Odd numbers.** 3,648 calls with positions, ranges, lengths, limits and fragment sizes from -2^63 to 2^63 - 1, each in its own process. Every one that was out of range panicked at the caller's mistake, and every other one returned.
- **The same calls, with the fragments in other places.** Twelve pools each lived 20,000 steps three times, choosing differently among arrays and queues of equal length. The runs differed, but `available` and `awaiting_release()` agreed after every step. The bytes matched plain lists, even where `edit_runs` failed partway.
- **Other builds.** Those lives gave the same counts and runs in a development build, in JavaScript and in WebAssembly. A program that uses `with_mark` and sizes its pool in a `const` passed `stet release` with no grant of `Random`, and ran.
- **The slowest single call,** in 12,000 mixed steps on a shuffled pool of 256 MiB, with six fragment sizes up to 64 KiB and changes of up to 64 MiB. Taking each step's best of three times, no call that added 512 bytes or fewer took over 16 µs, whatever it cut or freed.
- **Four cores sharing one pool** through a `locked type`, with 800,000 resizes of which half were refused. None saw another's bytes, and every fragment came back.
- **Forging and aliasing:** JSON, `..`, generated test values, private modules, tasks that capture the pool, a run that escapes `edit_runs`, and a run written back into its own pool. The compiler refused each. Two pools made from one `const` region kept their bytes apart.

I couldn't try a pool at the limit of 2^32 - 1 fragments, which needs 64 GiB.

### For the owner to decide
These agree with the README and the notes, but could hurt a user.
1. **Using only the start of a run, over and over, is slow with large fragments.** A sender might take the first run of `queue_runs(queue)`, send 64 bytes of it, drop those and repeat. Each call measures the whole run first, which may cover as many fragments as the fanout. Draining 1 GiB that way took 39 s with fragments of 64 KiB, and 0.3 s when I passed an `end` of 64. It was 8 times as slow with fragments of 4 KiB, and no slower with 64 bytes. `runs(array, start: at)` likewise took 40 s on an array that was grown to 1 GiB, and 25 ms on one that was allocated whole. The README's "Time" says nothing of runs. Should it tell callers to pass `end`, or should a run's length be limited?
2. **A length or a limit over 2^56 panics.** It isn't refused with `OutOfFragments`, since it isn't a `Size`. So `allocate` can end a program that passes it a 64-bit length from a message, and so can `Int.max_value()` as "no limit" to `append_to_log` or `release`. The README doesn't give that bound. Should it?
