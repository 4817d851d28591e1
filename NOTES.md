# Notes

## Open questions about the spec
- **How few is "a few hops"?** The spec gives no number. An array has the shallowest index that holds it, so the count follows from the fragment size, which the caller chooses. No length is refused for being too deep.
- **What's in bytes that were never written?** The spec doesn't say. They're zero, so that an array never shows what an earlier one held. That makes allocating and growing take time in proportion to the new bytes.
- **May adding one byte take as long as clearing a fragment?** The spec sets no limit on growing. A new index fragment is cleared whole, which only matters with fragments of many mebibytes. The alternatives are a lower limit on their size, or an index whose spare slots may hold anything.
- **Does it have to work on a device with no heap?** The region is a `List<u8>`, so the caller needs a heap once, to make it. The alternative is a pool that borrows its region, or holds it as a fixed array.
- **May making a pool ask the host for a random number?** Nothing else can tell apart two pools that were made from the same arguments, so `Pool(…)` does, and a program has to grant it `Random`. `Pool.with_mark` is for a device that can't, and leaves it to the caller to make each mark different. Two pools with the same mark accept each other's arrays, which corrupts them.

## Rules that must always hold
1. A request succeeds whenever enough fragments are free or awaiting release, wherever they lie. One that's refused changes nothing.
2. An array costs exactly what I calculated from its length beforehand, and I get all of that back when I free it.
3. My bytes are what I last wrote, whatever happens to other arrays, and I never see another array's.
4. Resizing keeps the bytes that survive.
5. An array has the shallowest index that holds it, however it came to its length.
6. Freeing or shrinking never stalls my program, however long the array was or however large its fragments are.

## Other rules
- An empty array costs no fragments, so allocating one succeeds even in a full pool.
- A refused request doesn't dismantle anything, and nor does reading or writing.
- `awaiting_release()` depends only on the calls and their lengths, and never on where the fragments lie.
- Freed bytes aren't wiped until they become part of another array.
- Runs break only at multiples of the fragment size. Adjacent fragments make one run if the same index fragment points to them, or if the whole array was allocated in consecutive fragments and its cost hasn't changed since. So the breaks depend on the pool's history.
