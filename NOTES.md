# Notes

## Open questions about the spec
None.

## Rules that must always hold
1. A request succeeds whenever enough fragments are free or awaiting release, wherever they lie. One that's refused changes nothing. Adding to a queue is such a request, with or without a limit.
2. An array or a queue costs exactly what I calculated from its length beforehand, and I get all of that back when I free it.
3. My bytes are what I last wrote, whatever happens to other arrays and queues, and I never see another's.
4. Resizing keeps the bytes that survive.
5. An array has the shallowest index that holds it, however it came to its length. A queue has the depth of an array of its length.
6. Freeing, shrinking or dropping never stalls my program, however long the array or the queue was, however much goes, or however large its fragments are.
7. A queue holds exactly the bytes that I added and haven't dropped, in order and as I last wrote them, however many have passed through it.
8. After a successful addition with a limit, the log holds exactly the newest of its old and new bytes, in order, as many as the limit allows. The number returned counts all the others.
9. A log is never refused while it's at or over the limit, even in a full pool.
10. Getting a run, the first or any other, takes a few hops and a small, fixed amount of further work, however large the fragments are and however many lie together.
11. Runs give each byte of my range once and in order, and break only between fragments.

## Other rules
- An empty array or queue costs no fragments, so making one succeeds even in a full pool.
- No length is refused for being too deep.
- A refused request doesn't dismantle anything, and nor does reading or writing.
- `awaiting_release()` depends only on the calls and their lengths, and never on where the fragments lie.
- Dropping from a queue, or freeing one, may copy up to two index fragments' worth of slots for each level. That doesn't count as a stall.
- An addition with a limit is one request, from the log's old length to its new one. Only the difference in cost is needed, or comes to await release, however many bytes are replaced. If it's refused, no old byte is dropped.
- Bytes that were freed or dropped aren't wiped until their place is used again.
- Within a run's limit of 64 fragments, adjacent ones join if the same index fragment points to them. So the breaks depend on the pool's history, and on where the range starts.
- A queue's oldest byte may lie anywhere in a fragment, so even a queue of two bytes may have two runs.
- The region is a `List<u8>`, so the caller needs a heap once, to make it.
- Two pools that `Pool.with_mark` gave the same mark accept each other's arrays and queues, which corrupts them. That's at the caller's risk.
