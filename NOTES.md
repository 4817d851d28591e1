# Notes

## Open questions about the spec
None.

## Rules that must always hold
1. A request succeeds whenever enough fragments are free or awaiting release, wherever they lie, and one that's refused changes nothing. An addition with a limit is one request, from the log's old length to its new one, so a log that's at or over the limit is never refused, even in a full pool.
2. An array or a queue costs exactly what I calculated from its length beforehand, and I get all of that back when I free it.
3. An array or a queue holds exactly the bytes that I haven't cut off or dropped, in order and as I last wrote them. That's so however it was resized, however many bytes have passed through it and whatever happens to the others, whose bytes I never see.
4. A successful addition with a limit keeps the newest of the log's old and new bytes, as many as the limit allows. The number returned counts all the others.
5. An array or a queue has the depth of the shallowest index that holds an array of its length, however it came to that length.
6. Freeing, shrinking or dropping never stalls my program, however long the array or the queue was, however much goes, or however large its fragments are.
7. Runs give each byte of my range once and in order, and break only between fragments. Getting any one takes a few hops and a small, fixed amount of further work, however large the fragments are and however many lie together.

## Other rules
- No length is refused for being too deep.
- Reading and writing don't dismantle anything.
- Dropping from a queue, or freeing one, may copy up to two index fragments' worth of slots for each level. That doesn't count as a stall.
- Bytes that were freed or dropped aren't wiped until their place is used again.
- Within a run's limit of 64 fragments, adjacent ones join if the same index fragment points to them. So the breaks depend on the pool's history, and on where the range starts.
- Even a queue of two bytes may have two runs.
- The caller needs a heap once, to make the region's list.
