// Why what's proved of a forest and the stock holds for a pool and all that's in it.

part of fragments

spec fn Pool.stage(self, queue: Queue) -> Stage { queue.forest.stage(@region, @stock) }

// Any queue that a pool holds really has the cost and the depth that were calculated for its size.
pub proof fn queue_is_as_calculated(pool: Pool, queue: Queue) {
  require pool.holds_queue(queue)

  claim queue.depth() == pool.geometry().depth(queue.size)
  claim queue.fragments().size() == pool.queue_cost(queue.size)
}

// A queue and the stock have as many fragments between them as the pool reckons.
proof fn measuring_a_queue(pool: Pool, queue: Queue) {
  require pool.is_valid(), pool.holds_queue(queue)

  claim pool.stage(queue).is_valid() and queue.size <= pool.region.bytes.size
  claim pool.stage(queue).total()
    == pool.available + pool.queue_cost(queue.size)
    <= pool.region.count()

  windows.counting_both(pool.stage(queue))
}

// A forest has grown or shrunk, and then the pool has caught up with its releases.
proof fn moving_on(
  before: Pool,
  changed: Pool,
  after: Pool,
  was: Queue,
  queue: Queue,
  dropped: Int,
  added: [u8],
) {
  spec kept = was.size - dropped

  require changed.stage(queue).follows(before.stage(was)),
    changed.mark == before.mark,
    changed.owns_queue(queue)
  require queue.forest.is_valid(changed.region, queue.size),
    0 <= kept,
    queue.size == kept + added.size
  require queue.forest.has_kept(changed.region, was.forest, before.region, dropped, kept)
  require queue.forest.has_bytes(changed.region, kept, added)
  require after.is_valid(), after.is_rearranged(changed)

  claim after.has_moved_on(before, was, queue, dropped, added)

  sparing(before, changed, after, was.fragments(), queue.fragments())
  forests.bystanding(queue.forest, queue.size, changed.region, after.region)
}

// Some of a queue's bytes have changed, and nothing else has.
proof fn rewriting_a_queue(before: Pool, after: Pool, queue: Queue, start: Int, end: Int) {
  require before.is_valid(), before.holds_queue(queue), after.has_same_state(before)
  require queue.forest.is_rewritten(after.region, before.region, start, end)

  claim after.has_rewritten_queue(before, queue, start, end)

  forests.rewriting(queue.forest, queue.size, before.stock, before.region, after.region, start, end)
  sparing(before, after, after, queue.fragments(), queue.fragments())
}
