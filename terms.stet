// The terms that the claims on a pool's calls use. A new pool is valid and holds each array and
// queue that it hands out, and every call keeps that so. Since neither can be copied, it's so of
// any that a program passes.

part of fragments

// Its stock really has the available fragments, and it's not behind with its releases.
pub spec fn Pool.is_valid(self) -> Bool {
  @is_counted() and @left_to_dismantle() <= @awaiting_release()
}

// How many fragments are really still in discarded trees.
pub spec fn Pool.left_to_dismantle(self) -> Int { @available - @stock.free }

// Beyond any fragments that it handed out, a call has dismantled no more than this many and the
// children of one index fragment.
pub spec fn Pool.has_dismantled_little(self, before: Pool, limit: Int) -> Bool {
  @stock.free - before.stock.free <= limit + @geometry().fanout()
}

// Apart from any that a call gave up, four fewer fragments await release, or else none do.
pub spec fn Pool.has_released_some(self, before: Pool) -> Bool {
  given_up = max(@available - before.available, 0)
  @awaiting_release() <= max(before.awaiting_release() + given_up - 4, 0)
}

// The array's tree is in the region, and none of its fragments is available.
pub spec fn Pool.holds(self, array: Array) -> Bool {
  @owns(array)
    and array.tree.is_valid(@region, array.size)
    and every one in 0..@region.count() { not @stock.has(one) or not array.fragments().has(one) }
}

// The queue's trees and spares are in the region, and none of its fragments is available.
pub spec fn Pool.holds_queue(self, queue: Queue) -> Bool {
  @owns_queue(queue)
    and queue.forest.is_valid(@region, queue.size)
    and every one in 0..@region.count() { not @stock.has(one) or not queue.fragments().has(one) }
}

pub spec fn Array.fragments(self) -> Layout { @tree.layout }
pub spec fn Queue.fragments(self) -> Layout { @forest.layout }

// What an array or a queue has before it's made, and after it's freed.
pub spec fn no_fragments() -> Layout {
  claim every one: Int { not result.has(one) }

  Layout {}
}

pub spec fn Pool.share_none(self, one: Layout, other: Layout) -> Bool {
  one.is_apart_from(other, @region.count())
}

// What `get` would return.
pub spec fn Pool.byte(self, array: Array, at: Int) -> u8 { array.tree.layout.byte(@region, at) }

// Where that byte lies in the region.
pub spec fn Pool.address(self, array: Array, at: Int) -> Int {
  array.tree.layout.address(@geometry(), at)
}

pub spec fn Pool.has_same_bytes(
  self,
  array: Array,
  before: Pool,
  was: Array,
  start: Int,
  end: Int,
) -> Bool {
  every at in start..end { @byte(array, at) == before.byte(was, at) }
}

// The array has these bytes, from position `start` on.
pub spec fn Pool.has_bytes(self, array: Array, start: Int, bytes: [u8]) -> Bool {
  every at in start..start + bytes.size { @byte(array, at) == bytes[at - start] }
}

// What `queue_get` would return.
pub spec fn Pool.queue_byte(self, queue: Queue, at: Int) -> u8 { queue.forest.byte(@region, at) }

// The queue has these bytes, from position `start` on.
pub spec fn Pool.queue_has(self, queue: Queue, start: Int, bytes: [u8]) -> Bool {
  every at in start..start + bytes.size { @queue_byte(queue, at) == bytes[at - start] }
}

// It still holds an array, with the same bytes.
pub spec fn Pool.keeps(self, before: Pool, array: Array) -> Bool {
  @holds(array) and @has_same_bytes(array, before, array, 0, array.size)
}

// It still holds a queue, with the same bytes.
pub spec fn Pool.keeps_queue(self, before: Pool, queue: Queue) -> Bool {
  @holds_queue(queue)
    and every at in 0..queue.size { @queue_byte(queue, at) == before.queue_byte(queue, at) }
}

// This is how every call says that nothing else changed. One array or queue has gone from the
// fragments in `was` to those in `now`. Each of the others has the same bytes, and shares none of
// those fragments. The region has as many as it had.
pub spec fn Pool.keeps_others(self, before: Pool, was: Layout, now: Layout) -> Bool {
  @region.count() == before.region.count()
    and @keeps_arrays(before, was, now)
    and @keeps_queues(before, was, now)
}

pub spec fn Pool.keeps_arrays(self, before: Pool, was: Layout, now: Layout) -> Bool {
  opaque
  every other: Array {
    if before.holds(other) and before.share_none(other.fragments(), was) {
      @keeps(before, other) and @share_none(other.fragments(), now)
    }
  }
}

pub spec fn Pool.keeps_queues(self, before: Pool, was: Layout, now: Layout) -> Bool {
  opaque
  every other: Queue {
    if before.holds_queue(other) and before.share_none(other.fragments(), was) {
      @keeps_queue(before, other) and @share_none(other.fragments(), now)
    }
  }
}

// Nothing that a caller can see has changed, apart from these bytes of one array.
pub spec fn Pool.has_rewritten(self, before: Pool, array: Array, start: Int, end: Int) -> Bool {
  @is_valid()
    and @holds(array)
    and @available == before.available
    and @awaiting_release() == before.awaiting_release()
    and @has_same_bytes(array, before, array, 0, start)
    and @has_same_bytes(array, before, array, end, array.size)
    and @keeps_others(before, array.fragments(), array.fragments())
}

// Nothing that a caller can see has changed, apart from these bytes of one queue.
pub spec fn Pool.has_rewritten_queue(
  self,
  before: Pool,
  queue: Queue,
  start: Int,
  end: Int,
) -> Bool {
  @is_valid()
    and @holds_queue(queue)
    and @available == before.available
    and @awaiting_release() == before.awaiting_release()
    and @keeps_others(before, queue.fragments(), queue.fragments())
    and every at in 0..queue.size {
      start <= at < end or @queue_byte(queue, at) == before.queue_byte(queue, at)
    }
}

// An array has its surviving bytes, where they were, and then zeros. Nothing else has changed.
pub spec fn Pool.has_resized(self, before: Pool, was: Array, array: Array) -> Bool {
  @is_valid()
    and @holds(array)
    and @has_same_bytes(array, before, was, 0, min(array.size, was.size))
    and (every at in 0..min(array.size, was.size) {
      @address(array, at) == before.address(was, at)
    })
    and (every at in was.size..array.size { @byte(array, at) == 0 })
    and @keeps_others(before, was.fragments(), array.fragments())
}

// A queue has lost its oldest bytes, kept the rest where they were, and gained these at its back.
// Nothing else in the pool has changed.
pub spec fn Pool.has_moved_on(
  self,
  before: Pool,
  was: Queue,
  queue: Queue,
  dropped: Int,
  added: [u8],
) -> Bool {
  kept = was.size - dropped
  @is_valid()
    and @holds_queue(queue)
    and queue.depth() == @geometry().depth(queue.size)
    and (every at in 0..kept {
      @queue_byte(queue, at) == before.queue_byte(was, dropped + at)
    })
    and (every at in 0..kept {
      queue.forest.address_of(@geometry(), at) == was.forest.address_of(@geometry(), dropped + at)
    })
    and @queue_has(queue, kept, added)
    and @keeps_others(before, was.fragments(), queue.fragments())
}
