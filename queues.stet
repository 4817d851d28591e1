// Queues of bytes, which gain them at the back and lose them at the front. They share a pool with
// arrays.

part of fragments

// Owns some of a pool's fragments. Like an array, it can't be copied or dropped. Position 0 is the
// oldest byte that's left.
pub unique type Queue { pub readonly size: Size, forest: Forest, mark: u64 } must finish

// The exact number of fragments that a queue of this many bytes takes, whatever has passed through.
pub fn Pool.queue_cost(self, length: Size) -> Size { @region.geometry.queue_cost(length) }

// Whether a queue came from this pool.
pub fn Pool.owns_queue(self, queue: Queue) -> Bool { queue.mark == @mark }

// How many index fragments lie between the queue and any one of its bytes.
pub fn Queue.depth(self) -> Size { @forest.depth }

// Makes an empty queue, which costs nothing.
pub fn Pool.new_queue(edit self) -> Queue {
  claim result.size == 0 and result.depth() == 0 and result.fragments() == no_fragments()
  claim @available == old @available and @has_released_some(old self)
  claim if (old self).is_valid() {
    @is_valid()
      and @holds_queue(result)
      and @keeps_others(old self, no_fragments(), no_fragments())
      and @has_dismantled_little(old self, releases_per_call)
  }

  claim never allocates
  claim before corrupted() { not (old self).is_valid() }
  claim never panics except [corrupted]
  claim terminates

  @release(releases_per_call)
  proof if (old self).is_valid() { forests.starting_empty(@region) }
  Queue { size: 0, forest: Forest(), mark: @mark }
}

// Adds all of these bytes at the back, or else none. It needs only the difference between the two
// costs.
pub fn Pool.append(edit self, edit queue: Queue, bytes: [u8]) fails OutOfFragments {
  require @owns_queue(queue)

  spec extra = (old self).queue_cost(min(old queue.size + bytes.size, 1 << 56))
    - (old self).queue_cost(old queue.size)
  spec is_sound = (old self).is_valid() and (old self).holds_queue(old queue)

  claim fails == (extra > old @available)
  claim if fails { identical(self, old self) and identical(queue, old queue) }
  claim if fails OutOfFragments { needed, available } {
    needed == extra and available == @available
  }

  claim if succeeds {
    queue.size == old queue.size + bytes.size
      and @available == old @available - extra
      and @has_released_some(old self)
  }

  claim if succeeds and is_sound { @has_moved_on(old self, old queue, queue, 0, bytes) }
  claim if is_sound {
    @has_dismantled_little(old self, releases_per_call + (old queue).depth() + 1)
  }

  claim never allocates
  claim before corrupted() { not is_sound }
  claim never panics except [corrupted]
  claim terminates

  proof if is_sound { measuring_a_queue(self, queue) }
  check(queue.size + bytes.size <= Size.largest())
  @move_on(edit queue, queue.size, bytes)
}

// Drops this many of the oldest bytes. The fragments that it saves are available at once, though
// later calls do most of the work.
pub inline fn Pool.drop_front(edit self, edit queue: Queue, count: Int) {
  require @owns_queue(queue), 0 <= count <= queue.size

  spec is_sound = (old self).is_valid() and (old self).holds_queue(old queue)

  claim queue.size == old queue.size - count and @has_released_some(old self)
  claim @available == old @available + @queue_cost(old queue.size) - @queue_cost(queue.size)
  claim if is_sound { @has_moved_on(old self, old queue, queue, count, []) }
  claim never allocates
  claim before corrupted() { not is_sound }
  claim never panics except [corrupted]
  claim terminates

  // Its work depends on the depth, and not on the length.
  claim if is_sound { slot_accesses() <= 500 + 405 * (old queue).depth() }
  claim before Region.slots_address(_, _, _, slots) {
    not is_sound or slots <= (old self).geometry().most_slots(count)
  }

  proof if is_sound { measuring_a_queue(self, queue) }
  proof forests.comparing_sizes(@geometry(), queue.size - count, queue.size)

  // A shorter queue never costs more, so this can't be refused.
  @move_on(edit queue, queue.size - count, []) catch _ { corrupted() }
}

// Makes all of a queue's fragments available at once, in the same way.
pub fn Pool.free_queue(edit self, take queue: Queue) {
  require @owns_queue(queue)

  spec is_sound = (old self).is_valid() and (old self).holds_queue(old queue)

  claim @available == old @available + @queue_cost(old queue.size) and @has_released_some(old self)
  claim if is_sound {
    @is_valid() and @keeps_others(old self, (old queue).fragments(), no_fragments())
  }

  claim never allocates
  claim before corrupted() { not is_sound }
  claim never panics except [corrupted]
  claim terminates
  claim if is_sound { slot_accesses() <= 500 + 405 * (old queue).depth() }
  claim before Region.slots_address(_, _, _, slots) {
    not is_sound or slots <= (old self).geometry().most_slots(old queue.size)
  }

  @drop_front(edit queue, queue.size)
  Queue { .. } = take queue
}

// Adds bytes to a queue that keeps only its newest, up to `limit` of them. Returns how many were
// lost, old and new together. It needs only the difference between the costs of the old length and
// the new, and if it's refused, it drops nothing.
pub fn Pool.append_to_log(edit self, edit log: Queue, bytes: [u8], limit: Size) -> Int
    fails OutOfFragments {
  require @owns_queue(log)

  spec old_size = old log.size
  spec new_size = min(old_size + bytes.size, limit)
  spec extra = (old self).queue_cost(new_size) - (old self).queue_cost(old_size)
  spec is_sound = (old self).is_valid() and (old self).holds_queue(old log)

  claim fails == (extra > old @available)
  claim if old_size >= limit { succeeds }
  claim if fails { identical(self, old self) and identical(log, old log) }
  claim if fails OutOfFragments { needed, available } {
    needed == extra and available == @available
  }

  claim if succeeds {
    log.size == new_size
      and result == old_size + bytes.size - new_size
      and @available == old @available - extra
      and @has_released_some(old self)
  }

  // The bytes that are lost are the oldest, so no new one goes while an old one stays.
  claim if succeeds and is_sound {
    dropped = min(result, old_size)
    @has_moved_on(old self, old log, log, dropped, bytes[result - dropped..])
  }

  claim never allocates
  claim before corrupted() { not is_sound }
  claim never panics except [corrupted]
  claim terminates

  // It never adds a byte that it won't keep.
  claim before Forest.append(_, _, _, size, added) { size + added.size == new_size }

  newest = bytes.last_items(limit)
  kept = min(log.size, limit - newest.size)
  lost = log.size - kept + bytes.size - newest.size
  @move_on(edit log, kept, newest)
  lost
}

// Keeps this many of a queue's newest bytes, and adds some more. Every change of a queue's length
// goes through here.
inline fn Pool.move_on(edit self, edit queue: Queue, kept: Size, added: [u8]) fails OutOfFragments {
  require kept <= queue.size, kept + added.size <= 1 << 56

  spec dropped = old queue.size - kept
  spec extra = (old self).queue_cost(kept + added.size) - (old self).queue_cost(old queue.size)
  spec is_sound = (old self).is_valid() and (old self).holds_queue(old queue)

  claim fails == (extra > old @available)
  claim if added.size <= dropped { succeeds }
  claim if fails { identical(self, old self) and identical(queue, old queue) }
  claim if fails OutOfFragments { needed, available } {
    needed == extra and available == @available
  }

  claim if succeeds {
    queue.size == kept + added.size
      and @available == old @available - extra
      and @has_released_some(old self)
  }

  claim if succeeds and is_sound { @has_moved_on(old self, old queue, queue, dropped, added) }
  claim before corrupted() { not is_sound }

  length = kept + added.size
  proof if is_sound { measuring_a_queue(self, queue) }
  proof forests.comparing_sizes(@geometry(), min(length, queue.size), max(length, queue.size))

  // The drop and the addition count as one request. Counted apart, the fragments that are only
  // replaced would be left awaiting release, and could pile up faster than they're released.
  if length > queue.size {
    @charge(@queue_cost(length) - @queue_cost(queue.size))
  } else if length < queue.size {
    @refund(@queue_cost(queue.size) - @queue_cost(length))
  }

  @region.is_intact = proof_only(is_sound)

  // Dropping comes first, since the new bytes may need the fragments of the old.
  if kept < queue.size {
    queue.forest.shrink(edit @region, edit @stock, queue.size, kept)
  }

  if added.size > 0 { queue.forest.append(edit @region, edit @stock, kept, added) }
  queue.size = length

  // This step is for speed. The proof is found without it, but only by a long search.
  proof if is_sound {
    queue_is_as_calculated(self, queue)
    prove @available == @stock.size()
  }

  spec changed = self
  @catch_up(releases_per_call)
  proof if is_sound {
    moving_on(old self, changed, self, old queue, queue, dropped, added)
  }
}

pub inline fn Pool.queue_get(self, queue: Queue, at: Int) -> u8 {
  require @owns_queue(queue), 0 <= at < queue.size

  claim if @holds_queue(queue) { result == @queue_byte(queue, at) }
  claim never allocates
  claim before corrupted() { not @holds_queue(queue) }
  claim never panics except [corrupted]
  claim terminates
  claim slot_accesses() <= queue.depth()

  proof if @holds_queue(queue) { forests.reaching(queue.forest, @region, queue.size) }
  address = queue.forest.address(@region, at)
  proof if @holds_queue(queue) { forests.reading_a_run(queue.forest, @region, at, 1, address) }
  check(0 <= address < @region.bytes.size)
  @region.bytes[address]
}

pub inline fn Pool.queue_set(edit self, queue: Queue, at: Int, byte: u8) {
  require @owns_queue(queue), 0 <= at < queue.size

  spec is_sound = (old self).is_valid() and (old self).holds_queue(queue)

  claim if is_sound {
    @queue_byte(queue, at) == byte and @has_rewritten_queue(old self, queue, at, at + 1)
  }

  claim never allocates
  claim before corrupted() { not is_sound }
  claim never panics except [corrupted]
  claim terminates
  claim slot_accesses() <= queue.depth()

  proof if is_sound { forests.reaching(queue.forest, @region, queue.size) }
  address = queue.forest.address(@region, at)
  check(0 <= address < @region.bytes.size)
  @region.bytes[address] = byte
  proof if is_sound {
    forests.writing_a_run(queue.forest, old @region, @region, at, 1, address)
    rewriting_a_queue(old self, self, queue, at, at + 1)
  }
}

// Fills `out` with the queue's bytes from position `at` on. It doesn't drop them.
pub fn Pool.queue_read(self, queue: Queue, at: Int, edit out: [u8]) {
  require @owns_queue(queue), 0 <= at <= queue.size - out.size

  claim if @holds_queue(queue) { @queue_has(queue, at, out) }
  claim never allocates
  claim before corrupted() { not @holds_queue(queue) }
  claim never panics except [corrupted]
  claim terminates

  proof if @holds_queue(queue) { forests.reaching(queue.forest, @region, queue.size) }
  queue.forest.read(@region, at, edit out)
}

// Overwrites the queue's bytes from position `at` on. It never changes the queue's length.
pub fn Pool.queue_write(edit self, queue: Queue, at: Int, bytes: [u8]) {
  require @owns_queue(queue), 0 <= at <= queue.size - bytes.size

  spec is_sound = (old self).is_valid() and (old self).holds_queue(queue)

  claim if is_sound {
    @queue_has(queue, at, bytes) and @has_rewritten_queue(old self, queue, at, at + bytes.size)
  }

  claim never allocates
  claim before corrupted() { not is_sound }
  claim never panics except [corrupted]
  claim terminates

  proof if is_sound { forests.reaching(queue.forest, @region, queue.size) }
  queue.forest.write(edit @region, at, bytes)
  proof if is_sound {
    rewriting_a_queue(old self, self, queue, at, at + bytes.size)
  }
}

// Borrows the pool, which can't be changed while this or one of its runs is in use.
pub type QueueRuns { region: read Region, forest: Forest, cursor: Cursor }

// It has this range of a queue still to go through.
pub spec fn QueueRuns.is_at(self, pool: Pool, queue: Queue, start: Int, end: Int) -> Bool {
  identical(@region, pool.region)
    and identical(@forest, queue.forest)
    and @cursor.is_in(@forest, @region)
    and @cursor.at == start
    and @cursor.end == end
}

pub spec fn QueueRuns.left(self) -> Int { @cursor.end - @cursor.at }
pub spec fn QueueRuns.geometry(self) -> Geometry { @region.geometry }

// It has finished, or is at the start of a fragment.
pub spec fn QueueRuns.is_at_a_break(self) -> Bool {
  @left() == 0 or @forest.starts_a_leaf(@geometry(), @cursor.at)
}

pub QueueRuns is Iterator {
  inline fn next(edit self) -> [u8]? {
    spec is_ready = (old @cursor).is_in(old @forest, old @region)

    claim (result is none) == (old @cursor.at >= @cursor.end)
    claim if result is some(run) {
      run.size > 0 and @cursor.at == old @cursor.at + run.size <= @cursor.end and @is_at_a_break()
    }

    claim if is_ready {
      @cursor.is_in(@forest, @region)
        and if result is some(run) { @forest.has_bytes(@region, old @cursor.at, run) }
    }

    claim never allocates
    claim before corrupted() { not is_ready }
    claim never panics except [corrupted]
    claim terminates
    claim slot_accesses() <= 65 + @forest.depth
    claim before Region.slots_address(_, _, _, slots) { slots == 1 }

    span = try @cursor.next(@forest, @region)
    proof if is_ready {
      forests.reading_a_run(@forest, @region, old @cursor.at, span.size(), span.start)
    }

    @region.bytes[span.start..span.end]
  }
}

// Goes through the queue's bytes, or those from `start` to `end`, in order and without copying. No
// run is empty, and each but the first and the last is a whole number of fragments long. Each
// covers at most 64 fragments.
pub fn Pool.queue_runs(self, queue: Queue, start: Int = 0, end: Int? = none) -> QueueRuns {
  from self
  require @owns_queue(queue), 0 <= start <= (end else queue.size) <= queue.size

  claim if @holds_queue(queue) { result.is_at(self, queue, start, end else queue.size) }
  claim never allocates
  claim never panics
  claim terminates
  claim slot_accesses() == 0

  proof if @holds_queue(queue) { forests.reaching(queue.forest, @region, queue.size) }
  QueueRuns { region: @region, forest: queue.forest, cursor: Cursor(start, end else queue.size) }
}
