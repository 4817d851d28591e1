// Queues of bytes, which gain them at the back and lose them at the front. They share a pool with
// arrays.

part of fragments

// Owns some of a pool's fragments. Like an array, it can't be copied or dropped. Position 0 is the
// oldest byte that's left.
pub unique type Queue { pub readonly size: Size, forest: Forest, mark: u64 } must finish

// The exact number of fragments that a queue of this many bytes takes, whatever has passed through.
pub fn Pool.queue_cost(self, length: Size) -> Size { @region.geometry.queue_cost(length) }

// Whether a queue came from this pool.
pub fn Pool.owns_queue(self, queue: Queue) -> Bool { queue.mark == @mark }

// How many index fragments lie between the queue and any one of its bytes.
pub fn Queue.depth(self) -> Size { @forest.depth }

// Makes an empty queue, which costs nothing.
pub fn Pool.new_queue(edit self) -> Queue {
  @release(releases_per_call)
  Queue { size: 0, forest: Forest(), mark: @mark }
}

// Adds all of these bytes at the back, or else none. It needs only the difference between the two
// costs.
pub fn Pool.append(edit self, edit queue: Queue, bytes: [u8]) fails OutOfFragments {
  require @owns_queue(queue)

  if bytes.size > 0 {
    length = checked_size(queue.size + bytes.size)
    @charge(@queue_cost(length) - @queue_cost(queue.size))
    queue.forest.grow(edit @region, edit @stock, queue.size, length)
    queue.forest.write(edit @region, queue.size, bytes)
    queue.size = length
  }

  @catch_up(releases_per_call)
}

// Drops this many of the oldest bytes. The fragments that it saves are available at once, though
// later calls do most of the work.
pub fn Pool.drop_front(edit self, edit queue: Queue, count: Int) {
  require @owns_queue(queue), 0 <= count <= queue.size

  if count > 0 {
    length = queue.size - count
    saved = @queue_cost(queue.size) - @queue_cost(length)
    queue.forest.shrink(edit @region, edit @stock, queue.size, length)
    @refund(saved, released: min(saved, 1))
    queue.size = length
  }

  @catch_up(releases_per_call)
}

// Makes all of a queue's fragments available at once, in the same way.
pub fn Pool.free_queue(edit self, take queue: Queue) {
  require @owns_queue(queue)

  @drop_front(edit queue, queue.size)
  Queue { .. } = take queue
}

pub inline fn Pool.queue_get(self, queue: Queue, at: Int) -> u8 {
  require @owns_queue(queue), 0 <= at < queue.size

  address = queue.forest.address(@region, at)
  check(0 <= address < @region.bytes.size)
  @region.bytes[address]
}

pub inline fn Pool.queue_set(edit self, queue: Queue, at: Int, byte: u8) {
  require @owns_queue(queue), 0 <= at < queue.size

  address = queue.forest.address(@region, at)
  check(0 <= address < @region.bytes.size)
  @region.bytes[address] = byte
}

// Fills `out` with the queue's bytes from position `at` on. It doesn't drop them.
pub fn Pool.queue_read(self, queue: Queue, at: Int, edit out: [u8]) {
  require @owns_queue(queue), 0 <= at <= queue.size - out.size

  queue.forest.read(@region, at, edit out)
}

// Overwrites the queue's bytes from position `at` on. It never changes the queue's length.
pub fn Pool.queue_write(edit self, queue: Queue, at: Int, bytes: [u8]) {
  require @owns_queue(queue), 0 <= at <= queue.size - bytes.size

  queue.forest.write(edit @region, at, bytes)
}

// Borrows the pool, which can't be changed while this or one of its runs is in use.
pub type QueueRuns { region: read Region, forest: Forest, cursor: Cursor }

pub QueueRuns is Iterator {
  inline fn next(edit self) -> [u8]? {
    if @cursor.at >= @cursor.end { return none }

    span = @cursor.advance(@forest, @region)
    @region.bytes[span.start..span.end]
  }
}

// Goes through the queue's bytes, or those from `start` to `end`, in order and without copying. No
// run is empty, and each but the first and the last is a whole number of fragments long.
pub fn Pool.queue_runs(self, queue: Queue, start: Int = 0, end: Int? = none) -> QueueRuns {
  from self
  require @owns_queue(queue), 0 <= start <= (end else queue.size) <= queue.size

  QueueRuns { region: @region, forest: queue.forest, cursor: Cursor(start, end else queue.size) }
}
