fn Pool.must_append(edit self, edit queue: Queue, bytes: [u8]) {
  @append(edit queue, bytes) catch e { panic("{e}") }
}

fn Pool.queue_of(edit self, bytes: [u8]) -> Queue {
  var queue = @new_queue()
  @must_append(edit queue, bytes)
  queue
}

// Looks at a range in each of the ways that a caller can.
fn Pool.expect_queue_range(self, queue: Queue, start: Size, expected: [u8]) {
  var out = zeros(expected.size), seen = List<u8>()
  @queue_read(queue, start, edit out)
  for run in @queue_runs(queue, start, start + expected.size) {
    expect run.size > 0 and run[0] == @queue_get(queue, start + seen.size)
    is_at_an_end = seen.is_empty() or seen.size + run.size == expected.size
    expect is_at_an_end or run.size % @geometry().fragment_size() == 0
    seen.extend(run)
  }

  expect out == expected and seen == expected
}

fn Pool.expect_queue(self, queue: Queue, expected: [u8]) {
  expect queue.size == expected.size
  @expect_queue_range(queue, 0, expected)
}

test "a queue gains bytes at the back and loses them at the front" {
  var pool = pool_of(10), queue = pool.new_queue()
  expect pool.available == 10 and pool.owns_queue(queue)
  pool.must_append(edit queue, "hello")
  expect pool.available == 8
  pool.must_append(edit queue, " wide, wide world")
  expect pool.available == 5 and queue.size == 22 and queue.depth() == 1

  pool.drop_front(edit queue, 12)
  pool.expect_queue(queue, "wide world")
  expect pool.available == 8 and queue.depth() == 0
  pool.queue_set(queue, 5, 'W')
  expect pool.queue_runs(queue).map(run => run.utf8_lossy()) == ["wide", " World"]

  pool.drop_front(edit queue, 10)
  expect pool.available == 10 and pool.queue_runs(queue).count() == 0
  pool.must_append(edit queue, "x")
  pool.expect_queue(queue, "x")
  expect pool.available == 8
  pool.free_queue(queue)
  expect pool.available == 10
}

test "a log that's kept to one length is never refused, even in a full pool" {
  stream = pattern(10_064)
  var pool = pool_of(10), queue = pool.queue_of(stream[..64])
  before = copy pool.region.bytes
  expect pool.append(edit queue, "x") fails OutOfFragments { needed: 4, available: 3 }
  expect pool.available == 3 and pool.region.bytes == before
  pool.expect_queue(queue, stream[..64])

  array = pool.patterned(32)
  for byte in stream[64..] {
    pool.drop_front(edit queue, 1)
    expect pool.available == 0 and queue.depth() == 1
    pool.must_append(edit queue, [byte])
    expect pool.available == 0 and queue.depth() == 1
  }

  pool.expect_queue(queue, stream[10_000..])
  expect pool.contents(array) == pattern(32)

  var second = pool.new_queue()
  expect pool.append(edit second, "x") fails OutOfFragments { needed: 2, available: 0 }
  pool.free_queue(second)
  pool.free_queue(queue)
  pool.free(array)
}

test "a queue is built from free fragments of which no two are adjacent" {
  var pool = pool_of(100), small = List<Array>(), kept = List<Array>()
  for _ in 0..100 { small.push(pool.patterned(16)) }
  for number, array in take small {
    if number % 2 == 0 { pool.free(array) } else { kept.push(array) }
  }

  var queue = pool.queue_of(pattern(528))
  expect pool.append(edit queue, "x") fails OutOfFragments { needed: 1, available: 0 }
  pool.expect_queue(queue, pattern(528))
  pool.free_queue(queue)

  long = pool.must_allocate(576)
  expect pool.available == 1 and pool.contents(long) == zeros(576)
  pool.free(long)
  for array in take kept {
    expect pool.contents(array) == pattern(16)
    pool.free(array)
  }
}

test "each call that changes a queue releases four fragments, even for no bytes" {
  var pool = pool_of(346)
  pool.free_queue(pool.queue_of(pattern(4096)))
  expect pool.available == 346 and pool.awaiting_release() == 341

  var queue = pool.new_queue()
  expect pool.awaiting_release() == 337
  pool.must_append(edit queue, "")
  expect pool.awaiting_release() == 333
  pool.must_append(edit queue, "hello")
  expect pool.awaiting_release() == 329
  pool.drop_front(edit queue, 0)
  expect pool.awaiting_release() == 325
  pool.drop_front(edit queue, 1)
  expect pool.append(edit queue, pattern(4096)) fails OutOfFragments { .. }
  pool.queue_write(queue, 0, "a")
  expect pool.awaiting_release() == 321
  pool.free_queue(pool.new_queue())
  expect pool.undismantled() <= pool.awaiting_release() == 313
  pool.free_queue(queue)
}

test "dropping, adding or reading nothing leaves a queue as it was" {
  var pool = pool_of(2), queue = pool.queue_of("hello"), out = zeros(0)
  pool.drop_front(edit queue, 0)
  pool.must_append(edit queue, "")
  pool.queue_read(queue, 5, edit out)
  pool.queue_write(queue, 5, "")
  expect pool.queue_runs(queue, start: 5).count() == 0
  pool.expect_queue(queue, "hello")
  pool.free_queue(queue)
}

test "a queue's adjacent leaves under one parent make one run" {
  var pool = pool_of(30), queue = pool.queue_of(pattern(200))
  pool.drop_front(edit queue, 3)
  expect pool.queue_runs(queue).map(run => run.size) == [13, 48, 64, 64, 8]
  pool.free_queue(queue)
}
