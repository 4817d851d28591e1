import ./model { Model }

fn Pool.expect_queue(self, queue: Queue, expected: [u8]) {
  expect queue.size == expected.size
  expect_queue_range(self, queue, 0, expected)
}

// Adding, dropping and freeing.

test "a queue gains bytes at the back and loses them at the front" {
  var pool = pool_of(10), queue = pool.new_queue()
  expect pool.available == 10 and pool.owns_queue(queue)
  pool.must_append(edit queue, "hello")
  expect pool.available == 8
  pool.must_append(edit queue, " wide, wide world")
  expect pool.available == 5 and queue.size == 22 and queue.depth() == 1

  pool.drop_front(edit queue, 12)
  pool.expect_queue(queue, "wide world")
  expect pool.available == 8 and queue.depth() == 0
  pool.queue_set(queue, 5, 'W')
  expect pool.queue_runs(queue).map(run => run.utf8_lossy()) == ["wide", " World"]

  pool.drop_front(edit queue, 10)
  expect pool.available == 10 and pool.queue_runs(queue).count() == 0
  pool.must_append(edit queue, "x")
  pool.expect_queue(queue, "x")
  expect pool.available == 8
  pool.free_queue(queue)
  expect pool.available == 10
}

test "a log that's kept to one length is never refused, even in a full pool" {
  stream = pattern(10_064)
  var pool = pool_of(10), queue = pool.queue_of(stream[..64])
  before = copy pool.region.bytes
  expect pool.append(edit queue, "x") fails OutOfFragments { needed: 4, available: 3 }
  expect pool.available == 3 and pool.region.bytes == before
  pool.expect_queue(queue, stream[..64])

  array = pool.patterned(32)
  for byte in stream[64..] {
    pool.drop_front(edit queue, 1)
    expect pool.available == 0 and queue.depth() == 1
    pool.must_append(edit queue, [byte])
    expect pool.available == 0 and queue.depth() == 1
  }

  pool.expect_queue(queue, stream[10_000..])
  expect pool.contents(array) == pattern(32)

  var second = pool.new_queue()
  expect pool.append(edit second, "x") fails OutOfFragments { needed: 2, available: 0 }
  pool.free_queue(second)
  pool.free_queue(queue)
  pool.free(array)
}

test "a queue is built from free fragments of which no two are adjacent" {
  var pool = pool_of(100), small = List<Array>(), kept = List<Array>()
  for _ in 0..100 { small.push(pool.patterned(16)) }
  for number, array in take small {
    if number % 2 == 0 { pool.free(array) } else { kept.push(array) }
  }

  var queue = pool.queue_of(pattern(528))
  expect pool.append(edit queue, "x") fails OutOfFragments { needed: 1, available: 0 }
  pool.expect_queue(queue, pattern(528))
  pool.free_queue(queue)

  long = pool.must_allocate(576)
  expect pool.available == 1 and pool.contents(long) == zeros(576)
  pool.free(long)
  for array in take kept {
    expect pool.contents(array) == pattern(16)
    pool.free(array)
  }
}

test "dropping, adding or reading nothing leaves a queue as it was" {
  var pool = pool_of(2), queue = pool.queue_of("hello"), out = zeros(0)
  pool.drop_front(edit queue, 0)
  pool.must_append(edit queue, "")
  pool.queue_read(queue, 5, edit out)
  pool.queue_write(queue, 5, "")
  expect pool.queue_runs(queue, start: 5).count() == 0
  pool.expect_queue(queue, "hello")
  pool.free_queue(queue)
}

// Runs.

test "a queue's adjacent leaves under one parent make one run" {
  var pool = pool_of(30), queue = pool.queue_of(pattern(200))
  pool.drop_front(edit queue, 3)
  expect pool.queue_runs(queue).map(run => run.size) == [13, 48, 64, 64, 8]
  pool.free_queue(queue)
}

test "a queue with no index may have two runs, and is written across them" {
  var pool = pool_of(10), queue = pool.queue_of("abcdefghijklmnopq")
  pool.drop_front(edit queue, 15)
  expect queue.depth() == 0 and pool.available == 8
  expect pool.queue_runs(queue).map(run => run.utf8_lossy()) == ["p", "q"]
  pool.queue_write(queue, 0, "XY")
  expect pool.queue_runs(queue).map(run => run.utf8_lossy()) == ["X", "Y"]
  pool.free_queue(queue)
}

test "a queue's run covers at most 64 fragments" {
  var pool = pool_of(300, 4096), queue = pool.queue_of(pattern(1_048_576))
  pool.drop_front(edit queue, 100)
  expect pool.queue_runs(queue).map(run => run.size) == [3996, 262_144, 262_144, 262_144, 258_048]
  pool.expect_queue(queue, pattern(1_048_576)[100..])
  pool.free_queue(queue)
}

test "a queue's runs break where the plain version's do" (
  stretches: [Stretch; 4],
  skipped: u16,
  spared: u16,
) {
  fragment_size = each(256, 512, 1024)
  model = Model { fragment_size, fragment_count: 830 }
  var pool = pool_of(830, fragment_size), queue = pool.new_queue()
  for leaves in stretches {
    pool.must_append(edit queue, zeros(leaves * fragment_size))
    abandon(pool.must_allocate(1))
  }

  addresses =
    List.filled_by(stretches.sum(), leaf => queue.forest.address(pool.region, leaf * fragment_size))
  start = min(Int(skipped), queue.size)
  end = max(queue.size - spared, start)
  dropped = start / 2
  pool.drop_front(edit queue, dropped)
  expect pool.queue_runs(queue, start - dropped, end - dropped).map(run => run.size)
    == model.run_sizes(addresses, start, end)
  pool.free_queue(queue)
}

// Logs with a limit.

test "a log loses nothing until it reaches its limit, and then its oldest bytes" {
  var pool = pool_of(10), log = pool.new_queue()
  expect pool.must_log(edit log, "hello", limit: 10) == 0 and pool.available == 8
  expect pool.must_log(edit log, " wide", limit: 10) == 0 and pool.available == 8
  pool.expect_queue(log, "hello wide")
  expect pool.must_log(edit log, " world", limit: 10) == 6 and pool.available == 8
  pool.expect_queue(log, "wide world")
  pool.free_queue(log)
}

test "a log's limit may be less than the new bytes or the old, or zero" {
  var pool = pool_of(10), log = pool.queue_of("abc")
  expect pool.must_log(edit log, "0123456789", limit: 4) == 9
  pool.expect_queue(log, "6789")
  expect pool.must_log(edit log, "", limit: 2) == 2
  pool.expect_queue(log, "89")
  expect pool.must_log(edit log, "x", limit: 0) == 3
  expect log.size == 0 and pool.available == 10

  // The queue doesn't remember a limit.
  expect pool.must_log(edit log, "abc", limit: 1 << 56) == 0
  pool.must_append(edit log, "d")
  pool.expect_queue(log, "abcd")
  pool.free_queue(log)
}

test "the greatest limit is as good as none, for a log and for a release" {
  var pool = pool_of(10), log = pool.new_queue()
  expect pool.must_log(edit log, "hello", Size.largest()) == 0 and pool.available == 8
  expect pool.must_log(edit log, pattern(59), Size.largest()) == 0
  pool.free_queue(log)
  expect pool.awaiting_release() > 0
  pool.release(Size.largest())
  expect pool.awaiting_release() == 0
}

test "a log that has reached its limit is never refused, even in a full pool" {
  stream = pattern(64 + 24 * 10_000)
  var pool = pool_of(10), log = pool.queue_of(stream[..64])
  array = pool.patterned(32)
  expect pool.available == 0
  for line in stream[64..].chunks(24) {
    expect pool.must_log(edit log, line, limit: 64) == 24
    expect pool.available == 0 and log.depth() == 1
  }

  pool.expect_queue(log, stream.last_items(64))
  expect pool.contents(array) == pattern(32)
  pool.free_queue(log)
  pool.free(array)
}

test "a log that can't grow is refused, and drops nothing" {
  (count, limit) = each((1, 100), (30, 70), (200, 70))
  var pool = pool_of(10), log = pool.queue_of(pattern(64))
  before = copy pool.region.bytes
  expect pool.append_to_log(edit log, zeros(count), limit) fails OutOfFragments {
    needed: 4,
    available: 3,
  }

  expect pool.available == 3 and pool.region.bytes == before
  pool.expect_queue(log, pattern(64))
  pool.free_queue(log)
}

test "in an empty region, a log is refused unless it keeps nothing" {
  var pool = pool_of(0), log = pool.new_queue()
  expect pool.must_log(edit log, "hello", limit: 0) == 5 and log.size == 0
  expect pool.append_to_log(edit log, "hello", 1) fails OutOfFragments { needed: 2, available: 0 }
  pool.free_queue(log)
}

test "new bytes that are over a log's limit take no room" {
  stream = pattern(1_000_000)
  var pool = pool_of(2), log = pool.new_queue()
  expect pool.must_log(edit log, stream, limit: 16) == 999_984 and pool.available == 0
  pool.expect_queue(log, stream[999_984..])
  pool.free_queue(log)
}

test "a log agrees with a plain list in a pool with no fragment to spare" {
  lengths = [0, 1, 15, 16, 17, 64, 65, 256, 257]
  (dropped, size) = (each(0, 15, 63), each(lengths))
  (count, limit) = (each(lengths), each(lengths))
  stream = pattern(dropped + size + count)
  length = min(size + count, limit)
  geometry = Geometry(16)
  var pool = pool_of(100), log = pool.queue_of(stream[..dropped + size]), others = List<Array>()
  pool.drop_front(edit log, dropped)
  extra = geometry.queue_cost(length) - geometry.queue_cost(size)
  while pool.available > max(extra, 0) { others.push(pool.patterned(16)) }

  expect pool.must_log(edit log, stream[dropped + size..], limit) == size + count - length
  expect pool.available == max(-extra, 0) and log.depth() == geometry.depth(length)
  pool.expect_queue(log, stream.last_items(length))
  pool.free_queue(log)
  for array in take others {
    expect pool.contents(array) == pattern(16)
    pool.free(array)
  }
}
