// What awaits release, and how little of it any one call dismantles.

test "a large free is dismantled a little at a time by later calls" {
  var pool = pool_of(341)
  pool.free(pool.must_allocate(4096))
  expect pool.available == 341 and pool.awaiting_release() == 340 - releases_per_call
  array = pool.must_allocate(1)
  expect pool.awaiting_release() == 340 - 2 * releases_per_call
  pool.free(array)
  expect pool.awaiting_release() == 340 - 3 * releases_per_call
  pool.release(100)
  expect pool.awaiting_release() == 240 - 3 * releases_per_call
  pool.release(1000)
  expect pool.available == 341 and pool.awaiting_release() == 0
}

// The pool is full at first, so the longer requests run out of free fragments.
test "a request that follows a huge free dismantles little more than it needs" {
  geometry = Geometry(each(16, 64, 256))
  huge = 5000 * geometry.fragment_size()
  var pool = pool_of(geometry.cost(huge), geometry.fragment_size())
  pool.free(if each(false, true) { pool.grown(huge) } else { pool.must_allocate(huge) })
  spare = releases_per_call + geometry.fanout()
  expect pool.available - pool.undismantled() <= spare

  length = each(1, 2, 70, 300) * geometry.fragment_size()
  var before = pool.undismantled(), array = pool.must_allocate(length)
  expect before - pool.undismantled() <= pool.cost(length) + spare

  before = pool.undismantled()
  pool.must_resize(edit array, 2 * length)
  expect before - pool.undismantled() <= pool.cost(2 * length) - pool.cost(length) + spare

  before = pool.undismantled()
  pool.release(100)
  expect before - pool.undismantled() <= 100 + geometry.fanout()
  pool.free(array)
}

test "what's cut off a long array awaits release, and can be used at once" {
  var pool = pool_of(341)
  var array = pool.patterned(4096)
  pool.must_resize(edit array, 1025)
  expect pool.available == 251 and pool.awaiting_release() > 240
  other = pool.patterned(3008)
  expect pool.available == 0
  expect pool.contents(array) == pattern(1025) and pool.contents(other) == pattern(3008)
  pool.free(array)
  pool.free(other)
}

// Returns a full pool, and its one array of 16,384 leaves.
fn pool_with_long_array(fragment_size: FragmentSize, is_grown: Bool) -> (Pool, Array) {
  length = fragment_size << 14
  var pool = pool_of(Geometry(fragment_size).cost(length), fragment_size)
  array = if is_grown { pool.grown(length) } else { pool.must_allocate(length) }
  (pool, array)
}

fn Pool.expect_little_work(self, before: [u8], depth: Size) {
  size = @geometry().fragment_size()
  var changed = 0
  for at in 0..before.size by size {
    if before[at..at + size] != @region.bytes[at..at + size] { changed += 1 }
  }

  // Each level has one cut, which walks down to a leaf, and so does each release.
  expect changed <= depth * (depth + releases_per_call)
  expect @available - @awaiting_release() <= depth + releases_per_call
  expect @stock.free <= depth + releases_per_call + @geometry().fanout()
}

// The call is made twice. The second time, every fragment that the first left alone is filled with
// the number of one that doesn't exist, so a walk that only read them would panic.
test "freeing or shrinking a long array visits only a few fragments for each level" {
  (size, is_grown) = (each(16, 64, 256), each(false, true))
  length = each(none, some(0), some(1), some(256 * size + 1), some(6250 * size + 1))
  var (pool, array) = pool_with_long_array(size, is_grown)
  (depth, before) = (array.depth(), copy pool.region.bytes)
  path = pool.path_to(array, max((length else 0) - 1, 0))
  cut(edit pool, array, length)
  pool.expect_little_work(before, depth)

  var (spoiled, twin) = pool_with_long_array(size, is_grown)
  var expected = copy pool.region.bytes
  for at in 0..before.size by size {
    if before[at..at + size] == expected[at..at + size] and not path.has(at / size) {
      spoiled.region.bytes[at..at + size].fill(0xee)
      expected[at..at + size].fill(0xee)
    }
  }

  cut(edit spoiled, twin, length)
  expect spoiled.region.bytes == expected
}

// The index fragment has 262,144 slots, and all but four of them are empty.
test "cutting two large fragments off an array writes only a few bytes" {
  size = 1 << 20
  var pool = pool_of(5, size)
  var array = pool.must_allocate(4 * size)
  before = copy pool.region.bytes
  pool.must_resize(edit array, 2 * size)
  var changed = 0
  for at, byte in before { changed += Int(byte != pool.region.bytes[at]) }
  expect changed <= 64
  pool.free(array)
}

test "each call that changes a queue releases four fragments, even for no bytes" {
  var pool = pool_of(346)
  pool.free_queue(pool.queue_of(pattern(4096)))
  expect pool.available == 346 and pool.awaiting_release() == 341

  var queue = pool.new_queue()
  expect pool.awaiting_release() == 337
  pool.must_append(edit queue, "")
  expect pool.awaiting_release() == 333
  pool.must_append(edit queue, "hello")
  expect pool.awaiting_release() == 329
  pool.drop_front(edit queue, 0)
  expect pool.awaiting_release() == 325
  pool.drop_front(edit queue, 1)
  expect pool.append(edit queue, pattern(4096)) fails OutOfFragments { .. }
  pool.queue_write(queue, 0, "a")
  expect pool.awaiting_release() == 321
  pool.free_queue(pool.new_queue())
  expect pool.undismantled() <= pool.awaiting_release() == 313
  pool.free_queue(queue)
}

test "a log releases four fragments a call, however many of its own it replaces" {
  (count, limit) = (each(0, 1, 24, 500, 1024, 3000), 1024)
  var pool = pool_of(1000), log = pool.queue_of(pattern(limit))

  // Plenty are free, so an addition has no need of those that wait.
  pool.free_queue(pool.queue_of(pattern(8192)))
  pool.release(pool.awaiting_release() - 100)
  for calls in 1..=30 {
    expect pool.must_log(edit log, pattern(count), limit) == count
    expect pool.undismantled() <= pool.awaiting_release() == max(100 - 4 * calls, 0)
  }

  pool.free_queue(log)
}
