// The region starts as rubbish, as a real one may.
fn pool_of(fragment_count: Size, fragment_size: FragmentSize = 16) -> Pool {
  Pool(List.filled(fragment_count * fragment_size, u8(0xa5)), Geometry(fragment_size), id: 1)
}

fn Pool.must_allocate(edit self, length: Size) -> Array {
  @allocate(length) catch e { panic("{e}") }
}

fn Pool.must_resize(edit self, edit array: Array, length: Size) {
  @resize(edit array, length) catch e { panic("{e}") }
}

// Returns the reason if an allocation is refused, and otherwise undoes it.
fn Pool.refusal(edit self, length: Size) -> OutOfFragments? {
  array = @allocate(length) catch e { return e }
  @free(array)
  none
}

// Bytes that are never zero, and that don't repeat from one fragment to the next.
fn pattern(size: Size) -> List<u8> { List.filled_by(size, at => u8(at % 251 + 1)) }

fn zeros(size: Size) -> List<u8> { List.filled(size, u8(0)) }

fn Pool.patterned(edit self, length: Size) -> Array {
  array = @must_allocate(length)
  for at, byte in pattern(length) { @set(array, at, byte) }
  array
}

fn Pool.contents(self, array: Array) -> List<u8> {
  List.filled_by(array.size, at => @get(array, at))
}

test "an array of any length fits in a pool of exactly its cost, again and again" {
  length = each(0..1100)
  var pool = pool_of(Geometry(16).cost(length))
  for _ in 0..2 {
    array = pool.patterned(length)
    expect pool.available == 0 and array.depth() == Geometry(16).depth(length)
    expect pool.contents(array) == pattern(length)
    pool.free(array)
  }
}

test "a request that's one fragment short is refused" {
  var pool = pool_of(19, 64)
  expect pool.refusal(1025) == OutOfFragments { needed: 20, available: 19 }
  expect pool.refusal(1 << 56) is some(refusal) and refusal.available == 19
  expect pool.refusal(1024) is none
}

test "bytes after the last whole fragment go unused" {
  expect Pool(zeros(15), Geometry(16), id: 1).available == 0
  expect Pool(zeros(47), Geometry(16), id: 1).available == 2
}

test "a long array is built from free fragments of which no two are adjacent" {
  var pool = pool_of(170), small = List<Array>(), kept = List<Array>()
  for _ in 0..170 { small.push(pool.patterned(16)) }
  for number, array in take small {
    if number % 2 == 0 { pool.free(array) } else { kept.push(array) }
  }

  long = pool.patterned(1024)
  expect pool.available == 0 and pool.contents(long) == pattern(1024)
  pool.free(long)
  for array in take kept {
    expect pool.contents(array) == pattern(16)
    pool.free(array)
  }
}

test "a new array shows nothing of the one that had its fragments" {
  var pool = pool_of(85)
  pool.free(pool.patterned(1024))
  array = pool.must_allocate(each(1, 16, 17, 1000, 1024))
  expect pool.contents(array) == zeros(array.size)
  pool.free(array)
}

test "a large free is dismantled a little at a time by later calls" {
  var pool = pool_of(341)
  pool.free(pool.must_allocate(4096))
  expect pool.available == 341 and pool.awaiting_release() == 340 - releases_per_call
  array = pool.must_allocate(1)
  expect pool.awaiting_release() == 340 - 2 * releases_per_call
  pool.free(array)
  expect pool.awaiting_release() == 340 - 3 * releases_per_call
  pool.release(100)
  expect pool.awaiting_release() == 240 - 3 * releases_per_call
  pool.release(1000)
  expect pool.available == 341 and pool.awaiting_release() == 0
}

// With fragments of 16 bytes, these are on and beside the edges of leaves, index fragments and
// levels.
const edge_lengths = [0, 1, 15, 16, 17, 33, 63, 64, 65, 128, 129, 256, 257, 321, 1024, 1025, 1400]

test "resizing keeps the surviving bytes, and needs no spare fragments" {
  (before, after) = (each(edge_lengths), each(edge_lengths))
  var pool = pool_of(Geometry(16).cost(max(before, after)))
  total = pool.available
  kept = min(before, after)
  var array = pool.patterned(before)
  pool.must_resize(edit array, after)
  expect pool.contents(array) == pattern(kept) + zeros(after - kept)
  expect pool.available == total - pool.cost(after) and array.depth() == Geometry(16).depth(after)

  // What was cut off mustn't come back.
  pool.must_resize(edit array, before)
  expect pool.contents(array) == pattern(kept) + zeros(before - kept)
  pool.free(array)
  pool.release(total)
  expect pool.available == total and pool.awaiting_release() == 0
}

test "an array that can't grow stays as it was" {
  var pool = pool_of(7)
  var array = pool.patterned(64)
  expect pool.resize(edit array, 65) fails OutOfFragments { needed: 3, available: 2 }
  expect pool.available == 2 and pool.contents(array) == pattern(64)
  pool.free(array)
}

test "what's cut off a long array awaits release, and can be used at once" {
  var pool = pool_of(341)
  var array = pool.patterned(4096)
  pool.must_resize(edit array, 1025)
  expect pool.available == 251 and pool.awaiting_release() > 240
  other = pool.patterned(3008)
  expect pool.available == 0
  expect pool.contents(array) == pattern(1025) and pool.contents(other) == pattern(3008)
  pool.free(array)
  pool.free(other)
}

// Returns an array that has every other free fragment, and another that has those in between.
fn Pool.interleaved(edit self, length: Size) -> (Array, Array) {
  var array = @must_allocate(0), other = @must_allocate(0)
  for size in 1..=length {
    @must_resize(edit array, size)
    @must_resize(edit other, size)
  }

  (array, other)
}

test "any range can be written, read and iterated, whether or not its leaves are adjacent" {
  (start, end) = (each(edge_lengths), each(edge_lengths))
  if start > end { return }

  var pool = pool_of(400)
  (scattered, bystander) = pool.interleaved(1400)
  arrays: List<Array> = [scattered, pool.must_allocate(1400)]
  bytes = pattern(end - start)
  for array in take arrays {
    pool.write(array, start, bytes)
    expect pool.contents(array) == zeros(start) + bytes + zeros(1400 - end)

    var out = zeros(bytes.size)
    pool.read(array, start, edit out)
    expect out == bytes

    var seen = List<u8>()
    for run in pool.runs(array, start, end) {
      expect run.size > 0 and (seen.is_empty() or (start + seen.size) % 16 == 0)
      seen.extend(run)
    }

    expect seen == bytes
    pool.free(array)
  }

  expect pool.contents(bystander) == zeros(1400)
  pool.free(bystander)
}

test "adjacent leaves under one parent make one run" {
  var pool = pool_of(30)
  array = pool.must_allocate(200)
  expect pool.runs(array).map(run => run.size) == [16, 48, 64, 64, 8]
  pool.free(array)
}

test "an empty array has no runs, and a short one has one" {
  var pool = pool_of(1)
  empty = pool.must_allocate(0)
  short = pool.patterned(5)
  expect pool.runs(empty).count() == 0
  expect pool.runs(short, start: 2).map(run => run.list()) == [[3, 4, 5]]
  pool.free(empty)
  pool.free(short)
}

data Stopped {}

test "editing runs stops at the visitor's first failure" {
  var pool = pool_of(30)
  array = pool.must_allocate(200)
  expect pool.edit_runs(array, (edit run) => {
    run.fill(7)
    fail Stopped {}
  }) fails Stopped {}

  expect pool.contents(array) == List.filled(16, u8(7)) + zeros(184)
  pool.free(array)
}
