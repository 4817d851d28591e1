import ./model { Model }

// With fragments of 16 bytes, these are on and beside the edges of leaves, index fragments and
// levels.
const edge_lengths = [0, 1, 15, 16, 17, 33, 63, 64, 65, 128, 129, 256, 257, 321, 1024, 1025, 1400]

// Allocating and freeing.

// Returns the reason if an allocation is refused, and otherwise undoes it.
fn Pool.refusal(edit self, length: Size) -> OutOfFragments? {
  array = @allocate(length) catch e { return e }
  @free(array)
  none
}

test "an array of any length fits in a pool of exactly its cost, again and again" {
  length = each(0..1100)
  var pool = pool_of(Geometry(16).cost(length))
  for _ in 0..2 {
    array = pool.patterned(length)
    expect pool.available == 0 and array.depth() == Geometry(16).depth(length)
    expect pool.contents(array) == pattern(length)
    pool.free(array)
  }
}

test "a request that's one fragment short is refused" {
  var pool = pool_of(19, 64)
  expect pool.refusal(1025) == OutOfFragments { needed: 20, available: 19 }
  expect pool.refusal(1 << 56) is some(refusal) and refusal.available == 19
  expect pool.refusal(1024) is none
}

test "the greatest length is refused with its exact cost" {
  var pool = pool_of(10)
  expect pool.refusal(1 << 56) == OutOfFragments { needed: 6_004_799_503_160_661, available: 10 }
}

test "a long array is built from free fragments of which no two are adjacent" {
  var pool = pool_of(170), small = List<Array>(), kept = List<Array>()
  for _ in 0..170 { small.push(pool.patterned(16)) }
  for number, array in take small {
    if number % 2 == 0 { pool.free(array) } else { kept.push(array) }
  }

  long = pool.patterned(1024)
  expect pool.available == 0 and pool.contents(long) == pattern(1024)
  pool.free(long)
  for array in take kept {
    expect pool.contents(array) == pattern(16)
    pool.free(array)
  }
}

test "a new array shows nothing of the one that had its fragments" {
  var pool = pool_of(85)
  pool.free(pool.patterned(1024))
  array = pool.must_allocate(each(1, 16, 17, 1000, 1024))
  expect pool.contents(array) == zeros(array.size)
  pool.free(array)
}

test "a short array is used again whole, or else broken up for any request" {
  var pool = pool_of(18)
  pool.free(pool.patterned(200))
  again = pool.must_allocate(193)
  expect pool.runs(again).map(run => run.list()) == [zeros(193)]
  pool.free(again)

  var short = List<Array>()
  for _ in 0..6 { short.push(pool.patterned(32)) }
  expect pool.available == 0
  for array in take short {
    expect pool.contents(array) == pattern(32)
    pool.free(array)
  }
}

test "an array of 63 fragments is used again whole, even while they await release" {
  var pool = pool_of(63, 256)
  array = pool.must_allocate(15_872)
  pool.edit_runs(array, (edit run) => run.fill(7))
  pool.free(array)
  expect pool.available == 63 and pool.awaiting_release() == 58

  again = pool.must_allocate(15_617)
  expect pool.runs(again).map(run => run.list()) == [zeros(15_617)]
  expect pool.available == 0 and pool.awaiting_release() == 0
  pool.free(again)
}

// Resizing.

test "resizing keeps the surviving bytes where they are, and needs no spare fragments" {
  (before, after) = (each(edge_lengths), each(edge_lengths))
  var pool = pool_of(Geometry(16).cost(max(before, after)))
  total = pool.available
  kept = min(before, after)
  var array = pool.patterned(before)
  addresses = List.filled_by(kept, at => array.tree.address(pool.region, at))
  pool.must_resize(edit array, after)
  expect List.filled_by(kept, at => array.tree.address(pool.region, at)) == addresses
  expect pool.contents(array) == pattern(kept) + zeros(after - kept)
  expect pool.available == total - pool.cost(after) and array.depth() == Geometry(16).depth(after)

  // What was cut off mustn't come back.
  pool.must_resize(edit array, before)
  expect pool.contents(array) == pattern(kept) + zeros(before - kept)
  pool.free(array)
  pool.release(total)
  expect pool.available == total and pool.awaiting_release() == 0
}

test "bytes that are added a few at a time are zeros, wherever the array was cut" {
  var pool = pool_of(200, each(16, 32, 64, 128, 256))
  var array = pool.patterned(each(5, 1400))
  kept = min(array.size, each(1, 63, 64, 65, 200, 1399))
  pool.must_resize(edit array, kept)
  step = each(1, 37, 64, 300)
  while array.size < 2000 {
    end = array.size
    pool.must_resize(edit array, end + step)
    var added = pattern(step)
    pool.read(array, end, edit added)
    expect added == zeros(step)
    pool.write(array, end, pattern(end + step)[end..])
  }

  expect pool.contents(array) == pattern(array.size)
  pool.free(array)
}

test "an array that can't grow stays as it was" {
  var pool = pool_of(7)
  var array = pool.patterned(64)
  expect pool.resize(edit array, 65) fails OutOfFragments { needed: 3, available: 2 }
  expect pool.available == 2 and pool.contents(array) == pattern(64)
  pool.free(array)
}

// Ranges and runs.

// Returns an array that has every other free fragment, and another that has those in between.
fn Pool.interleaved(edit self, length: Size) -> (Array, Array) {
  var array = @must_allocate(0), other = @must_allocate(0)
  for size in 1..=length {
    @must_resize(edit array, size)
    @must_resize(edit other, size)
  }

  (array, other)
}

test "any range can be written, read, iterated and edited, whether or not its leaves are adjacent" {
  (start, end) = (each(edge_lengths), each(edge_lengths))
  if start > end { return }

  var pool = pool_of(500)
  (scattered, bystander) = pool.interleaved(1400)
  arrays: List<Array> = [scattered, pool.grown(1400), pool.must_allocate(1400)]
  bytes = pattern(end - start)
  for array in take arrays {
    pool.write(array, start, bytes)
    expect pool.contents(array) == zeros(start) + bytes + zeros(1400 - end)

    var out = zeros(bytes.size)
    pool.read(array, start, edit out)
    expect out == bytes

    var seen = List<u8>()
    for run in pool.runs(array, start, end) {
      expect run.size > 0 and (seen.is_empty() or (start + seen.size) % 16 == 0)
      seen.extend(run)
    }

    expect seen == bytes

    // Each byte of the range is visited once, and in order.
    var visited = List<u8>()
    pool.edit_runs(array, (edit run) => {
      visited.extend(run)
      for edit byte in run { byte = ~byte }
    }, start, end)

    expect visited == bytes
    expect pool.contents(array) == zeros(start) + bytes.map(byte => ~byte) + zeros(1400 - end)
    pool.free(array)
  }

  expect pool.contents(bystander) == zeros(1400)
  pool.free(bystander)
}

test "an array that's allocated from unused fragments is one run" {
  var pool = pool_of(30)
  array = pool.must_allocate(200)
  expect pool.runs(array).map(run => run.size) == [200]
  pool.free(array)
}

test "adjacent leaves under one parent make one run" {
  var pool = pool_of(30)
  array = pool.grown(200)
  expect pool.runs(array).map(run => run.size) == [16, 48, 64, 64, 8]
  pool.free(array)
}

// The sizes of a range's runs, which have to be the same whether they're read or edited.
fn Pool.run_sizes(edit self, array: Array, start: Int = 0, end: Int? = none) -> List<Int> {
  var sizes = List<Int>()
  @edit_runs(array, (edit run) => sizes.push(run.size), start, end)
  expect @runs(array, start, end).map(run => run.size) == sizes
  sizes
}

test "a run covers at most 64 fragments, counting the one in which it starts" {
  var pool = pool_of(300, 4096), array = pool.must_allocate(1)
  pool.must_resize(edit array, 1_048_576)
  expect pool.run_sizes(array) == [4096, 262_144, 262_144, 262_144, 258_048]
  expect pool.run_sizes(array, 5000) == [261_240, 262_144, 262_144, 258_048]
  expect pool.run_sizes(array, 5000, 5064) == [64]
  pool.free(array)
}

test "an array that's allocated from unused fragments is one run, however many it has" {
  var pool = pool_of(300, 4096), array = pool.must_allocate(1_048_576)
  expect pool.run_sizes(array) == [1_048_576]
  expect pool.run_sizes(array, 5000) == [1_043_576]

  // That lasts until its cost changes.
  pool.must_resize(edit array, 1_048_576 - 4095)
  expect pool.run_sizes(array) == [array.size]
  pool.must_resize(edit array, 1_048_576 - 4096)
  expect pool.run_sizes(array) == [262_144, 262_144, 262_144, 258_048]
  pool.free(array)
}

test "with fragments of 256 bytes, a run may cover all the leaves under one parent" {
  var pool = pool_of(300, 256), array = pool.must_allocate(1)
  pool.must_resize(edit array, 32_768)
  expect pool.run_sizes(array) == [256, 16_128, 16_384]
  pool.free(array)
}

// With fragments of 512 bytes or more, a parent has more leaves than a run may cover.
test "an array's runs break where the plain version's do" (
  stretches: [Stretch; 4],
  skipped: u16,
  spared: u16,
) {
  fragment_size = each(256, 512, 1024)
  model = Model { fragment_size, fragment_count: 820 }
  var pool = pool_of(820, fragment_size), array = pool.must_allocate(0)
  for leaves in stretches {
    pool.must_resize(edit array, array.size + leaves * fragment_size)
    abandon(pool.must_allocate(1))
  }

  addresses =
    List.filled_by(stretches.sum(), leaf => array.tree.address(pool.region, leaf * fragment_size))
  start = min(Int(skipped), array.size)
  end = max(array.size - spared, start)
  expect pool.run_sizes(array, start, end) == model.run_sizes(addresses, start, end)
  pool.free(array)
}

test "an empty array has no runs, and a short one has one" {
  var pool = pool_of(1)
  empty = pool.must_allocate(0)
  short = pool.patterned(5)
  expect pool.runs(empty).count() == 0
  expect pool.runs(short, start: 2).map(run => run.list()) == [[3, 4, 5]]
  pool.free(empty)
  pool.free(short)
}

test "editing an empty range never calls the visitor" {
  var pool = pool_of(10), calls = 0
  array = pool.must_allocate(100)
  at = each(0, 16, 100)
  pool.edit_runs(array, (edit _) => { calls += 1 }, at, at)
  expect calls == 0
  pool.free(array)
}

data Stopped {}

test "editing runs stops at the visitor's first failure" {
  var pool = pool_of(30)
  array = pool.grown(200)
  expect pool.edit_runs(array, (edit run) => {
    run.fill(7)
    fail Stopped {}
  }) fails Stopped {}

  expect pool.contents(array) == List.filled(16, u8(7)) + zeros(184)
  pool.free(array)
}
