import ./model { Model }
import ./region { Fragment, no_fragment }

// The region starts as rubbish, as a real one may.
pub fn pool_of(fragment_count: Size, fragment_size: FragmentSize = 16) -> Pool {
  Pool(List.filled(fragment_count * fragment_size, u8(0xa5)), Geometry(fragment_size), id: 1)
}

fn Pool.must_allocate(edit self, length: Size) -> Array {
  @allocate(length) catch e { panic("{e}") }
}

fn Pool.must_resize(edit self, edit array: Array, length: Size) {
  @resize(edit array, length) catch e { panic("{e}") }
}

// Returns the reason if an allocation is refused, and otherwise undoes it.
fn Pool.refusal(edit self, length: Size) -> OutOfFragments? {
  array = @allocate(length) catch e { return e }
  @free(array)
  none
}

// Bytes that are never zero, and that don't repeat from one fragment to the next.
fn pattern(size: Size) -> List<u8> { List.filled_by(size, at => u8(at % 251 + 1)) }

pub fn zeros(size: Size) -> List<u8> { List.filled(size, u8(0)) }

fn Pool.patterned(edit self, length: Size) -> Array {
  array = @must_allocate(length)
  for at, byte in pattern(length) { @set(array, at, byte) }
  array
}

fn Pool.contents(self, array: Array) -> List<u8> {
  List.filled_by(array.size, at => @get(array, at))
}

test "an array of any length fits in a pool of exactly its cost, again and again" {
  length = each(0..1100)
  var pool = pool_of(Geometry(16).cost(length))
  for _ in 0..2 {
    array = pool.patterned(length)
    expect pool.available == 0 and array.depth() == Geometry(16).depth(length)
    expect pool.contents(array) == pattern(length)
    pool.free(array)
  }
}

test "a request that's one fragment short is refused" {
  var pool = pool_of(19, 64)
  expect pool.refusal(1025) == OutOfFragments { needed: 20, available: 19 }
  expect pool.refusal(1 << 56) is some(refusal) and refusal.available == 19
  expect pool.refusal(1024) is none
}

test "the greatest length is refused with its exact cost" {
  var pool = pool_of(10)
  expect pool.refusal(1 << 56) == OutOfFragments { needed: 6_004_799_503_160_661, available: 10 }
}

test "bytes after the last whole fragment go unused" {
  expect Pool(zeros(15), Geometry(16), id: 1).available == 0
  expect Pool(zeros(47), Geometry(16), id: 1).available == 2
}

test "a long array is built from free fragments of which no two are adjacent" {
  var pool = pool_of(170), small = List<Array>(), kept = List<Array>()
  for _ in 0..170 { small.push(pool.patterned(16)) }
  for number, array in take small {
    if number % 2 == 0 { pool.free(array) } else { kept.push(array) }
  }

  long = pool.patterned(1024)
  expect pool.available == 0 and pool.contents(long) == pattern(1024)
  pool.free(long)
  for array in take kept {
    expect pool.contents(array) == pattern(16)
    pool.free(array)
  }
}

test "a new array shows nothing of the one that had its fragments" {
  var pool = pool_of(85)
  pool.free(pool.patterned(1024))
  array = pool.must_allocate(each(1, 16, 17, 1000, 1024))
  expect pool.contents(array) == zeros(array.size)
  pool.free(array)
}

test "a large free is dismantled a little at a time by later calls" {
  var pool = pool_of(341)
  pool.free(pool.must_allocate(4096))
  expect pool.available == 341 and pool.awaiting_release() == 340 - releases_per_call
  array = pool.must_allocate(1)
  expect pool.awaiting_release() == 340 - 2 * releases_per_call
  pool.free(array)
  expect pool.awaiting_release() == 340 - 3 * releases_per_call
  pool.release(100)
  expect pool.awaiting_release() == 240 - 3 * releases_per_call
  pool.release(1000)
  expect pool.available == 341 and pool.awaiting_release() == 0
}

// How many fragments are really free, whatever `awaiting_release` says.
pub fn really_free(pool: Pool) -> Int { pool.stock.free }

// The other available ones are still in discarded trees.
fn Pool.undismantled(self) -> Int { @available - really_free(self) }

// The pool is full at first, so the longer requests run out of free fragments.
test "a request that follows a huge free dismantles little more than it needs" {
  geometry = Geometry(each(16, 64, 256))
  huge = 5000 * geometry.fragment_size()
  var pool = pool_of(geometry.cost(huge), geometry.fragment_size())
  pool.free(if each(false, true) { pool.grown(huge) } else { pool.must_allocate(huge) })
  spare = releases_per_call + geometry.fanout()
  expect pool.available - pool.undismantled() <= spare

  length = each(1, 2, 70, 300) * geometry.fragment_size()
  var before = pool.undismantled(), array = pool.must_allocate(length)
  expect before - pool.undismantled() <= pool.cost(length) + spare

  before = pool.undismantled()
  pool.must_resize(edit array, 2 * length)
  expect before - pool.undismantled() <= pool.cost(2 * length) - pool.cost(length) + spare

  before = pool.undismantled()
  pool.release(100)
  expect before - pool.undismantled() <= 100 + geometry.fanout()
  pool.free(array)
}

// With fragments of 16 bytes, these are on and beside the edges of leaves, index fragments and
// levels.
const edge_lengths = [0, 1, 15, 16, 17, 33, 63, 64, 65, 128, 129, 256, 257, 321, 1024, 1025, 1400]

test "resizing keeps the surviving bytes where they are, and needs no spare fragments" {
  (before, after) = (each(edge_lengths), each(edge_lengths))
  var pool = pool_of(Geometry(16).cost(max(before, after)))
  total = pool.available
  kept = min(before, after)
  var array = pool.patterned(before)
  addresses = List.filled_by(kept, at => array.tree.address(pool.region, at))
  pool.must_resize(edit array, after)
  expect List.filled_by(kept, at => array.tree.address(pool.region, at)) == addresses
  expect pool.contents(array) == pattern(kept) + zeros(after - kept)
  expect pool.available == total - pool.cost(after) and array.depth() == Geometry(16).depth(after)

  // What was cut off mustn't come back.
  pool.must_resize(edit array, before)
  expect pool.contents(array) == pattern(kept) + zeros(before - kept)
  pool.free(array)
  pool.release(total)
  expect pool.available == total and pool.awaiting_release() == 0
}

test "bytes that are added a few at a time are zeros, wherever the array was cut" {
  var pool = pool_of(200, each(16, 32, 64, 128, 256))
  var array = pool.patterned(each(5, 1400))
  kept = min(array.size, each(1, 63, 64, 65, 200, 1399))
  pool.must_resize(edit array, kept)
  step = each(1, 37, 64, 300)
  while array.size < 2000 {
    end = array.size
    pool.must_resize(edit array, end + step)
    var added = pattern(step)
    pool.read(array, end, edit added)
    expect added == zeros(step)
    pool.write(array, end, pattern(end + step)[end..])
  }

  expect pool.contents(array) == pattern(array.size)
  pool.free(array)
}

test "an array that can't grow stays as it was" {
  var pool = pool_of(7)
  var array = pool.patterned(64)
  expect pool.resize(edit array, 65) fails OutOfFragments { needed: 3, available: 2 }
  expect pool.available == 2 and pool.contents(array) == pattern(64)
  pool.free(array)
}

test "what's cut off a long array awaits release, and can be used at once" {
  var pool = pool_of(341)
  var array = pool.patterned(4096)
  pool.must_resize(edit array, 1025)
  expect pool.available == 251 and pool.awaiting_release() > 240
  other = pool.patterned(3008)
  expect pool.available == 0
  expect pool.contents(array) == pattern(1025) and pool.contents(other) == pattern(3008)
  pool.free(array)
  pool.free(other)
}

// Lets go of an array or a queue without freeing it, which no caller can do.
pub fn abandon(take array: Array) { Array { .. } = take array }
pub fn abandon_queue(take queue: Queue) { Queue { .. } = take queue }

// Frees an array, or else resizes it to this length and abandons it.
pub fn cut(edit pool: Pool, take array: Array, length: Size?) {
  kept = length else return pool.free(array)
  var rest = array
  pool.must_resize(edit rest, kept)
  abandon(rest)
}

// Returns a full pool, and its one array of 16,384 leaves.
fn pool_with_long_array(fragment_size: FragmentSize, is_grown: Bool) -> (Pool, Array) {
  length = fragment_size << 14
  var pool = pool_of(Geometry(fragment_size).cost(length), fragment_size)
  array = if is_grown { pool.grown(length) } else { pool.must_allocate(length) }
  (pool, array)
}

// The fragments from an array's root down to the leaf that has one of its bytes.
fn Pool.path_to(self, array: Array, at: Size) -> List<Int> {
  geometry = @geometry()
  var node = array.tree.root(@cost(array.size)), path: List<Int> = [Int(node)]
  for below in reverse 0..array.depth() {
    reach = geometry.fragment_size() * geometry.fanout().pow(below)
    node = @region.slot(node, at / reach % geometry.fanout())
    path.push(Int(node))
  }

  path
}

// The call is made twice. The second time, every fragment that the first left alone is filled with
// the number of one that doesn't exist, so a walk that only read them would panic.
test "freeing or shrinking a long array visits only a few fragments for each level" {
  (size, is_grown) = (each(16, 64, 256), each(false, true))
  length = each(none, some(0), some(1), some(256 * size + 1), some(6250 * size + 1))
  var (pool, array) = pool_with_long_array(size, is_grown)
  (depth, before) = (array.depth(), copy pool.region.bytes)
  path = pool.path_to(array, max((length else 0) - 1, 0))
  cut(edit pool, array, length)
  pool.expect_little_work(before, depth)

  var (spoiled, twin) = pool_with_long_array(size, is_grown)
  var expected = copy pool.region.bytes
  for at in 0..before.size by size {
    if before[at..at + size] == expected[at..at + size] and not path.has(at / size) {
      spoiled.region.bytes[at..at + size].fill(0xee)
      expected[at..at + size].fill(0xee)
    }
  }

  cut(edit spoiled, twin, length)
  expect spoiled.region.bytes == expected
}

fn Pool.expect_little_work(self, before: [u8], depth: Size) {
  size = @geometry().fragment_size()
  var changed = 0
  for at in 0..before.size by size {
    if before[at..at + size] != @region.bytes[at..at + size] { changed += 1 }
  }

  // Each level has one cut, which walks down to a leaf, and so does each release.
  expect changed <= depth * (depth + releases_per_call)
  expect @available - @awaiting_release() <= depth + releases_per_call
  expect @stock.free <= depth + releases_per_call + @geometry().fanout()
}

// The index fragment has 262,144 slots, and all but four of them are empty.
test "cutting two large fragments off an array writes only a few bytes" {
  size = 1 << 20
  var pool = pool_of(5, size)
  var array = pool.must_allocate(4 * size)
  before = copy pool.region.bytes
  pool.must_resize(edit array, 2 * size)
  var changed = 0
  for at, byte in before { changed += Int(byte != pool.region.bytes[at]) }
  expect changed <= 64
  pool.free(array)
}

// Returns an array that has every other free fragment, and another that has those in between.
fn Pool.interleaved(edit self, length: Size) -> (Array, Array) {
  var array = @must_allocate(0), other = @must_allocate(0)
  for size in 1..=length {
    @must_resize(edit array, size)
    @must_resize(edit other, size)
  }

  (array, other)
}

test "any range can be written, read, iterated and edited, whether or not its leaves are adjacent" {
  (start, end) = (each(edge_lengths), each(edge_lengths))
  if start > end { return }

  var pool = pool_of(500)
  (scattered, bystander) = pool.interleaved(1400)
  arrays: List<Array> = [scattered, pool.grown(1400), pool.must_allocate(1400)]
  bytes = pattern(end - start)
  for array in take arrays {
    pool.write(array, start, bytes)
    expect pool.contents(array) == zeros(start) + bytes + zeros(1400 - end)

    var out = zeros(bytes.size)
    pool.read(array, start, edit out)
    expect out == bytes

    var seen = List<u8>()
    for run in pool.runs(array, start, end) {
      expect run.size > 0 and (seen.is_empty() or (start + seen.size) % 16 == 0)
      seen.extend(run)
    }

    expect seen == bytes

    // Each byte of the range is visited once, and in order.
    var visited = List<u8>()
    pool.edit_runs(array, (edit run) => {
      visited.extend(run)
      for edit byte in run { byte = ~byte }
    }, start, end)

    expect visited == bytes
    expect pool.contents(array) == zeros(start) + bytes.map(byte => ~byte) + zeros(1400 - end)
    pool.free(array)
  }

  expect pool.contents(bystander) == zeros(1400)
  pool.free(bystander)
}

// Returns an array that was grown to this length, so that its index lies among its leaves.
fn Pool.grown(edit self, length: Size) -> Array {
  var array = @must_allocate(0)
  @must_resize(edit array, length)
  array
}

test "an array that's allocated from unused fragments is one run" {
  var pool = pool_of(30)
  array = pool.must_allocate(200)
  expect pool.runs(array).map(run => run.size) == [200]
  pool.free(array)
}

test "a short array is used again whole, or else broken up for any request" {
  var pool = pool_of(18)
  pool.free(pool.patterned(200))
  again = pool.must_allocate(193)
  expect pool.runs(again).map(run => run.list()) == [zeros(193)]
  pool.free(again)

  var short = List<Array>()
  for _ in 0..6 { short.push(pool.patterned(32)) }
  expect pool.available == 0
  for array in take short {
    expect pool.contents(array) == pattern(32)
    pool.free(array)
  }
}

test "an array of 63 fragments is used again whole, even while they await release" {
  var pool = pool_of(63, 256)
  array = pool.must_allocate(15_872)
  pool.edit_runs(array, (edit run) => run.fill(7))
  pool.free(array)
  expect pool.available == 63 and pool.awaiting_release() == 58

  again = pool.must_allocate(15_617)
  expect pool.runs(again).map(run => run.list()) == [zeros(15_617)]
  expect pool.available == 0 and pool.awaiting_release() == 0
  pool.free(again)
}

test "adjacent leaves under one parent make one run" {
  var pool = pool_of(30)
  array = pool.grown(200)
  expect pool.runs(array).map(run => run.size) == [16, 48, 64, 64, 8]
  pool.free(array)
}

// The sizes of a range's runs, which have to be the same whether they're read or edited.
fn Pool.run_sizes(edit self, array: Array, start: Int = 0, end: Int? = none) -> List<Int> {
  var sizes = List<Int>()
  @edit_runs(array, (edit run) => sizes.push(run.size), start, end)
  expect @runs(array, start, end).map(run => run.size) == sizes
  sizes
}

test "a run covers at most 64 fragments, counting the one in which it starts" {
  var pool = pool_of(300, 4096), array = pool.must_allocate(1)
  pool.must_resize(edit array, 1_048_576)
  expect pool.run_sizes(array) == [4096, 262_144, 262_144, 262_144, 258_048]
  expect pool.run_sizes(array, 5000) == [261_240, 262_144, 262_144, 258_048]
  expect pool.run_sizes(array, 5000, 5064) == [64]
  pool.free(array)
}

test "an array that's allocated from unused fragments is one run, however many it has" {
  var pool = pool_of(300, 4096), array = pool.must_allocate(1_048_576)
  expect pool.run_sizes(array) == [1_048_576]
  expect pool.run_sizes(array, 5000) == [1_043_576]

  // That lasts until its cost changes.
  pool.must_resize(edit array, 1_048_576 - 4095)
  expect pool.run_sizes(array) == [array.size]
  pool.must_resize(edit array, 1_048_576 - 4096)
  expect pool.run_sizes(array) == [262_144, 262_144, 262_144, 258_048]
  pool.free(array)
}

test "with fragments of 256 bytes, a run may cover all the leaves under one parent" {
  var pool = pool_of(300, 256), array = pool.must_allocate(1)
  pool.must_resize(edit array, 32_768)
  expect pool.run_sizes(array) == [256, 16_128, 16_384]
  pool.free(array)
}

// How many leaves are added at once, before another array takes the next fragment.
type Stretch = Int where 1 <= it <= 200

// With fragments of 512 bytes or more, a parent has more leaves than a run may cover.
test "an array's runs break where the plain version's do" (
  stretches: [Stretch; 4],
  skipped: u16,
  spared: u16,
) {
  fragment_size = each(256, 512, 1024)
  model = Model { fragment_size, fragment_count: 820 }
  var pool = pool_of(820, fragment_size), array = pool.must_allocate(0)
  for leaves in stretches {
    pool.must_resize(edit array, array.size + leaves * fragment_size)
    abandon(pool.must_allocate(1))
  }

  addresses =
    List.filled_by(stretches.sum(), leaf => array.tree.address(pool.region, leaf * fragment_size))
  start = min(Int(skipped), array.size)
  end = max(array.size - spared, start)
  expect pool.run_sizes(array, start, end) == model.run_sizes(addresses, start, end)
  pool.free(array)
}

test "an empty array has no runs, and a short one has one" {
  var pool = pool_of(1)
  empty = pool.must_allocate(0)
  short = pool.patterned(5)
  expect pool.runs(empty).count() == 0
  expect pool.runs(short, start: 2).map(run => run.list()) == [[3, 4, 5]]
  pool.free(empty)
  pool.free(short)
}

test "editing an empty range never calls the visitor" {
  var pool = pool_of(10), calls = 0
  array = pool.must_allocate(100)
  at = each(0, 16, 100)
  pool.edit_runs(array, (edit _) => { calls += 1 }, at, at)
  expect calls == 0
  pool.free(array)
}

data Stopped {}

test "editing runs stops at the visitor's first failure" {
  var pool = pool_of(30)
  array = pool.grown(200)
  expect pool.edit_runs(array, (edit run) => {
    run.fill(7)
    fail Stopped {}
  }) fails Stopped {}

  expect pool.contents(array) == List.filled(16, u8(7)) + zeros(184)
  pool.free(array)
}

// Lists a tree's fragments by following its slots, and expects those after a node's last child to
// be empty.
fn collect(region: Region, node: Fragment, height: Int, edit found: List<Int>) {
  found.push(Int(node))
  if height == 0 { return }

  slots = List.filled_by(region.geometry.fanout(), slot => region.slot(node, slot))
  count = slots.find(no_fragment) else slots.size
  expect count > 0 and slots[count..].all(child => child == no_fragment)
  for child in slots[..count] { collect(region, child, height - 1, edit found) }
}

// A contiguous array is used without its index, which still has to lead to the same leaves.
fn Pool.expect_index_to_agree(self, array: Array) {
  geometry = @geometry()
  for at in 0..array.size by geometry.fragment_size() {
    var node = array.tree.root(@cost(array.size))
    for below in reverse 0..array.depth() {
      reach = geometry.fragment_size() * geometry.fanout().pow(below)
      node = @region.slot(node, at / reach % geometry.fanout())
    }

    expect array.tree.address(@region, at) == @region.address(node)
  }
}

// Expects every fragment to be in exactly one array or else in the stock, by emptying a copy of
// that. The only exceptions are as many as the queues cost, which are all that those need.
pub fn audit(pool: Pool, arrays: [Array], queues: [Queue], model: Model) {
  var found = List<Int>()
  for array in arrays {
    before = found.size
    if array.size > 0 {
      collect(pool.region, array.tree.root(pool.cost(array.size)), array.depth(), edit found)
    }

    expect found.size - before == model.cost(array.size)
    expect array.depth() == model.depth(array.size)
    pool.expect_index_to_agree(array)
  }

  expect pool.undismantled() <= pool.awaiting_release()
  var region = Region(copy pool.region.bytes, pool.geometry()), stock = copy pool.stock
  for _ in 0..pool.available { found.push(Int(stock.withdraw(edit region))) }
  stock.release(edit region, 1)
  expect stock.free == 0
  expect found.size == Set.of(found).size == model.fragment_count - model.held_by_queues()
  expect found.all(number => number < model.fragment_count)

  size = model.fragment_size
  for number in found { region.bytes[number * size..(number + 1) * size].fill(0xee) }
  for which, queue in queues {
    var out = zeros(queue.size)
    queue.forest.read(region, 0, edit out)
    expect out == model.queues[which] and queue.depth() == model.depth(queue.size)
  }
}

// Looks at a range of a queue in each of the ways that a caller can.
pub fn expect_queue_range(pool: Pool, queue: Queue, start: Size, expected: [u8]) {
  var out = zeros(expected.size), seen = List<u8>()
  pool.queue_read(queue, start, edit out)
  for run in pool.queue_runs(queue, start, start + expected.size) {
    expect run.size > 0 and run[0] == pool.queue_get(queue, start + seen.size)
    is_at_an_end = seen.is_empty() or seen.size + run.size == expected.size
    expect is_at_an_end or run.size % pool.geometry().fragment_size() == 0
    seen.extend(run)
  }

  expect out == expected and seen == expected
}

test "pools with different ids tell their arrays apart, whatever numbers they draw" {
  number = each(0, 1, (1 << 32) - 1)
  Random.below.answer_next(number)
  Random.below.answer_next(each(number, 0))
  var pool = pool_of(1), other = Pool(zeros(16), Geometry(16), id: each(u32(0), 3, 0x8000_0001))
  array = pool.must_allocate(1)
  expect pool.owns(array) and not other.owns(array)
  pool.free(array)
}

test "pools tell their arrays and queues apart by all 64 bits of their marks" {
  var pool = Pool.with_mark(zeros(160), Geometry(16), mark: 6)
  other = Pool.with_mark(zeros(160), Geometry(16), mark: each(u64(7), (1 << 32) + 6))
  (array, queue) = (pool.must_allocate(100), pool.new_queue())
  expect pool.available == 0 and other.available == 10
  expect pool.owns(array) and pool.owns_queue(queue)
  expect not other.owns(array) and not other.owns_queue(queue)
  pool.free(array)
  pool.free_queue(queue)
}

expect "{OutOfFragments { needed: 3, available: 2 }}" == "needed 3 fragments, with 2 available"
