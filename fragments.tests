// The helpers that several files of tests share, and then the tests of making a pool. The tests of
// its calls are in arrays.tests, queues.tests, releases.tests, comparison.tests and panics.tests.
// The last two aren't parts of this module, so they can use only the `pub` functions here.

import ./model { Model }
import ./region { Fragment, no_fragment }

// Bytes and lengths.

// Bytes that are never zero, and that don't repeat from one fragment to the next.
fn pattern(size: Size) -> List<u8> { List.filled_by(size, at => u8(at % 251 + 1)) }

pub fn zeros(size: Size) -> List<u8> { List.filled(size, u8(0)) }

// How many leaves are added at once, before another array takes the next fragment.
type Stretch = Int where 1 <= it <= 200

// Making pools, arrays and queues, and changing them.

// The region starts as rubbish, as a real one may.
pub fn pool_of(fragment_count: Size, fragment_size: FragmentSize = 16) -> Pool {
  Pool(List.filled(fragment_count * fragment_size, u8(0xa5)), Geometry(fragment_size), id: 1)
}

fn Pool.must_allocate(edit self, length: Size) -> Array {
  @allocate(length) catch e { panic("{e}") }
}

fn Pool.must_resize(edit self, edit array: Array, length: Size) {
  @resize(edit array, length) catch e { panic("{e}") }
}

fn Pool.must_append(edit self, edit queue: Queue, bytes: [u8]) {
  @append(edit queue, bytes) catch e { panic("{e}") }
}

fn Pool.must_log(edit self, edit log: Queue, bytes: [u8], limit: Size) -> Int {
  @append_to_log(edit log, bytes, limit) catch e { panic("{e}") }
}

fn Pool.patterned(edit self, length: Size) -> Array {
  array = @must_allocate(length)
  for at, byte in pattern(length) { @set(array, at, byte) }
  array
}

// Returns an array that was grown to this length, so that its index lies among its leaves.
fn Pool.grown(edit self, length: Size) -> Array {
  var array = @must_allocate(0)
  @must_resize(edit array, length)
  array
}

fn Pool.queue_of(edit self, bytes: [u8]) -> Queue {
  var queue = @new_queue()
  @must_append(edit queue, bytes)
  queue
}

// Lets go of an array or a queue without freeing it, which no caller can do.
pub fn abandon(take array: Array) { Array { .. } = take array }
pub fn abandon_queue(take queue: Queue) { Queue { .. } = take queue }

// Frees an array, or else resizes it to this length and abandons it.
pub fn cut(edit pool: Pool, take array: Array, length: Size?) {
  kept = length else return pool.free(array)
  var rest = array
  pool.must_resize(edit rest, kept)
  abandon(rest)
}

// Reading them, as a caller can.

fn Pool.contents(self, array: Array) -> List<u8> {
  List.filled_by(array.size, at => @get(array, at))
}

// Looks at a range of a queue in each of the ways that a caller can.
pub fn expect_queue_range(pool: Pool, queue: Queue, start: Size, expected: [u8]) {
  var out = zeros(expected.size), seen = List<u8>()
  pool.queue_read(queue, start, edit out)
  for run in pool.queue_runs(queue, start, start + expected.size) {
    expect run.size > 0 and run[0] == pool.queue_get(queue, start + seen.size)
    is_at_an_end = seen.is_empty() or seen.size + run.size == expected.size
    expect is_at_an_end or run.size % pool.geometry().fragment_size() == 0
    seen.extend(run)
  }

  expect out == expected and seen == expected
}

// Looking inside a pool.

// How many fragments are really free, whatever `awaiting_release` says.
pub fn really_free(pool: Pool) -> Int { pool.stock.free }

// The other available ones are still in discarded trees.
fn Pool.undismantled(self) -> Int { @available - really_free(self) }

// The fragments from an array's root down to the leaf that has one of its bytes.
fn Pool.path_to(self, array: Array, at: Size) -> List<Int> {
  geometry = @geometry()
  var node = array.tree.root(@cost(array.size)), path: List<Int> = [Int(node)]
  for below in reverse 0..array.depth() {
    reach = geometry.fragment_size() * geometry.fanout().pow(below)
    node = @region.slot(node, at / reach % geometry.fanout())
    path.push(Int(node))
  }

  path
}

// A contiguous array is used without its index, which still has to lead to the same leaves.
fn Pool.expect_index_to_agree(self, array: Array) {
  size = @geometry().fragment_size()
  for at in 0..array.size by size {
    leaf = @path_to(array, at)[array.depth()]
    expect array.tree.address(@region, at) == leaf * size
  }
}

// Lists a tree's fragments by following its slots, and expects those after a node's last child to
// be empty.
fn collect(region: Region, node: Fragment, height: Int, edit found: List<Int>) {
  found.push(Int(node))
  if height == 0 { return }

  slots = List.filled_by(region.geometry.fanout(), slot => region.slot(node, slot))
  count = slots.find(no_fragment) else slots.size
  expect count > 0 and slots[count..].all(child => child == no_fragment)
  for child in slots[..count] { collect(region, child, height - 1, edit found) }
}

// Expects every fragment to be in exactly one array or else in the stock, by emptying a copy of
// that. The only exceptions are as many as the queues cost, which are all that those need.
pub fn audit(pool: Pool, arrays: [Array], queues: [Queue], model: Model) {
  var found = List<Int>()
  for array in arrays {
    before = found.size
    if array.size > 0 {
      collect(pool.region, array.tree.root(pool.cost(array.size)), array.depth(), edit found)
    }

    expect found.size - before == model.cost(array.size)
    expect array.depth() == model.depth(array.size)
    pool.expect_index_to_agree(array)
  }

  expect pool.undismantled() <= pool.awaiting_release()
  var region = Region(copy pool.region.bytes, pool.geometry()), stock = copy pool.stock
  for _ in 0..pool.available { found.push(Int(stock.withdraw(edit region))) }
  stock.release(edit region, 1)
  expect stock.free == 0
  expect found.size == Set.of(found).size == model.fragment_count - model.held_by_queues()
  expect found.all(number => number < model.fragment_count)

  size = model.fragment_size
  for number in found { region.bytes[number * size..(number + 1) * size].fill(0xee) }
  for which, queue in queues {
    var out = zeros(queue.size)
    queue.forest.read(region, 0, edit out)
    expect out == model.queues[which] and queue.depth() == model.depth(queue.size)
  }
}

// The tests of making a pool.

test "bytes after the last whole fragment go unused" {
  expect Pool(zeros(15), Geometry(16), id: 1).available == 0
  expect Pool(zeros(47), Geometry(16), id: 1).available == 2
}

test "pools with different ids tell their arrays apart, whatever numbers they draw" {
  number = each(0, 1, (1 << 32) - 1)
  Random.below.answer_next(number)
  Random.below.answer_next(each(number, 0))
  var pool = pool_of(1), other = Pool(zeros(16), Geometry(16), id: each(u32(0), 3, 0x8000_0001))
  array = pool.must_allocate(1)
  expect pool.owns(array) and not other.owns(array)
  pool.free(array)
}

test "pools tell their arrays and queues apart by all 64 bits of their marks" {
  var pool = Pool.with_mark(zeros(160), Geometry(16), mark: 6)
  other = Pool.with_mark(zeros(160), Geometry(16), mark: each(u64(7), (1 << 32) + 6))
  (array, queue) = (pool.must_allocate(100), pool.new_queue())
  expect pool.available == 0 and other.available == 10
  expect pool.owns(array) and pool.owns_queue(queue)
  expect not other.owns(array) and not other.owns_queue(queue)
  pool.free(array)
  pool.free_queue(queue)
}

expect "{OutOfFragments { needed: 3, available: 2 }}" == "needed 3 fragments, with 2 available"
