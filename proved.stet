// Rules about the package that only a caller of it can state.

import ./checks { corrupted }
import ./fragments { Array, Geometry, Pool }
import ./region { max_fragments }

// The claims in fragments.stet suppose that a pool is valid and holds the array that it's given.
// This is why that's so in any program, whatever calls it makes.
spec fn is_sound(pool: Pool, arrays: [Array]) -> Bool {
  pool.is_valid()
    and (every i in 0..arrays.size { pool.holds(arrays[i]) })
    and every i in 0..arrays.size {
      every j in 0..arrays.size { i == j or pool.are_apart(arrays[i], arrays[j]) }
    }
}

// The first number of a call that has an array picks one of those that exist.
pub type Call =
  | allocate(Size)
  | resize(Size, Size)
  | free(Size)
  | set(Size, Size, u8)
  | write(Size, Size, List<u8>)
  | edit_runs(Size, List<u8>)
  | release(Size)

// A new pool stays sound through any series of calls, however many are refused.
pub fn run(take bytes: List<u8>, geometry: Geometry, calls: [Call]) -> (Pool, List<Array>)
    uses Random.below {
  require bytes.size / geometry.fragment_size() <= max_fragments

  claim is_sound(result.0, result.1)

  var pool = Pool(bytes, geometry, id: 1), arrays = List<Array>()
  for call in calls {
    // Each call starts from what the one before it left.
    invariant is_sound(pool, arrays)

    make_call(edit pool, edit arrays, call)
  }

  (pool, arrays)
}

fn make_call(edit pool: Pool, edit arrays: List<Array>, call: Call) {
  claim if is_sound(old pool, old arrays) { is_sound(pool, arrays) }
  claim before corrupted() { not is_sound(old pool, old arrays) }

  match call {
    :allocate(length) => arrays.push(pool.allocate(length) catch _ { return })
    :resize(which, length) => if which < arrays.size {
      pool.resize(edit arrays[which], length) catch _ {}
    }
    :free(which) => if which < arrays.size { pool.free(arrays.swap_remove(which)) }
    :set(which, at, byte) => if which < arrays.size and at < arrays[which].size {
      pool.set(arrays[which], at, byte)
    }
    :write(which, at, bytes) => if which < arrays.size and at + bytes.size <= arrays[which].size {
      pool.write(arrays[which], at, bytes)
    }
    :edit_runs(which, bytes) => if which < arrays.size {
      overwrite_runs(edit pool, arrays[which], bytes) catch _ {}
    }
    :release(limit) => pool.release(limit)
  }
}

// Pools with different ids never own the same array, whatever numbers they draw.
pub fn make_two(take bytes: List<u8>, geometry: Geometry, id: u32, other_id: u32) -> (Pool, Pool)
    uses Random.below {
  require bytes.size / geometry.fragment_size() <= max_fragments, id != other_id

  claim every array: Array { not (result.0.owns(array) and result.1.owns(array)) }

  (Pool(bytes, geometry, id), Pool(bytes, geometry, other_id))
}

// Stands in for the host, whose use of the heap no claim can cover.
type Drawn { number: u32 }

Drawn is Random {
  fn below(self, n: Int) -> Int {
    if n <= 0 { 0 } else { @number % n }
  }

  fn bytes(self, n: Int) -> List<u8> { List.filled(n, u8.wrap(@number)) }
}

// Apart from the drawing of its number, whatever that is, `Pool(…)` never uses the heap.
pub fn make_with_number(take bytes: List<u8>, geometry: Geometry, id: u32, number: u32) -> Pool {
  require bytes.size / geometry.fragment_size() <= max_fragments

  claim never allocates

  with Random = Drawn { number } { Pool(bytes, geometry, id) }
}

// A byte is what I last wrote, even after another array has come and gone and mine was resized.
pub fn read_back(
  edit pool: Pool,
  edit array: Array,
  at: Size,
  byte: u8,
  other_size: Size,
  length: Size,
) -> u8 {
  require pool.owns(array), at < min(array.size, length)

  proved require pool.is_valid() and pool.holds(array)
  claim result == byte

  pool.set(array, at, byte)
  pass_through(edit pool, array, other_size, ~byte)
  pool.resize(edit array, length) catch _ {}
  pool.get(array, at)
}

fn pass_through(edit pool: Pool, mine: Array, size: Size, byte: u8) {
  proved require pool.is_valid() and pool.holds(mine)
  claim pool.is_valid() and pool.keeps(old pool, mine)

  other = pool.allocate(size) catch _ { return }
  fill(edit pool, other, byte, 0, size)
  pool.free(other)
}

// The runs of a range are its bytes, in order.
pub fn join_runs(pool: Pool, array: Array, start: Size, end: Size) -> List<u8> {
  require pool.owns(array), start <= end <= array.size

  claim if pool.holds(array) {
    result.size == end - start and pool.has_bytes(array, start, result)
  }

  claim before corrupted() { not pool.holds(array) }

  var runs = pool.runs(array, start, end), joined = List<u8>()
  while runs.next() is some(run) {
    invariant if pool.holds(array) {
      start + joined.size <= end
        and runs.is_at(pool, array, start + joined.size, end)
        and pool.has_bytes(array, start, joined)
    }

    joined.extend(run)
  }

  joined
}

// `edit_runs` never uses the heap, unless its visitor does.
pub fn fill(edit pool: Pool, array: Array, byte: u8, start: Size, end: Size) {
  require pool.owns(array), start <= end <= array.size

  claim never allocates
  claim never panics except [corrupted]
  claim terminates

  pool.edit_runs(array, (edit run) => run.fill(byte), start, end)
}

pub data TooLong {}

// Its claims are only proved for the visitors here, so this one may write anything, or fail.
pub fn overwrite_runs(edit pool: Pool, array: Array, bytes: [u8]) fails TooLong {
  require pool.owns(array)

  pool.edit_runs(array, (edit run) => {
    count = min(run.size, bytes.size)
    run[..count].copy_from(bytes[..count])
    if count < run.size { fail TooLong {} }
  })
}
