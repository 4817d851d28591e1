// Rules about the package that only a caller of it can state.

import ./fragments { Array, OutOfFragments, Pool }
import ./region { slot_accesses }

// `edit_runs` never uses the heap, unless its visitor does.
pub fn fill(edit pool: Pool, array: Array, byte: u8, start: Int, end: Int) {
  claim never allocates

  pool.edit_runs(array, (edit run) => run.fill(byte), start, end)
}

// The work of a shrink depends on the array's depth, and not on its length.
pub fn shrink(edit pool: Pool, edit array: Array, length: Size) fails OutOfFragments {
  require pool.owns(array), length <= array.size

  proved require pool.is_valid() and pool.holds(array)
  claim slot_accesses() <= 300 + 72 * (old array).depth()

  pool.resize(edit array, length)
}
