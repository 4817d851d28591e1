// Rules about the package that only a caller of it can state.

import ./fragments { Array, Pool }

// `edit_runs` never uses the heap, unless its visitor does.
pub fn fill(edit pool: Pool, array: Array, byte: u8, start: Int, end: Int) {
  claim never allocates

  pool.edit_runs(array, (edit run) => run.fill(byte), start, end)
}
