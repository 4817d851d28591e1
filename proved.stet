// Rules about the package that only a caller of it can state.

import ./fragments { Array, Pool }

// A generic function's claims are only checked where it's called.
pub fn fill(edit pool: Pool, array: Array, byte: u8, start: Int, end: Int) {
  claim never allocates

  pool.edit_runs(array, (edit run) => run.fill(byte), start, end)
}
