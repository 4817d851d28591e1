// Fills a large region with one array, cuts it down, regrows it and frees it, in an optimized
// build. An argument sets the region's size in mebibytes.

import fragments { Array, FragmentSize, Geometry, Pool }
import ./filling { byte_at, longest_length, requested_size }

const block_size = 1 << 20

fn main() {
  region_size = requested_size(default_mebibytes: 128)
  for fragment_size in [16, 256, 4096, 1 << 20] { exercise(region_size, fragment_size) }
}

fn exercise(region_size: Size, fragment_size: FragmentSize) {
  var pool = Pool(List.filled(region_size, u8(0xa5)), Geometry(fragment_size), id: 1)
  total = pool.available
  length = longest_length(total, size => pool.cost(size))
  var array = pool.allocate(length) catch e { panic("{e}") }
  write_pattern(edit pool, array)
  expect_pattern(pool, array, until: length)

  kept = length / 3 + 5
  pool.resize(edit array, kept) catch e { panic("{e}") }
  pool.resize(edit array, length) catch e { panic("{e}") }
  expect_pattern(pool, array, until: kept)
  if pool.available != total - pool.cost(length) { panic("the array's cost is wrong") }

  Console.print("{length} bytes at depth {array.depth()}, in fragments of {fragment_size}")
  pool.free(array)
  pool.release(total)
  if pool.available != total or pool.awaiting_release() != 0 { panic("fragments were lost") }
}

fn write_pattern(edit pool: Pool, array: Array) {
  for start in 0..array.size by block_size {
    block = List.filled_by(min(block_size, array.size - start), at => byte_at(start + at))
    pool.write(array, start, block)
  }
}

// The bytes from `until` on have to be zeros.
fn expect_pattern(pool: Pool, array: Array, until: Size) {
  var position = 0
  for run in pool.runs(array) {
    if run[0] != pool.get(array, position) { panic("a run and get disagree at {position}") }
    for byte in run {
      expected = if position < until { byte_at(position) } else { 0 }
      if byte != expected { panic("byte {position} is wrong") }
      position += 1
    }
  }

  if position != array.size { panic("the runs end at {position}") }
}
