// Times a pool of 64 MiB against a plain list, first when it's new and then with its free fragments
// in random order.

import fragments { Array, Geometry, Pool }
import random

const region_size = 64 << 20
const length = 48 << 20
const repeats = 1 << 22

fn main() {
  time_plain_list()
  for fragment_size in [64, 256, 4096] {
    var pool = Pool(List.filled(region_size, u8(1)), Geometry(fragment_size), id: 1)
    Console.print("fragments of {fragment_size} bytes, depth {pool.geometry().depth(length)}")
    time_small_arrays(edit pool)
    time_long_array(edit pool, "new")
    time_log(edit pool)
    scatter(edit pool)
    time_long_array(edit pool, "scattered")
  }
}

// Prints how long the work took for each of `count` units. Its answer is printed so that the
// compiler can't drop it.
fn time(name: Str, count: Int, unit: Str, work: fn() -> Int) {
  start = Clock.monotonic()
  answer = work()
  each_ns = (Clock.monotonic() - start).float_seconds() * 1e9 / F64(count)
  Console.print("  {name.pad_end(28)}{each_ns.to_fixed(1).pad_start(9)} ns/{unit}  ({answer})")
}

// Positions that jump all over the array, and cost little to work out.
fn position(number: Int) -> Int { number * 2_654_435_761 % length }

fn time_plain_list() {
  Console.print("a plain list")
  var list = List.filled(length, u8(1))
  source = List.filled(length, u8(2))
  time("write", length / 1024, "KiB", () => {
    list.copy_from(source)
    list[7]
  })

  time("random get", repeats, "call", () => {
    var total = 0
    for number in 0..repeats { total += list[position(number)] }
    total
  })
}

fn time_small_arrays(edit pool: Pool) {
  for size in [48, 1000] {
    time("allocate and free {size} bytes", repeats, "pair", () => {
      for _ in 0..repeats { pool.free(allocate(edit pool, size)) }
      pool.available
    })
  }
}

fn time_long_array(edit pool: Pool, state: Str) {
  var array = allocate(edit pool, 0), buffer = List.filled(length, u8(2))
  time("{state}: grow", length / 1024, "KiB", () => {
    pool.resize(edit array, length) catch e { panic("{e}") }
    pool.available
  })

  time("{state}: write", length / 1024, "KiB", () => {
    pool.write(array, 0, buffer)
    pool.get(array, 7)
  })

  time("{state}: read", length / 1024, "KiB", () => {
    pool.read(array, 0, edit buffer)
    buffer[7]
  })

  time("{state}: random get", repeats, "call", () => {
    var total = 0
    for number in 0..repeats { total += pool.get(array, position(number)) }
    total
  })

  time("{state}: cut in half", 1, "call", () => {
    pool.resize(edit array, length / 2 + 12_345) catch e { panic("{e}") }
    pool.awaiting_release()
  })

  pool.free(array)
}

// A log of 4.8 MB loses as many bytes as it gains.
fn time_log(edit pool: Pool) {
  bytes = List.filled(4_800_000, u8(2))
  var log = pool.new_queue()
  pool.append(edit log, bytes) catch e { panic("{e}") }
  for size in [40, 4096] {
    time("log: drop and add {size} bytes", repeats / 16, "pair", () => {
      for _ in 0..repeats / 16 {
        pool.drop_front(edit log, size)
        pool.append(edit log, bytes[..size]) catch e { panic("{e}") }
      }

      pool.available
    })

    time("log: {size} bytes in one call", repeats / 16, "call", () => {
      var lost = 0
      for _ in 0..repeats / 16 {
        lost += pool.append_to_log(edit log, bytes[..size], bytes.size) catch e { panic("{e}") }
      }

      lost
    })
  }

  pool.free_queue(log)
}

// Fills the pool with arrays of one fragment, and frees them in random order.
fn scatter(edit pool: Pool) {
  var arrays = List<Array>(), rng = random.new(1)
  while pool.available > 0 { arrays.push(allocate(edit pool, 1)) }
  for at in 1..arrays.size { arrays.swap(at, rng.below(at + 1)) }
  for array in take arrays { pool.free(array) }
}

fn allocate(edit pool: Pool, size: Size) -> Array {
  pool.allocate(size) catch e { panic("{e}") }
}
