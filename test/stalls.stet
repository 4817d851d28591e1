// Times the calls that mustn't stall, in an optimized build. Shrinking a long array, freeing it and
// then making a tiny one has to take a small part of the time that growing it did.

import fragments { FragmentSize, Geometry, Pool }

const length = 48 << 20

// The calls are over a thousand times as fast as the growth. With small fragments, a walk that only
// read the index would be less than a hundred times as fast.
const least_ratio = 200

// The fastest try counts, since the machine may be busy.
const tries = 7

fn main() {
  for fragment_size in [16, 64, 256, 4096, 1 << 16, 1 << 20, 1 << 23] { compare(fragment_size) }
}

fn compare(fragment_size: FragmentSize) {
  geometry = Geometry(fragment_size)
  var pool = Pool(List.filled(geometry.cost(length) * fragment_size, u8(0xa5)), geometry, id: 1)
  var growing = forever, cutting = forever
  for _ in 0..tries {
    var array = pool.allocate(0) catch e { panic("{e}") }
    start = Clock.monotonic()
    pool.resize(edit array, length) catch e { panic("{e}") }
    grown = Clock.monotonic()
    pool.resize(edit array, length / 2 + 5) catch e { panic("{e}") }
    pool.free(array)
    pool.free(pool.allocate(1) catch e { panic("{e}") })
    (growing, cutting) = (min(growing, grown - start), min(cutting, Clock.monotonic() - grown))
  }

  Console.print("in fragments of {fragment_size}, growing took {growing}, and the rest {cutting}")
  if cutting * least_ratio > growing { panic("a call stalled") }
}
