// Times the calls that mustn't stall, in an optimized build. Shrinking a long array, freeing it and
// then making a tiny one has to take a small part of the time that growing it did. The same
// goes for dropping from a long queue and freeing it, and for holding a long log to a limit.

import fragments { FragmentSize, Geometry, Pool, Queue }

const length = 48 << 20

// The calls are over a thousand times as fast as the growth. With small fragments, a walk that only
// read the index would be less than a hundred times as fast.
const least_ratio = 200

// The fastest try counts, since the machine may be busy.
const tries = 7

fn main() {
  for fragment_size in [16, 64, 256, 4096, 1 << 16, 1 << 20, 1 << 23] {
    compare_array(fragment_size)
  }

  for shift in 4..=23 {
    compare_queue(
      "a queue",
      1 << shift,
      (edit pool, edit queue, _) => drop_half(edit pool, edit queue),
    )
    compare_queue("a log", 1 << shift, lower_the_limit)
  }
}

fn compare_array(fragment_size: FragmentSize) {
  geometry = Geometry(fragment_size)
  var pool = Pool(List.filled(geometry.cost(length) * fragment_size, u8(0xa5)), geometry, id: 1)
  var growing = forever, cutting = forever
  for _ in 0..tries {
    var array = pool.allocate(0) catch e { panic("{e}") }
    start = Clock.monotonic()
    pool.resize(edit array, length) catch e { panic("{e}") }
    grown = Clock.monotonic()
    pool.resize(edit array, length / 2 + 5) catch e { panic("{e}") }
    pool.free(array)
    pool.free(pool.allocate(1) catch e { panic("{e}") })
    (growing, cutting) = (min(growing, grown - start), min(cutting, Clock.monotonic() - grown))
  }

  Console.print("in fragments of {fragment_size}, growing took {growing}, and the rest {cutting}")
  if cutting * least_ratio > growing { panic("a call stalled") }
}

// `shorten` gets a long queue, and the bytes that were added to it.
fn compare_queue(name: Str, fragment_size: FragmentSize, shorten: fn(edit Pool, edit Queue, [u8])) {
  geometry = Geometry(fragment_size)
  region_size = geometry.queue_cost(length) * fragment_size
  bytes = List.filled(length, u8(1))
  var pool = Pool(List.filled(region_size, u8(0xa5)), geometry, id: 1)
  var adding = forever, dropping = forever
  for _ in 0..tries {
    var queue = pool.new_queue()
    start = Clock.monotonic()
    pool.append(edit queue, bytes) catch e { panic("{e}") }
    added = Clock.monotonic()
    shorten(edit pool, edit queue, bytes)
    pool.free_queue(queue)
    pool.free(pool.allocate(1) catch e { panic("{e}") })
    (adding, dropping) = (min(adding, added - start), min(dropping, Clock.monotonic() - added))
  }

  Console.print("{name} in fragments of {fragment_size}: {adding} to add, {dropping} for the rest")
  if dropping * least_ratio > adding { panic("a call on {name} stalled") }
}

fn drop_half(edit pool: Pool, edit queue: Queue) {
  fragment_size = pool.geometry().fragment_size()
  for count in [1, fragment_size + 1, length / 2 + 5] { pool.drop_front(edit queue, count) }
}

// Neither the old bytes that are lost nor the new ones may take time.
fn lower_the_limit(edit pool: Pool, edit log: Queue, bytes: [u8]) {
  for (count, limit) in [(24, length), (24, length / 2 + 5), (length, 100), (length, 0)] {
    _ = pool.append_to_log(edit log, bytes[..count], limit) catch e { panic("{e}") }
  }
}
