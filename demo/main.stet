// A device's 16 KiB of memory fills up with short readings. Every other one expires, which leaves
// no gap longer than 64 bytes, and then the device has to record a long sound clip.

import fragments { Array, Geometry, Pool }

const geometry = Geometry(64)
const clip_length = 7000

fn main() {
  var pool = Pool(List.filled(16 << 10, u8(0)), geometry, id: 1), readings = List<Array>()
  loop {
    reading = pool.allocate(40) catch _ { break }
    pool.write(reading, 0, "reading {readings.size}")
    readings.push(reading)
  }

  report(pool, "Stored {readings.size} readings")

  var kept = List<Array>()
  for number, reading in take readings {
    if number % 2 == 0 { pool.free(reading) } else { kept.push(reading) }
  }

  report(pool, "Dropped every other one")
  record_clip(edit pool) catch e { Console.print("There's no room for the clip: {e}") }

  var label = [u8(0); 11]
  pool.read(kept[kept.size - 1], 0, edit label)
  Console.print("The last reading still says \"{label.utf8_lossy()}\".")

  for reading in take kept { pool.free(reading) }
  report(pool, "Freed the readings")
}

fn record_clip(edit pool: Pool) {
  Console.print("A clip of {clip_length} bytes will cost {geometry.cost(clip_length)} fragments.")
  var clip = pool.allocate(clip_length)
  pool.edit_runs(clip, (edit run) => run.fill(0x80))
  report(pool, "Recorded it in {pool.runs(clip).count()} runs, at depth {clip.depth()}")

  for length in [9000, 1000] {
    pool.resize(edit clip, length) catch e {
      Console.print("It can't be {length} bytes long: {e}.")
      continue
    }

    report(pool, "Resized it to {length} bytes, at depth {clip.depth()}")
  }

  pool.free(clip)
  report(pool, "Freed it")
}

fn report(pool: Pool, event: Str) {
  Console.print("{event}: {pool.available} available, {pool.awaiting_release()} awaiting release.")
}
