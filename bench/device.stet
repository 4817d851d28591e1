// Times the life of a busy device, whose pool holds messages, logs, a table and now and then a
// large buffer. The arguments are the fragment sizes to try, which are otherwise 64 and 256.

import fragments { Array, FragmentSize, Geometry, Pool }
import random

const region_size = 64 << 20
const rounds = 5_000_000
const table_size = 8 << 20
const log_count = 16
const log_limit = 1 << 20
const rounds_per_buffer = 10_000
const block_size = 4096

unique type Device {
  pool: Pool,
  fragment_count: Size,
  table: Array,
  logs: List<Array>,
  messages: List<Array>,
  rng: random.Rng,
  // Everything that's written is cut from these bytes.
  source: List<u8>,
  scratch: List<u8>,
  // It depends on every read, so two versions of the package have to agree on it.
  checksum: u64 = 0,
} must finish

fn main() {
  var sizes = Env.args().map(text => text.to_int() else panic("a size isn't a number"))
  if sizes.is_empty() { sizes = [64, 256] }
  for fragment_size in sizes {
    var device = Device(fragment_size)
    device.scatter()

    start = Clock.monotonic()
    for round in 1..=rounds {
      device.store_message()
      device.add_record()
      device.use_table()
      if round % rounds_per_buffer == 0 { device.use_buffer() }
    }

    each_ns = (Clock.monotonic() - start).float_seconds() * 1e9 / F64(rounds)
    Log.line("fragments of {fragment_size} bytes: {each_ns.to_fixed(0)} ns a round")
    Console.print("checksum {device.checksum}, with {device.pool.awaiting_release()} awaiting")
    device.shut_down()
  }
}

fn Device.new(fragment_size: FragmentSize) -> Device {
  var pool = Pool(List.filled(region_size, u8(0xa5)), Geometry(fragment_size), id: 1)
  var rng = random.new(1), logs = List<Array>()
  fragment_count = pool.available
  source = rng.bytes(2 * block_size)
  table = allocate(edit pool, table_size)
  for _ in 0..log_count { logs.push(allocate(edit pool, 0)) }
  scratch = List.filled(block_size, u8(0))
  Device { pool, fragment_count, table, logs, messages: [], rng, source, scratch }
}

fn Device.shut_down(take self) {
  Device { pool: owned, table, logs, messages, .. } = take self
  var pool = owned
  pool.free(table)
  for log in take logs { pool.free(log) }
  for message in take messages { pool.free(message) }
}

// Fills the pool to the brim, so that all of its free space comes from messages chosen at random.
fn Device.scatter(edit self) {
  while @pool.available >= @pool.cost(1500) { @add_message(@message_size()) }
  @make_room(0)
}

fn Device.store_message(edit self) {
  size = @message_size()
  @make_room(@pool.cost(size))
  @add_message(size)

  // Messages take up the space that the logs give back.
  while @pool.available * 5 > @fragment_count { @add_message(@message_size()) }
}

fn Device.message_size(edit self) -> Size {
  if @rng.below(3) < 2 { 20 + @rng.below(180) } else { 200 + @rng.below(1301) }
}

fn Device.add_message(edit self, size: Size) {
  message = allocate(edit @pool, size)
  from = @rng.below(block_size)
  @pool.write(message, 0, @source[from..from + size])
  @messages.push(message)
}

// Reads and frees messages until this many more fragments would leave a tenth of the pool free.
fn Device.make_room(edit self, needed: Size) {
  while (@pool.available - needed) * 10 < @fragment_count {
    message = @messages.swap_remove(@rng.below(@messages.size))
    @pool.read(message, 0, edit @scratch[..message.size])
    @note_scratch(message.size)
    @pool.free(message)
  }
}

fn Device.add_record(edit self) {
  edit log = @logs[@rng.below(log_count)]
  (end, size, from) = (log.size, 8 + @rng.below(57), @rng.below(block_size))
  @pool.resize(edit log, end + size) catch e { panic("{e}") }
  @pool.write(log, end, @source[from..from + size])
  if log.size >= log_limit {
    var sum: u64 = 0
    for run in @pool.runs(log) {
      for byte in run { sum +%= u64(byte) }
    }

    @checksum = mix(@checksum, sum)
    @pool.resize(edit log, log.size / 10) catch e { panic("{e}") }
  }
}

fn Device.use_table(edit self) {
  @checksum = mix(@checksum, @pool.get(@table, @rng.below(table_size)))
  @pool.set(@table, @rng.below(table_size), u8.wrap(@rng.next()))

  size = 8 + @rng.below(25)
  @pool.read(@table, @rng.below(table_size - size), edit @scratch[..size])
  @note_scratch(size)

  (length, from) = (8 + @rng.below(25), @rng.below(block_size))
  @pool.write(@table, @rng.below(table_size - length), @source[from..from + length])
}

fn Device.use_buffer(edit self) {
  buffer = allocate(edit @pool, (1 << 20) + @rng.below(3 << 20))
  byte = u8.wrap(@rng.next())
  @pool.edit_runs(buffer, (edit run) => run.fill(byte))
  for at in 0..buffer.size by block_size {
    size = min(block_size, buffer.size - at)
    @pool.read(buffer, at, edit @scratch[..size])
    if size >= 8 { @note_scratch(size) }
  }

  @pool.free(buffer)
}

// Takes in the first and last eight of the bytes that were just read.
fn Device.note_scratch(edit self, size: Size) {
  @checksum = mix(mix(@checksum, @scratch.load_le64(0)), @scratch.load_le64(size - 8))
}

fn mix(checksum: u64, value: u64) -> u64 { (checksum.rotate_left(7) ^ value) *% 0x9e37_79b9 }

fn allocate(edit pool: Pool, size: Size) -> Array {
  pool.allocate(size) catch e { panic("{e}") }
}
