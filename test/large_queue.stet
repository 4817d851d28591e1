// Runs long queues in an optimized build. An argument sets the size in mebibytes of the region that
// a queue fills and then moves through.

import fragments { FragmentSize, Geometry, Pool, Queue }
import ./filling { byte_at, longest_length, requested_size }

const block_size = (1 << 20) - 7

fn main() {
  region_size = requested_size(default_mebibytes: 64)
  drop_nearly_all()
  limit_a_long_log()
  for fragment_size in [16, 256, 4096, 1 << 20] { move_through(region_size, fragment_size) }
}

fn drop_nearly_all() {
  length = 48 << 20
  var pool = Pool(List.filled(64 << 20, u8(0xa5)), Geometry(64), id: 1), queue = pool.new_queue()
  append_stream(edit pool, edit queue, 0, length)
  left = (1 << 20) - 838_867
  if pool.available != left or queue.depth() != 5 { panic("the long queue's shape is wrong") }

  pool.drop_front(edit queue, 4096)
  if pool.available != left + 68 { panic("a drop gave back {pool.available - left}") }

  pool.drop_front(edit queue, queue.size - 100)
  if pool.available != 1_048_571 or queue.depth() != 1 { panic("the short queue's shape is wrong") }
  if pool.awaiting_release() <= 800_000 { panic("the drop released too much") }

  array = pool.allocate(length) catch e { panic("{e}") }
  expect_stream(pool, queue, end: length)
  pool.free(array)
  pool.free_queue(queue)
}

fn limit_a_long_log() {
  length = 48 << 20
  var pool = Pool(List.filled(64 << 20, u8(0xa5)), Geometry(64), id: 1), log = pool.new_queue()
  append_stream(edit pool, edit log, 0, length)
  lost = pool.append_to_log(edit log, stream(length, length + 24), 100) catch e { panic("{e}") }
  if lost != 50_331_572 or log.size != 100 { panic("the log lost {lost} bytes") }
  if pool.available != 1_048_571 or log.depth() != 1 { panic("the log's shape is wrong") }
  if pool.awaiting_release() <= 800_000 { panic("the log released too much") }
  expect_stream(pool, log, end: length + 24)
  pool.free_queue(log)
}

fn move_through(region_size: Size, fragment_size: FragmentSize) {
  var pool = Pool(List.filled(region_size, u8(0xa5)), Geometry(fragment_size), id: 1)
  total = pool.available
  length = longest_length(total, size => pool.queue_cost(size))
  var queue = pool.new_queue(), end = length
  append_stream(edit pool, edit queue, 0, length)
  for count in [1, length / 3, 4099, length / 2, length - 5] {
    pool.drop_front(edit queue, count)
    append_stream(edit pool, edit queue, end, end + count)
    end += count
    expect_stream(pool, queue, end)
    if pool.available != total - pool.queue_cost(length) { panic("the queue's cost is wrong") }
  }

  for count in [1, length / 3, length + 5] {
    lost = pool.append_to_log(edit queue, stream(end, end + count), length) catch e { panic("{e}") }
    end += count
    expect_stream(pool, queue, end)
    if lost != count or queue.size != length { panic("the log lost {lost} bytes") }
    if pool.available != total - pool.queue_cost(length) { panic("the log's cost is wrong") }
  }

  Console.print("{length} bytes at depth {queue.depth()}, in fragments of {fragment_size}")
  pool.free_queue(queue)
  pool.release(total)
  if pool.available != total or pool.awaiting_release() != 0 { panic("fragments were lost") }
}

fn stream(start: Size, end: Size) -> List<u8> {
  List.filled_by(end - start, at => byte_at(start + at))
}

fn append_stream(edit pool: Pool, edit queue: Queue, start: Size, end: Size) {
  for from in start..end by block_size {
    pool.append(edit queue, stream(from, min(from + block_size, end))) catch e { panic("{e}") }
  }
}

// The queue has to hold the bytes of the stream that come just before `end`.
fn expect_stream(pool: Pool, queue: Queue, end: Size) {
  var at = 0
  for run in pool.queue_runs(queue) {
    if run[0] != pool.queue_get(queue, at) { panic("a run and get disagree at {at}") }
    for byte in run {
      if byte != byte_at(end - queue.size + at) { panic("byte {at} is wrong") }
      at += 1
    }
  }

  if at != queue.size { panic("the runs end at {at}") }
}
