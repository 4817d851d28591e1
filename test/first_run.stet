// Times a sender that uses only the start of each first run, in an optimized build. Asking for all
// the runs may take only a few times as long as asking for those of the bytes that it sends.

import fragments { FragmentSize, Geometry, Pool }

const length = 64 << 20
const piece = 64

const most_ratio = 8

// The fastest try counts, since the machine may be busy.
const tries = 5

fn main() {
  for fragment_size in [16 << 10, 4096] {
    compare("a queue", fragment_size, reach => drain_queue(fragment_size, reach))
    compare("an array", fragment_size, reach => step_through_array(fragment_size, reach))
  }
}

// `send` is told how many bytes to ask for, at most.
fn compare(name: Str, fragment_size: FragmentSize, send: fn(Size) -> Duration) {
  var whole = forever, limited = forever
  for _ in 0..tries {
    (whole, limited) = (min(whole, send(length)), min(limited, send(piece)))
  }

  Console.print("in fragments of {fragment_size}, {name} took {whole}, or {limited} with an end")
  if whole > limited * most_ratio { panic("the first run of {name} is slow") }
}

fn new_pool(fragment_size: FragmentSize) -> Pool {
  geometry = Geometry(fragment_size)
  Pool(List.filled(geometry.queue_cost(length) * fragment_size, u8(0xa5)), geometry, id: 1)
}

fn drain_queue(fragment_size: FragmentSize, reach: Size) -> Duration {
  var pool = new_pool(fragment_size), queue = pool.new_queue()
  pool.append(edit queue, List.filled(length, u8(0))) catch e { panic("{e}") }
  start = Clock.monotonic()
  while queue.size > 0 {
    sent = send_piece(pool.queue_runs(queue, 0, min(reach, queue.size)).first())
    pool.drop_front(edit queue, sent)
  }

  pool.free_queue(queue)
  Clock.monotonic() - start
}

fn step_through_array(fragment_size: FragmentSize, reach: Size) -> Duration {
  var pool = new_pool(fragment_size), at = 0
  var array = pool.allocate(1) catch e { panic("{e}") }
  pool.resize(edit array, length) catch e { panic("{e}") }
  start = Clock.monotonic()
  while at < length {
    at += send_piece(pool.runs(array, at, min(at + reach, length)).first())
  }

  pool.free(array)
  Clock.monotonic() - start
}

// Returns how many bytes went.
fn send_piece(first: [u8]?) -> Size {
  run = first else panic("there's no run")
  if run[0] != 0 { panic("a run has the wrong bytes") }
  min(run.size, piece)
}
