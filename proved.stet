// Rules about the package that only a caller of it can state.

import ./checks { corrupted }
import ./fragments { Array, Geometry, OutOfFragments, Pool, Queue }
import ./region { max_fragments, slot_accesses }

// The pool is valid and holds these arrays, no two of which share a fragment.
spec fn are_arrays_sound(pool: Pool, arrays: [Array]) -> Bool {
  pool.is_valid()
    and (every i in 0..arrays.size { pool.holds(arrays[i]) })
    and every i in 0..arrays.size {
      every j in 0..arrays.size {
        i == j or pool.share_none(arrays[i].fragments(), arrays[j].fragments())
      }
    }
}

// The pool holds a queue, which shares nothing with these arrays.
spec fn is_beside(pool: Pool, arrays: [Array], queue: Queue) -> Bool {
  pool.holds_queue(queue)
    and every i in 0..arrays.size { pool.share_none(queue.fragments(), arrays[i].fragments()) }
}

// The claims on a pool's calls suppose that it's valid and holds the array or the queue that it's
// given. `run` shows that this stays so in any program, whatever calls it makes.
spec fn is_all_sound(pool: Pool, arrays: [Array], queues: [Queue]) -> Bool {
  are_arrays_sound(pool, arrays)
    and (every i in 0..queues.size { is_beside(pool, arrays, queues[i]) })
    and every i in 0..queues.size {
      every j in 0..queues.size {
        i == j or pool.share_none(queues[i].fragments(), queues[j].fragments())
      }
    }
}

// The first number of a call that has an array or a queue picks one of those that exist.
pub type Call = on_arrays(ArrayCall) | on_queues(QueueCall)

pub type ArrayCall =
  | allocate(Size)
  | resize(Size, Size)
  | free(Size)
  | set(Size, Size, u8)
  | write(Size, Size, List<u8>)
  | edit_runs(Size, List<u8>)
  | release(Size)

pub type QueueCall =
  | make
  | append(Size, List<u8>)
  | drop_front(Size, Size)
  | append_to_log(Size, List<u8>, Size)
  | free(Size)
  | set(Size, Size, u8)
  | write(Size, Size, List<u8>)

// A new pool stays sound through any series of calls, however many are refused.
pub fn run(
  take bytes: List<u8>,
  geometry: Geometry,
  calls: [Call],
) -> (Pool, List<Array>, List<Queue>) uses Random.below {
  require bytes.size / geometry.fragment_size() <= max_fragments

  claim is_all_sound(result.0, result.1, result.2)

  var pool = Pool(bytes, geometry, id: 1), arrays = List<Array>(), queues = List<Queue>()
  for call in calls {
    // Each call starts from what the one before it left.
    invariant is_all_sound(pool, arrays, queues)

    match call {
      :on_arrays(array_call) => make_array_call(edit pool, edit arrays, array_call)
      :on_queues(queue_call) => make_queue_call(edit pool, arrays, edit queues, queue_call)
    }
  }

  (pool, arrays, queues)
}

fn make_array_call(edit pool: Pool, edit arrays: List<Array>, call: ArrayCall) {
  claim if are_arrays_sound(old pool, old arrays) { are_arrays_sound(pool, arrays) }
  claim if are_arrays_sound(old pool, old arrays) {
    every queue: Queue {
      if is_beside(old pool, old arrays, queue) { is_beside(pool, arrays, queue) }
    }
  }

  claim before corrupted() { not are_arrays_sound(old pool, old arrays) }

  match call {
    :allocate(length) => arrays.push(pool.allocate(length) catch _ { return })
    :resize(which, length) => if which < arrays.size {
      pool.resize(edit arrays[which], length) catch _ {}
    }
    :free(which) => if which < arrays.size { pool.free(arrays.swap_remove(which)) }
    :set(which, at, byte) => if which < arrays.size and at < arrays[which].size {
      pool.set(arrays[which], at, byte)
    }
    :write(which, at, bytes) => if which < arrays.size and at + bytes.size <= arrays[which].size {
      pool.write(arrays[which], at, bytes)
    }
    :edit_runs(which, bytes) => if which < arrays.size {
      overwrite_runs(edit pool, arrays[which], bytes) catch _ {}
    }
    :release(limit) => pool.release(limit)
  }
}

// Only this function's claims read `_arrays`.
fn make_queue_call(edit pool: Pool, _arrays: [Array], edit queues: List<Queue>, call: QueueCall) {
  spec was_sound = is_all_sound(old pool, _arrays, old queues)

  claim if was_sound { is_all_sound(pool, _arrays, queues) }
  claim before corrupted() { not was_sound }

  match call {
    :make => queues.push(pool.new_queue())
    :append(which, bytes) => if which < queues.size {
      pool.append(edit queues[which], bytes) catch _ {}
    }
    :drop_front(which, count) => if which < queues.size and count <= queues[which].size {
      pool.drop_front(edit queues[which], count)
    }
    :append_to_log(which, bytes, limit) => if which < queues.size {
      _ = pool.append_to_log(edit queues[which], bytes, limit) catch _ { return }
    }
    :free(which) => if which < queues.size { pool.free_queue(queues.swap_remove(which)) }
    :set(which, at, byte) => if which < queues.size and at < queues[which].size {
      pool.queue_set(queues[which], at, byte)
    }
    :write(which, at, bytes) => if which < queues.size and at + bytes.size <= queues[which].size {
      pool.queue_write(queues[which], at, bytes)
    }
  }
}

// Pools with different ids never own the same array or queue, whatever numbers they draw.
pub fn make_two(take bytes: List<u8>, geometry: Geometry, id: u32, other_id: u32) -> (Pool, Pool)
    uses Random.below {
  require bytes.size / geometry.fragment_size() <= max_fragments, id != other_id

  claim every array: Array { not (result.0.owns(array) and result.1.owns(array)) }
  claim every queue: Queue {
    not (result.0.owns_queue(queue) and result.1.owns_queue(queue))
  }

  (Pool(bytes, geometry, id), Pool(bytes, geometry, other_id))
}

// Stands in for the host, whose use of the heap no claim can cover.
type Drawn { number: u32 }

Drawn is Random {
  fn below(self, n: Int) -> Int {
    if n <= 0 { 0 } else { @number % n }
  }

  fn bytes(self, n: Int) -> List<u8> { List.filled(n, u8.wrap(@number)) }
}

// Apart from the drawing of its number, whatever that is, `Pool(…)` never uses the heap.
pub fn make_with_number(take bytes: List<u8>, geometry: Geometry, id: u32, number: u32) -> Pool {
  require bytes.size / geometry.fragment_size() <= max_fragments

  claim never allocates

  with Random = Drawn { number } { Pool(bytes, geometry, id) }
}

// A byte is what I last wrote, even after another array has come and gone and mine was resized.
pub fn read_back(
  edit pool: Pool,
  edit array: Array,
  at: Size,
  byte: u8,
  other_size: Size,
  length: Size,
) -> u8 {
  require pool.owns(array), at < min(array.size, length)

  proved require pool.is_valid() and pool.holds(array)
  claim result == byte

  pool.set(array, at, byte)
  pass_through(edit pool, array, other_size, ~byte)
  pool.resize(edit array, length) catch _ {}
  pool.get(array, at)
}

fn pass_through(edit pool: Pool, mine: Array, size: Size, byte: u8) {
  proved require pool.is_valid() and pool.holds(mine)
  claim pool.is_valid() and pool.keeps(old pool, mine)

  other = pool.allocate(size) catch _ { return }
  fill(edit pool, other, byte, 0, size)
  pool.free(other)
}

// The runs of a range are its bytes, in order.
pub fn join_runs(pool: Pool, array: Array, start: Size, end: Size) -> List<u8> {
  require pool.owns(array), start <= end <= array.size

  claim if pool.holds(array) {
    result.size == end - start and pool.has_bytes(array, start, result)
  }

  claim before corrupted() { not pool.holds(array) }

  var runs = pool.runs(array, start, end), joined = List<u8>()
  while runs.next() is some(run) {
    invariant if pool.holds(array) {
      start + joined.size <= end
        and runs.is_at(pool, array, start + joined.size, end)
        and pool.has_bytes(array, start, joined)
    }

    joined.extend(run)
  }

  joined
}

// So are a queue's, and each but the first and the last is a whole number of fragments long.
pub fn join_queue_runs(pool: Pool, queue: Queue, start: Size, end: Size) -> List<u8> {
  require pool.owns_queue(queue), start <= end <= queue.size

  claim if pool.holds_queue(queue) {
    result.size == end - start and pool.queue_has(queue, start, result)
  }

  claim before corrupted() { not pool.holds_queue(queue) }
  claim before add_run(joined, run) {
    joined.is_empty()
      or joined.size + run.size == end - start
      or run.size % pool.geometry().fragment_size() == 0
  }

  var runs = pool.queue_runs(queue, start, end), bytes = List<u8>()
  while runs.next() is some(run) {
    invariant runs.left() == end - start - bytes.size and (bytes.is_empty() or runs.is_at_a_break())
    invariant runs.geometry() == pool.geometry()
    invariant if pool.holds_queue(queue) {
      start + bytes.size <= end
        and runs.is_at(pool, queue, start + bytes.size, end)
        and pool.queue_has(queue, start, bytes)
    }

    add_run(edit bytes, run)
  }

  bytes
}

fn add_run(edit joined: List<u8>, run: [u8]) { joined.extend(run) }

// A log that's kept to one length is never refused, however full its pool is. It ends with the
// newest bytes.
pub fn rotate(edit pool: Pool, edit log: Queue, bytes: [u8]) fails OutOfFragments {
  require pool.owns_queue(log), bytes.size <= log.size

  spec kept = old log.size - bytes.size

  claim succeeds and log.size == old log.size and pool.available == old pool.available
  claim if (old pool).is_valid() and (old pool).holds_queue(old log) {
    pool.queue_has(log, kept, bytes) and every at in 0..kept {
      pool.queue_byte(log, at) == (old pool).queue_byte(old log, bytes.size + at)
    }
  }

  pool.drop_front(edit log, bytes.size)
  pool.append(edit log, bytes)
}

// Put a log's old bytes and the new ones in a row. It ends with the last of them, as many as its
// limit allows, and the number that it reports is that of all the others.
pub fn record(edit pool: Pool, edit log: Queue, bytes: [u8], limit: Size) -> Int
    fails OutOfFragments {
  require pool.owns_queue(log)

  spec old_size = old log.size

  claim if succeeds {
    result >= 0
      and result + log.size == old_size + bytes.size
      and log.size <= limit
      and (result == 0 or log.size == limit)
  }

  claim if succeeds and (old pool).is_valid() and (old pool).holds_queue(old log) {
    every at in 0..log.size {
      pool.queue_byte(log, at)
        == if result + at < old_size {
          (old pool).queue_byte(old log, result + at)
        } else {
          bytes[result + at - old_size]
        }
    }
  }

  pool.append_to_log(edit log, bytes, limit)
}

// `edit_runs` never uses the heap, unless its visitor does.
pub fn fill(edit pool: Pool, array: Array, byte: u8, start: Size, end: Size) {
  require pool.owns(array), start <= end <= array.size

  claim never allocates
  claim never panics except [corrupted]
  claim terminates

  pool.edit_runs(array, (edit run) => run.fill(byte), start, end)
}

pub data TooLong {}

// The claims on `Pool.edit_runs` are only proved for the visitors that this package gives it. So
// this visitor may write anything, or fail.
pub fn overwrite_runs(edit pool: Pool, array: Array, bytes: [u8]) fails TooLong {
  require pool.owns(array)

  pool.edit_runs(array, (edit run) => {
    count = min(run.size, bytes.size)
    run[..count].copy_from(bytes[..count])
    if count < run.size { fail TooLong {} }
  })
}

pub data Enough {}

// A visitor that stops at its first run doesn't wait for the rest of the range to be measured.
pub fn visit_first_run(edit pool: Pool, array: Array, start: Size, end: Size) fails Enough {
  require pool.owns(array), start <= end <= array.size

  claim slot_accesses() <= 65 + 3 * array.depth()

  pool.edit_runs(array, (edit _) => { fail Enough {} }, start, end)
}
