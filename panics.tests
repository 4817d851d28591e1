// The mistakes of a caller that have to panic.

import sim
import tasks
import ./fragments {
  Array, Geometry, OutOfFragments, Pool, Queue, abandon, abandon_queue, cut, pool_of, zeros,
}

// Runs some work with a new pool. A refusal isn't a panic, and fails the test.
fn panics(work: concurrent fn(edit Pool) fails OutOfFragments) -> Bool {
  tasks.isolated(() => {
    var pool = pool_of(8)
    work(edit pool)
    false
  }) catch tasks.StopReport(_) {
    true
  }
}

// Its five bytes start and end among the pool's others, so nothing but the pool's own checks would
// notice a misuse.
fn Pool.short_array(edit self) -> Array {
  abandon(@allocate(16))
  @allocate(5)
}

// Its five bytes lie in the middle of their leaf, for the same reason.
fn Pool.short_queue(edit self) -> Queue {
  var queue = @new_queue()
  @append(edit queue, "oh hello") catch e {
    @free_queue(queue)
    fail e
  }

  @drop_front(edit queue, 3)
  queue
}

// Another pool, which has an array just where `short_array` puts one.
fn twin_pool(id: u32) -> Pool {
  var twin = Pool(List.filled(128, u8(0xa5)), Geometry(16), id)
  abandon(twin.short_array())
  twin
}

type ArrayCall = get | set | read | write | runs | edit_runs

// Makes a call on the two bytes from `at` on, or on just one of them.
fn Pool.use_array(edit self, array: Array, call: ArrayCall, at: Int) {
  var buffer = zeros(2)
  one = if at < 0 { at } else { at + 1 }
  match call {
    :get => _ = @get(array, one)
    :set => @set(array, one, 0)
    :read => @read(array, at, edit buffer)
    :write => @write(array, at, buffer)
    :runs => _ = @runs(array, at, at + 2).count()
    :edit_runs => @edit_runs(array, (edit run) => run.fill(0), at, at + 2)
  }
}

test "a position outside the array panics" {
  (call, at) = (each(ArrayCall.all), each(-1..5))
  sim.allow_panics(1)
  expect panics((edit pool) => {
    array = pool.short_array()
    pool.use_array(array, call, at)
    pool.free(array)
  }) == (at == -1 or at == 4)
}

test "a range that runs backward panics" {
  is_editing = each(false, true)
  sim.allow_panics(1)
  expect panics((edit pool) => {
    array = pool.short_array()
    if is_editing {
      pool.edit_runs(array, (edit run) => run.fill(0), 3, 2)
    } else {
      _ = pool.runs(array, 3, 2).count()
    }

    pool.free(array)
  })
}

test "using another pool's array panics, even if they have the same id" {
  (call, id) = (each(ArrayCall.all), each(u32(1), 2))
  sim.allow_panics(1)
  expect panics((edit pool) => {
    var twin = twin_pool(id)
    array = pool.short_array()
    twin.use_array(array, call, 0)
    pool.free(array)
  })
}

test "resizing or freeing another pool's array panics, even if they have the same id" {
  (length, id) = (each(none, some(0), some(5), some(6)), each(u32(1), 2))
  sim.allow_panics(1)
  expect panics((edit pool) => {
    var twin = twin_pool(id)
    array = pool.short_array()
    cut(edit twin, array, length)
  })
}

type QueueCall = get | set | read | write | runs | drop

// Makes a call on the two bytes from `at` on, or on just one of them. A drop ends with them.
fn Pool.use_queue(edit self, edit queue: Queue, call: QueueCall, at: Int) {
  var buffer = zeros(2)
  one = if at < 0 { at } else { at + 1 }
  match call {
    :get => _ = @queue_get(queue, one)
    :set => @queue_set(queue, one, 0)
    :read => @queue_read(queue, at, edit buffer)
    :write => @queue_write(queue, at, buffer)
    :runs => _ = @queue_runs(queue, at, at + 2).count()
    :drop => @drop_front(edit queue, if at < 0 { at } else { at + 2 })
  }
}

test "a position outside the queue panics, and so does dropping more than it holds" {
  (call, at) = (each(QueueCall.all), each(-1..5))
  sim.allow_panics(1)
  expect panics((edit pool) => {
    var queue = pool.short_queue()
    pool.use_queue(edit queue, call, at)
    pool.free_queue(queue)
  }) == (at == -1 or at == 4)
}

test "a range of a queue that runs backward panics" {
  sim.allow_panics(1)
  expect panics((edit pool) => {
    queue = pool.short_queue()
    _ = pool.queue_runs(queue, 3, 2).count()
    pool.free_queue(queue)
  })
}

test "using another pool's queue panics, even if they have the same id" {
  (call, id) = (each(QueueCall.all), each(u32(1), 2))
  sim.allow_panics(1)
  expect panics((edit pool) => {
    var twin = twin_pool(id)
    var queue = pool.short_queue()
    twin.use_queue(edit queue, call, 0)
    pool.free_queue(queue)
  })
}

test "adding to another pool's queue or freeing it panics, even if they have the same id" {
  (added, id) = (each(none, some(0), some(1)), each(u32(1), 2))
  sim.allow_panics(1)
  expect panics((edit pool) => {
    var twin = twin_pool(id)
    var queue = pool.short_queue()
    count = added else return twin.free_queue(queue)
    twin.append(edit queue, zeros(count)) catch _ {}
    abandon_queue(queue)
  })
}

test "adding to another pool's log panics, even with nothing to add or drop" {
  (count, limit, id) = (each(0, 1), each(0, 5, 100), each(u32(1), 2))
  sim.allow_panics(1)
  expect panics((edit pool) => {
    var twin = twin_pool(id)
    var queue = pool.short_queue()
    _ = twin.append_to_log(edit queue, zeros(count), limit) catch _ { 0 }
    abandon_queue(queue)
  })
}

// These are all the calls that take a length or a limit.
type LengthCall =
  | allocate
  | resize
  | append_to_log
  | release
  | cost
  | queue_cost
  | geometry_cost
  | geometry_queue_cost
  | geometry_depth

fn Pool.pass_length(edit self, edit array: Array, call: LengthCall, length: Int) {
  match call {
    :allocate => @free(@allocate(length) catch _ { return })
    :resize => @resize(edit array, length) catch _ {}
    :append_to_log => {
      var log = @new_queue()
      _ = @append_to_log(edit log, "hello", length) catch _ { 0 }
      @free_queue(log)
    }
    :release => @release(length)
    :cost => _ = @cost(length)
    :queue_cost => _ = @queue_cost(length)
    :geometry_cost => _ = @geometry().cost(length)
    :geometry_queue_cost => _ = @geometry().queue_cost(length)
    :geometry_depth => _ = @geometry().depth(length)
  }
}

test "a length or a limit panics exactly when it isn't from 0 to 2^56" (drawn: Int) {
  call = each(LengthCall.all)
  length = each(drawn, Int.min_value(), -1, 0, 1 << 56, (1 << 56) + 1, Int.max_value())
  is_in_range = 0 <= length <= 1 << 56
  sim.allow_panics(1)
  expect panics((edit pool) => {
    var array = pool.short_array()
    pool.pass_length(edit array, call, length)
    pool.free(array)
  }) != is_in_range

  // The README's check turns away just those.
  expect (Size.of(length) is none) != is_in_range
}
