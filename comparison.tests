// Makes the same calls on a pool and on the plain version in model.tests, and compares the two
// after each.

import random
import ./fragments {
  Array, FragmentSize, Geometry, OutOfFragments, Pool, Queue, audit, expect_queue_range, pool_of,
  really_free, releases_per_call, zeros,
}
import ./model { Model }
import ./stock { max_shelved }

type Step = on_arrays(ArrayStep) | on_queues(QueueStep)

// The first number of a step that has an array picks one of those that exist.
type ArrayStep =
  | allocate(Length)
  | resize(u8, Length)
  | extend(u8, u8)
  | free(u8)
  | write(u8, Length, Length)
  | inspect(u8, Length, Length)
  | release(u8)

// `pick` chooses one of the queues that exist.
type QueueStep { pick: u8, action: QueueAction }

type QueueAction =
  | make
  | append(Length)
  | drop(Length)
  // A limit of none is the queue's present length.
  | log(Length, Length?)
  | free
  | write(Length, Length)
  | inspect(Length, Length)

type Length = Int where 0 <= it <= 6000

fn compare_with_model(fragment_size: FragmentSize, fragment_count: Size, steps: [Step]) {
  var pool = pool_of(fragment_count, fragment_size), arrays = List<Array>(), queues = List<Queue>()
  var model = Model { fragment_size, fragment_count }
  for step in steps {
    free_before = really_free(pool)
    match step {
      :on_arrays(array_step) => pool.take_array_step(edit arrays, edit model, array_step)
      :on_queues(queue_step) => pool.take_queue_step(edit queues, edit model, queue_step)
    }

    expect really_free(pool) - free_before < most_released(step) + fragment_size / 4
    expect pool.available == model.available() and pool.awaiting_release() == model.awaiting
    audit(pool, arrays, queues, model)
    for which, expected in model.arrays {
      expect arrays[which].size == expected.size
      pool.expect_range(arrays[which], 0, expected)
    }
  }

  for queue in take queues { pool.free_queue(queue) }
  model.queues.clear()
  audit(pool, arrays, [], model)

  for array in take arrays { pool.free(array) }
  model.arrays.clear()
  audit(pool, [], [], model)
}

// No array or queue in these tests is deeper.
const deepest = Geometry(16).depth(6000)

// How many more fragments a step may leave free than it found, apart from the rest of a twig. A
// shrink releases one for each level, and a short array is released whole. At each level, a drop
// may release two roots, a spare and the fragment above its old front. Any step on a queue may have
// to make one first.
fn most_released(step: Step) -> Int {
  match step {
    :on_arrays(array_step) => match array_step {
      :allocate(_) | :extend(_, _) => releases_per_call
      :resize(_, _) => deepest + releases_per_call
      :free(_) => max_shelved + releases_per_call
      :write(_, _, _) | :inspect(_, _, _) => 0
      :release(limit) => limit
    }
    :on_queues(queue_step) => match queue_step.action {
      :make | :write(_, _) | :inspect(_, _) => releases_per_call
      :append(_) => deepest + 1 + releases_per_call
      :drop(_) | :log(_, _) | :free => 4 * (deepest + 1) + releases_per_call
    }
  }
}

fn Pool.take_array_step(edit self, edit arrays: List<Array>, edit model: Model, step: ArrayStep) {
  match step {
    :allocate(length) => {
      fits = model.allocate(length)
      array = @allocate(length) catch e {
        expect not fits
        expect e == OutOfFragments { needed: model.cost(length), available: model.available() }
        return
      }

      arrays.push(array)
      expect fits
    }
    :resize(pick, length) => if arrays.size > 0 {
      which = pick % arrays.size
      if model.resize(which, length) {
        expect @resize(edit arrays[which], length) succeeds
      } else {
        expect @resize(edit arrays[which], length) fails OutOfFragments { .. }
      }
    }
    :extend(pick, count) => if arrays.size > 0 {
      size = arrays[pick % arrays.size].size
      @take_array_step(edit arrays, edit model, :resize(pick, min(size + count, 6000)))
    }
    :free(pick) => if arrays.size > 0 {
      which = pick % arrays.size
      @free(arrays.swap_remove(which))
      model.free(which)
    }
    :write(pick, from, size) => if arrays.size > 0 {
      which = pick % arrays.size
      at = from % (arrays[which].size + 1)
      bytes = random.new(from + size).bytes(min(size, arrays[which].size - at))
      @write(arrays[which], at, bytes)
      model.arrays[which][at..at + bytes.size].copy_from(bytes)
    }
    :inspect(pick, from, size) => if arrays.size > 0 {
      which = pick % arrays.size
      at = from % (arrays[which].size + 1)
      end = min(at + size, arrays[which].size)
      @expect_range(arrays[which], at, model.arrays[which][at..end])
    }
    :release(limit) => {
      waiting = @awaiting_release()
      @release(limit)
      model.release(limit)
      expect @awaiting_release() == max(waiting - limit, 0)
    }
  }
}

// Looks at a range in each of the ways that a caller can.
fn Pool.expect_range(self, array: Array, start: Size, expected: [u8]) {
  var out = zeros(expected.size), seen = List<u8>()
  @read(array, start, edit out)
  for run in @runs(array, start, start + expected.size) {
    expect run.size > 0 and run[0] == @get(array, start + seen.size)
    expect seen.is_empty() or (start + seen.size) % @geometry().fragment_size() == 0
    seen.extend(run)
  }

  expect out == expected and seen == expected
}

fn Pool.take_queue_step(edit self, edit queues: List<Queue>, edit model: Model, step: QueueStep) {
  if queues.is_empty() or step.action is :make {
    queues.push(@new_queue())
    model.new_queue()
  }

  which = step.pick % queues.size
  size = queues[which].size
  match step.action {
    :make => {}
    :append(count) => {
      bytes = random.new(size + count).bytes(count)
      if model.append(which, bytes) {
        expect @append(edit queues[which], bytes) succeeds
        return
      }

      needed = model.queue_cost(size + count) - model.queue_cost(size)
      @append(edit queues[which], bytes) catch e {
        expect e == OutOfFragments { needed, available: model.available() }
        return
      }

      panic("the addition wasn't refused")
    }
    :drop(count) => {
      @drop_front(edit queues[which], count % (size + 1))
      model.drop_front(which, count % (size + 1))
    }
    :log(count, chosen) => {
      (bytes, limit) = (random.new(size + count).bytes(count), chosen else size)
      if model.append_to_log(which, bytes, limit) is some(lost) {
        reported = @append_to_log(edit queues[which], bytes, limit) catch e { panic("{e}") }
        expect reported == lost
        return
      }

      needed = model.queue_cost(min(size + count, limit)) - model.queue_cost(size)
      _ = @append_to_log(edit queues[which], bytes, limit) catch e {
        expect size < limit and e == OutOfFragments { needed, available: model.available() }
        return
      }

      panic("the addition wasn't refused")
    }
    :free => {
      @free_queue(queues.swap_remove(which))
      model.free_queue(which)
    }
    :write(from, count) => {
      at = from % (size + 1)
      bytes = random.new(from + count).bytes(min(count, size - at))
      @queue_write(queues[which], at, bytes)
      model.queues[which][at..at + bytes.size].copy_from(bytes)
    }
    :inspect(from, count) => {
      at = from % (size + 1)
      expect_queue_range(self, queues[which], at, model.queues[which][at..min(at + count, size)])
    }
  }
}

test "a pool agrees with plain lists" (steps: List<ArrayStep>) {
  compare_with_model(each(16, 64), 600, steps.map(step => Step.on_arrays(step)))
}

// Generated lists are too short to leave a pool nearly full and well shuffled.
test "a pool agrees with plain lists through a long, crowded life" {
  set_time_limit(120s)

  fragment_size = each(16, 32, 64, 256)
  var rng = random.new(fragment_size)
  steps = List.filled_by(3000, _ => {
    pick = u8(rng.below(256))
    length = rng.below(1 + (6000 >> rng.below(8)))
    match rng.below(10) {
      0..=1 => ArrayStep.allocate(length)
      2..=4 => :resize(pick, length)
      5..=6 => :free(pick)
      7..=8 => :write(pick, rng.below(6000), rng.below(6000))
      else => :release(pick % 16)
    }
  })

  compare_with_model(fragment_size, 12_000 / fragment_size, steps.map(step => Step.on_arrays(step)))
}

// Arrays of a few lengths come and go, so that shelved trees are used again, and broken up.
test "a pool agrees with plain lists as messages are replaced and logs grow" {
  set_time_limit(120s)

  fragment_size = each(16, 64, 128, 256)
  var rng = random.new(fragment_size), steps = List<ArrayStep>()
  for round in 0..500 {
    if round > 40 and rng.below(8) > 0 { steps.push(:free(u8(rng.below(256)))) }
    steps.push(:allocate(if round % 100 == 99 { 6000 } else { 20 + rng.below(3 * fragment_size) }))
    steps.push(:write(u8(rng.below(256)), 0, 6000))
    steps.push(:inspect(u8(rng.below(256)), rng.below(6000), rng.below(6000 >> rng.below(9))))
    steps.push(:extend(u8(rng.below(2)), u8(8 + rng.below(57))))
    if round % 150 == 149 { steps.push(:resize(0, rng.below(300))) }
  }

  compare_with_model(
    fragment_size,
    250 + 8000 / fragment_size,
    steps.map(step => Step.on_arrays(step)),
  )
}

fn alternate(turns: [(ArrayStep, QueueStep)]) -> List<Step> {
  turns.flat_map(turn => [Step.on_arrays(turn.0), Step.on_queues(turn.1)])
}

test "queues and arrays together agree with plain lists" (turns: List<(ArrayStep, QueueStep)>) {
  compare_with_model(each(16, 64), 600, alternate(turns))
}

test "queues and arrays agree with plain lists through a long, crowded life" {
  set_time_limit(120s)

  fragment_size = each(16, 32, 64, 256)
  var rng = random.new(fragment_size)
  turns = List.filled_by(4000, _ => {
    pick = u8(rng.below(256))
    length = rng.below(1 + (6000 >> rng.below(8)))
    step: ArrayStep = match rng.below(6) {
      0 => :allocate(length)
      1 => :resize(pick, length)
      2..=3 => :free(pick)
      else => :write(pick, 0, 6000)
    }

    action: QueueAction = match rng.below(66) {
      0 => :make
      1 => :free
      2..=21 => :append(length)
      22..=41 => :drop(length)
      42..=45 => :write(rng.below(6000), length)
      46..=53 => :log(length, none)
      54..=61 => :log(length, rng.below(1 + (6000 >> rng.below(4))))
      else => :inspect(rng.below(6000), length)
    }

    (step, QueueStep { pick, action })
  })

  compare_with_model(fragment_size, 12_000 / fragment_size, alternate(turns))
}

test "cost and depth agree with the plain version" (length: u32, doublings: u8) {
  fragment_size = 16 << (doublings % 13)
  model = Model { fragment_size, fragment_count: 0 }
  expect Geometry(fragment_size).cost(length) == model.cost(length)
  expect Geometry(fragment_size).depth(length) == model.depth(length)
}
