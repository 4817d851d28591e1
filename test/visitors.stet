// A visitor of one pool's runs may use another pool. This is a program and not a test, since only a
// program's closures have to keep to the claims of the function that they're given to.

import fragments { Geometry, Pool }

const message = "A message that's too long for one fragment"

fn main() {
  var pool = Pool(List.filled(1024, u8(0xa5)), Geometry(16), id: 1)
  var other = Pool(List.filled(1024, u8(0xa5)), Geometry(32), id: 2)
  copy_between(edit pool, edit other)
  make_every_call(edit pool)
}

fn copy_between(edit pool: Pool, edit other: Pool) {
  source = other.allocate(message.size) catch e { panic("{e}") }
  other.write(source, 0, message)

  array = pool.allocate(message.size) catch e { panic("{e}") }
  var done = 0
  pool.edit_runs(array, (edit run) => {
    other.read(source, done, edit run)
    done += run.size
  })

  var copied = List.filled(message.size, u8(0))
  pool.read(array, 0, edit copied)
  if copied != message.bytes { panic("the copy is wrong") }
  pool.free(array)
  other.free(source)
}

// No claim on `edit_runs` may keep any of the package's calls from a visitor.
fn make_every_call(edit pool: Pool) {
  array = pool.allocate(3) catch e { panic("{e}") }
  pool.edit_runs(array, (edit run) => {
    var other = Pool(List.filled(1024, u8(0xa5)), Geometry(16), id: 2)
    var scratch = other.allocate(100) catch e { panic("{e}") }
    for length in [200, 3] {
      other.resize(edit scratch, length) catch e { panic("{e}") }
    }

    other.edit_runs(scratch, (edit inner) => inner.fill(1))
    other.set(scratch, 1, other.get(scratch, 0) + u8(other.runs(scratch).count()))
    other.write(scratch, 2, [3])
    other.read(scratch, 0, edit run)
    other.free(scratch)
    use_a_queue(edit other)
    other.release(100)
  })

  if pool.runs(array).map(run => run.list()) != [[1, 2, 3]] {
    panic("the visitor's bytes are wrong")
  }

  pool.free(array)
}

fn use_a_queue(edit pool: Pool) {
  var queue = pool.new_queue(), out = [u8(0); 2]
  pool.append(edit queue, message) catch e { panic("{e}") }
  pool.drop_front(edit queue, pool.queue_runs(queue).count())
  pool.queue_set(queue, 1, pool.queue_get(queue, 0))
  pool.queue_read(queue, 0, edit out)
  pool.queue_write(queue, 2, out)
  pool.free_queue(queue)
}
