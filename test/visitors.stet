// A visitor of one pool's runs may use another pool. This is a program and not a test, since only a
// program's closures have to keep to the claims of the function that they're given to.

import fragments { Geometry, Pool }

const message = "A message that's too long for one fragment"

fn main() {
  var pool = Pool(List.filled(1024, u8(0xa5)), Geometry(16), id: 1)
  var other = Pool(List.filled(1024, u8(0xa5)), Geometry(32), id: 2)
  copy_between(edit pool, edit other)
}

fn copy_between(edit pool: Pool, edit other: Pool) {
  source = other.allocate(message.size) catch e { panic("{e}") }
  other.write(source, 0, message)

  array = pool.allocate(message.size) catch e { panic("{e}") }
  var done = 0
  pool.edit_runs(array, (edit run) => {
    other.read(source, done, edit run)
    done += run.size
  })

  var copied = List.filled(message.size, u8(0))
  pool.read(array, 0, edit copied)
  if copied != message.bytes { panic("the copy is wrong") }
  pool.free(array)
  other.free(source)
}
