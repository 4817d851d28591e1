// A forest that has a region to itself, whose bytes start as rubbish.
type Plot { region: Region, stock: Stock, forest: Forest = Forest {}, size: Size = 0 }

const small = Geometry(16)

// Its region has just enough fragments for a queue of this length.
fn Plot.new(length: Size) -> Plot {
  count = small.queue_cost(length)
  Plot { region: Region(List.filled(count * 16, u8(0xa5)), small), stock: Stock(count) }
}

fn Plot.resize(edit self, size: Size) {
  if size > @size { @forest.grow(edit @region, edit @stock, @size, size) }
  if size < @size { @forest.shrink(edit @region, edit @stock, @size, size) }
  @size = size
}

fn Plot.addresses(self) -> List<Int> { List.filled_by(@size, at => @forest.address(@region, at)) }

// Each byte has a place of its own, and the stock has all that the queue doesn't cost.
fn Plot.expect_shape(edit self) {
  count = @region.fragment_count()
  @stock.release(edit @region, count)
  expect @stock.free == count - small.queue_cost(@size)
  expect @forest.depth == small.depth(@size) and Set.of(@addresses()).size == @size
}

// These are on and beside the edges of leaves, index fragments and levels.
const edge_lengths = [0, 1, 15, 16, 17, 33, 63, 64, 65, 129, 256, 257, 321, 1024, 1025]

test "a forest grows within its cost, and its bytes stay where they are" {
  (size, added) = (each(edge_lengths), each(edge_lengths))
  var plot = Plot(size + added)
  plot.resize(size)
  before = plot.addresses()
  plot.resize(size + added)
  plot.expect_shape()
  expect plot.addresses()[..size] == before
}

test "wherever it starts, a forest loses its front and keeps the rest where it is" {
  (size, dropped, start) = (each(edge_lengths), each(edge_lengths), each(0, 1, 63, 250, 1023, 4090))
  if dropped > size { return }

  var plot = Plot(start + size)
  plot.resize(start + size)
  plot.resize(size)
  before = plot.addresses()
  plot.resize(size - dropped)
  plot.expect_shape()
  expect plot.addresses() == before[dropped..]
}

test "a forest moves on within its cost, and its numbers don't grow" {
  (size, step) = (each(2, 16, 17, 64, 65, 256, 257), each(1, 15, 49, 200))
  if step > size { return }

  var plot = Plot(size)
  for _ in 0..2100 by step {
    plot.resize(size)
    plot.expect_shape()
    expect plot.forest.first_leaf < small.fanout().pow(plot.forest.depth)
      and plot.forest.offset < 16
    plot.resize(size - step)
  }
}

test "a range is written to its bytes' addresses, and read from them" {
  (start, end) = (each(edge_lengths), each(edge_lengths))
  if start > end { return }

  var plot = Plot(end + 250)
  plot.resize(end + each(0, 9, 250))
  plot.resize(end)
  bytes = List.filled_by(end - start, at => u8(at % 251))
  var expected = copy plot.region.bytes
  for at, address in plot.addresses()[start..] { expected[address] = bytes[at] }
  plot.forest.write(edit plot.region, start, bytes)
  expect plot.region.bytes == expected

  var out = List.filled(bytes.size, u8(0))
  plot.forest.read(plot.region, start, edit out)
  expect out == bytes
}
