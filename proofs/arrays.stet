// Why what's proved of a tree and the stock holds for a pool and all that's in it.

part of fragments

spec fn Pool.scene(self, array: Array) -> Scene { array.tree.scene(@region, @stock) }

// Any array that a pool holds really has the cost and the depth that were calculated for its size.
pub proof fn shape_is_as_calculated(pool: Pool, array: Array) {
  require pool.holds(array)

  claim array.depth() == pool.geometry().depth(array.size)
  claim array.tree.layout.size() == pool.cost(array.size)

  geometry = pool.geometry()
  leaves = geometry.leaves(array.size)
  layouts.size_is_the_cost(array.tree.layout, geometry, leaves)
  if array.size > 0 {
    shape.depth_never_falls(geometry, leaves, array.depth(), leaves, geometry.depth(array.size))
    shape.depth_never_falls(geometry, leaves, geometry.depth(array.size), leaves, array.depth())
  }
}

// Some of an array's bytes have changed, and nothing else has.
proof fn rewriting(before: Pool, after: Pool, array: Array, start: Int, end: Int) {
  require before.is_valid(), before.holds(array), 0 <= start <= end <= array.size
  require array.tree.layout.is_rewritten(after.region, before.region, start, end)
  require after.has_same_state(before)

  claim after.has_rewritten(before, array, start, end)

  tree.rewriting(before.scene(array), after.region, start, end)
  tree.padding_fits(before.geometry(), array.size)
  sparing(before, after, after, array.fragments(), array.fragments())
}

// A new tree has taken its cost from the stock.
proof fn built_array(before: Pool, after: Pool, array: Array) {
  spec start = empty_scene(before.region, before.stock)

  require before.is_valid(), array.tree.is_new(start, after.region, after.stock, array.size)
  require after.mark == before.mark, after.owns(array)

  claim after.holds(array) and after.stock.size() == before.available - before.cost(array.size)
  claim after.has_touched_just(before, no_fragments(), array.fragments())

  layouts.nothing_is_laid_out(before.region)
  shape_is_as_calculated(after, array)
}

// An array and the stock have as many fragments between them as the pool reckons.
proof fn measuring(pool: Pool, array: Array, length: Size) {
  require pool.is_valid(), pool.holds(array)

  claim pool.scene(array).total() == pool.available + pool.cost(array.size) <= pool.region.count()
  claim pool.geometry().leaves(length) <= pool.cost(length)
  claim pool.stock.surplus(pool.region) <= pool.stock.free

  surplus_is_free(pool.stock, pool.region)
  shape_is_as_calculated(pool, array)
  tree.counting_both(pool.scene(array))
}

// A visitor has changed one more run of a range.
proof fn editing(
  before: Pool,
  was: Region,
  after: Pool,
  array: Array,
  start: Int,
  end: Int,
  at: Int,
  count: Int,
  address: Int,
) {
  spec layout = array.tree.layout

  require before.is_valid(),
    before.holds(array),
    after.has_same_state(before),
    0 <= start <= at,
    at + count <= end <= array.size
  require layout.is_rewritten(was, before.region, start, end),
    layout.is_run(was, at, count, address)
  require after.region.differs_between(was, address, address + count)

  claim layout.is_rewritten(after.region, before.region, start, end)
    and after.has_rewritten(before, array, start, end)

  layouts.writing_a_run(layout, was, after.region, at, count, address)
  rewriting(before, after, array, start, end)
}

// A tree has grown or shrunk, and then the pool has caught up with its releases.
proof fn resizing(before: Pool, changed: Pool, after: Pool, was: Array, array: Array) {
  spec start = before.scene(was)

  require changed.holds(array), changed.scene(array).follows(start), changed.mark == before.mark
  require changed.scene(array).has_same_bytes(start, min(array.size, was.size))
  require before.holds(was), changed.scene(array).has_same_leaves(start)
  require array.tree.has_zeros(changed.region, was.size, array.size)
  require after.is_valid(), after.geometry() == before.geometry(), after.is_rearranged(changed)
  require after.keeps_others(changed, no_fragments(), no_fragments())

  claim after.has_resized(before, was, array)

  sparing(before, changed, after, was.fragments(), array.fragments())
  prove after.keeps(changed, array)
}
