// What it means for a forest to be valid, and the terms that its claims use.

part of forest

pub spec fn Forest.window(self, geometry: Geometry) -> Window {
  Window { layout: @layout, geometry, first_leaf: @first_leaf, depth: @depth }
}

pub spec fn Forest.stage(self, region: Region, stock: Stock) -> Stage {
  Stage { window: @window(region.geometry), stock, region }
}

// Its fields lead to its roots.
spec fn Forest.is_rooted(self) -> Bool {
  1 <= @layout.width(@depth) <= 2
    and Int(@front) == @layout.node(@depth, 0)
    and Int(@back) == @layout.node(@depth, @layout.width(@depth) - 1)
}

spec fn Forest.has_spares(self) -> Bool {
  @layout.width(spare_level) == @spare_count
    and every at in 0..@spare_count { Int(@spares[at]) == @layout.node(spare_level, at) }
}

// Two full trees of this depth have few enough leaves for a Size to count them.
spec fn is_countable(geometry: Geometry, depth: Int) -> Bool {
  depth * geometry.fanout_shift() < 54
}

// The region holds it, and its leaves are counted from its front root.
spec fn Forest.is_in(self, region: Region) -> Bool {
  @window(region.geometry).is_in(region)
    and @is_rooted()
    and region.geometry.above(@first_leaf, @depth) == 0
    and is_countable(region.geometry, @depth)
}

// Besides that, its leaves reach this far, unless that's nowhere.
pub spec fn Forest.reaches(self, region: Region, end: Int) -> Bool {
  @leaves().is_in(region)
    and @offset < region.geometry.fragment_size()
    and @first_leaf + @layout.width(0) <= 1 << 56
    and @offset + end <= @leaves().capacity(region.geometry)
    and (end <= 0 or @is_in(region))
}

// It has just the leaves and the depth for this size, and with its spares, just what that costs.
pub spec fn Forest.is_valid(self, region: Region, size: Size) -> Bool {
  opaque
  geometry = region.geometry
  @window(geometry).is_in(region)
    and @has_spares()
    and @spare_count <= @depth + 1
    and @offset < geometry.fragment_size()
    and @depth == geometry.depth(size)
    and @layout.size() == geometry.queue_cost(size)
    and if size == 0 {
      @first_leaf == 0
        and @offset == 0
        and every level in 0..spare_level + 1 { @layout.width(level) == 0 }
    } else {
      @is_in(region) and @window(geometry).ends_at(@leaf_of(geometry, size - 1))
    }
}

spec fn Forest.leaf_of(self, geometry: Geometry, at: Int) -> Int {
  @first_leaf + (@offset + at) / geometry.fragment_size()
}

pub spec fn Forest.leaves(self) -> Layout { leaves_of(@layout) }

// The byte at a position in the queue, and where it lies in the region.
pub spec fn Forest.byte(self, region: Region, at: Int) -> u8 {
  opaque

  claim result == @leaves().byte(region, @offset + at)

  @leaves().byte(region, @offset + at)
}

pub spec fn Forest.address_of(self, geometry: Geometry, at: Int) -> Int {
  opaque
  @leaves().address(geometry, @offset + at)
}

pub spec fn Forest.has_bytes(self, region: Region, start: Int, bytes: [u8]) -> Bool {
  every at in start..start + bytes.size { @byte(region, at) == bytes[at - start] }
}

// These of its bytes lie together in the region, from `start` on.
pub spec fn Forest.is_run(self, region: Region, at: Int, count: Int, start: Int) -> Bool {
  @leaves().is_in(region) and @leaves().is_run(region, @offset + at, count, start)
}

// Only these of its bytes have changed.
pub spec fn Forest.is_rewritten(self, region: Region, was: Region, start: Int, end: Int) -> Bool {
  @leaves().is_rewritten(region, was, @offset + start, @offset + end)
}

pub spec fn Forest.has_written(self, region: Region, was: Region, at: Int, bytes: [u8]) -> Bool {
  @is_rewritten(region, was, at, at + bytes.size) and @has_bytes(region, at, bytes)
}

pub proof fn reading_a_run(forest: Forest, region: Region, at: Int, count: Int, start: Int) {
  require forest.is_run(region, at, count, start)

  claim every position in at..at + count {
    forest.byte(region, position) == region.bytes[start + position - at]
  }

  layouts.reading_a_run(forest.leaves(), region, forest.offset + at, count, start)
}

pub proof fn writing_a_run(
  forest: Forest,
  was: Region,
  region: Region,
  at: Int,
  count: Int,
  start: Int,
) {
  require forest.is_run(was, at, count, start), region.differs_between(was, start, start + count)

  claim forest.is_rewritten(region, was, at, at + count)
  claim every position in at..at + count {
    forest.byte(region, position) == region.bytes[start + position - at]
  }

  layouts.writing_a_run(forest.leaves(), was, region, forest.offset + at, count, start)
}

// Writing its bytes leaves its index alone.
proof fn index_stays(forest: Forest, was: Region, region: Region, start: Int, end: Int) {
  spec window = forest.window(was.geometry)

  require window.is_in(was), forest.is_rewritten(region, was, start, end)

  claim window.is_in(region)

  windows.leaves_are_in(window, was)
  windows.links_stay(window, was, window, region)
}

// From one of its bytes on, these leaves are adjacent in the region, and so make a run.
proof fn making_a_run(forest: Forest, region: Region, at: Int, leaves: Int, count: Int) {
  spec size = region.geometry.fragment_size()
  spec window = forest.window(region.geometry)
  spec leaf = forest.leaf_of(region.geometry, at)
  spec offset = (forest.offset + at) % size

  require forest.leaves().is_in(region), 0 <= at, 1 <= leaves, leaf + leaves <= window.end(0)
  require every other in leaf..leaf + leaves {
    window.node(0, other) == window.node(0, leaf) + other - leaf
  }

  require 0 <= count, offset + count <= leaves * size

  claim forest.is_run(region, at, count, window.node(0, leaf) * size + offset)

  first = leaf - forest.first_leaf
  prove every other in first..first + leaves {
    forest.leaves().node(0, other) == window.node(0, forest.first_leaf + other)
  }

  layouts.adjacent_leaves_make_a_run(forest.leaves(), region, first, leaves, offset, count)
}

// Once a cursor has a twig, it's always at the start of a leaf, and that's the last leaf's twig.
pub spec fn Cursor.is_in(self, forest: Forest, region: Region) -> Bool {
  geometry = region.geometry
  last_leaf = forest.leaf_of(geometry, @at) - 1
  forest.reaches(region, @end)
    and (@twig == no_fragment
      or @at >= @end
      or Int(@twig) == forest.window(geometry).node(1, last_leaf / geometry.fanout()))
}

// Whether a position is the start of a leaf.
pub spec fn Forest.starts_a_leaf(self, geometry: Geometry, at: Int) -> Bool {
  (@offset + at) % geometry.fragment_size() == 0
}

proof fn passing_leaves(forest: Forest, geometry: Geometry, at: Int, count: Int) {
  spec size = geometry.fragment_size()
  spec next = at + count * size - (forest.offset + at) % size

  require 0 <= at, 0 <= count

  claim forest.starts_a_leaf(geometry, next)
  claim forest.leaf_of(geometry, next) == forest.leaf_of(geometry, at) + count
}

// It starts with some of the bytes that it had, from position `start` on, and they haven't moved.
pub spec fn Forest.has_kept(
  self,
  region: Region,
  before: Forest,
  was: Region,
  start: Int,
  count: Int,
) -> Bool {
  (every at in 0..count { @byte(region, at) == before.byte(was, start + at) })
    and every at in 0..count {
      @address_of(region.geometry, at) == before.address_of(region.geometry, start + at)
    }
}

// That's so if it has kept their leaves, however it now counts those.
proof fn keeping_bytes(
  before: Forest,
  start: Stage,
  end: Stage,
  after: Forest,
  dropped: Int,
  count: Int,
) {
  spec geometry = start.region.geometry
  spec size = geometry.fragment_size()

  require start.window == before.window(geometry),
    end.keeps(start),
    after.layout == end.window.layout
  require 0 <= dropped, end.window.first_leaf == before.leaf_of(geometry, dropped)
  require after.offset == (before.offset + dropped) % size
  require count == 0 or before.leaf_of(geometry, dropped + count - 1) < start.window.end(0)

  claim after.has_kept(end.region, before, start.region, dropped, count)

  prove every at in 0..count {
    after.byte(end.region, at) == before.byte(start.region, dropped + at)
      and after.address_of(geometry, at) == before.address_of(geometry, dropped + at)
  } by {
    (was, now) = (before.offset + dropped + at, after.offset + at)
    carrying(before.offset + dropped, at, size)
    leaf = before.first_leaf + was / size
    prove after.leaves().node(0, now / size) == end.window.node(0, leaf)
  }
}

proof fn carrying(start: Int, added: Int, size: Int) {
  require 0 <= start, 0 <= added, size > 0

  claim (start + added) / size == start / size + (start % size + added) / size
  claim (start + added) % size == (start % size + added) % size
}

// Only its spares have changed.
spec fn Forest.has_traded_spares(self, start: Stage, region: Region, stock: Stock) -> Bool {
  @stage(region, stock).keeps(start) and @has_spares() and every level in 0..spare_level {
    @layout.width(level) == start.window.layout.width(level)
      and every index in 0..@layout.width(level) {
        @layout.node(level, index) == start.window.layout.node(level, index)
      }
  }
}

pub spec fn Forest.can_grow(
  self,
  region: Region,
  stock: Stock,
  old_size: Size,
  size: Size,
) -> Bool {
  @is_valid(region, old_size)
    and @stage(region, stock).is_valid()
    and region.geometry.queue_cost(size) <= @stage(region, stock).total()
}

// It has its old bytes, and room for more. The stock has gained nothing free but its spares.
pub spec fn Forest.has_room(
  self,
  before: Forest,
  start: Stage,
  region: Region,
  stock: Stock,
  old_size: Size,
  size: Size,
) -> Bool {
  @is_valid(region, size)
    and @stage(region, stock).follows(start)
    and @has_kept(region, before, start.region, 0, old_size)
    and stock.surplus(region) <= start.stock.free + before.depth + 1
}

// It has all of its spares, and is gaining levels.
spec fn Forest.is_growing(self, start: Stage, region: Region, stock: Stock, spares: Int) -> Bool {
  @stage(region, stock).keeps(start)
    and @is_rooted()
    and region.geometry.above(@first_leaf, @depth) == 0
    and @has_spares()
    and @spare_count == spares
    and stock.surplus(region) <= start.stock.free + start.window.depth + 1
}

spec fn Forest.has_grown(self, start: Stage, region: Region, stock: Stock) -> Bool {
  @stage(region, stock).keeps(start)
    and @is_rooted()
    and @has_spares()
    and stock.surplus(region) <= start.stock.surplus(region)
}

// Just one level has grown, and it now ends at this index.
spec fn Forest.has_extended(
  self,
  start: Stage,
  region: Region,
  stock: Stock,
  height: Int,
  end: Int,
) -> Bool {
  @stage(region, stock).keeps(start)
    and @window(region.geometry).has_extended(start.window, height)
    and @window(region.geometry).end(height) == end
    and stock.surplus(region) <= start.stock.surplus(region)
}

// A longer queue is no shallower, and costs no less.
pub proof fn comparing_sizes(geometry: Geometry, shorter: Size, longer: Size) {
  require shorter <= longer

  claim geometry.depth(shorter) <= geometry.depth(longer)
  claim geometry.queue_cost(shorter) <= geometry.queue_cost(longer)
  claim geometry.leaves(longer) <= geometry.queue_cost(longer)

  shape.cost_never_falls(geometry, shorter, longer)
  if shorter > 0 {
    shape.depth_never_falls(
      geometry,
      geometry.leaves(shorter),
      geometry.depth(shorter),
      geometry.leaves(longer),
      geometry.depth(longer),
    )
  }
}

// Wherever they start, this many bytes have as many leaves as an array's, or one more.
proof fn measuring(forest: Forest, geometry: Geometry, start: Size, size: Size) {
  spec leaves = geometry.leaves(size)
  spec depth = geometry.depth(size)

  require size > 0

  claim leaves - 1
    <= forest.leaf_of(geometry, start + size - 1) - forest.leaf_of(geometry, start)
    <= leaves
  claim is_countable(geometry, depth)

  if depth > 0 {
    shape.width_by_depth(geometry, leaves, depth, depth - 1)
    shape.above_is_a_shift(geometry, leaves - 1, depth - 1)
    prove leaves - 1 < 1 << (56 - geometry.shift)
    prove (depth - 1) * geometry.fanout_shift() < 56 - geometry.shift
  }
}

proof fn staying_close(first: Int, last: Int, distance: Int, divisor: Int) {
  require 0 <= first, 0 <= distance <= last - first <= distance + 1, divisor > 0

  claim distance / divisor <= last / divisor - first / divisor <= distance / divisor + 1
}

proof fn two_roots_are_enough(
  geometry: Geometry,
  first: Int,
  last: Int,
  distance: Int,
  height: Int,
) {
  spec apart = geometry.above(distance, height)

  require 0 <= first, 0 <= distance <= last - first <= distance + 1, height >= 0
  decreases height

  claim apart <= geometry.above(last, height) - geometry.above(first, height) <= apart + 1

  if height > 0 {
    two_roots_are_enough(geometry, first, last, distance, height - 1)
    staying_close(
      geometry.above(first, height - 1),
      geometry.above(last, height - 1),
      geometry.above(distance, height - 1),
      geometry.fanout(),
    )
  }
}

// Every byte of a valid forest can be reached.
pub proof fn reaching(forest: Forest, region: Region, size: Size) {
  require forest.is_valid(region, size)

  claim forest.reaches(region, size)

  geometry = region.geometry
  windows.leaves_are_in(forest.window(geometry), region)
  if size > 0 {
    last_leaf = forest.leaf_of(geometry, size - 1)
    shape.above_is_a_shift(geometry, last_leaf, forest.depth)
    prove last_leaf < 1 << 55
  }
}

spec fn Forest.is_shrinking(
  self,
  start: Stage,
  region: Region,
  stock: Stock,
  last_leaf: Int,
) -> Bool {
  @stage(region, stock).keeps(start)
    and @is_rooted()
    and @has_spares()
    and @window(region.geometry).ends_at(last_leaf)
}

// It has just its newest bytes, and the stock has the rest.
pub spec fn Forest.has_shrunk(
  self,
  before: Forest,
  start: Stage,
  region: Region,
  stock: Stock,
  old_size: Size,
  size: Size,
) -> Bool {
  @is_valid(region, size)
    and @stage(region, stock).follows(start)
    and @has_kept(region, before, start.region, old_size - size, size)
}

// A walk has come down to this height, and has let go of all that it should have.
spec fn Paths.are_at(self, start: Stage, region: Region, stock: Stock, height: Int) -> Bool {
  window = start.window
  start.can_start_at(@right_leaf)
    and @left_leaf == window.first_leaf
    and height <= window.depth
    and is_countable(window.geometry, window.depth)
    and start.has_let_go(stock, region, @right_leaf, height)
    and Int(@left) == window.node(height, window.start(height))
    and Int(@right) == window.node(height, window.geometry.above(@right_leaf, height))
}

// The fragment that it has reached on one path is still as it was.
spec fn leads_on(
  start: Stage,
  region: Region,
  stock: Stock,
  node: Int,
  height: Int,
  leaf: Int,
) -> Bool {
  fanout = region.geometry.fanout()
  child = region.geometry.above(leaf, height - 1)
  region.has(node)
    and not stock.has(node)
    and start.window.layout.height_of(node) == height
    and region.word(node, child % fanout) == start.window.node(height - 1, child)
}

// What the walk will find on its next step down.
proof fn surveying(paths: Paths, start: Stage, region: Region, stock: Stock, height: Int) {
  spec geometry = region.geometry
  spec fanout = geometry.fanout()
  spec left = geometry.above(paths.left_leaf, height - 1)
  spec right = geometry.above(paths.right_leaf, height - 1)
  spec distance = paths.right_leaf - paths.left_leaf

  require paths.are_at(start, region, stock, height), height >= 1

  claim (height - 1) * geometry.fanout_shift() < 64
  claim leads_on(start, region, stock, Int(paths.left), height, paths.left_leaf)
  claim leads_on(start, region, stock, Int(paths.right), height, paths.right_leaf)
  claim if paths.left == paths.right {
    start.can_give(Int(paths.left), height, left % fanout + 1, right % fanout)
      and right % fanout - left % fanout <= distance
  } else {
    start.can_give(Int(paths.left), height, left % fanout + 1, fanout)
      and start.can_give(Int(paths.right), height, 0, right % fanout)
      and fanout - left % fanout + right % fanout <= distance
  }

  claim every one in 0..region.count() {
    start.window.goes_in_turn(one, paths.right_leaf, height)
  } by {
    windows.stepping_down(start, paths.right_leaf, height - 1, one)
  }

  window = start.window
  shape.staying_in_order(geometry, paths.right_leaf, window.end(0) - 1)
  shape.paths_draw_closer(geometry, paths.left_leaf, paths.right_leaf, height - 1)
  windows.finding(window, start.region, 0, window.first_leaf)
  windows.following(window, start.region, height - 1, left)
  windows.following(window, start.region, height - 1, right)
  prove Int(paths.left) == window.node(height, left / fanout)
  prove Int(paths.right) == window.node(height, right / fanout)
}

// A forest that has just the fragments for its newest bytes is valid, once it counts from those.
proof fn settling(
  before: Forest,
  kept: Forest,
  after: Forest,
  start: Stage,
  region: Region,
  stock: Stock,
  old_size: Size,
  size: Size,
) {
  spec geometry = region.geometry
  spec dropped = old_size - size
  spec last_leaf = before.leaf_of(geometry, old_size - 1)
  spec skipped = geometry.first_under(geometry.above(kept.first_leaf, kept.depth), kept.depth)

  require 0 < size <= old_size,
    start.window == before.window(geometry),
    start.window.end(0) == last_leaf + 1
  require kept.is_shrinking(start, region, stock, last_leaf),
    kept.first_leaf == before.leaf_of(geometry, dropped)
  require kept.depth == geometry.depth(size), is_countable(geometry, kept.depth)
  require kept.spare_count <= kept.depth + 1
  require kept.spare_count + spanned(geometry, kept.first_leaf, last_leaf, kept.depth + 1)
    == geometry.queue_cost(size)
  require identical(after, Forest { ..kept, first_leaf: after.first_leaf, offset: after.offset })
  require after.first_leaf == kept.first_leaf - skipped
  require after.offset == (before.offset + dropped) % geometry.fragment_size()

  claim after.has_shrunk(before, start, region, stock, old_size, size)

  windows.size_is_spanned(kept.window(geometry), last_leaf)
  windows.renumbering(kept.window(geometry), after.window(geometry), region, last_leaf)
  carrying(before.offset + dropped, size - 1, geometry.fragment_size())
  keeping_bytes(before, start, kept.stage(region, stock), after, dropped, size)
}

pub proof fn starting_empty(region: Region) {
  require region.count() <= empty_slot

  claim Forest().is_valid(region, 0)
  claim every one in 0..region.count() { not Forest().layout.has(one) }
}

// The stock has all that was the queue's.
proof fn emptying(before: Stage, region: Region, stock: Stock) {
  require before.is_valid(), stock.follows(before.stock, region, before.region)
  require every one in 0..region.count() { stock.has(one) == before.has(one) }

  claim Forest().is_valid(region, 0) and Forest().stage(region, stock).follows(before)

  starting_empty(region)
  windows.conserving(before, Forest().stage(region, stock))
}

// A forest is safe from whatever happens to other fragments.
pub proof fn bystanding(forest: Forest, size: Size, was: Region, region: Region) {
  spec window = forest.window(was.geometry)

  require forest.is_valid(was, size), region.is_cut_like(was)
  require every one in 0..was.count() {
    not forest.layout.has(one) or region.page(one) == was.page(one)
  }

  claim forest.is_valid(region, size)
  claim every at in 0..size { forest.byte(region, at) == forest.byte(was, at) }

  reaching(forest, was, size)
  windows.links_stay(window, was, window, region)
  layouts.bytes_stay(forest.leaves(), region, forest.leaves(), was, forest.layout.width(0))
}

// Writing some of its bytes changes nothing else.
pub proof fn rewriting(
  forest: Forest,
  size: Size,
  stock: Stock,
  was: Region,
  region: Region,
  start: Int,
  end: Int,
) {
  require forest.is_valid(was, size), forest.stage(was, stock).is_valid()
  require forest.is_rewritten(region, was, start, end)

  claim forest.is_valid(region, size)
    and forest.stage(region, stock).follows(forest.stage(was, stock))
  claim every at in 0..size {
    start <= at < end or forest.byte(region, at) == forest.byte(was, at)
  }

  reaching(forest, was, size)
  index_stays(forest, was, region, start, end)
  windows.leaves_are_in(forest.window(was.geometry), was)
  stays_valid(stock, was, region)
}
