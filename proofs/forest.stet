// What it means for a forest to be valid, and the terms that its claims use.

part of forest

pub spec fn Forest.window(self, geometry: Geometry) -> Window {
  Window { layout: @layout, geometry, first_leaf: @first_leaf, depth: @depth }
}

// Its fields lead to its roots.
spec fn Forest.is_rooted(self) -> Bool {
  1 <= @layout.width(@depth) <= 2
    and Int(@front) == @layout.node(@depth, 0)
    and Int(@back) == @layout.node(@depth, @layout.width(@depth) - 1)
}

spec fn Forest.has_spares(self) -> Bool {
  @layout.width(spare_level) == @spare_count
    and every at in 0..@spare_count { Int(@spares[at]) == @layout.node(spare_level, at) }
}

// Two full trees of this depth have few enough leaves for a Size to count them.
spec fn is_countable(geometry: Geometry, depth: Int) -> Bool {
  depth * geometry.fanout_shift() < 54
}

// The region holds it, and its leaves are counted from its front root.
spec fn Forest.is_in(self, region: Region) -> Bool {
  @window(region.geometry).is_in(region)
    and @is_rooted()
    and region.geometry.above(@first_leaf, @depth) == 0
    and is_countable(region.geometry, @depth)
}

// Besides that, its leaves reach this far, unless that's nowhere.
pub spec fn Forest.reaches(self, region: Region, end: Int) -> Bool {
  @leaves().is_in(region)
    and @offset < region.geometry.fragment_size()
    and @first_leaf + @layout.width(0) <= 1 << 56
    and @offset + end <= @leaves().capacity(region.geometry)
    and (end <= 0 or @is_in(region))
}

spec fn Forest.leaf_of(self, geometry: Geometry, at: Int) -> Int {
  @first_leaf + (@offset + at) / geometry.fragment_size()
}

pub spec fn Forest.leaves(self) -> Layout { leaves_of(@layout) }

// The byte at a position in the queue, and where it lies in the region.
pub spec fn Forest.byte(self, region: Region, at: Int) -> u8 {
  opaque

  claim result == @leaves().byte(region, @offset + at)

  @leaves().byte(region, @offset + at)
}

pub spec fn Forest.address_of(self, geometry: Geometry, at: Int) -> Int {
  opaque
  @leaves().address(geometry, @offset + at)
}

pub spec fn Forest.has_bytes(self, region: Region, start: Int, bytes: [u8]) -> Bool {
  every at in start..start + bytes.size { @byte(region, at) == bytes[at - start] }
}

// These of its bytes lie together in the region, from `start` on.
pub spec fn Forest.is_run(self, region: Region, at: Int, count: Int, start: Int) -> Bool {
  @leaves().is_in(region) and @leaves().is_run(region, @offset + at, count, start)
}

// Only these of its bytes have changed.
pub spec fn Forest.is_rewritten(self, region: Region, was: Region, start: Int, end: Int) -> Bool {
  @leaves().is_rewritten(region, was, @offset + start, @offset + end)
}

pub spec fn Forest.has_written(self, region: Region, was: Region, at: Int, bytes: [u8]) -> Bool {
  @is_rewritten(region, was, at, at + bytes.size) and @has_bytes(region, at, bytes)
}

pub proof fn reading_a_run(forest: Forest, region: Region, at: Int, count: Int, start: Int) {
  require forest.is_run(region, at, count, start)

  claim every position in at..at + count {
    forest.byte(region, position) == region.bytes[start + position - at]
  }

  layouts.reading_a_run(forest.leaves(), region, forest.offset + at, count, start)
}

pub proof fn writing_a_run(
  forest: Forest,
  was: Region,
  region: Region,
  at: Int,
  count: Int,
  start: Int,
) {
  require forest.is_run(was, at, count, start), region.differs_between(was, start, start + count)

  claim forest.is_rewritten(region, was, at, at + count)
  claim every position in at..at + count {
    forest.byte(region, position) == region.bytes[start + position - at]
  }

  layouts.writing_a_run(forest.leaves(), was, region, forest.offset + at, count, start)
}

// Writing its bytes leaves its index alone.
proof fn index_stays(forest: Forest, was: Region, region: Region, start: Int, end: Int) {
  spec window = forest.window(was.geometry)

  require window.is_in(was), forest.is_rewritten(region, was, start, end)

  claim window.is_in(region)

  windows.leaves_are_in(window, was)
  windows.links_stay(window, was, window, region)
}

// From one of its bytes on, these leaves are adjacent in the region, and so make a run.
proof fn making_a_run(forest: Forest, region: Region, at: Int, leaves: Int, count: Int) {
  spec size = region.geometry.fragment_size()
  spec window = forest.window(region.geometry)
  spec leaf = forest.leaf_of(region.geometry, at)
  spec offset = (forest.offset + at) % size

  require forest.leaves().is_in(region), 0 <= at, 1 <= leaves, leaf + leaves <= window.end(0)
  require every other in leaf..leaf + leaves {
    window.node(0, other) == window.node(0, leaf) + other - leaf
  }

  require 0 <= count, offset + count <= leaves * size

  claim forest.is_run(region, at, count, window.node(0, leaf) * size + offset)

  first = leaf - forest.first_leaf
  prove every other in first..first + leaves {
    forest.leaves().node(0, other) == window.node(0, forest.first_leaf + other)
  }

  layouts.adjacent_leaves_make_a_run(forest.leaves(), region, first, leaves, offset, count)
}

// Once a cursor has a twig, it's always at the start of a leaf, and that's the last leaf's twig.
pub spec fn Cursor.is_in(self, forest: Forest, region: Region) -> Bool {
  geometry = region.geometry
  last_leaf = forest.leaf_of(geometry, @at) - 1
  forest.reaches(region, @end)
    and (@twig == no_fragment
      or @at >= @end
      or Int(@twig) == forest.window(geometry).node(1, last_leaf / geometry.fanout()))
}

// Whether a position is the start of a leaf.
pub spec fn Forest.starts_a_leaf(self, geometry: Geometry, at: Int) -> Bool {
  (@offset + at) % geometry.fragment_size() == 0
}

proof fn passing_leaves(forest: Forest, geometry: Geometry, at: Int, count: Int) {
  spec size = geometry.fragment_size()
  spec next = at + count * size - (forest.offset + at) % size

  require 0 <= at, 0 <= count

  claim forest.starts_a_leaf(geometry, next)
  claim forest.leaf_of(geometry, next) == forest.leaf_of(geometry, at) + count

  prove forest.offset + next == ((forest.offset + at) / size + count) * size
}
