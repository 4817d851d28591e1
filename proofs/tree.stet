// What it means for a tree to be valid, and the terms that its claims use.

part of tree

// The region holds it, in the shape that its leaves need, and its fields lead to it.
pub spec fn Tree.is_in(self, region: Region) -> Bool {
  geometry = region.geometry
  leaves = @layout.width(0)
  @layout.is_in(region)
    and @layout.is_shaped_for(geometry, leaves)
    and leaves <= empty_slot
    and if leaves == 0 {
      @depth == 0 and @is_contiguous and Int(@anchor) == 0
    } else if @is_contiguous {
      geometry.is_depth(leaves, @depth)
        and Int(@anchor) == @layout.node(0, 0)
        and (@depth == 0 or @layout == consecutive(geometry, Int(@anchor), leaves))
    } else {
      geometry.is_depth(leaves, @depth) and @depth > 0 and Int(@anchor) == @layout.node(@depth, 0)
    }
}

// Besides that, its leaves reach this far.
pub spec fn Tree.reaches(self, region: Region, end: Int) -> Bool {
  @is_in(region) and end <= @layout.capacity(region.geometry)
}

// Besides that, it has just enough leaves for this size, and zeros to the end of the last line.
pub spec fn Tree.is_valid(self, region: Region, size: Int) -> Bool {
  @is_in(region)
    and @layout.width(0) == region.geometry.leaves(size)
    and size >= 0
    and @has_zeros(region, size, padded(region.geometry, size))
}

pub spec fn Tree.has_zeros(self, region: Region, start: Int, end: Int) -> Bool {
  every at in start..end { @layout.byte(region, at) == 0 }
}

pub spec fn Tree.has_bytes(self, region: Region, start: Int, bytes: [u8]) -> Bool {
  every at in start..start + bytes.size { @layout.byte(region, at) == bytes[at - start] }
}

// It has these bytes now, and nothing else has changed.
pub spec fn Tree.has_written(self, region: Region, was: Region, at: Int, bytes: [u8]) -> Bool {
  @layout.is_rewritten(region, was, at, at + bytes.size) and @has_bytes(region, at, bytes)
}

// Where the line that has the last of this many bytes ends.
pub spec fn padded(geometry: Geometry, size: Int) -> Int {
  size.ceil_div(line_of(geometry)) * line_of(geometry)
}

// There's a path from the root to each leaf.
proof fn path_exists(tree: Tree, region: Region, leaf: Int, height: Int) {
  spec geometry = region.geometry

  require tree.is_in(region), 0 <= leaf < tree.layout.width(0), 0 <= height <= tree.depth

  claim geometry.above(leaf, height) < tree.layout.width(height)
  claim region.has(tree.layout.node(height, geometry.above(leaf, height)))
  claim geometry.above(leaf, tree.depth) == 0 and (tree.depth - 1) * geometry.fanout_shift() < 32

  leaves = tree.layout.width(0)
  shape.depth_is_small(geometry, leaves, tree.depth)
  shape.width_by_depth(geometry, leaves, tree.depth, height)
  shape.width_by_depth(geometry, leaves, tree.depth, tree.depth)
  shape.above_keeps_order(geometry, leaf, leaves - 1, 0, tree.depth)
}

// A contiguous tree can be used without its index.
proof fn contiguous_run(tree: Tree, region: Region, at: Int, count: Int) {
  require tree.reaches(region, at + count), tree.is_contiguous, 0 <= at, 0 <= count

  claim tree.layout.is_run(region, at, count, region.address(tree.anchor) + at)

  leaves = tree.layout.width(0)
  if leaves > 0 {
    layouts.adjacent_leaves_make_a_run(tree.layout, region, 0, leaves, at, count)
  }
}

// A twig's slot leads to a leaf, any part of which is a run.
proof fn leaf_run(tree: Tree, region: Region, twig: Int, slot: Int, offset: Int, count: Int) {
  spec size = region.geometry.fragment_size()
  spec leaf = twig * region.geometry.fanout() + slot

  require tree.is_in(region),
    not tree.is_contiguous,
    0 <= twig,
    0 <= slot < region.geometry.fanout()
  require 0 <= offset, 0 < count, offset + count <= size
  require leaf * size + offset < tree.layout.capacity(region.geometry)

  claim region.has(tree.layout.node(1, twig))
  claim tree.layout.is_run(
    region,
    leaf * size + offset,
    count,
    region.word(tree.layout.node(1, twig), slot) * size + offset,
  )

  layouts.slots_are_children(tree.layout, region, 1, twig)
  layouts.adjacent_leaves_make_a_run(tree.layout, region, leaf, 1, offset, count)
}

// A write goes on into its next run.
proof fn writing_on(
  tree: Tree,
  original: Region,
  was: Region,
  region: Region,
  at: Int,
  bytes: [u8],
  done: Int,
  count: Int,
  start: Int,
) {
  require 0 <= at, 0 <= done, 0 <= count, done + count <= bytes.size
  require tree.has_written(was, original, at, bytes[..done]),
    tree.layout.is_run(was, at + done, count, start)
  require region.differs_between(was, start, start + count)
  require region.bytes[start..start + count] == bytes[done..done + count]

  claim tree.has_written(region, original, at, bytes[..done + count])

  layouts.writing_a_run(tree.layout, was, region, at + done, count, start)
}

// Which twig lies above a byte.
spec fn twig_index(geometry: Geometry, at: Int) -> Int {
  at / geometry.fragment_size() / geometry.fanout()
}

pub spec fn Walk.is_in(self, region: Region) -> Bool {
  // Once a walk has begun, it's always at the start of a leaf, and still has the last one's twig.
  last = twig_index(region.geometry, @at - 1)
  @tree.reaches(region, @end)
    and if @twig == no_fragment {
      @next_twig == no_fragment
    } else {
      @at >= @end
        or (not @tree.is_contiguous
          and @at > 0
          and @at % region.geometry.fragment_size() == 0
          and @is_in_twig(region, last))
    }
}

pub spec fn Walk.is_at(self, tree: Tree, region: Region, start: Int, end: Int) -> Bool {
  identical(@tree, tree) and @is_in(region) and @at == start and @end == end
}

spec fn Walk.is_in_twig(self, region: Region, index: Int) -> Bool {
  region.has(Int(@twig))
    and Int(@twig) == @tree.layout.node(1, index)
    and (@next_twig == no_fragment
      or (region.has(Int(@next_twig)) and Int(@next_twig) == @tree.layout.node(1, index + 1)))
}

proof fn next_twig_starts(geometry: Geometry, at: Size) {
  spec next = (at | (geometry.twig_reach() - 1)) + 1

  claim twig_index(geometry, next) == twig_index(geometry, at) + 1

  reach = geometry.twig_reach()
  prove reach == geometry.fragment_size() * geometry.fanout()
  prove next == (at / reach + 1) * reach
  prove twig_index(geometry, at) == at / reach
}

// A run that ends within this many of a twig's leaves fits in them, and ends under that twig.
proof fn ending_a_run(geometry: Geometry, at: Size, count: Size, end: Int) {
  spec leaf = at >> geometry.shift

  require count <= geometry.fanout() - geometry.slot_toward(leaf, 1)
  require at < end <= (leaf + count) << geometry.shift

  claim geometry.offset(at) + (end - at) <= count * geometry.fragment_size()
  claim twig_index(geometry, end - 1) == twig_index(geometry, at)
}

// The byte before a leaf has the same twig, unless the leaf is its twig's first.
proof fn crossing_a_leaf(geometry: Geometry, at: Int) {
  spec leaf = at / geometry.fragment_size()

  require at > 0, at % geometry.fragment_size() == 0

  claim twig_index(geometry, at)
    == twig_index(geometry, at - 1) + Int(leaf % geometry.fanout() == 0)
}
