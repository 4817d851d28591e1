// How a tree takes fragments from the stock.

part of tree

// A tree and a stock in their region, at one moment.
pub spec data Scene { layout: Layout, stock: Stock, region: Region }

pub spec fn Tree.scene(self, region: Region, stock: Stock) -> Scene {
  Scene { layout: @layout, stock, region }
}

// Both are in the region, and they share no fragment.
pub spec fn Scene.is_valid(self) -> Bool {
  @stock.is_valid(@region)
    and @layout.is_in(@region)
    and every one in 0..@region.count() { not @stock.has(one) or not @layout.has(one) }
}

pub spec fn Scene.has(self, fragment: Int) -> Bool { @stock.has(fragment) or @layout.has(fragment) }
pub spec fn Scene.total(self) -> Int { @stock.size() + @layout.size() }

// Since then, the two have only traded fragments, and nothing else in the region has changed.
pub spec fn Scene.follows(self, start: Scene) -> Bool {
  @is_valid()
    and @region.is_cut_like(start.region)
    and @total() == start.total()
    and every one in 0..@region.count() {
      @has(one) == start.has(one) and (@has(one) or @region.page(one) == start.region.page(one))
    }
}

// Besides that, the first leaves are untouched.
pub spec fn Scene.keeps(self, start: Scene, leaves: Int) -> Bool {
  @follows(start) and leaves <= @layout.width(0) and every leaf in 0..leaves {
    @layout.node(0, leaf) == start.layout.node(0, leaf)
      and @region.page(@layout.node(0, leaf)) == start.region.page(start.layout.node(0, leaf))
  }
}

pub spec fn Scene.has_same_bytes(self, start: Scene, end: Int) -> Bool {
  every at in 0..end {
    @layout.byte(@region, at) == start.layout.byte(start.region, at)
  }
}

// The leaves that both trees have are in the same fragments.
pub spec fn Scene.has_same_leaves(self, start: Scene) -> Bool {
  every leaf in 0..min(@layout.width(0), start.layout.width(0)) {
    @layout.node(0, leaf) == start.layout.node(0, leaf)
  }
}

// Between them, they have enough fragments for a tree with this many leaves.
pub spec fn Scene.has_room_for(self, leaves: Int) -> Bool {
  @is_valid()
    and 0 <= leaves <= tree_size(leaves, @region.geometry.fanout()) <= @total() <= empty_slot
}

// A leaf is zeroed as far as an array that has this many more bytes needs.
spec fn is_blank(geometry: Geometry, page: [u8], bytes_left: Int) -> Bool {
  opaque
  every offset in 0..padded(geometry, min(bytes_left, geometry.fragment_size())) {
    page.get(offset) == 0
  }
}

// It's on its way to this size. It has kept its old leaves, and zeroed the new ones up to `end`.
spec fn Scene.is_growing(self, start: Scene, size: Int, end: Int) -> Bool {
  geometry = @region.geometry
  @keeps(start, start.layout.width(0))
    and end <= @layout.width(0)
    and every leaf in start.layout.width(0)..end {
      is_blank(
        geometry,
        @region.page(@layout.node(0, leaf)),
        size - leaf * geometry.fragment_size(),
      )
    }
}

// From `level` up to `depth`, each level ends above this leaf. The lower ones end a leaf earlier.
spec fn spans(layout: Layout, geometry: Geometry, last: Int, depth: Int, level: Int) -> Bool {
  every height in 0..level_limit {
    layout.width(height)
      == if height > depth {
        0
      } else if height >= level {
        geometry.above(last, height) + 1
      } else {
        geometry.above(last - 1, height) + 1
      }
  }
}

// It has this many leaves, and its anchor is its root, though it may be deeper than they need.
spec fn Tree.is_rooted(self, geometry: Geometry, leaves: Int) -> Bool {
  leaves >= 1
    and spans(@layout, geometry, leaves - 1, @depth, 0)
    and geometry.above(leaves - 1, @depth) == 0
    and Int(@anchor) == @layout.node(@depth, 0)
}

// The path to a new leaf has been built as far down as this node.
spec fn Tree.has_path(
  self,
  start: Scene,
  region: Region,
  stock: Stock,
  leaf: Int,
  height: Int,
  node: Int,
) -> Bool {
  @scene(region, stock).keeps(start, leaf)
    and spans(@layout, region.geometry, leaf, @depth, height)
    and Int(@anchor) == @layout.node(@depth, 0)
    and 1 <= height <= @depth
    and node == @layout.node(height, region.geometry.above(leaf, height))
}

// The stock has handed out one fragment.
spec fn has_withdrawn(
  stock: Stock,
  before: Stock,
  region: Region,
  was: Region,
  fragment: Int,
) -> Bool {
  stock.follows(before, region, was)
    and stock.size() == before.size() - 1
    and stock.lacks_just(before, fragment, fragment + 1)
}

// A leaf is a whole number of lines.
proof fn padding(geometry: Geometry, leaf: Int, bytes: Int) {
  spec size = geometry.fragment_size()

  claim padded(geometry, leaf * size + bytes) == leaf * size + padded(geometry, bytes)
  claim bytes <= padded(geometry, bytes) and (bytes > size or padded(geometry, bytes) <= size)
  claim padded(geometry, 0) == 0

  if size == 16 {
    // A line is a whole leaf here.
    prove line_of(geometry) == 16
  } else if size == 32 {
    // So it is here.
    prove line_of(geometry) == 32
  } else {
    prove line_of(geometry) == 64 and size % 64 == 0
  }
}

proof fn zeroing_a_leaf(was: Region, region: Region, leaf: Int, bytes_left: Int) {
  spec size = was.geometry.fragment_size()
  spec end = leaf * size + padded(was.geometry, min(bytes_left, size))

  require was.has(leaf), bytes_left > 0, region.differs_between(was, leaf * size, end)
  require every at in leaf * size..end { region.bytes.get(at) == 0 }

  claim region.differs_in(was, leaf) and is_blank(was.geometry, region.page(leaf), bytes_left)

  padding(was.geometry, leaf, min(bytes_left, size))
}

// While a level is short of its final width, the stock has what that level lacks.
proof fn stock_has_enough(scene: Scene, leaves: Int, height: Int) {
  spec geometry = scene.region.geometry

  require scene.has_room_for(leaves), 0 <= height < level_limit
  require every level in 0..level_limit {
    scene.layout.width(level) <= geometry.level_width(leaves, level)
  }

  claim scene.stock.size() >= geometry.level_width(leaves, height) - scene.layout.width(height)

  goal = consecutive(geometry, 0, leaves)
  layouts.size_is_the_cost(goal, geometry, leaves)
  layouts.size_by_levels(scene.layout, goal, height)
}

// Some fragments from the stock have joined a level. They've been put in the slots of the fragment
// at this index in the level above, unless there's no such level yet.
spec fn Scene.has_grafted(self, before: Scene, height: Int, added: [Int], index: Int) -> Bool {
  fanout = @region.geometry.fanout()
  parent = before.layout.node(height + 1, index)
  first = before.layout.width(height) - index * fanout
  @layout == before.layout.extended(height, added)
    and 0 <= height < level_limit - 1
    and @region.is_cut_like(before.region)
    and (every one in 0..@region.count() {
      before.stock.has(one) or one == parent or @region.page(one) == before.region.page(one)
    })
    and (height == 0 or every at, one in added {
      before.layout.is_index(@region.page(one), fanout, height, before.layout.width(height) + at)
    })
    and (before.layout.width(height + 1) == 0
      or (index == before.layout.width(height + 1) - 1
        and 0 <= first
        and first + added.size <= fanout
        and every slot in 0..fanout {
          @region.word(parent, slot)
            == if first <= slot < first + added.size {
              added[slot - first]
            } else {
              before.region.word(parent, slot)
            }
        }))
}

proof fn grafting(before: Scene, after: Scene, height: Int, added: [Int], index: Int) {
  require before.is_valid(),
    after.has_grafted(before, height, added, index),
    after.stock.is_valid(after.region)
  require is_distinct(added), after.stock.size() == before.stock.size() - added.size
  require every one in added { before.region.has(one) and before.stock.has(one) }
  require every one in 0..before.region.count() {
    after.stock.has(one) == (before.stock.has(one) and not added.has(one))
  }

  claim after.keeps(before, before.layout.width(0))

  (layout, region, fanout) = (before.layout, after.region, after.region.geometry.fanout())
  layouts.extending(layout, region.count(), height, added)
  prove every level in 1..level_limit {
    every at in 0..after.layout.width(level) {
      after.layout.is_index(region.page(after.layout.node(level, at)), fanout, level, at)
    }
  } by {
    grafted_index(before, after, height, added, index, level, at)
  }
}

proof fn grafted_index(
  before: Scene,
  after: Scene,
  height: Int,
  added: [Int],
  index: Int,
  level: Int,
  at: Int,
) {
  spec fanout = after.region.geometry.fanout()

  require before.layout.is_in(before.region), after.has_grafted(before, height, added, index)
  require every one in 0..before.region.count() {
    not before.stock.has(one) or not before.layout.has(one)
  }

  require 1 <= level < level_limit, 0 <= at < after.layout.width(level)

  claim after.layout.is_index(after.region.page(after.layout.node(level, at)), fanout, level, at)

  if at < before.layout.width(level) {
    layouts.slots_are_children(before.layout, before.region, level, at)
    node = before.layout.node(level, at)
    prove before.layout.is_within(before.region.count()) and after.layout.node(level, at) == node
  } else {
    prove after.layout.node(level, at) == added[at - before.layout.width(level)]
  }
}

// The same for one fragment, which `middle` has just withdrawn.
proof fn grafting_one(
  before: Scene,
  middle: Region,
  after: Scene,
  height: Int,
  fragment: Int,
  index: Int,
) {
  spec parent = before.layout.node(height + 1, index)
  spec slot = before.layout.width(height) - index * middle.geometry.fanout()
  spec has_parent = before.layout.width(height + 1) > 0

  require before.is_valid(),
    has_withdrawn(after.stock, before.stock, middle, before.region, fragment)
  require after.layout == before.layout.extended(height, [fragment]), 0 <= height < level_limit - 1
  require height == 0
    or before.layout.is_index(
      after.region.page(fragment),
      middle.geometry.fanout(),
      height,
      before.layout.width(height),
    )
  require if has_parent {
    index == before.layout.width(height + 1) - 1
      and 0 <= slot < middle.geometry.fanout()
      and after.region.differs_in_slots(middle, parent, slot, slot + 1)
      and after.region.word(parent, slot) == fragment
  } else {
    after.region.differs_in(middle, fragment)
  }

  claim after.keeps(before, before.layout.width(0))

  prove before.layout.is_within(middle.count()) and before.region.has(fragment)
  if has_parent {
    prove middle.has(parent)
      and before.layout.has(parent)
      and middle.page(parent) == before.region.page(parent)
  }

  stays_valid(after.stock, middle, after.region)
  grafting(before, after, height, [fragment], index)
}

// The same for the leaves that a twig's slots were just given.
proof fn grafting_leaves(before: Scene, after: Scene, twig: Int, first: Int, end: Int) {
  spec index = before.layout.width(1) - 1
  spec added = after.region.children(twig, first, end)

  require before.is_valid(), index >= 0, twig == before.layout.node(1, index)
  require 0 <= first <= end <= after.region.geometry.fanout()
  require before.layout.width(0) == index * after.region.geometry.fanout() + first
  require after.stock.has_filled(before.stock, after.region, before.region, twig, first, end)
  require after.layout == before.layout.extended(0, added)

  claim after.keeps(before, before.layout.width(0))

  prove after.has_grafted(before, 0, added, index)
  grafting(before, after, 0, added, index)
}

proof fn keeping_on(start: Scene, before: Scene, after: Scene, leaves: Int) {
  require before.keeps(start, leaves), after.keeps(before, leaves)

  claim after.keeps(start, leaves)
}

proof fn growing_on(start: Scene, before: Scene, after: Scene, size: Int, end: Int) {
  require before.is_growing(start, size, end),
    after.keeps(before, end),
    start.layout.width(0) <= end

  claim after.is_growing(start, size, end)
}

// The next new leaf has been zeroed.
proof fn blanking(start: Scene, before: Scene, region: Region, size: Int, leaf: Int) {
  spec node = before.layout.node(0, leaf)
  spec after = Scene { ..before, region }

  require before.is_growing(start, size, leaf),
    start.layout.width(0) <= leaf < before.layout.width(0)
  require region.differs_in(before.region, node)
  require is_blank(
    region.geometry,
    region.page(node),
    size - leaf * region.geometry.fragment_size(),
  )

  claim after.is_growing(start, size, leaf + 1)

  prove before.layout.is_within(region.count())
  stays_valid(before.stock, before.region, region)
  layouts.index_stays(before.layout, before.region, region)
}

// Once all the leaves are there, the old bytes are as they were, and the rest are zeros.
proof fn grown(start: Scene, scene: Scene, size: Int) {
  spec geometry = scene.region.geometry
  spec old_end = start.layout.capacity(geometry)

  require scene.is_growing(start, size, geometry.leaves(size))

  claim scene.has_same_bytes(start, old_end)
  claim every at in old_end..padded(geometry, size) {
    scene.layout.byte(scene.region, at) == 0
  } by {
    leaf = at / geometry.fragment_size()
    left = size - leaf * geometry.fragment_size()
    padding(geometry, leaf, left)
    padding(geometry, 0, geometry.fragment_size())
    prove start.layout.width(0) <= leaf < geometry.leaves(size)
  }
}

pub proof fn padding_fits(geometry: Geometry, size: Int) {
  claim size <= padded(geometry, size) <= geometry.leaves(size) * geometry.fragment_size()
}

// Leaves that have the same twig have the same fragments above that.
proof fn sharing_a_twig(geometry: Geometry, left: Int, right: Int) {
  require left / geometry.fanout() == right / geometry.fanout(), left >= 0, right >= 0

  claim every height in 1..level_limit {
    geometry.above(left, height) == geometry.above(right, height)
  }
}

// The root of a contiguous tree is its last fragment.
proof fn root_comes_last(tree: Tree, region: Region) {
  spec leaves = tree.layout.width(0)

  require tree.is_in(region), tree.is_contiguous, leaves > 0

  claim tree.layout.node(tree.depth, 0)
    == Int(tree.anchor) + tree_size(leaves, region.geometry.fanout()) - 1

  shape.levels_add_up(region.geometry, leaves, tree.depth)
}

// The path to a new leaf goes on to the last fragment of the level below, or else to a new one.
proof fn next_on_the_path(scene: Scene, leaves: Int, depth: Int, leaf: Int, height: Int) {
  spec geometry = scene.region.geometry
  spec layout = scene.layout
  spec index = geometry.above(leaf, height)
  spec parent = layout.node(height + 1, index / geometry.fanout())

  require scene.has_room_for(leaves),
    geometry.is_depth(leaves, depth),
    1 <= leaf < leaves,
    1 <= height < depth
  require spans(layout, geometry, leaf, depth, height + 1)

  claim scene.region.has(parent)
    and layout.has(parent)
    and index / geometry.fanout() == layout.width(height + 1) - 1
  claim scene.region.word(parent, index % geometry.fanout()) == layout.node(height, index)
  claim if layout.node(height, index) == empty_slot {
    layout.width(height) == index
      and scene.stock.size() > 0
      and layout.width(height - 1) <= index * geometry.fanout()
  } else {
    layout.width(height) == index + 1
  }

  shape.levels_above(geometry, leaves, depth, leaf)
  shape.neighbors_stay_close(geometry, leaf, height)
  layouts.slot_is_child(layout, scene.region, height + 1, index)
  stock_has_enough(scene, leaves, height)
  prove layout.is_within(scene.region.count())
}

// A leaf that isn't its twig's first leaves the rest of the tree's shape alone.
proof fn one_more_leaf(tree: Tree, scene: Scene, size: Int) {
  spec geometry = scene.region.geometry
  spec leaf = tree.layout.width(0)

  require tree.is_in(scene.region), not tree.is_contiguous, scene.layout == tree.layout
  require scene.has_room_for(leaf + 1), leaf % geometry.fanout() > 0
  require 0 < size - leaf * geometry.fragment_size() <= geometry.fragment_size()

  claim scene.stock.size() > 0 and geometry.is_depth(leaf + 1, tree.depth)
  claim every height in 1..level_limit {
    geometry.level_width(leaf + 1, height) == tree.layout.width(height)
  }

  claim twig_index(geometry, leaf * geometry.fragment_size() - 1)
    == leaf / geometry.fanout()
    == tree.layout.width(1) - 1

  prove every height in 1..level_limit {
    geometry.level_width(leaf + 1, height) == geometry.level_width(leaf, height)
  }

  stock_has_enough(scene, leaf + 1, 0)
}

// What the stock does to its own fragments does a tree no harm.
proof fn stays_in(tree: Tree, before: Scene, stock: Stock, region: Region) {
  require before.is_valid(), tree.is_in(before.region), before.layout == tree.layout
  require stock.follows(before.stock, region, before.region)
  require every one in 0..region.count() { before.stock.has(one) or not stock.has(one) }

  claim tree.is_in(region)

  layouts.index_stays(tree.layout, before.region, region)
}

// Some bytes of a tree have changed, and nothing else has.
pub proof fn rewriting(start: Scene, region: Region, from: Int, end: Int) {
  require start.is_valid(), start.layout.is_rewritten(region, start.region, from, end)

  claim (Scene { ..start, region }).follows(start)

  stays_valid(start.stock, start.region, region)
}

// The lines that growth adds to the last leaf are a run.
proof fn rest_of_the_last_leaf(tree: Tree, region: Region, old_size: Int, size: Int) {
  spec geometry = region.geometry
  spec end = min(size, tree.layout.capacity(geometry))
  spec start = old_size.ceil_div(line_size) * line_size
  spec count = padded(geometry, end - start)

  require tree.is_valid(region, old_size), start < end

  claim tree.layout.is_run(region, start, count, tree.layout.address(geometry, start))
  claim line_of(geometry) == line_size and start + count == padded(geometry, end)

  padding_fits(geometry, old_size)
  padding(geometry, tree.layout.width(0), 0)
  last = tree.layout.width(0) - 1
  prove line_of(geometry) == line_size
  layouts.adjacent_leaves_make_a_run(
    tree.layout,
    region,
    last,
    1,
    start - last * geometry.fragment_size(),
    count,
  )
}

// Growth starts by zeroing what it uses of the last leaf, beyond the line that's zeros already.
proof fn zeroing_the_last_leaf(tree: Tree, start: Scene, region: Region, old_size: Int, size: Int) {
  spec geometry = start.region.geometry
  spec leaf_end = tree.layout.capacity(geometry)
  spec line_end = old_size.round_up(line_size)
  spec address = tree.layout.address(geometry, line_end)
  spec count = padded(geometry, min(size, leaf_end) - line_end)
  spec after = Scene { ..start, region }

  require start.is_valid(),
    start.layout == tree.layout,
    tree.is_valid(start.region, old_size),
    old_size < size
  require if line_end < min(size, leaf_end) {
    region.differs_between(start.region, address, address + count)
      and every at in address..address + count { region.bytes.get(at) == 0 }
  } else {
    identical(region, start.region)
  }

  claim after.follows(start) and after.has_same_bytes(start, old_size) and tree.is_in(region)
  claim tree.has_zeros(region, old_size, min(padded(geometry, size), leaf_end))
  claim size > leaf_end
    or (geometry.leaves(size) == tree.layout.width(0)
      and size <= padded(geometry, size) <= leaf_end)

  padding_fits(geometry, old_size)
  padding_fits(geometry, size)
  if line_end < min(size, leaf_end) {
    rest_of_the_last_leaf(tree, start.region, old_size, size)
    layouts.writing_a_run(tree.layout, start.region, region, line_end, count, address)
    rewriting(start, region, line_end, line_end + count)
  }
}

pub spec fn empty_scene(region: Region, stock: Stock) -> Scene {
  Scene { layout: Layout {}, stock, region }
}

pub spec fn can_build(region: Region, stock: Stock, size: Int, cost: Int) -> Bool {
  stock.is_valid(region)
    and cost == tree_size(region.geometry.leaves(size), region.geometry.fanout()) <= stock.size()
}

// It's an array of zeros, made of fragments from the stock.
pub spec fn Tree.is_new(self, start: Scene, region: Region, stock: Stock, size: Int) -> Bool {
  @is_valid(region, size) and @has_zeros(region, 0, size) and @scene(region, stock).follows(start)
}

proof fn starting(region: Region, stock: Stock, size: Int, cost: Int) {
  spec start = empty_scene(region, stock)
  spec leaves = region.geometry.leaves(size)

  require size >= 0, can_build(region, stock, size, cost)

  claim start.has_room_for(leaves) and (Tree {}).is_valid(region, 0) and start.layout.size() == 0
  claim every height in 0..level_limit { start.layout.width(height) == 0 }
  claim every one in 0..region.count() { not start.layout.has(one) }
  claim size <= padded(region.geometry, size)
  claim cost != 1
    or (leaves == 1
      and every height in 1..level_limit { region.geometry.level_width(1, height) == 0 })

  layouts.nothing_is_laid_out(region)
  shape.tree_size_rises(0, leaves, region.geometry.fanout())
}

proof fn same_cost(geometry: Geometry, one: Int, other: Int) {
  require one >= 0,
    other >= 0,
    tree_size(one, geometry.fanout()) == tree_size(other, geometry.fanout())

  claim one == other

  shape.tree_size_rises(min(one, other), max(one, other), geometry.fanout())
}

// Consecutive fragments have left the stock, got their index, and then been zeroed.
proof fn taking_consecutive(start: Scene, indexed: Region, after: Scene, first: Int, size: Int) {
  spec geometry = start.region.geometry
  spec cost = tree_size(geometry.leaves(size), geometry.fanout())

  require start.is_valid(), start.layout == Layout {}, 0 <= geometry.leaves(size) <= empty_slot
  require after.stock.is_valid(start.region),
    after.stock.lacks_just(start.stock, first, first + cost)
  require after.stock.size() == start.stock.size() - cost
  require after.layout == consecutive(geometry, first, geometry.leaves(size))
  require indexed.differs_from(start.region, first, first + cost)
  require after.layout.is_rewritten(after.region, indexed, 0, padded(geometry, size))

  claim after.follows(start)

  layouts.nothing_is_laid_out(start.region)
  layouts.consecutive_fragments(geometry, first, geometry.leaves(size), indexed.count())
  stays_valid(after.stock, start.region, after.region)
}

// The index of a contiguous tree has been written up to this height.
spec fn has_levels(region: Region, first: Int, leaves: Int, top: Int) -> Bool {
  layout = consecutive(region.geometry, first, leaves)
  every height in 1..min(top + 1, level_limit) {
    every index in 0..layout.width(height) {
      layout.is_index(
        region.page(layout.node(height, index)),
        region.geometry.fanout(),
        height,
        index,
      )
    }
  }
}

proof fn next_level_fits(geometry: Geometry, leaves: Int, height: Int) {
  require 0 <= leaves <= empty_slot, height >= 0, geometry.level_width(leaves, height) > 1

  claim height + 1 < level_limit
  claim geometry.level_start(leaves, height + 2) <= tree_size(leaves, geometry.fanout())

  shape.levels_add_up(geometry, leaves, height + 2)
  shape.tree_size_rises(0, geometry.level_width(leaves, height + 2), geometry.fanout())
  if height >= 17 { shape.top_is_empty(geometry, leaves, height) }
}

proof fn adding_a_level(was: Region, region: Region, first: Int, leaves: Int, top: Int) {
  spec geometry = was.geometry
  spec children = first + geometry.level_start(leaves, top)
  spec count = geometry.level_width(leaves, top)

  require 0 <= first, 0 <= leaves <= empty_slot, 0 <= top < level_limit - 1, count > 1
  require first + tree_size(leaves, geometry.fanout()) <= was.count()
  require has_levels(was, first, leaves, top),
    region.has_level(was, children + count, children, count)

  claim has_levels(region, first, leaves, top + 1)

  layout = consecutive(geometry, first, leaves)
  layouts.consecutive_fragments(geometry, first, leaves, was.count())
  prove every height in 1..top + 2 {
    every index in 0..layout.width(height) {
      layout.is_index(region.page(layout.node(height, index)), geometry.fanout(), height, index)
    }
  } by {
    if height <= top {
      shape.levels_are_in_order(geometry, leaves, height + 1, top + 1)
    } else {
      prove layout.node(height, index) == children + count + index
    }
  }
}

// A tree is safe from whatever another one and the stock do between them.
pub proof fn bystanding(tree: Tree, size: Int, was: Region, region: Region) {
  require tree.is_valid(was, size), region.is_cut_like(was)
  require every one in 0..was.count() {
    not tree.layout.has(one) or region.page(one) == was.page(one)
  }

  claim tree.is_valid(region, size)
  claim every at in 0..size { tree.layout.byte(region, at) == tree.layout.byte(was, at) }

  layouts.index_stays(tree.layout, was, region)
  layouts.bytes_stay(tree.layout, region, tree.layout, was, tree.layout.width(0))
  padding_fits(was.geometry, size)
}
