// How a tree gives fragments back to the stock. Each cut is at the last fragment of some level,
// which loses its children from slot `first` on, and everything under them.

part of tree

// Each fragment but the root has a parent, and each but a leaf has a child.
spec fn is_tapered(layout: Layout, fanout: Int, depth: Int) -> Bool {
  0 <= depth < first_shelf and layout.width(depth) == 1 and every level in 0..level_limit {
    if level < depth {
      0
        <= (layout.width(level + 1) - 1) * fanout
        < layout.width(level)
        <= layout.width(level + 1) * fanout
    } else {
      level == depth or layout.width(level) == 0
    }
  }
}

spec data Cut { layout: Layout, fanout: Int, height: Int, first: Int }

spec fn Cut.index(self) -> Int { @layout.width(@height) - 1 }
spec fn Cut.node(self) -> Int { @layout.node(@height, @index()) }

// How many fragments of a level it leaves.
spec fn Cut.kept(self, level: Int) -> Int {
  decreases max(@height - level, 0)

  if level >= @height {
    @layout.width(level)
  } else if level == @height - 1 {
    @index() * @fanout + @first
  } else {
    min(@layout.width(level), @kept(level + 1) * @fanout)
  }
}

spec fn Cut.removes(self, fragment: Int) -> Bool {
  @layout.has(fragment) and @layout.index_of(fragment) >= @kept(@layout.height_of(fragment))
}

// What's left of the tree, with its node or without.
spec fn Cut.rest(self) -> Layout { @layout.narrowed(level => @kept(level)) }

spec fn Cut.rest_below(self) -> Layout {
  @layout.narrowed(level => if level < @height { @kept(level) } else { 0 })
}

spec fn Cut.role(self, fragment: Int) -> Role {
  (height, index) = (@layout.height_of(fragment), @layout.index_of(fragment))
  end = min(@fanout, @layout.width(height - 1) - index * @fanout)
  if fragment == @node() {
    Role { height, first: @first, end }
  } else if @removes(fragment) and @fanout > 0 {
    Role {
      hold: :parent,
      holder: @layout.node(height + 1, index / @fanout),
      position: index % @fanout,
      height,
      end,
    }
  } else {
    Role {}
  }
}

// What the stock adopts: the node, and all that it loses.
spec fn Cut.piece(self, count: Int) -> Ledger { Ledger(count).with_roles(one => @role(one)) }

spec fn Cut.is_possible(self, region: Region, depth: Int) -> Bool {
  @layout.is_in(region)
    and @fanout == region.geometry.fanout()
    and is_tapered(@layout, @fanout, depth)
    and 0 <= @height <= depth
    and 0 <= @first
    and (@height == 0 or @index() * @fanout + @first <= @layout.width(@height - 1))
}

proof fn kept_is_in_range(cut: Cut, region: Region, depth: Int, level: Int) {
  require cut.is_possible(region, depth), 0 <= level
  decreases max(cut.height - level, 0)

  claim 0 <= cut.kept(level) <= cut.layout.width(level)

  if level < cut.height - 1 { kept_is_in_range(cut, region, depth, level + 1) }
}

proof fn piece_is_held(cut: Cut, region: Region, depth: Int, fragment: Int) {
  require cut.is_possible(region, depth), region.has(fragment)

  claim cut.piece(region.count()).is_held(region, fragment)

  (layout, height, index) =
    (cut.layout, cut.layout.height_of(fragment), cut.layout.index_of(fragment))
  prove layout.is_within(region.count())
  if fragment != cut.node() and cut.removes(fragment) {
    prove height < cut.height and index / cut.fanout < layout.width(height + 1)
    layouts.slot_is_child(layout, region, height + 1, index)
    parent = layout.node(height + 1, index / cut.fanout)
    prove layout.height_of(parent) == height + 1 and layout.index_of(parent) == index / cut.fanout
    if height == cut.height - 1 {
      prove index / cut.fanout == cut.index() and parent == cut.node()
    } else {
      prove index / cut.fanout >= cut.kept(height + 1)
        and cut.removes(parent)
        and parent != cut.node()
    }
  }
}

proof fn piece_holds_its_own(cut: Cut, region: Region, depth: Int, fragment: Int) {
  require cut.is_possible(region, depth), region.has(fragment)

  claim cut.piece(region.count()).holds_its_own(region, fragment)

  (layout, height, index) =
    (cut.layout, cut.layout.height_of(fragment), cut.layout.index_of(fragment))
  role = cut.role(fragment)
  prove layout.is_within(region.count())
  if role.height > 0 {
    prove role.height == height <= cut.height and index * cut.fanout < layout.width(height - 1)
    layouts.slots_are_children(layout, region, height, index)
    prove every slot in role.first..role.end {
      child = region.word(fragment, slot)
      region.has(child)
        and cut.role(child).hold == :parent
        and cut.role(child).holder == fragment
        and cut.role(child).position == slot
    } by {
      at = index * cut.fanout + slot
      prove region.word(fragment, slot) == layout.node(height - 1, at)
        and 0 <= at < layout.width(height - 1)
      prove at / cut.fanout == index and at % cut.fanout == slot
      prove at >= cut.kept(height - 1)
    }
  }
}

// The stock has adopted what a cut removes, and nothing else has happened yet.
spec fn Cut.is_adopted(self, stock: Stock, before: Scene) -> Bool {
  region = before.region
  stock.is_ready_for(region, @node(), @height, @first)
    and stock.free == before.stock.free
    and (@height == 0
      or stock.ledger.role(@node()).end == @layout.width(@height - 1) - @index() * @fanout)
    and every one in 0..region.count() {
      stock.has(one) == (before.stock.has(one) or @removes(one) or (one == @node() and @height > 0))
    }
}

proof fn handing_over(cut: Cut, before: Scene, depth: Int, stock: Stock) {
  spec region = before.region
  spec piece = cut.piece(region.count())

  require before.is_valid(), before.layout == cut.layout, cut.is_possible(region, depth)
  require stock.has_adopted(before.stock, piece)

  claim cut.is_adopted(stock, before)

  prove cut.layout.is_within(region.count())
    and region.has(cut.node())
    and cut.layout.height_of(cut.node()) == cut.height
  prove every one in 0..region.count() {
    piece.role(one).height >= 0 and piece.is_held(region, one)
  } by {
    piece_is_held(cut, region, depth, one)
  }

  prove every one in 0..region.count() { piece.holds_its_own(region, one) } by {
    piece_holds_its_own(cut, region, depth, one)
  }

  prove piece.is_piece(region, cut.node())
  adopting(before.stock, stock, region, piece, cut.node(), cut.height, cut.first)
}

// What's left is still in the region, if the node's slots were emptied or it's gone too.
proof fn rest_is_in(cut: Cut, was: Region, depth: Int, rest: Layout, region: Region) {
  require cut.is_possible(was, depth), region.is_cut_like(was)
  require rest == cut.rest_below()
    or (rest == cut.rest() and cut.height > 0 and every slot in 0..cut.fanout {
      region.word(cut.node(), slot)
        == if slot < cut.first { was.word(cut.node(), slot) } else { empty_slot }
    })

  require every one in 0..was.count() {
    one == cut.node()
      or not cut.layout.has(one)
      or cut.removes(one)
      or region.page(one) == was.page(one)
  }

  claim rest.is_in(region)

  layout = cut.layout

  layouts.narrowing(rest, layout, was.count())
  prove every level in 1..level_limit {
    every index in 0..rest.width(level) {
      rest.is_index(region.page(rest.node(level, index)), cut.fanout, level, index)
    }
  } by {
    layouts.slots_are_children(layout, was, level, index)
    if level != cut.height or index != cut.index() {
      prove region.page(layout.node(level, index)) == was.page(layout.node(level, index))
      prove cut.kept(level - 1) >= min(layout.width(level - 1), index * cut.fanout + cut.fanout)
    }
  }
}

// If the two have only traded fragments, they have as many between them as before.
pub proof fn conserving(before: Scene, after: Scene) {
  require before.is_valid(), after.is_valid(), after.region.is_cut_like(before.region)
  require every one in 0..before.region.count() { after.has(one) == before.has(one) }

  claim after.total() == before.total()

  counting_both(before)
  counting_both(after)
}

pub proof fn counting_both(scene: Scene) {
  spec count = scene.region.count()

  require scene.is_valid()

  claim scene.total() == how_many(count, one => scene.has(one)) <= count

  layouts.size_counts_its_fragments(scene.layout, count)
  unfold scene.stock.ledger.size()
}

// It has at least the leaves up to `last` and their paths, and those leaves are untouched. It has
// freed no more fragments than it has given up.
spec fn Tree.is_shrinking(self, start: Scene, region: Region, stock: Stock, last: Int) -> Bool {
  @scene(region, stock).keeps(start, last + 1)
    and last >= 0
    and is_tapered(@layout, region.geometry.fanout(), @depth)
    and Int(@anchor) == @layout.node(@depth, 0)
    and (every level in 0..@depth + 1 { region.geometry.above(last, level) < @layout.width(level) })
    and 0 <= stock.free - start.stock.free <= start.layout.size() - @layout.size()
}

// From this node's level up, it ends above this leaf.
spec fn Tree.ends_at(self, geometry: Geometry, last: Int, height: Int, node: Int) -> Bool {
  node == @layout.node(height, geometry.above(last, height)) and every level in height..@depth + 1 {
    @layout.width(level) == geometry.above(last, level) + 1
  }
}

// From this height down, each fragment has all the children that it had when this leaf was last.
spec fn is_uncut_below(layout: Layout, geometry: Geometry, last: Int, height: Int) -> Bool {
  every level in 0..height {
    layout.width(level)
      == min(geometry.above(last, level) + 1, layout.width(level + 1) * geometry.fanout())
  }
}

proof fn staying_uncut(cut: Cut, region: Region, depth: Int, rest: Layout, last: Int) {
  require cut.is_possible(region, depth), rest == cut.rest() or rest == cut.rest_below()
  require is_uncut_below(cut.layout, region.geometry, last, cut.height)

  claim is_uncut_below(rest, region.geometry, last, cut.height - 1)

  prove every level in 0..level_limit { 0 <= cut.kept(level) <= cut.layout.width(level) } by {
    kept_is_in_range(cut, region, depth, level)
  }

  prove every level in 0..cut.height { rest.width(level) == cut.kept(level) }
}

proof fn shape_is_tapered(tree: Tree, region: Region) {
  require tree.is_in(region), tree.layout.width(0) > 0

  claim is_tapered(tree.layout, region.geometry.fanout(), tree.depth)

  shape.levels_above(region.geometry, tree.layout.width(0), tree.depth, 0)
}

// A cut just after the path to a leaf keeps all of that path.
proof fn path_is_kept(cut: Cut, geometry: Geometry, last: Int, level: Int) {
  require cut.fanout == geometry.fanout(), 0 <= level < cut.height, last >= 0
  require cut.index() * cut.fanout + cut.first == geometry.above(last, cut.height - 1) + 1
  require every lower in 0..cut.height { geometry.above(last, lower) < cut.layout.width(lower) }
  decreases cut.height - level

  claim geometry.above(last, level) < cut.kept(level)

  if level < cut.height - 1 { path_is_kept(cut, geometry, last, level + 1) }
}

// The stock has taken what such a cut removes. It has taken the node too if `rest` lacks that.
proof fn cutting(cut: Cut, before: Scene, depth: Int, adopter: Stock, after: Scene, last: Int) {
  spec geometry = before.region.geometry
  spec region = after.region
  spec is_root_gone = after.layout == cut.rest_below()

  require before.is_valid(),
    before.layout == cut.layout,
    cut.is_possible(before.region, depth),
    cut.height > 0
  require cut.is_adopted(adopter, before), after.stock.follows(adopter, region, before.region)
  require last >= 0,
    cut.first >= 1,
    cut.index() * cut.fanout + cut.first == geometry.above(last, cut.height - 1) + 1
  require every level in 0..depth + 1 { geometry.above(last, level) < cut.layout.width(level) }
  require if is_root_gone {
    cut.height == depth
      and cut.first == 1
      and after.stock.has_accepted(adopter, region, before.region, cut.node())
  } else {
    after.layout == cut.rest()
      and after.stock.lacks_just(adopter, cut.node(), cut.node() + 1)
      and every slot in 0..cut.fanout {
        region.word(cut.node(), slot)
          == if slot < cut.first { before.region.word(cut.node(), slot) } else { empty_slot }
      }
  }

  claim after.keeps(before, last + 1)
  claim is_tapered(after.layout, cut.fanout, depth - Int(is_root_gone))
  claim every level in 0..depth + 1 - Int(is_root_gone) {
    geometry.above(last, level) < after.layout.width(level)
  }

  claim before.layout.size() - after.layout.size()
    >= cut.layout.width(cut.height - 1) - cut.kept(cut.height - 1)

  prove every level in 0..cut.height { geometry.above(last, level) < cut.kept(level) } by {
    path_is_kept(cut, geometry, last, level)
  }

  prove every level in 0..level_limit {
    after.layout.width(level) == if is_root_gone and level >= depth { 0 } else { cut.kept(level) }
  }

  layouts.narrowing(after.layout, cut.layout, region.count())

  rest_is_in(cut, before.region, depth, after.layout, region)
  conserving(before, after)
  layouts.size_by_levels(after.layout, cut.layout, cut.height - 1)
}

// The cut that removes a whole tree.
spec fn Tree.whole(self, region: Region) -> Cut {
  Cut { layout: @layout, fanout: region.geometry.fanout(), height: @depth, first: 0 }
}

// The stock has adopted all of a tree.
proof fn handing_over_all(tree: Tree, before: Scene, stock: Stock, cost: Int) {
  spec region = before.region
  spec cut = tree.whole(region)

  require before.is_valid(), before.layout == tree.layout, tree.is_in(region), cost >= 1
  require cost == tree_size(tree.layout.width(0), region.geometry.fanout())
  require stock.has_adopted(before.stock, cut.piece(region.count()))

  claim cut.node() == Int(tree.anchor) + if tree.is_contiguous { cost - 1 } else { 0 }
  claim stock.is_ready_for(region, cut.node(), tree.depth, first: 0)
    and stock.free == before.stock.free
  claim tree.depth != 1 or stock.ledger.role(cut.node()).end == cost - 1
  claim every one in 0..region.count() { (stock.has(one) or one == cut.node()) == before.has(one) }

  shape_is_tapered(tree, region)
  if tree.is_contiguous { root_comes_last(tree, region) }
  handing_over(cut, before, tree.depth, stock)
  prove every level in 0..tree.depth { cut.kept(level) == 0 } by { nothing_is_kept(cut, level) }
}

proof fn nothing_is_kept(cut: Cut, level: Int) {
  require cut.index() == 0, cut.first == 0, level < cut.height
  decreases cut.height - level

  claim cut.kept(level) == 0

  if level < cut.height - 1 { nothing_is_kept(cut, level + 1) }
}

// The stock has all that was the tree's.
proof fn emptying(before: Scene, stock: Stock, region: Region) {
  require before.is_valid(), stock.follows(before.stock, region, before.region)
  require every one in 0..region.count() { stock.has(one) == before.has(one) }

  claim empty_scene(region, stock).follows(before) and (Tree {}).is_valid(region, 0)
  claim empty_scene(region, stock).layout.size() == 0

  layouts.nothing_is_laid_out(region)
  conserving(before, empty_scene(region, stock))
}

// A contiguous tree has consecutive fragments, which is how the stock can take it without a walk.
proof fn contiguous_is_whole(tree: Tree, region: Region, cost: Int) {
  spec first = Int(tree.anchor)
  spec leaves = tree.layout.width(0)

  require tree.is_in(region),
    cost == tree_size(leaves, region.geometry.fanout()),
    tree.is_contiguous or cost <= 1

  claim first + cost <= region.count() and (cost <= 1 or is_whole(region, first, cost, leaves))
  claim every one in 0..region.count() { tree.layout.has(one) == (first <= one < first + cost) }

  shape.tree_size_rises(0, leaves, region.geometry.fanout())
  if leaves > 0 {
    if leaves > 1 {
      root_comes_last(tree, region)
      layouts.consecutive_fragments(region.geometry, first, leaves, region.count())
    }
  }
}

// The rest of the line that has a new last byte is a run, which ends where that line does.
proof fn tail_is_a_run(tree: Tree, region: Region, size: Int) {
  spec geometry = region.geometry
  spec start = tree.layout.address(geometry, size - 1) + 1

  require tree.is_in(region), tree.layout.width(0) == geometry.leaves(size), size > 0

  claim tree.layout.is_run(region, size, padded(geometry, size) - size, start)
  claim padded(geometry, start) - start == padded(geometry, size) - size

  last = tree.layout.width(0) - 1
  used = size - last * geometry.fragment_size()
  padding(geometry, last, used)
  padding(geometry, tree.layout.node(0, last), used)
  layouts.adjacent_leaves_make_a_run(
    tree.layout,
    region,
    last,
    1,
    used,
    padded(geometry, used) - used,
  )
}
