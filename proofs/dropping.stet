// How a queue gives its front to the stock.

part of window

// The index of the fragment that's this high, on the path up from another.
pub spec fn Window.index_over(self, fragment: Int, height: Int) -> Int {
  decreases max(height - @layout.height_of(fragment), 0)

  if height <= @layout.height_of(fragment) {
    @index_of(fragment)
  } else {
    @index_over(fragment, height - 1).floor_div(@geometry.fanout())
  }
}

// Whether a fragment is in one of the subtrees whose roots have this height and these indexes.
pub spec fn Window.lies_under(self, fragment: Int, height: Int, start: Int, end: Int) -> Bool {
  0 <= @layout.height_of(fragment) <= height and start <= @index_over(fragment, height) < end
}

// Whether it's in one of the subtrees that these slots of a node lead to.
pub spec fn Window.lies_in_slots(self, fragment: Int, node: Int, first: Int, end: Int) -> Bool {
  opaque

  claim if result {
    first < end and 0 <= @layout.height_of(fragment) < @layout.height_of(node)
  }

  base = @index_of(node) * @geometry.fanout()
  @lies_under(fragment, @layout.height_of(node) - 1, base + first, base + end)
}

// A fragment that's on one side of the path up from a leaf never crosses it.
proof fn keeping_sides(window: Window, fragment: Int, leaf: Int, height: Int) {
  spec path = window.geometry.above(leaf, window.layout.height_of(fragment))

  require 0 <= window.layout.height_of(fragment) <= height
  decreases height

  claim window.index_of(fragment) > path
    or window.index_over(fragment, height) <= window.geometry.above(leaf, height)
  claim window.index_of(fragment) < path
    or window.index_over(fragment, height) >= window.geometry.above(leaf, height)

  if height > window.layout.height_of(fragment) {
    keeping_sides(window, fragment, leaf, height - 1)
  }
}

// Some such subtrees, and the fragment that's to be their parent in the stock.
pub spec data Bundle { window: Window, height: Int, start: Int, end: Int, parent: Int }

pub spec fn Bundle.has(self, fragment: Int) -> Bool {
  @window.lies_under(fragment, @height, @start, @end)
}

spec fn Bundle.role(self, fragment: Int) -> Role {
  fanout = @window.geometry.fanout()
  (height, index) = (@window.layout.height_of(fragment), @window.index_of(fragment))
  if fragment == @parent {
    Role { height: @height + 1, end: @end - @start }
  } else if not @has(fragment) {
    Role {}
  } else if height == @height {
    Role { hold: :parent, holder: @parent, position: index - @start, height, end: fanout }
  } else {
    holder = @window.node(height + 1, index / fanout)
    Role { hold: :parent, holder, position: index % fanout, height, end: fanout }
  }
}

// What the stock adopts.
pub spec fn Bundle.piece(self, count: Int) -> Ledger { Ledger(count).with_roles(one => @role(one)) }

// The subtrees lie between the queue's two edges, so they're full. They haven't been written to
// since the queue was whole, and the parent lists them.
pub spec fn Bundle.is_tied(self, region: Region, whole: Region) -> Bool {
  fanout = region.geometry.fanout()
  @window.is_in(whole)
    and @window.ends_at(@window.end(0) - 1)
    and region.is_cut_like(whole)
    and 0 <= @height < @window.depth
    and @window.start(@height) < @start < @end < @window.end(@height)
    and @end - @start < fanout
    and region.has(@parent)
    and not @has(@parent)
    and (every one in 0..region.count() { not @has(one) or region.page(one) == whole.page(one) })
    and (every slot in 0..@end - @start {
      region.word(@parent, slot) == @window.node(@height, @start + slot)
    })
    and region.word(@parent, @end - @start) == empty_slot
    and region.word(@parent, fanout - 1) == empty_slot
}

proof fn bundle_is_held(bundle: Bundle, region: Region, whole: Region, fragment: Int) {
  require bundle.is_tied(region, whole), region.has(fragment)

  claim bundle.piece(region.count()).is_held(region, fragment)

  window = bundle.window
  (height, index) = (window.layout.height_of(fragment), window.index_of(fragment))
  if bundle.has(fragment) {
    prove window.covers(height, index) and window.node(height, index) == fragment
    if height < bundle.height {
      following(window, whole, height, index)
      parent = window.node(height + 1, index / window.geometry.fanout())
      sharing_a_path(window, fragment, parent, bundle.height)
      prove bundle.has(parent)
    }
  }
}

proof fn sharing_a_path(window: Window, child: Int, parent: Int, height: Int) {
  require window.layout.height_of(parent) == window.layout.height_of(child) + 1 <= height
  require window.index_of(parent) == window.index_of(child).floor_div(window.geometry.fanout())
  decreases height + 1

  claim window.index_over(child, height) == window.index_over(parent, height)

  if height > window.layout.height_of(parent) { sharing_a_path(window, child, parent, height - 1) }
}

// Each slot of one of its index fragments has a child, which it has too.
proof fn bundle_is_full(bundle: Bundle, region: Region, whole: Region, fragment: Int, slot: Int) {
  spec window = bundle.window
  spec fanout = window.geometry.fanout()
  spec height = window.layout.height_of(fragment)
  spec child = region.word(fragment, slot)

  require bundle.is_tied(region, whole), region.has(fragment), bundle.has(fragment)
  require height > 0, 0 <= slot < fanout

  claim region.has(child) and bundle.role(child).hold == :parent
  claim bundle.role(child).holder == fragment and bundle.role(child).position == slot

  keeping_sides(window, fragment, window.first_leaf, bundle.height)
  keeping_sides(window, fragment, window.end(0) - 1, bundle.height)
  prove window.start(height) < window.index_of(fragment) < window.end(height) - 1
  prove window.start(height) == window.start(height - 1) / fanout
  prove window.end(height) - 1 == (window.end(height - 1) - 1) / fanout

  index = window.index_of(fragment) * fanout + slot
  prove index / fanout == window.index_of(fragment) and index % fanout == slot
  prove window.covers(height - 1, index)
  following(window, whole, height - 1, index)
  finding(window, whole, height - 1, index)
  prove window.node(height, index / fanout) == fragment and child == window.node(height - 1, index)
  sharing_a_path(window, child, fragment, bundle.height)
}

proof fn bundle_holds_its_own(bundle: Bundle, region: Region, whole: Region, fragment: Int) {
  require bundle.is_tied(region, whole), region.has(fragment)

  claim bundle.piece(region.count()).holds_its_own(region, fragment)

  role = bundle.role(fragment)
  if role.height > 0 {
    prove every slot in 0..role.end {
      child = region.word(fragment, slot)
      region.has(child)
        and bundle.role(child).hold == :parent
        and bundle.role(child).holder == fragment
        and bundle.role(child).position == slot
    } by {
      if fragment == bundle.parent {
        finding(bundle.window, whole, bundle.height, bundle.start + slot)
      } else {
        bundle_is_full(bundle, region, whole, fragment, slot)
      }
    }
  }
}

pub proof fn handing_over(
  bundle: Bundle,
  region: Region,
  whole: Region,
  before: Stock,
  stock: Stock,
) {
  spec piece = bundle.piece(region.count())

  require bundle.is_tied(region, whole), before.is_valid(region), stock.has_adopted(before, piece)
  require not before.has(bundle.parent)
  require every one in 0..region.count() { not before.has(one) or not bundle.has(one) }

  claim stock.is_ready_for(region, bundle.parent, bundle.height + 1, first: 0)
  claim every one in 0..region.count() {
    stock.has(one) == (before.has(one) or bundle.has(one) or one == bundle.parent)
  }

  prove every one in 0..region.count() {
    piece.role(one).height >= 0 and piece.is_held(region, one)
  } by {
    bundle_is_held(bundle, region, whole, one)
  }

  prove every one in 0..region.count() { piece.holds_its_own(region, one) } by {
    bundle_holds_its_own(bundle, region, whole, one)
  }

  prove piece.is_piece(region, bundle.parent)
  adopting(before, stock, region, piece, bundle.parent, bundle.height + 1, 0)
}

// Whether a walk down to a new first leaf has let a fragment go, by the time it's at this height.
pub spec fn Window.is_gone(self, fragment: Int, first_leaf: Int, height: Int) -> Bool {
  opaque
  level = @layout.height_of(fragment)
  fragment == @node(0, @first_leaf)
    or (height < level <= @depth and @index_of(fragment) < @geometry.above(first_leaf, level))
    or @lies_under(fragment, height, @start(height) + 1, @geometry.above(first_leaf, height))
}

// Since then, the stock has only gained fragments, and one of those is the first leaf.
pub spec fn Stage.has_given(self, stock: Stock, region: Region) -> Bool {
  stock.follows(@stock, region, @region)
    and region.has(@window.node(0, @window.first_leaf))
    and stock.has(@window.node(0, @window.first_leaf))
    and every one in 0..region.count() { stock.has(one) or not @stock.has(one) }
}

// The stock has gained just what such a walk lets go.
pub spec fn Stage.has_let_go(
  self,
  stock: Stock,
  region: Region,
  first_leaf: Int,
  height: Int,
) -> Bool {
  @has_given(stock, region) and every one in 0..region.count() {
    stock.has(one) == (@stock.has(one) or @window.is_gone(one, first_leaf, height))
  }
}

pub spec fn Stage.can_start_at(self, first_leaf: Int) -> Bool {
  @is_valid()
    and @window.ends_at(@window.end(0) - 1)
    and @window.first_leaf < first_leaf < @window.end(0)
}

// These slots of a node lead to subtrees that lie between the queue's two edges.
pub spec fn Stage.can_give(self, node: Int, height: Int, first: Int, end: Int) -> Bool {
  fanout = @window.geometry.fanout()
  base = @window.index_of(node) * fanout
  @is_valid()
    and @window.ends_at(@window.end(0) - 1)
    and @region.has(node)
    and height == @window.layout.height_of(node)
    and 1 <= height <= @window.depth
    and 0 <= first
    and end <= fanout
    and end - first < fanout
    and @window.start(height - 1) < base + first
    and base + end < @window.end(height - 1)
}

pub proof fn listing_children(start: Stage, node: Int, height: Int, first: Int, end: Int) {
  spec window = start.window
  spec fanout = window.geometry.fanout()
  spec base = window.index_of(node) * fanout

  require start.can_give(node, height, first, end)

  claim every slot in first..end {
    start.region.word(node, slot) == window.node(height - 1, base + slot)
  } by {
    following(window, start.region, height - 1, base + slot)
    prove (base + slot) / fanout == window.index_of(node) and (base + slot) % fanout == slot
  }
}

// At the roots, only the first leaf has gone.
pub proof fn setting_out(start: Stage, stock: Stock, region: Region, first_leaf: Int) {
  spec window = start.window

  require start.can_start_at(first_leaf), window.layout.width(window.depth) <= 2
  require stock.has_accepted(start.stock, region, start.region, window.node(0, window.first_leaf))

  claim start.has_let_go(stock, region, first_leaf, window.depth)
  claim window.covers(window.depth, window.geometry.above(first_leaf, window.depth))

  shape.staying_in_order(window.geometry, window.first_leaf, first_leaf)
  shape.staying_in_order(window.geometry, first_leaf, window.end(0) - 1)
}

// One step down lets go of the fragment on the old path, unless it's on the new one too, and of the
// subtrees that lie between the paths and have a parent on one of them. None of those goes twice.
pub spec fn Window.goes_in_turn(self, fragment: Int, first_leaf: Int, height: Int) -> Bool {
  fanout = @geometry.fanout()
  left = @node(height, @start(height))
  right = @node(height, @geometry.above(first_leaf, height))
  left_slot = @start(height - 1) % fanout
  right_slot = @geometry.above(first_leaf, height - 1) % fanout
  Int(@is_gone(fragment, first_leaf, height - 1)) - Int(@is_gone(fragment, first_leaf, height))
    == if left == right {
      Int(@lies_in_slots(fragment, left, left_slot + 1, right_slot))
    } else {
      Int(@lies_in_slots(fragment, left, left_slot + 1, fanout))
        + Int(@lies_in_slots(fragment, right, 0, right_slot))
        + Int(fragment == left)
    }
}

pub proof fn stepping_down(start: Stage, first_leaf: Int, below: Int, fragment: Int) {
  spec window = start.window

  require start.can_start_at(first_leaf), 0 <= below < window.depth, start.region.has(fragment)

  claim window.goes_in_turn(fragment, first_leaf, below + 1)

  fanout = window.geometry.fanout()
  (left, right) = (window.start(below), window.geometry.above(first_leaf, below))
  shape.staying_in_order(window.geometry, window.first_leaf, first_leaf)
  shape.staying_in_order(window.geometry, first_leaf, window.end(0) - 1)
  prove window.start(below + 1) == left / fanout
    and window.geometry.above(first_leaf, below + 1) == right / fanout
  finding(window, start.region, 0, window.first_leaf)
  finding(window, start.region, below + 1, left / fanout)
  finding(window, start.region, below + 1, right / fanout)
  if 0 <= window.layout.height_of(fragment) <= below {
    keeping_sides(window, fragment, window.first_leaf, below)
    index = window.index_over(fragment, below)
    prove window.index_over(fragment, below + 1) == index / fanout
    prove (index / fanout > left / fanout) == (index >= left - left % fanout + fanout)
    prove (index / fanout < right / fanout) == (index < right - right % fanout)
  }
}

// What's left of it when it starts at a later leaf.
pub spec fn Window.starting_at(self, first_leaf: Int) -> Window {
  layout = @layout.trimmed(level => {
    if level <= @depth { @geometry.above(first_leaf, level) - @start(level) } else { 0 }
  })

  Window { ..self, layout, first_leaf }
}

// The walk has reached the leaves.
pub proof fn arriving(start: Stage, end: Stage, first_leaf: Int) {
  spec window = start.window
  spec rest = end.window

  require start.can_start_at(first_leaf), start.has_let_go(end.stock, end.region, first_leaf, 0)
  require rest == window.starting_at(first_leaf)

  claim end.keeps(start) and rest.ends_at(window.end(0) - 1)

  (geometry, count) = (window.geometry, start.region.count())
  shape.staying_in_order(geometry, window.first_leaf, first_leaf)
  shape.staying_in_order(geometry, first_leaf, window.end(0) - 1)
  prove every level in 0..level_limit {
    window.layout.width(level) - rest.layout.width(level)
      == if level <= window.depth { rest.start(level) - window.start(level) } else { 0 }
  }

  layouts.trimming(rest.layout, window.layout, count)
  finding(window, start.region, 0, window.first_leaf)
  prove every one in 0..count {
    if window.is_gone(one, first_leaf, 0) {
      window.layout.has(one) and not rest.layout.has(one)
    } else {
      window.layout.has(one) == rest.layout.has(one)
    }
  }

  prove every level in 0..window.depth + 1 {
    every index in rest.start(level)..rest.end(level) {
      node = rest.node(level, index)
      node == window.node(level, index) and end.region.page(node) == start.region.page(node)
    }
  } by {
    finding(rest, end.region, level, index)
  }

  prove every level in 0..rest.depth {
    every index in rest.start(level)..rest.end(level) { rest.is_linked(end.region, level, index) }
  } by {
    following(window, start.region, level, index)
    prove rest.covers(level + 1, index / geometry.fanout())
  }

  conserving(start, end)
}

// Its leaves can be counted from its front root, since that keeps each fragment in the same slot.
pub proof fn renumbering(before: Window, after: Window, region: Region, last_leaf: Int) {
  spec geometry = region.geometry
  spec roots = before.start(before.depth)
  spec skipped = geometry.first_under(roots, before.depth)

  require before.is_in(region), before.ends_at(last_leaf), skipped <= before.first_leaf
  require after == Window { ..before, first_leaf: before.first_leaf - skipped }

  claim after.is_in(region) and after.start(after.depth) == 0 and after.ends_at(last_leaf - skipped)

  (depth, fanout) = (before.depth, geometry.fanout())
  prove every level in 0..depth + 1 {
    after.start(level) == before.start(level) - geometry.first_under(roots, depth - level)
      and after.end(level) == geometry.above(last_leaf - skipped, level) + 1
  } by {
    shape.skipping(geometry, before.first_leaf, roots, depth, level)
    shape.skipping(geometry, last_leaf, roots, depth, level)
  }

  prove every level in 0..depth {
    every index in after.start(level)..after.end(level) { after.is_linked(region, level, index) }
  } by {
    parents = geometry.first_under(roots, depth - level - 1)
    prove before.start(level) == after.start(level) + parents * fanout
    was = index + parents * fanout
    following(before, region, level, was)
    prove was / fanout == index / fanout + parents and was % fanout == index % fanout
  }
}
