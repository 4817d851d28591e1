// How a queue and the stock pass fragments to each other, and how many the queue then has.

part of window

// A queue and a stock in their region, at one moment.
pub spec data Stage { window: Window, stock: Stock, region: Region }

// Both are in the region, and they share no fragment.
pub spec fn Stage.is_valid(self) -> Bool {
  @stock.is_valid(@region)
    and @window.is_in(@region)
    and every one in 0..@region.count() { not @stock.has(one) or not @window.layout.has(one) }
}

pub spec fn Stage.has(self, fragment: Int) -> Bool {
  @stock.has(fragment) or @window.layout.has(fragment)
}

pub spec fn Stage.total(self) -> Int { @stock.size() + @window.layout.size() }

// Since then, the two have only traded fragments, and nothing else in the region has changed.
pub spec fn Stage.follows(self, start: Stage) -> Bool {
  @is_valid()
    and @region.is_cut_like(start.region)
    and @total() == start.total()
    and every one in 0..@region.count() {
      @has(one) == start.has(one) and (@has(one) or @region.page(one) == start.region.page(one))
    }
}

// Besides that, it has only lost leaves at the front and gained them at the back.
pub spec fn Stage.keeps(self, start: Stage) -> Bool {
  @follows(start)
    and start.window.first_leaf <= @window.first_leaf
    and start.window.end(0) <= @window.end(0)
    and every leaf in @window.first_leaf..start.window.end(0) {
      @window.node(0, leaf) == start.window.node(0, leaf)
        and @region.page(@window.node(0, leaf)) == start.region.page(start.window.node(0, leaf))
    }
}

pub proof fn keeping_on(start: Stage, middle: Stage, end: Stage) {
  require middle.keeps(start), end.keeps(middle)

  claim end.keeps(start)
}

pub proof fn counting_both(stage: Stage) {
  spec count = stage.region.count()

  require stage.is_valid()

  claim stage.total() == how_many(count, one => stage.has(one)) <= count

  layouts.size_counts_its_fragments(stage.window.layout, count)
  unfold stage.stock.ledger.size()
}

// If the two have only traded fragments, they have as many between them as before.
pub proof fn conserving(before: Stage, after: Stage) {
  require before.is_valid(), after.is_valid(), after.region.is_cut_like(before.region)
  require every one in 0..before.region.count() { after.has(one) == before.has(one) }

  claim after.total() == before.total()

  counting_both(before)
  counting_both(after)
}

// How many fragments lie above a stretch of leaves, in this many levels.
pub spec fn spanned(geometry: Geometry, first: Int, last: Int, levels: Int) -> Int {
  if levels <= 0 { return 0 }
  width = geometry.above(last, levels - 1) - geometry.above(first, levels - 1) + 1
  spanned(geometry, first, last, levels - 1) + width
}

// Between them they have enough for the queue to reach this leaf and depth, and keep its spares.
pub spec fn Stage.has_room_for(self, last_leaf: Int, depth: Int) -> Bool {
  geometry = @window.geometry
  @is_valid()
    and 0 <= depth < spare_level
    and spanned(geometry, @window.first_leaf, last_leaf, depth + 1)
        + @window.layout.width(spare_level)
      <= @total()
    and @window.stops_by(last_leaf, depth)
}

pub spec fn Window.stops_by(self, last_leaf: Int, depth: Int) -> Bool {
  every level in 0..spare_level {
    if level > depth {
      @layout.width(level) == 0
    } else {
      @end(level) <= @geometry.above(last_leaf, level) + 1
    }
  }
}

proof fn counting_levels(window: Window, last_leaf: Int, depth: Int, height: Int, levels: Int) {
  spec goal = spanned(window.geometry, window.first_leaf, last_leaf, min(levels, depth + 1))
  spec lacking = window.geometry.above(last_leaf, height) + 1 - window.end(height)

  require window.stops_by(last_leaf, depth), 0 <= height <= depth, 0 <= levels <= spare_level
  decreases levels

  claim window.layout.size_below(levels) + (if height < levels { lacking } else { 0 }) <= goal
  claim if window.ends_at(last_leaf) and depth == window.depth {
    window.layout.size_below(levels) == goal
  }

  if levels > 0 {
    counting_levels(window, last_leaf, depth, height, levels - 1)
  }
}

pub proof fn size_is_limited(window: Window, last_leaf: Int, depth: Int, height: Int) {
  spec lacking = window.geometry.above(last_leaf, height) + 1 - window.end(height)

  require window.stops_by(last_leaf, depth), 0 <= height <= depth < spare_level

  claim window.layout.size() - window.layout.width(spare_level) + lacking
    <= spanned(window.geometry, window.first_leaf, last_leaf, depth + 1)

  counting_levels(window, last_leaf, depth, height, spare_level)
}

// While a level is short of its final width, the stock has what that level lacks.
pub proof fn stock_has_enough(stage: Stage, last_leaf: Int, depth: Int, height: Int) {
  require stage.has_room_for(last_leaf, depth), 0 <= height <= depth

  claim stage.stock.size()
    >= stage.window.geometry.above(last_leaf, height) + 1 - stage.window.end(height)

  size_is_limited(stage.window, last_leaf, depth, height)
}

pub proof fn size_is_spanned(window: Window, last_leaf: Int) {
  require window.ends_at(last_leaf), 0 <= window.depth < spare_level

  claim window.layout.size()
    == spanned(window.geometry, window.first_leaf, last_leaf, window.depth + 1)
      + window.layout.width(spare_level)

  counting_levels(window, last_leaf, window.depth, 0, spare_level)
}

// A fragment from the stock has become a root or a spare.
pub proof fn taking_one(before: Stage, after: Stage, height: Int, fragment: Int) {
  require before.is_valid(), before.window.depth <= height <= spare_level
  require after.window
    == Window { ..before.window, layout: before.window.layout.extended(height, [fragment]) }
  require after.stock.follows(before.stock, after.region, before.region)
  require after.stock.lacks_just(before.stock, fragment, fragment + 1)

  claim after.keeps(before)

  layouts.extending(before.window.layout, before.region.count(), height, [fragment])
  links_stay(before.window, before.region, after.window, after.region)
  conserving(before, after)
}

// The one fragment above the roots has been pointed at them, and is now the root.
pub proof fn deepening(before: Stage, after: Stage) {
  spec layout = before.window.layout
  spec depth = before.window.depth
  spec root = layout.node(depth + 1, 0)

  require before.is_valid(), depth + 1 < spare_level, identical(after.stock, before.stock)
  require before.window.start(depth) == 0, layout.width(depth) <= 2, layout.width(depth + 1) == 1
  require after.window == Window { ..before.window, depth: depth + 1 }
  require after.region.differs_in(before.region, root)
  require every slot in 0..layout.width(depth) {
    after.region.word(root, slot) == layout.node(depth, slot)
  }

  claim after.keeps(before)

  stays_valid(before.stock, before.region, after.region)
  prove every height in 0..depth + 1 {
    every index in after.window.start(height)..after.window.end(height) {
      after.window.is_linked(after.region, height, index)
    }
  } by {
    if height < depth { following(before.window, before.region, height, index) }
  }
}

// The stock has filled the slots that follow the end of a level.
pub proof fn grafting(before: Stage, after: Stage, height: Int, count: Int) {
  spec window = before.window
  spec fanout = window.geometry.fanout()
  spec first = window.end(height)
  spec slot = first % fanout
  spec parent = window.node(height + 1, first / fanout)
  spec added = after.region.children(parent, slot, slot + count)

  require before.is_valid(), 0 <= height < window.depth, window.covers(height + 1, first / fanout)
  require 0 < count <= fanout - slot
  require after.stock.has_filled(
    before.stock,
    after.region,
    before.region,
    parent,
    slot,
    slot + count,
  )
  require after.window == Window { ..window, layout: window.layout.extended(height, added) }

  claim after.keeps(before) and after.window.has_extended(window, height)
  claim after.window.end(height) == first + count

  finding(window, before.region, height + 1, first / fanout)
  prove added.size == count
    and every at in 0..count { added[at] == after.region.word(parent, slot + at) }
  layouts.extending(window.layout, before.region.count(), height, added)
  prove every level in 0..window.depth {
    every index in after.window.start(level)..after.window.end(level) {
      after.window.is_linked(after.region, level, index)
    }
  } by {
    if index < window.end(level) {
      following(window, before.region, level, index)
      prove window.node(level + 1, index / fanout) != parent or index % fanout < slot
    } else {
      prove index / fanout == first / fanout and index % fanout == slot + index - first
    }
  }

  prove after.window.has_links(after.region)
  prove every at in slot..slot + count { added[at - slot] == after.region.word(parent, at) }
}

// It differs only in what one level has at its end.
pub spec fn Window.has_extended(self, before: Window, height: Int) -> Bool {
  before.layout.is_part_of(@layout) and every level in 0..level_limit {
    level == height or @layout.width(level) == before.layout.width(level)
  }
}

// The stock has been given the last one or two fragments of a level, which were spares or roots.
pub proof fn giving_back(before: Stage, after: Stage, height: Int, kept: Int) {
  spec layout = before.window.layout
  spec last = layout.width(height) - 1

  require before.is_valid(),
    0 <= after.window.depth <= before.window.depth,
    after.window.depth < height
  require 0 <= kept <= last <= kept + 1
  require after.window
    == Window { ..before.window, layout: layout.cut_to(height, kept), depth: after.window.depth }
  require after.stock.follows(before.stock, after.region, before.region)
  require every one in 0..before.region.count() {
    after.stock.has(one)
      == (before.stock.has(one)
        or one == layout.node(height, kept)
        or one == layout.node(height, last))
  }

  claim after.keeps(before)

  layouts.narrowing(after.window.layout, layout, before.region.count())
  links_stay(before.window, before.region, after.window, after.region)
  conserving(before, after)
}
