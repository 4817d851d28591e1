// Which fragments make up a queue. Each level of its layout is a stretch of that level in two full
// trees, so a fragment's index here counts from the start of those, and not from the queue's front.

part dropping, trading

import ../geometry as shape { Geometry }
import ../region { Region, empty_slot }
import ../stock { Stock, adopting, stays_valid }
import ./counting { how_many }
import ./layout as layouts { Layout, level_limit }
import ./ledger { Ledger, Role }

// The layout lists the spares in this level, which no tree reaches.
pub const spare_level = level_limit - 1

pub spec data Window { layout: Layout, geometry: Geometry, first_leaf: Int, depth: Int }

// The indexes at which a level starts and ends.
pub spec fn Window.start(self, height: Int) -> Int { @geometry.above(@first_leaf, height) }
pub spec fn Window.end(self, height: Int) -> Int { @start(height) + @layout.width(height) }

pub spec fn Window.covers(self, height: Int, index: Int) -> Bool {
  @start(height) <= index < @end(height)
}

pub spec fn Window.node(self, height: Int, index: Int) -> Int {
  opaque

  claim result == @layout.node(height, index - @start(height))

  @layout.node(height, index - @start(height))
}

pub spec fn Window.index_of(self, fragment: Int) -> Int {
  @start(@layout.height_of(fragment)) + @layout.index_of(fragment)
}

// This fragment has a parent, which points to it.
pub spec fn Window.is_linked(self, region: Region, height: Int, index: Int) -> Bool {
  opaque
  fanout = @geometry.fanout()
  @covers(height + 1, index / fanout)
    and region.word(@node(height + 1, index / fanout), index % fanout) == @node(height, index)
}

pub spec fn Window.has_links(self, region: Region) -> Bool {
  opaque
  every height in 0..@depth {
    every index in @start(height)..@end(height) { @is_linked(region, height, index) }
  }
}

// The region has its fragments, none of which appears twice.
pub spec fn Window.fits(self, region: Region) -> Bool {
  @geometry == region.geometry
    and 0 <= @first_leaf
    and 0 <= @depth < spare_level
    and region.count() <= empty_slot
    and @layout.is_within(region.count())
}

// Besides that, the roots lead to all that lie below them.
pub spec fn Window.is_in(self, region: Region) -> Bool { @fits(region) and @has_links(region) }

// From this height up to the roots, each level ends above one leaf. Lower ones end above another.
pub spec fn Window.spans(self, last_leaf: Int, height: Int, lower_leaf: Int) -> Bool {
  every level in 0..spare_level {
    if level > @depth {
      @layout.width(level) == 0
    } else if level >= height {
      @end(level) == @geometry.above(last_leaf, level) + 1
    } else {
      @end(level) == @geometry.above(lower_leaf, level) + 1
    }
  }
}

pub spec fn Window.ends_at(self, last_leaf: Int) -> Bool {
  @first_leaf <= last_leaf and @spans(last_leaf, 0, last_leaf)
}

pub proof fn finding(window: Window, region: Region, height: Int, index: Int) {
  spec node = window.node(height, index)

  require window.fits(region), window.covers(height, index)

  claim region.has(node)
    and window.layout.height_of(node) == height
    and window.index_of(node) == index
}

pub proof fn following(window: Window, region: Region, height: Int, index: Int) {
  spec fanout = region.geometry.fanout()
  spec parent = window.node(height + 1, index / fanout)

  require window.is_in(region), 0 <= height < window.depth, window.covers(height, index)

  claim window.covers(height + 1, index / fanout) and region.has(parent)
  claim window.layout.height_of(parent) == height + 1 and window.index_of(parent) == index / fanout
  claim region.word(parent, index % fanout) == window.node(height, index)

  prove window.is_linked(region, height, index)
}

// Consecutive fragments that have one parent are in consecutive slots.
pub proof fn siblings(window: Window, region: Region, height: Int, first: Int, count: Int) {
  spec fanout = region.geometry.fanout()
  spec parent = window.node(height + 1, first / fanout)

  require window.is_in(region), 0 <= height < window.depth, 1 <= count <= fanout - first % fanout
  require window.start(height) <= first, first + count <= window.end(height)

  claim (first + count - 1) / fanout == first / fanout
  claim every index in first..first + count {
    window.node(height, index) == region.word(parent, first % fanout + index - first)
  } by {
    following(window, region, height, index)
    prove index / fanout == first / fanout and index % fanout == first % fanout + index - first
  }
}

// There's a path from a root to each fragment.
pub proof fn climbing(window: Window, region: Region, height: Int, index: Int, hops: Int) {
  require window.is_in(region),
    window.covers(height, index),
    0 <= height,
    0 <= hops <= window.depth - height
  decreases hops

  claim window.covers(height + hops, region.geometry.above(index, hops))

  if hops > 0 {
    climbing(window, region, height, index, hops - 1)
    following(window, region, height + hops - 1, region.geometry.above(index, hops - 1))
  }
}

// Just a layout's leaves, which is all that the lemmas about bytes need.
pub spec fn leaves_of(layout: Layout) -> Layout {
  opaque

  claim result.is_part_of(layout) and result.width(0) == layout.width(0)
  claim every level in 1..level_limit { result.width(level) == 0 }

  layout.narrowed(level => if level == 0 { layout.width(0) } else { 0 })
}

pub proof fn leaves_are_in(window: Window, region: Region) {
  spec leaves = leaves_of(window.layout)

  require window.fits(region)

  claim leaves.is_in(region)
  claim every one in 0..region.count() { leaves.has(one) == (window.layout.height_of(one) == 0) }

  layouts.narrowing(leaves, window.layout, region.count())
}

// The links stay as they are, if the index does.
pub proof fn links_stay(before: Window, was: Region, after: Window, region: Region) {
  require before.is_in(was), after.fits(region), region.is_cut_like(was)
  require after.first_leaf == before.first_leaf, after.depth <= before.depth
  require every level in 0..after.depth + 1 {
    (after.layout.width(level) == before.layout.width(level)
        or (level == after.depth and after.layout.width(level) > before.layout.width(level)))
      and every index in 0..before.layout.width(level) {
        after.layout.node(level, index) == before.layout.node(level, index)
      }
  }

  require every one in 0..was.count() {
    not 0 < before.layout.height_of(one) <= after.depth or region.page(one) == was.page(one)
  }

  claim after.is_in(region)

  prove every height in 0..after.depth {
    every index in after.start(height)..after.end(height) { after.is_linked(region, height, index) }
  } by {
    following(before, was, height, index)
  }
}
