// What the proofs about arrays and about queues share.

part of fragments

// It's valid, except that it may be behind with its releases.
spec fn Pool.is_counted(self) -> Bool {
  @region.is_intact
    and @stock.is_valid(@region)
    and @available == @stock.size()
    and @awaiting <= @available - @never_needed
}

spec fn Pool.has_same_state(self, other: Pool) -> Bool {
  @region.is_intact == other.region.is_intact
    and identical(@stock, other.stock)
    and @mark == other.mark
    and @available == other.available
    and @awaiting == other.awaiting
    and @never_needed == other.never_needed
}

// Only the stock's fragments and one array's or queue's have changed, or have changed hands.
spec fn Pool.has_touched_just(self, before: Pool, was: Layout, now: Layout) -> Bool {
  @mark == before.mark and @region.is_cut_like(before.region) and every one in 0..@region.count() {
    before.stock.has(one)
      or was.has(one)
      or (not @stock.has(one) and not now.has(one) and @region.page(one) == before.region.page(one))
  }
}

// Only the stock's have.
spec fn Pool.is_rearranged(self, before: Pool) -> Bool {
  opaque
  @mark == before.mark and @stock.is_rearranged(before.stock, @region, before.region)
}

// Such a change leaves the others alone, and so does catching up with releases afterward.
proof fn sparing(before: Pool, changed: Pool, after: Pool, was: Layout, now: Layout) {
  spec count = before.region.count()

  require changed.has_touched_just(before, was, now), after.is_rearranged(changed)

  claim after.keeps_others(before, was, now)

  prove after.has_touched_just(before, was, now)
  prove every other: Array {
    if before.holds(other) and other.fragments().is_apart_from(was, count) {
      after.keeps(before, other) and other.fragments().is_apart_from(now, count)
    }
  } by {
    tree.bystanding(other.tree, other.size, before.region, after.region)
  }

  prove every other: Queue {
    if before.holds_queue(other) and other.fragments().is_apart_from(was, count) {
      after.keeps_queue(before, other) and other.fragments().is_apart_from(now, count)
    }
  } by {
    forests.bystanding(other.forest, other.size, before.region, after.region)
  }
}
