// The pool's counts of the fragments that are available and that await release.
//
// How much the stock has really dismantled depends on where the fragments lie, and the count that
// callers see mustn't. So the pool keeps its own, as if the available fragments were in three
// piles, which a request uses up in this order:
//
// 1. Those that were given back and have been released, which are all that the others leave.
// 2. `awaiting`: those that were given back and await release.
// 3. `never_needed`: those that no request has needed yet.
//
// The stock may hand out its fragments in another order. `catch_up` then has it dismantle enough
// that no more than `awaiting` are really waiting.

part of fragments

// How many waiting fragments each successful allocation, resize or free releases. So does making a
// queue, adding to one or dropping from one.
pub const releases_per_call = 4

// How many of the available fragments were freed or cut off, and haven't been released yet.
pub fn Pool.awaiting_release(self) -> Size { @awaiting }

// Counts fragments as taken, or else refuses the request. It has to come before any other change,
// so that a refusal changes nothing.
fn Pool.charge(edit self, needed: Size) fails OutOfFragments {
  if needed > @available { fail OutOfFragments { needed, available: @available } }
  @available -= needed

  // The piles that are used last keep as much as they can. So `awaiting` falls only when no
  // released fragments are left, and `never_needed` only when none await release either.
  @never_needed = min(@never_needed, @available)
  @awaiting = min(@awaiting, @available - @never_needed)
}

// Makes fragments available again. They await release, apart from any that count as released at
// once. That's ordinarily one, as discarding a tree frees its first leaf. A caller may pass the
// number that the stock really freed, but only if that doesn't depend on where anything lies. It
// does for a short array that's freed, and for a queue.
fn Pool.refund(edit self, count: Size, released: Int = 1) {
  require -(1 << 56) <= released <= 1 << 56

  @available = checked_size(@available + count)
  @awaiting = checked_size(@awaiting + count - min(released, count))
}

// Releases up to `limit` waiting fragments. No request depends on this, but a program can call it
// while it's idle.
pub inline fn Pool.release(edit self, limit: Size) {
  claim @available == old @available
    and @awaiting_release() == max((old self).awaiting_release() - limit, 0)
  claim if (old self).is_valid() {
    @is_valid() and @keeps_others(old self, no_fragments(), no_fragments())
  }

  claim never allocates
  claim before corrupted() { not (old self).is_valid() }
  claim never panics except [corrupted]
  claim terminates
  claim if (old self).is_valid() { @has_dismantled_little(old self, limit) }
  claim if (old self).is_valid() { slot_accesses() <= 64 * limit }
  claim before Region.slots_address(_, _, _, slots) { slots == 1 }

  @region.is_intact = proof_only(@is_valid())
  @catch_up(limit)
}

// Counts this many more fragments as released, and has the stock release any that it's behind by.
inline fn Pool.catch_up(edit self, limit: Size) {
  proved require if @region.is_intact { @is_counted() }
  claim @available == old @available and @awaiting == max(old @awaiting - limit, 0)
  claim if @region.is_intact {
    @is_valid() and @keeps_others(old self, no_fragments(), no_fragments())
  }

  claim if @region.is_intact { @is_rearranged(old self) }
  claim before corrupted() { not (old @region).is_intact }
  claim @stock.free <= max(old @stock.free, @available - @awaiting + @geometry().fanout())
  claim slot_accesses()
    <= 64 * max(old @available - max(old @awaiting - limit, 0) - old @stock.free, 0)
  claim before Region.slots_address(_, _, _, slots) { slots == 1 }

  @awaiting = max(@awaiting - limit, 0)
  if @stock.free < @available - @awaiting {
    @stock.release(edit @region, @available - @awaiting - @stock.free)
  }

  proof if @region.is_intact {
    sparing(old self, old self, self, no_fragments(), no_fragments())
  }
}
