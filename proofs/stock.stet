// What it means for a stock to be valid, and the terms that its claims use.

part of stock

// Whether it has a fragment, free or waiting, and how many it has.
pub spec fn Stock.has(self, fragment: Int) -> Bool { @ledger.has(fragment) }
pub spec fn Stock.size(self) -> Int { @ledger.size() }

spec fn has_bit(bits: u64, bit: Int) -> Bool { 0 <= bit < 64 and (bits >> bit) & 1 == 1 }

// The first slot that still has a child, in the head of a chain.
spec fn next_slot(ledger: Ledger, chain: Int) -> Int {
  if ledger.head(chain) == empty_slot { 1 } else { ledger.role(ledger.head(chain)).first }
}

// Its fields and the links in the region are as its ledger says.
pub spec fn Stock.agrees(self, region: Region) -> Bool {
  @ledger.describes(region)
    and @ledger.count() == region.count() <= empty_slot
    and @free == @ledger.free_count()
    and @first_unused <= region.count()
    and (every one in 0..region.count() {
      (@ledger.role(one).hold == :unused) == (one >= @first_unused)
    })
    and Int(@free_list) == @ledger.head(0)
    and @room + 1 == next_slot(@ledger, 0)
    and @occupied < 1 << max_height
    and (every level in 0..max_height {
      Int(@waiting[level].head) == @ledger.head(level + 1)
        and @waiting[level].next_slot == next_slot(@ledger, level + 1)
        and has_bit(@occupied, level) == (@waiting[level].head != no_fragment)
    })
    and every cost in 0..max_shelved + 1 {
      Int(@shelves[cost]) == @ledger.head(first_shelf + cost)
        and (@shelves[cost] == no_fragment or has_bit(@shelves_used, cost))
    }
}

// Besides that, it can reach every fragment that it has.
pub spec fn Stock.is_valid(self, region: Region) -> Bool {
  @agrees(region) and every one in 0..region.count() { not @ledger.is_loose(one) }
}

// It's valid after a call that only wrote to fragments which it had or now has.
pub spec fn Stock.follows(self, before: Stock, region: Region, was: Region) -> Bool {
  @is_valid(region) and region.is_cut_like(was) and every one in 0..region.count() {
    before.has(one) or @has(one) or region.page(one) == was.page(one)
  }
}

// Besides that, it has the same fragments.
pub spec fn Stock.is_rearranged(self, before: Stock, region: Region, was: Region) -> Bool {
  @follows(before, region, was)
    and @size() == before.size()
    and every one in 0..region.count() { @has(one) == before.has(one) }
}

// It has all that another stock has, apart from these consecutive fragments.
pub spec fn Stock.lacks_just(self, other: Stock, start: Int, end: Int) -> Bool {
  0 <= start <= end <= other.ledger.count() and every one in 0..other.ledger.count() {
    if start <= one < end { other.has(one) and not @has(one) } else { @has(one) == other.has(one) }
  }
}

// How many free fragments it has beyond those in the first batch. A withdrawal only dismantles
// anything when there's no batch, and then makes just one, so it never adds to this.
pub spec fn Stock.surplus(self, region: Region) -> Int {
  if @free_list == no_fragment { @free } else { @free - (region.geometry.fanout() - @room) }
}

// It has handed out a different fragment for each of these slots of a node.
pub spec fn Stock.has_filled(
  self,
  before: Stock,
  region: Region,
  was: Region,
  node: Int,
  first: Int,
  end: Int,
) -> Bool {
  @is_valid(region)
    and region.is_cut_like(was)
    and @size() == before.size() - (end - first)
    and @surplus(region) <= before.surplus(was)
    and (every one in 0..region.count() {
      before.has(one) or one == node or region.page(one) == was.page(one)
    })
    and (every slot in 0..region.geometry.fanout() {
      child = region.word(node, slot)
      if first <= slot < end {
        region.has(child)
          and before.has(child)
          and not @has(child)
          and every earlier in first..slot { region.word(node, earlier) != child }
      } else {
        child == was.word(node, slot)
      }
    })
    and every one in 0..region.count() {
      @has(one) == before.has(one) or any slot in first..end { region.word(node, slot) == one }
    }
}

pub spec fn Stock.has_adopted(self, before: Stock, piece: Ledger) -> Bool {
  identical(self, Stock { ..before, ledger: proof_only(before.ledger.merged(piece)) })
}

// It has adopted a tree with this root, and is otherwise valid.
pub spec fn Stock.is_ready_for(self, region: Region, root: Int, height: Int, first: Int) -> Bool {
  @agrees(region)
    and @ledger.is_root(region, root, height, first)
    and every one in 0..region.count() { one == root or not @ledger.is_loose(one) }
}

pub spec fn Stock.has_accepted(
  self,
  before: Stock,
  region: Region,
  was: Region,
  root: Int,
) -> Bool {
  @follows(before, region, was)
    and every one in 0..region.count() { @has(one) == (before.has(one) or one == root) }
}

// The nodes on the way down from a loose root are now waiting, and `node` is loose in its place.
spec fn Stock.has_descended(
  self,
  before: Stock,
  region: Region,
  was: Region,
  root: Int,
  node: Int,
  height: Int,
) -> Bool {
  @agrees(region)
    and @ledger.spares(before.ledger, region, was, root, node)
    and @ledger.is_root(region, node, height, first: 0)
    and @size() + Int(height == 0) == before.size() + Int(not before.has(root))
    and height <= @ledger.role(root).height
    and height == before.ledger.role(node).height
    and if node == root {
      region.page(root) == was.page(root)
    } else {
      @ledger.role(root).hold != :nothing
        and before.ledger.role(node).hold != :nothing
        and before.has(root)
    }
}

// These fragments are a contiguous tree with this many leaves, and still have its index.
pub spec fn is_whole(region: Region, first: Int, cost: Int, leaves: Int) -> Bool {
  leaves >= 1
    and cost == tree_size(leaves, region.geometry.fanout())
    and every one in first + 1..first + cost {
      suits_consecutive(region.geometry, first, leaves, one, region.page(one))
    }
}

// The next three only change the ledger, so they compile to nothing.

// A loose node's first child becomes loose too.
inline fn Stock.split(edit self, region: Region, node: Fragment, child: Fragment) {
  spec role = (old @ledger).role(Int(node))
  proved require if region.is_intact {
    @agrees(region)
      and @ledger.is_root(region, Int(node), role.height, role.first)
      and role.height > 0
      and role.first < role.end
      and Int(child) == region.word(Int(node), role.first)
  }

  claim if region.is_intact {
    @agrees(region)
      and @ledger.spares(old @ledger, region, region, Int(node), Int(child))
      and @ledger.role(Int(node)) == Role { ..role, first: role.first + 1 }
      and @ledger.is_root(region, Int(child), role.height - 1, first: 0)
      and (old @ledger).role(Int(child)).hold != :nothing
      and @size() == (old self).size() - Int(role.height == 1)
  }

  proof if region.is_intact { steps.splitting(@ledger, region, Int(node)) }
  @ledger = proof_only(@ledger.split(Int(node), Int(child)))
}

// A loose node that has no children left goes back to its array.
inline fn Stock.give_back(edit self, region: Region, node: Fragment) {
  spec role = (old @ledger).role(Int(node))
  proved require if region.is_intact {
    role.height > 0 and @is_ready_for(region, Int(node), role.height, role.end)
  }

  claim if region.is_intact {
    @is_valid(region) and @lacks_just(old self, Int(node), Int(node) + 1)
  }

  proof if region.is_intact { steps.returning(@ledger, region, Int(node)) }
  @ledger = proof_only(@ledger.with_role(Int(node), Role {}))
}

// So does a loose twig with all of its leaves, which can then be freed in any order.
inline fn Stock.give_back_twig(edit self, region: Region, twig: Fragment) {
  proved require if region.is_intact { @is_ready_for(region, Int(twig), 1, first: 0) }
  claim if region.is_intact {
    @is_valid(region) and every one in 0..region.count() {
      @has(one)
        == ((old self).has(one) and one != Int(twig) and not (old @ledger).is_child(one, Int(twig)))
    }
  }

  proof if region.is_intact { steps.returning_a_twig(@ledger, region, Int(twig)) }
  @ledger = proof_only(@ledger.without_twig(Int(twig)))
}

// Writing to an array or a queue does the stock no harm.
pub proof fn stays_valid(stock: Stock, before: Region, region: Region) {
  require stock.is_valid(before), region.is_cut_like(before)
  require every one in 0..region.count() {
    not stock.has(one) or region.page(one) == before.page(one)
  }

  claim stock.is_valid(region)

  steps.writing_elsewhere(stock.ledger, before, region)
}

pub proof fn adopting(
  before: Stock,
  stock: Stock,
  region: Region,
  piece: Ledger,
  root: Int,
  height: Int,
  first: Int,
) {
  require before.is_valid(region), stock.has_adopted(before, piece)
  require piece.is_piece(region, root),
    piece.is_root(region, root, height, first),
    not before.has(root)
  require every one in 0..region.count() { not before.has(one) or not piece.has(one) }

  claim stock.is_ready_for(region, root, height, first) and stock.free == before.free
  claim height == 0 or stock.ledger.role(root).end == piece.role(root).end
  claim every one in 0..region.count() { stock.has(one) == (before.has(one) or piece.has(one)) }

  steps.merging(before.ledger, region, piece, root)
  prove before.ledger.chains_are_held() and before.ledger.is_held(region, root)
}

proof fn filling_from_a_batch(
  stock: Stock,
  before: Stock,
  region: Region,
  was: Region,
  node: Int,
  at: Int,
  count: Int,
) {
  spec batch = Int(before.free_list)

  require before.is_valid(was), was.has(node), not before.has(node), batch != empty_slot
  require 0 <= at, 0 < count, max(at, before.room + 1) + count <= was.geometry.fanout()
  require region.differs_in_slots(was, node, at, at + count)
  require every slot in at..at + count {
    region.word(node, slot) == was.word(batch, before.room + 1 + slot - at)
  }

  require stock.room == before.room + count, stock.free == before.free - count
  require identical(stock, Stock {
    ..before,
    room: stock.room,
    free: stock.free,
    ledger: proof_only(before.ledger.unlisted(batch, count)),
  })

  claim stock.has_filled(before, region, was, node, at, at + count)

  steps.unlisting(before.ledger, was, count)
  prove stock.is_valid(was)
  stays_valid(stock, was, region)
  prove every one in 0..region.count() {
    stock.has(one) == before.has(one)
      or any slot in at..at + count { region.word(node, slot) == one }
  } by {
    prove region.word(node, before.ledger.role(one).position - before.room - 1 + at) == one
  }
}

proof fn fillings_add_up(
  start: Stock,
  middle: Stock,
  stock: Stock,
  original: Region,
  was: Region,
  region: Region,
  node: Int,
  first: Int,
  at: Int,
  end: Int,
) {
  require original.has(node),
    not start.has(node),
    0 <= first <= at <= end <= original.geometry.fanout()
  require middle.has_filled(start, was, original, node, first, at)
  require stock.has_filled(middle, region, was, node, at, end)

  claim stock.has_filled(start, region, original, node, first, end)
}

pub proof fn surplus_is_free(stock: Stock, region: Region) {
  require stock.is_valid(region)

  claim stock.surplus(region) <= stock.free
}

pub proof fn is_not_empty(stock: Stock, region: Region, fragment: Int) {
  require stock.is_valid(region), region.has(fragment), stock.has(fragment)

  claim stock.size() > 0

  prove stock.ledger.with_role(fragment, Role {}).size() >= 0
}

proof fn all_is_free(stock: Stock, region: Region) {
  require stock.is_valid(region), stock.occupied == 0

  claim stock.free == stock.size()

  steps.nothing_waits(stock.ledger, region)
}

proof fn something_is_shelved(stock: Stock, region: Region) {
  require stock.is_valid(region), stock.size() > 0
  require stock.free_list == no_fragment, stock.occupied == 0, stock.first_unused == region.count()

  claim stock.shelves_used != 0

  if stock.shelves_used == 0 { steps.nothing_is_left(stock.ledger, region) }
}

proof fn setting_a_bit(bits: u64, bit: Int) {
  claim if 0 <= bit < 64 {
    every other in 0..64 {
      has_bit(bits | (u64(1) << bit), other) == (other == bit or has_bit(bits, other))
    }
  }
}

proof fn the_lowest_bit_is_set(bits: u32) {
  require 0 < bits < 1 << max_height

  claim bits.trailing_zeros() < max_height and has_bit(bits, bits.trailing_zeros())
}
