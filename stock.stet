// The fragments that belong to no array or queue. Some are free, and the others are in discarded
// trees that await release. The lists of both are linked through the fragments themselves, so the
// stock needs no memory of its own, and can never be full. Free fragments that made up a short,
// contiguous array stay together on a shelf, with their index intact, until something needs them.
//
// A discarded tree is taken apart one fragment at a time. An index fragment that's waiting gives up
// its first child, to make room in slot 0 for a link. So does that child, and so on down to a leaf,
// which is released. Discarding a tree and releasing one more of its fragments are thus the same
// short walk, however large the tree is. A full twig, which is an index fragment whose children are
// leaves, is released with all of them in one step.
//
// Unless a waiting index fragment is full, the slot after its last child is empty, and so is its
// last slot. Those in between may hold anything.

part proofs/stock

import ./checks { check, checked_size, corrupted }
import ./geometry { tree_size }
import ./proofs/layout as layouts { Layout, suits_consecutive }
import ./proofs/ledger as steps { Ledger, Role, chain_count, first_shelf }
import ./region { Fragment, Region, empty_slot, max_height, no_fragment, slot_accesses }

// The highest cost of a tree that's shelved, which leaves a bit for each shelf in a u64.
pub const max_shelved = 63

// The waiting index fragments of one height, where a leaf's height is 0. Only the head has been
// partly taken apart, and its remaining children start at `next_slot`. The others' start at slot 1.
type WaitingList { head: Fragment = no_fragment, next_slot: u32 = 1 }

pub type Stock {
  // How many fragments are in the free list, are on a shelf or have never been used.
  pub readonly free: Size,
  // A fragment in this list is a batch. It has a link in slot 0, and more free fragments in its
  // other slots, so that most are listed without being touched. Only the head has vacant slots,
  // which are 1 to `room`.
  free_list: Fragment = no_fragment,
  room: Size = 0,
  // The fragments from here on have never been used, so a new stock needn't visit them.
  first_unused: u32 = 0,
  // Shelf i lists contiguous trees that cost i, by a link in each one's first leaf. If it has any,
  // bit i of `shelves_used` is set.
  shelves: [Fragment; max_shelved + 1] = [no_fragment; max_shelved + 1],
  shelves_used: u64 = 0,
  // List i is for height i + 1, and bit i of `occupied` says whether it has anything in it.
  waiting: [WaitingList; max_height] = [WaitingList {}; max_height],
  occupied: u32 = 0,
  pub readonly ledger: ProofOnly<Ledger>,
}

pub fn Stock.new(fragment_count: Size) -> Stock {
  claim result.size() == fragment_count and result.free == fragment_count
  claim every region: Region {
    if region.count() == fragment_count <= empty_slot { result.is_valid(region) }
  }

  Stock { free: fragment_count, ledger: proof_only(Ledger(fragment_count)) }
}

// Hands out any fragment, even one that was awaiting release. The stock mustn't be empty.
pub inline fn Stock.withdraw(edit self, edit region: Region) -> Fragment {
  proved require if region.is_intact { @is_valid(region) and @size() > 0 }
  claim if region.is_intact {
    @follows(old self, region, old region)
      and @size() == (old self).size() - 1
      and @lacks_just(old self, Int(result), Int(result) + 1)
  }

  claim before corrupted() { not (old region).is_intact }
  claim if region.is_intact { @surplus(region) <= (old self).surplus(region) }
  claim @free >= old @free - 1
  claim slot_accesses() <= 65

  if @free_list == no_fragment {
    if @occupied == 0 and @withdraw_unused(region, 1) is some(fragment) { return fragment }
    @refill(edit region)
  }

  @remove_free(region)
}

// Hands out a fragment for each of a node's slots from `first` up to `end`.
pub inline fn Stock.withdraw_into(
  edit self,
  edit region: Region,
  node: Fragment,
  first: Size,
  end: Size,
) {
  proved require if region.is_intact {
    @is_valid(region)
      and region.has(Int(node))
      and not @has(Int(node))
      and first <= end <= region.geometry.fanout()
      and @size() >= end - first
  }

  claim if region.is_intact {
    @has_filled(old self, region, old region, Int(node), first, end)
  }

  claim before corrupted() { not (old region).is_intact }

  var slot = first
  while slot < end {
    invariant if region.is_intact {
      first <= slot <= end and @has_filled(old self, region, old region, Int(node), first, slot)
    }

    spec before = self
    spec was = region
    count = min(end - slot, region.geometry.fanout() - 1 - @room)
    if count > 0 and @free_list != no_fragment {
      region.copy_slots(@free_list, @room + 1, count, to: node, at: slot)
      proof if region.is_intact { steps.unlisting(@ledger, was, count) }
      @room += count
      @free = checked_size(@free - count)
      @ledger = proof_only(@ledger.unlisted(Int(@free_list), count))
      proof if region.is_intact {
        filling_from_a_batch(self, before, region, was, Int(node), slot, count)
      }

      slot += count
    } else {
      fragment = @withdraw(edit region)
      spec withdrawn = region
      region.set_slot(node, slot, fragment)
      proof if region.is_intact {
        stays_valid(self, withdrawn, region)
        prove @has_filled(before, region, was, Int(node), slot, slot + 1)
      }

      slot += 1
    }

    proof if region.is_intact {
      fillings_add_up(
        old self,
        before,
        self,
        old region,
        was,
        region,
        Int(node),
        first,
        first + (old self).size() - before.size(),
        slot,
      )
    }
  }
}

// Puts something in the free list. Shelved trees go last, since one that's broken up stays so.
fn Stock.refill(edit self, edit region: Region) {
  proved require if region.is_intact {
    @is_valid(region)
      and @size() > 0
      and @free_list == no_fragment
      and (@occupied != 0 or @first_unused == region.count())
  }

  claim if region.is_intact {
    @is_rearranged(old self, region, old region) and @free_list != no_fragment
  }

  claim before corrupted() { not (old region).is_intact }
  claim if region.is_intact { @surplus(region) <= (old self).surplus(region) }
  claim @free >= old @free
  claim slot_accesses() <= 64
  claim before Region.slots_address(_, _, _, slots) { slots == 1 }

  if @occupied != 0 { return @release_next(edit region) }

  loop {
    invariant slot_accesses() == 0 and @free == old @free
    invariant if region.is_intact {
      @is_rearranged(old self, region, old region)
        and @free_list == no_fragment
        and @occupied == 0
        and @first_unused == region.count()
    }

    decreases @shelves_used

    proof if region.is_intact { something_is_shelved(self, region) }
    check(@shelves_used != 0)
    cost = @shelves_used.bit_width() - 1
    spec before = self
    if @unshelve(region, cost) is some(first) {
      for number in reverse 0..cost {
        invariant slot_accesses() <= 1 + cost - number and @free == old @free - number
        invariant if region.is_intact {
          @follows(old self, region, old region)
            and @lacks_just(old self, Int(first), Int(first) + number)
            and @size() == (old self).size() - number
            and (number == cost or @free_list != no_fragment)
        }

        @add_free(edit region, first.plus(number))
      }

      return
    }

    @shelves_used &= (u64(1) << cost) - 1
  }
}

// Keeps a short, contiguous tree whole, for the next array of the same cost.
pub inline fn Stock.shelve(
  edit self,
  edit region: Region,
  first_leaf: Fragment,
  cost: Size,
  layout: ProofOnly<Layout>,
) {
  require cost <= max_shelved

  spec leaves = layout.width(0)

  proved require if region.is_intact {
    @is_valid(region)
      and 1 <= cost <= max_shelved
      and Int(first_leaf) + cost <= region.count()
      and is_whole(region, Int(first_leaf), cost, leaves)
      and every one in Int(first_leaf)..Int(first_leaf) + cost { not @has(one) }
  }

  claim if region.is_intact {
    @follows(old self, region, old region)
      and (old self).lacks_just(self, Int(first_leaf), Int(first_leaf) + cost)
  }

  claim before corrupted() { not (old region).is_intact }

  region.set_slot(first_leaf, 0, @shelves[cost])
  proof if region.is_intact {
    steps.shelving(@ledger, old region, region, Int(first_leaf), cost, leaves)
  }

  @ledger = proof_only(@ledger.shelved(Int(first_leaf), cost, leaves))
  @shelves[cost] = first_leaf
  proof setting_a_bit(@shelves_used, cost)
  @shelves_used |= u64(1) << cost
  @free = checked_size(@free + cost)
}

// Hands out a contiguous tree of this cost, if one was shelved, and returns its first leaf.
pub inline fn Stock.unshelve(edit self, region: Region, cost: Size) -> Fragment? {
  proved require if region.is_intact { @is_valid(region) }
  claim if result is none {
    identical(self, old self) and (cost > max_shelved or @shelves[cost] == no_fragment)
  }

  claim if region.is_intact and result is some(first) {
    @is_valid(region)
      and @lacks_just(old self, Int(first), Int(first) + cost)
      and @size() == (old self).size() - cost
      and cost >= 1
      and is_whole(region, Int(first), cost, (old self).ledger.role(Int(first)).leaves)
  }

  claim before corrupted() { not region.is_intact }
  claim if region.is_intact { @surplus(region) <= (old self).surplus(region) }
  claim @free == old @free - if result is none { 0 } else { cost }

  if cost > max_shelved or @shelves[cost] == no_fragment { return none }
  first_leaf = @shelves[cost]
  proof if region.is_intact { steps.unshelving(@ledger, region, cost) }
  @ledger = proof_only(@ledger.unshelved(cost))
  @shelves[cost] = region.slot(first_leaf, 0)
  region.prefetch(@shelves[cost])
  @free = checked_size(@free - cost)
  first_leaf
}

// Hands out this many consecutive fragments, if there are enough that have never been used, and
// returns the first.
pub fn Stock.withdraw_unused(edit self, region: Region, count: Size) -> Fragment? {
  proved require if region.is_intact { @is_valid(region) }
  claim if result is none {
    identical(self, old self) and count > region.count() - @first_unused
  }

  claim if region.is_intact and result is some(first) {
    @is_valid(region)
      and @lacks_just(old self, Int(first), Int(first) + count)
      and @size() == (old self).size() - count
  }

  claim before corrupted() { not region.is_intact }
  claim if region.is_intact { @surplus(region) <= (old self).surplus(region) }

  first = @first_unused
  if count > region.fragment_count() - first { return none }
  proof if region.is_intact { steps.using(@ledger, region, first, first + count) }
  @ledger = proof_only(@ledger.with_range(first, first + count, Role {}))
  @free = checked_size(@free - count)
  @first_unused = u32.of(first + count) else corrupted()
  Fragment(first)
}

// Only a proof sees this. It counts part of an array or a queue as the stock's, before one of the
// calls below puts it in the waiting lists.
pub inline fn Stock.adopt(edit self, piece: ProofOnly<Ledger>) {
  claim @has_adopted(old self, piece)

  @ledger = proof_only(@ledger.merged(piece))
}

// Accepts a whole tree. One leaf becomes free at once, and the rest awaits release.
pub fn Stock.discard(edit self, edit region: Region, root: Fragment, height: Size) {
  proved require if region.is_intact { @is_ready_for(region, Int(root), height, first: 0) }
  claim if region.is_intact { @has_accepted(old self, region, old region, Int(root)) }
  claim @free == old @free + 1
  claim before corrupted() { not (old region).is_intact }
  claim slot_accesses() <= 4 * height + 1

  leaf = @detach_first_leaf(edit region, root, height)
  @add_free(edit region, leaf)
}

// Accepts a short tree, and makes all of it free while it's likely to be in the cache.
pub fn Stock.discard_short(
  edit self,
  edit region: Region,
  root: Fragment,
  height: Size,
  cost: Size,
) {
  proved require if region.is_intact {
    @is_ready_for(region, Int(root), height, first: 0)
      and cost >= 1
      and (height != 1 or @ledger.role(Int(root)).end == cost - 1)
  }

  claim if region.is_intact { @has_accepted(old self, region, old region, Int(root)) }
  claim before corrupted() { not (old region).is_intact }
  claim @free < old @free + cost + region.geometry.fanout() or cost == 0
  claim slot_accesses() <= 4 * height + 1 + 64 * cost
  claim @free >= old @free

  if height == 1 {
    @give_back_twig(region, root)
    spec given = self
    for slot in reverse 0..cost - 1 {
      invariant slot_accesses() <= 2 * max(cost - 1 - slot, 0)
      invariant cost == 0 or @free == old @free + cost - 1 - slot
      invariant if region.is_intact {
        @follows(given, region, old region) and every one in 0..region.count() {
          @has(one)
            == (given.has(one)
              or ((old @ledger).is_child(one, Int(root))
                and (old @ledger).role(one).position >= slot))
        }
      }

      // This step is for speed. The proof is found without it, but only by a long search.
      prove if region.is_intact {
        leaf = region.word(Int(root), slot)
        leaf == (old region).word(Int(root), slot)
          and region.has(leaf)
          and (old @ledger).is_child(leaf, Int(root))
          and (old @ledger).role(leaf).position == slot
      }

      @add_free(edit region, region.slot(root, slot))
    }

    @add_free(edit region, root)
  } else {
    @discard(edit region, root, height)
    @release(edit region, checked_size(cost - 1))
  }
}

// Accepts an index fragment's last children, from slot `first` up to `end`, and empties those
// slots.
pub fn Stock.cut_off_children(
  edit self,
  edit region: Region,
  node: Fragment,
  height: Size,
  first: Size,
  end: Size,
) {
  proved require if region.is_intact {
    height >= 1
      and first >= 1
      and @is_ready_for(region, Int(node), height, first)
      and @ledger.role(Int(node)).end == end
      and every slot in end..region.geometry.fanout() { region.word(Int(node), slot) == empty_slot }
  }

  claim if region.is_intact {
    @follows(old self, region, old region)
      and @lacks_just(old self, Int(node), Int(node) + 1)
      and every slot in 0..region.geometry.fanout() {
        region.word(Int(node), slot)
          == if slot < first { (old region).word(Int(node), slot) } else { empty_slot }
      }
  }

  claim if region.is_intact { old @free <= @free <= old @free + end - first }
  claim before corrupted() { not (old region).is_intact }
  claim @free <= old @free + 1
  claim slot_accesses() <= 4 * height + 6
  claim before Region.slots_address(_, _, _, slots) { slots <= max(end - first, 1) }

  if first == end { return @give_back(region, node) }

  child = region.slot(node, first)
  @split(region, node, child)
  leaf = @detach_first_leaf(edit region, child, checked_size(height - 1))
  spec was = region
  prove if region.is_intact {
    @is_ready_for(region, Int(node), height, first + 1)
      and @lacks_just(old self, Int(leaf), Int(leaf) + 1)
  }

  if first + 1 == end {
    @give_back(region, node)
    region.set_slot(node, first, no_fragment)
    proof if region.is_intact { stays_valid(self, was, region) }
    @add_free(edit region, leaf)
  } else {
    // The leaf becomes the parent of the other children, so that none of them has to be visited.
    region.move_slots(node, first, end, to: leaf)
    proof if region.is_intact { steps.moving(@ledger, was, region, Int(node), Int(leaf)) }
    @ledger = proof_only(@ledger.moved(Int(node), Int(leaf)))
    prove if region.is_intact { @is_ready_for(region, Int(leaf), height, first: 1) }
    @discard_headless(edit region, leaf, height)
  }
}

// Makes at least this many of the waiting fragments free, or all of them if there are fewer.
pub fn Stock.release(edit self, edit region: Region, count: Size) {
  proved require if region.is_intact { @is_valid(region) }
  claim if region.is_intact {
    @is_rearranged(old self, region, old region) and @free >= min(old @free + count, @size())
  }

  claim before corrupted() { not (old region).is_intact }
  claim old @free <= @free < old @free + count + region.geometry.fanout()
  claim slot_accesses() <= 64 * count
  claim before Region.slots_address(_, _, _, slots) { slots == 1 }

  goal = @free + count
  while @free < goal and @occupied != 0 {
    invariant if region.is_intact { @is_rearranged(old self, region, old region) }

    // It passes its goal by less than a twig.
    invariant old @free <= @free < goal + region.geometry.fanout()
    invariant slot_accesses() <= 64 * min(@free - old @free, count)
    decreases goal - @free

    @release_next(edit region)
  }

  proof if region.is_intact and @occupied == 0 { all_is_free(self, region) }
}

// Makes one waiting fragment free, or a whole twig and its leaves.
fn Stock.release_next(edit self, edit region: Region) {
  proved require if region.is_intact { @is_valid(region) and @occupied != 0 }
  claim if region.is_intact {
    @is_rearranged(old self, region, old region) and @free_list != no_fragment
  }

  claim old @free < @free <= old @free + region.geometry.fanout()
  claim before corrupted() { not (old region).is_intact }
  claim if region.is_intact and old @free_list == no_fragment { @surplus(region) == old @free }
  claim slot_accesses() <= 64
  claim before Region.slots_address(_, _, _, slots) { slots == 1 }

  edit list = @waiting[0]
  twig = list.head
  last_slot = region.geometry.fanout() - 1
  if twig == no_fragment or list.next_slot > 1 or region.slot(twig, last_slot) == no_fragment {
    fragment = @detach_next(edit region)
    return @add_free(edit region, fragment)
  }

  // A full twig that has lost its first leaf is laid out just like a full batch.
  list.head = region.slot(twig, 0)
  if list.head == no_fragment { @occupied &= ~u32(1) }
  @free = checked_size(@free + last_slot + 1)
  if @free_list == no_fragment {
    region.set_slot(twig, 0, no_fragment)
    @free_list = twig
  } else {
    // It goes second, because `room` belongs to the present head.
    region.set_slot(twig, 0, region.slot(@free_list, 0))
    region.set_slot(@free_list, 0, twig)
  }

  proof if region.is_intact { steps.releasing_a_twig(@ledger, old region, region) }
  @ledger = proof_only(@ledger.released_twig())
}

// Accepts a single fragment, which is free at once.
pub inline fn Stock.add_free(edit self, edit region: Region, fragment: Fragment) {
  proved require if region.is_intact {
    @agrees(region) and region.has(Int(fragment)) and not @has(Int(fragment))
  }

  claim if region.is_intact {
    @agrees(region)
      and @ledger.spares(old @ledger, region, old region, Int(fragment), Int(fragment))
      and @ledger.role(Int(fragment)).hold != :nothing
      and @size() == (old self).size() + 1
      and @free_list != no_fragment
  }

  claim @free == old @free + 1
  claim before corrupted() { not (old region).is_intact }
  claim if old @free_list == no_fragment and old @room == 0 {
    @room == region.geometry.fanout() - 1
  }

  claim slot_accesses() <= 1

  @free = checked_size(@free + 1)
  if @room > 0 {
    region.set_slot(@free_list, @room, fragment)
    proof if region.is_intact { steps.listing(@ledger, old region, region, Int(fragment)) }
    @ledger = proof_only(@ledger.listed(Int(@free_list), Int(fragment)))
    @room -= 1
  } else {
    region.set_slot(fragment, 0, @free_list)
    proof if region.is_intact {
      steps.starting_a_batch(@ledger, old region, region, Int(fragment))
    }

    @ledger = proof_only(@ledger.with_batch(Int(fragment), region.geometry.fanout()))
    @free_list = fragment
    @room = region.geometry.fanout() - 1
  }
}

inline fn Stock.remove_free(edit self, region: Region) -> Fragment {
  proved require if region.is_intact { @is_valid(region) and @free_list != no_fragment }
  claim if region.is_intact {
    @is_valid(region)
      and @lacks_just(old self, Int(result), Int(result) + 1)
      and @size() == (old self).size() - 1
  }

  claim before corrupted() { not region.is_intact }
  claim if region.is_intact { @surplus(region) <= (old self).surplus(region) }

  head = @free_list
  proof if region.is_intact { steps.something_is_free(@ledger, Int(head)) }
  @free = checked_size(@free - 1)
  if @room < region.geometry.fanout() - 1 {
    @room += 1
    proof if region.is_intact { steps.splitting(@ledger, region, Int(head)) }
    @ledger = proof_only(@ledger.split(Int(head), region.word(Int(head), @room)))
    return region.slot(head, @room)
  }

  proof if region.is_intact { steps.popping(@ledger, region, 0, Role {}) }
  @ledger = proof_only(@ledger.popped(0, Role {}))
  @free_list = region.slot(head, 0)
  @room = 0
  region.prefetch(@free_list)
  head
}

// Takes one fragment out of the waiting trees. Working on the lowest list first yields a tree's
// leaves in order, so that those which were adjacent tend to be so again when they're next used.
inline fn Stock.detach_next(edit self, edit region: Region) -> Fragment {
  proved require if region.is_intact { @is_valid(region) and @occupied != 0 }
  claim if region.is_intact {
    @follows(old self, region, old region)
      and @lacks_just(old self, Int(result), Int(result) + 1)
      and @size() == (old self).size() - 1
  }

  claim before corrupted() { not (old region).is_intact }
  claim slot_accesses() <= 62
  claim before Region.slots_address(_, _, _, slots) { slots == 1 }

  level = @occupied.trailing_zeros()
  proof if region.is_intact { the_lowest_bit_is_set(@occupied) }
  check(level < max_height)
  edit list = @waiting[level]
  node = list.head
  proof if region.is_intact {
    prove Int(node) == @ledger.head(level + 1) and region.has(Int(node))
    prove @ledger.is_held(region, Int(node)) and @ledger.holds_its_own(region, Int(node))
  }

  child = region.child(node, list.next_slot)
  if child != no_fragment {
    list.next_slot += 1
    if level > 0 { region.prefetch(region.child(node, list.next_slot)) }
    proof if region.is_intact { steps.splitting(@ledger, region, Int(node)) }
    @ledger = proof_only(@ledger.split(Int(node), Int(child)))
    return @detach_first_leaf(edit region, child, level)
  }

  list = WaitingList { head: region.slot(node, 0) }
  if list.head == no_fragment { @occupied &= ~(u32(1) << level) }
  proof if region.is_intact { steps.popping(@ledger, region, level + 1, Role {}) }
  @ledger = proof_only(@ledger.popped(level + 1, Role {}))
  node
}

// Returns a tree's first leaf, and leaves the rest of the tree waiting.
inline fn Stock.detach_first_leaf(
  edit self,
  edit region: Region,
  root: Fragment,
  height: Size,
) -> Fragment {
  proved require if region.is_intact {
    @agrees(region) and @ledger.is_root(region, Int(root), height, first: 0)
  }

  claim if region.is_intact {
    @has_descended(old self, region, old region, Int(root), Int(result), 0)
  }

  claim before corrupted() { not (old region).is_intact }
  claim slot_accesses() <= 4 * height
  claim before Region.slots_address(_, _, _, slots) { slots == 1 }

  var node = root
  for level in reverse 0..height {
    invariant slot_accesses() <= 4 * (height - level)
    invariant if region.is_intact {
      @has_descended(old self, region, old region, Int(root), Int(node), level)
    }

    first_child = region.slot(node, 0)
    @split(region, node, first_child)
    @discard_headless(edit region, node, level + 1)
    node = first_child
  }

  node
}

// Accepts an index fragment and all its children but the first, which stays with the caller.
pub fn Stock.discard_headless(edit self, edit region: Region, node: Fragment, height: Size) {
  proved require if region.is_intact {
    height >= 1 and @agrees(region) and @ledger.is_root(region, Int(node), height, first: 1)
  }

  claim if region.is_intact {
    @agrees(region)
      and @ledger.spares(old @ledger, region, old region, Int(node), Int(node))
      and @ledger.role(Int(node)).hold != :nothing
      and @size() == (old self).size()
      and @ledger.role(Int(node)).height == height
  }

  claim if region.is_intact and (old self).is_ready_for(old region, Int(node), height, first: 1) {
    @has_accepted(old self, region, old region, Int(node))
  }

  claim before corrupted() { not (old region).is_intact }
  claim slot_accesses() <= 3

  check(1 <= height <= max_height)
  edit list = @waiting[height - 1]
  if list.head == no_fragment {
    region.set_slot(node, 0, no_fragment)
    list.head = node
    @occupied |= u32(1) << (height - 1)
  } else {
    // It goes second, because `next_slot` belongs to the present head.
    region.set_slot(node, 0, region.slot(list.head, 0))
    region.set_slot(list.head, 0, node)
  }

  proof if region.is_intact {
    steps.joining(@ledger, old region, region, height, Int(node))
  }

  @ledger = proof_only(@ledger.joined(height, Int(node)))
}
