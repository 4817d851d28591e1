// A ledger still describes the region after each change that the stock makes to both.

part of ledger

// The ledger says nothing about the fragments that the stock doesn't have.
pub proof fn writing_elsewhere(ledger: Ledger, before: Region, region: Region) {
  require ledger.describes(before), region.is_cut_like(before)
  require every one in 0..region.count() {
    not ledger.has(one) or region.page(one) == before.page(one)
  }

  claim ledger.describes(region)
}

// The node has been linked in behind a chain's head, or as its only member.
spec fn has_linked(region: Region, before: Region, head: Int, node: Int) -> Bool {
  region.is_cut_like(before)
    and (every one in 0..region.count() {
      one == node or one == head or region.page(one) == before.page(one)
    })
    and (every slot in 1..region.geometry.fanout() {
      region.word(node, slot) == before.word(node, slot)
    })
    and if head == empty_slot {
      region.word(node, 0) == empty_slot
    } else {
      region.word(node, 0) == before.word(head, 0)
        and region.word(head, 0) == node
        and every slot in 1..region.geometry.fanout() {
          region.word(head, slot) == before.word(head, slot)
        }
    }
}

pub proof fn joining(ledger: Ledger, before: Region, region: Region, chain: Int, node: Int) {
  spec head = ledger.head(chain)

  require ledger.describes(before),
    before.has(node),
    ledger.is_loose(node),
    ledger.role(node).first == 1
  require chain == if ledger.role(node).is_free { 0 } else { ledger.role(node).height }
  require has_linked(region, before, head, node)

  claim ledger.joined(chain, node).describes(region)

  after = ledger.joined(chain, node)
  prove before.has(node) and ledger.holds_its_own(before, node)
  if ledger.chain(chain).is_empty() {
    prove after.chains_are_held()
    prove every one in 0..region.count() { after.is_held(region, one) } by { cases one == node }
    prove every one in 0..region.count() { after.holds_its_own(region, one) } by {
      cases one == node
    }
  } else {
    prove before.has(head) and ledger.is_held(before, head) and ledger.holds_its_own(before, head)
    prove after.chains_are_held()
    prove every one in 0..region.count() { after.is_held(region, one) } by {
      prove ledger.is_held(before, one)
    }

    prove every one in 0..region.count() { after.holds_its_own(region, one) } by {
      prove ledger.holds_its_own(before, one)
    }
  }
}

pub proof fn splitting(ledger: Ledger, region: Region, node: Int) {
  spec role = ledger.role(node)

  require ledger.describes(region), region.has(node), role.height > 0, role.first < role.end
  require role.hold == :nothing or (role.hold == :chain and ledger.head(role.holder) == node)

  claim ledger.split(node, region.word(node, role.first)).describes(region)
}

// A head that has no children left can leave the stock. A twig can become loose.
pub proof fn popping(ledger: Ledger, region: Region, chain: Int, role: Role) {
  spec was = ledger.role(ledger.head(chain))

  require ledger.describes(region), 0 <= chain < first_shelf, not ledger.chain(chain).is_empty()
  require (was.first == was.end and role == Role {}) or role == Role { ..was, hold: :nothing }

  claim ledger.popped(chain, role).describes(region)
}

pub proof fn starting_a_batch(ledger: Ledger, before: Region, region: Region, fragment: Int) {
  spec fanout = region.geometry.fanout()

  require ledger.describes(before), before.has(fragment), not ledger.has(fragment)
  require ledger.chain(0).is_empty() or ledger.role(ledger.head(0)).first == 1
  require region.differs_in(before, fragment), region.word(fragment, 0) == ledger.head(0)

  claim ledger.with_batch(fragment, fanout).describes(region)
}

pub proof fn listing(ledger: Ledger, before: Region, region: Region, fragment: Int) {
  spec batch = ledger.head(0)
  spec slot = ledger.role(batch).first - 1

  require ledger.describes(before), before.has(fragment), not ledger.has(fragment)
  require not ledger.chain(0).is_empty(), slot >= 1
  require region.differs_in_slots(before, batch, slot, slot + 1),
    region.word(batch, slot) == fragment

  claim ledger.listed(batch, fragment).describes(region)
}

proof fn children_are_held(ledger: Ledger, region: Region, node: Int, end: Int) {
  spec role = ledger.role(node)
  spec listed = region.children(node, role.first, end)

  require ledger.describes(region), region.has(node), role.height > 0, role.first <= end <= role.end

  claim listed.size == end - role.first and is_distinct(listed)
  claim every one in listed { region.has(one) }
  claim every one in 0..region.count() {
    listed.has(one) == (ledger.is_child(one, node) and ledger.role(one).position < end)
  }
}

pub proof fn unlisting(ledger: Ledger, region: Region, count: Int) {
  spec batch = ledger.head(0)
  spec first = ledger.role(batch).first
  spec after = ledger.unlisted(batch, count)

  require ledger.describes(region), not ledger.chain(0).is_empty()
  require 0 <= count, first + count <= region.geometry.fanout()

  claim after.describes(region)
  claim after.size() == ledger.size() - count and after.free_count() == ledger.free_count() - count

  children_are_held(ledger, region, batch, first + count)
  taken = region.children(batch, first, first + count)
  count_grows(ledger.count(), one => after.has(one), one => ledger.has(one), taken)
  count_grows(
    ledger.count(),
    one => after.role(one).is_free,
    one => ledger.role(one).is_free,
    taken,
  )
}

proof fn freeing(ledger: Ledger, region: Region, twig: Int) {
  spec role = ledger.role(twig)
  spec after = ledger.freed(twig)

  require ledger.describes(region), region.has(twig), ledger.is_loose(twig), not role.is_free
  require role.height == 1, role.first == 1, role.end == region.geometry.fanout()

  claim after.describes(region)
  claim after.size() == ledger.size() and after.free_count() == ledger.free_count() + role.end

  children_are_held(ledger, region, twig, role.end)
  count_same(range_list(0, ledger.count()), one => after.has(one), one => ledger.has(one))
  count_grows(
    ledger.count(),
    one => ledger.role(one).is_free,
    one => after.role(one).is_free,
    region.children(twig, 1, role.end) + [twig],
  )
}

pub proof fn releasing_a_twig(ledger: Ledger, before: Region, region: Region) {
  spec twig = ledger.head(1)
  spec after = ledger.released_twig()
  spec fanout = before.geometry.fanout()

  require ledger.describes(before), twig != empty_slot
  require ledger.role(twig).first == 1, before.word(twig, fanout - 1) != empty_slot
  require has_linked(region, before, ledger.head(0), twig)

  claim after.describes(region) and after.size() == ledger.size()
  claim after.free_count() == ledger.free_count() + fanout
  claim after.spares(ledger, region, before, -1, -1)
  claim every one in 0..region.count() {
    (after.role(one).hold == :unused) == (ledger.role(one).hold == :unused)
      and after.role(one).first == ledger.role(one).first
  }

  claim after.head(0) == (if ledger.head(0) == empty_slot { twig } else { ledger.head(0) })
  claim after.head(1) == before.word(twig, 0)
    and (after.head(1) == empty_slot or after.role(after.head(1)).first == 1)
  claim every chain in 2..chain_count { after.head(chain) == ledger.head(chain) }

  prove before.has(twig) and ledger.is_held(before, twig) and ledger.holds_its_own(before, twig)
  loose = Role { ..ledger.role(twig), hold: :nothing }
  popping(ledger, before, 1, loose)
  freeing(ledger.popped(1, loose), before, twig)
  joining(ledger.popped(1, loose).freed(twig), before, region, 0, twig)
  prove after.chain(1) == ledger.chain(1)[..ledger.chain(1).size - 1]
  prove after.head(1) == ledger.link(1, ledger.role(twig).position - 1)
  if after.head(1) != empty_slot {
    prove before.has(after.head(1)) and ledger.is_held(before, after.head(1))
    prove ledger.role(after.head(1)).first == 1
  }
}

pub proof fn returning_a_twig(ledger: Ledger, region: Region, twig: Int) {
  spec after = ledger.without_twig(twig)

  require ledger.describes(region), ledger.is_root(region, twig, 1, first: 0)

  claim after.describes(region) and after.free_count() == ledger.free_count()

  count_same(
    range_list(0, ledger.count()),
    one => after.role(one).is_free,
    one => ledger.role(one).is_free,
  )
  prove every one in 0..region.count() {
    after.role(one).height >= 0 and after.is_held(region, one)
  } by {
    if ledger.role(one).hold == :parent { prove ledger.is_held(region, ledger.role(one).holder) }
  }

  prove every one in 0..region.count() { after.holds_its_own(region, one) }
}

// How the counts differ when consecutive fragments are free in one ledger, and absent from another.
proof fn counting_a_range(with_them: Ledger, without: Ledger, start: Int, end: Int) {
  require with_them.count() == without.count(), 0 <= start <= end <= without.count()
  require every one in 0..without.count() {
    if start <= one < end {
      with_them.has(one)
        and with_them.role(one).is_free
        and not without.has(one)
        and not without.role(one).is_free
    } else {
      with_them.role(one) == without.role(one)
    }
  }

  claim with_them.size() == without.size() + end - start
  claim with_them.free_count() == without.free_count() + end - start

  count_grows(
    without.count(),
    one => without.has(one),
    one => with_them.has(one),
    range_list(start, end),
  )
  count_grows(
    without.count(),
    one => without.role(one).is_free,
    one => with_them.role(one).is_free,
    range_list(start, end),
  )
}

pub proof fn using(ledger: Ledger, region: Region, start: Int, end: Int) {
  spec after = ledger.with_range(start, end, Role {})

  require ledger.describes(region), 0 <= start <= end <= region.count()
  require every one in start..end { ledger.role(one).hold == :unused }

  claim after.describes(region)
  claim after.size() == ledger.size() - (end - start)
    and after.free_count() == ledger.free_count() - (end - start)

  counting_a_range(ledger, after, start, end)
}

pub proof fn shelving(
  ledger: Ledger,
  before: Region,
  region: Region,
  first: Int,
  cost: Int,
  leaves: Int,
) {
  spec after = ledger.shelved(first, cost, leaves)

  require ledger.describes(before),
    0 <= first,
    1 <= cost < chain_count - first_shelf,
    first + cost <= before.count()
  require leaves >= 1, cost == tree_size(leaves, before.geometry.fanout())
  require every one in first..first + cost {
    not ledger.has(one)
      and (one == first or suits_consecutive(before.geometry, first, leaves, one, before.page(one)))
  }

  require region.differs_in(before, first), region.word(first, 0) == ledger.head(first_shelf + cost)

  claim after.describes(region)
  claim after.size() == ledger.size() + cost and after.free_count() == ledger.free_count() + cost

  counting_a_range(after, ledger, first, first + cost)
  prove after.chains_are_held()
  prove every one in 0..region.count() {
    after.role(one).height >= 0 and after.is_held(region, one)
  } by {
    prove ledger.is_held(before, one)
  }

  prove every one in 0..region.count() { after.holds_its_own(region, one) } by {
    prove ledger.holds_its_own(before, one)
  }
}

pub proof fn unshelving(ledger: Ledger, region: Region, cost: Int) {
  spec first = ledger.head(first_shelf + cost)
  spec after = ledger.unshelved(cost)

  require ledger.describes(region), 0 <= cost < chain_count - first_shelf, first != empty_slot

  claim after.describes(region)
  claim after.size() == ledger.size() - cost and after.free_count() == ledger.free_count() - cost

  counting_a_range(ledger, after, first, first + cost)
}

pub proof fn merging(ledger: Ledger, region: Region, piece: Ledger, root: Int) {
  spec after = ledger.merged(piece)

  require ledger.describes(region), piece.is_piece(region, root)
  require every one in 0..region.count() { not ledger.has(one) or not piece.has(one) }

  claim after.describes(region) and after.free_count() == ledger.free_count()

  count_same(
    range_list(0, ledger.count()),
    one => after.role(one).is_free,
    one => ledger.role(one).is_free,
  )
}

// A loose node that has no children left goes back to its array.
pub proof fn returning(ledger: Ledger, region: Region, node: Int) {
  require ledger.describes(region), region.has(node), ledger.is_loose(node)
  require ledger.role(node).first == ledger.role(node).end

  claim ledger.with_role(node, Role {}).describes(region)
}

pub proof fn moving(ledger: Ledger, before: Region, region: Region, node: Int, to: Int) {
  spec role = ledger.role(node)
  spec after = ledger.moved(node, to)

  require ledger.describes(before),
    before.has(node),
    ledger.is_loose(node),
    not role.is_free,
    role.first >= 1
  require before.has(to),
    not ledger.has(to),
    region.has_moved_slots(before, node, role.first - 1, role.end, to)

  claim after.describes(region) and after.free_count() == ledger.free_count()
  claim every chain in 0..chain_count {
    head = ledger.head(chain)
    after.head(chain) == head and (head == empty_slot or after.role(head) == ledger.role(head))
  }

  count_same(
    range_list(0, ledger.count()),
    one => after.role(one).is_free,
    one => ledger.role(one).is_free,
  )
  prove ledger.holds_its_own(before, node)
  prove after.chains_are_held()
  prove every one in 0..region.count() {
    after.role(one).height >= 0 and after.is_held(region, one)
  } by {
    prove ledger.is_held(before, one)
    cases one == node, one == to, ledger.is_child(one, node)
  }

  prove after.holds_its_own(region, to)
  prove every one in 0..region.count() { after.holds_its_own(region, one) } by {
    prove ledger.holds_its_own(before, one)
  }
}

// Every waiting fragment lies under one that's in a waiting list, or is loose.
proof fn waits_under_a_root(ledger: Ledger, region: Region, fragment: Int) {
  require ledger.describes(region), region.has(fragment), ledger.has(fragment)
  require every one in 0..region.count() { not ledger.is_loose(one) }
  require every chain in 1..first_shelf { ledger.chain(chain).is_empty() }
  decreases first_shelf - ledger.role(fragment).height

  claim ledger.role(fragment).is_free

  if ledger.role(fragment).hold == :parent {
    waits_under_a_root(ledger, region, ledger.role(fragment).holder)
  }
}

// With nothing in the waiting lists, all of the stock is free.
pub proof fn nothing_waits(ledger: Ledger, region: Region) {
  require ledger.describes(region), every one in 0..region.count() { not ledger.is_loose(one) }
  require every chain in 1..first_shelf { ledger.chain(chain).is_empty() }

  claim ledger.free_count() == ledger.size()

  prove every one in 0..region.count() { ledger.has(one) == ledger.role(one).is_free } by {
    if ledger.has(one) { waits_under_a_root(ledger, region, one) }
  }
}

pub proof fn something_is_free(ledger: Ledger, fragment: Int) {
  require 0 <= fragment < ledger.count(), ledger.role(fragment).is_free

  claim ledger.free_count() > 0

  prove ledger.with_role(fragment, Role {}).free_count() >= 0
}

// With nothing in any chain, and nothing unused, the stock is empty.
pub proof fn nothing_is_left(ledger: Ledger, region: Region) {
  require ledger.describes(region)
  require every one in 0..region.count() {
    not ledger.is_loose(one) and ledger.role(one).hold != :unused
  }

  require every chain in 0..chain_count { ledger.chain(chain).is_empty() }

  claim ledger.size() == 0

  nothing_waits(ledger, region)
  prove every one in 0..region.count() { not ledger.role(one).is_free }
}
