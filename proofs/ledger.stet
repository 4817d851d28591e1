// What the stock has done with each fragment. Only proofs keep this, and they show that the links
// in the region agree with it.
//
// The stock's lists are all called chains here. A batch of free fragments and a waiting tree are
// both nodes with children, so one set of rules covers them.

part ledger_steps

import ../geometry { Geometry, tree_size }
import ../region { Region, empty_slot }
import ./counting { count_grows, how_many, is_distinct }
import ./layout { suits_consecutive }

// Chain 0 is the free list, and chains 1 to 16 are the waiting lists of those heights. The shelves
// follow.
pub const first_shelf = 17
pub const chain_count = 81

// What leads the stock to a fragment. If nothing does, it's in use or is being worked on.
pub type Hold = nothing | unused | parent | chain | shelved_tree

pub spec data Role {
  hold: Hold = :nothing,
  // Its parent and its slot there, or its chain and its place from the far end. In a shelved tree,
  // the holder is the first leaf.
  holder: Int = 0,
  position: Int = 0,
  // Unless its height is 0, it has children in the slots from `first` up to `end`.
  height: Int = 0,
  first: Int = 0,
  end: Int = 0,
  is_free: Bool = false,
  // The first leaf of a shelved tree records how many there are.
  leaves: Int = 0,
}

pub spec data Ledger { roles: [Role], chains: [[Int]] }

pub spec fn Ledger.role(self, fragment: Int) -> Role {
  opaque
  if 0 <= fragment < @roles.size { @roles[fragment] } else { Role {} }
}

pub spec fn Ledger.count(self) -> Int {
  opaque

  claim result >= 0

  @roles.size
}

pub spec fn Ledger.chain(self, chain: Int) -> [Int] {
  opaque
  if 0 <= chain < @chains.size { @chains[chain] } else { [] }
}

// The link to the fragment at a position in a chain, which is empty beyond the far end.
pub spec fn Ledger.link(self, chain: Int, position: Int) -> Int {
  if 0 <= position < @chain(chain).size { @chain(chain)[position] } else { empty_slot }
}

pub spec fn Ledger.head(self, chain: Int) -> Int { @link(chain, @chain(chain).size - 1) }

// Whether the stock has a fragment.
pub spec fn Ledger.has(self, fragment: Int) -> Bool {
  @role(fragment).hold != :nothing or @role(fragment).height > 0
}

// Whether it's the root of a waiting tree that's being worked on, and so is in no waiting list.
pub spec fn Ledger.is_loose(self, fragment: Int) -> Bool {
  @role(fragment).hold == :nothing and @role(fragment).height > 0
}

pub spec fn Ledger.size(self) -> Int {
  opaque

  claim 0 <= result <= @count()

  how_many(@count(), one => @has(one))
}

pub spec fn Ledger.free_count(self) -> Int {
  opaque

  claim 0 <= result <= @count()

  how_many(@count(), one => @role(one).is_free)
}

// What holds this fragment really leads to it.
pub spec fn Ledger.is_held(self, region: Region, fragment: Int) -> Bool {
  role = @role(fragment)
  above = @role(role.holder)
  match role.hold {
    :nothing => role.height > 0 or not role.is_free
    :unused => role.is_free and role.height == 0
    :parent => 0 <= role.holder < @count()
      and role.first == 0
      and above.height == role.height + 1
      and above.is_free == role.is_free
      and above.first <= role.position < above.end
      and region.word(role.holder, role.position) == fragment
    :chain => 0 <= role.holder < chain_count
      and 0 <= role.position < @chain(role.holder).size
      and @chain(role.holder)[role.position] == fragment
      and region.word(fragment, 0) == @link(role.holder, role.position - 1)
      and role.height == (if role.holder < first_shelf { max(role.holder, 1) } else { 0 })
      and role.is_free == (role.holder == 0 or role.holder >= first_shelf)
      and (role.first == 1
        or (role.first > 1 and role.height > 0 and role.position == @chain(role.holder).size - 1))
    :shelved_tree => role.is_free
      and role.height == 0
      and above.hold == :chain
      and 0 <= role.holder < fragment < role.holder + above.holder - first_shelf
      and suits_consecutive(
        region.geometry,
        role.holder,
        above.leaves,
        fragment,
        region.page(fragment),
      )
  }
}

// Whatever this fragment leads to is held by it.
pub spec fn Ledger.holds_its_own(self, region: Region, fragment: Int) -> Bool {
  role = @role(fragment)
  fanout = region.geometry.fanout()
  cost = role.holder - first_shelf
  if role.height > 0 {
    role.height < first_shelf
      and 0 <= role.first <= role.end
      and 1 <= role.end <= fanout
      and (not role.is_free or (role.end == fanout and role.height == 1))
      and every slot in role.first..fanout {
        child = region.word(fragment, slot)
        if slot < role.end {
          child < @count()
            and @role(child).hold == :parent
            and @role(child).holder == fragment
            and @role(child).position == slot
        } else {
          child == empty_slot or role.end < slot < fanout - 1
        }
      }
  } else if role.hold == :chain {
    role.leaves >= 1
      and cost >= 1
      and cost == tree_size(role.leaves, fanout)
      and fragment + cost <= @count()
      and every other in fragment + 1..fragment + cost {
        @role(other).hold == :shelved_tree and @role(other).holder == fragment
      }
  } else {
    true
  }
}

pub spec fn Ledger.chains_are_held(self) -> Bool {
  every chain in 0..chain_count {
    every position, one in @chain(chain) {
      0 <= one < @count()
        and @role(one).hold == :chain
        and @role(one).holder == chain
        and @role(one).position == position
    }
  }
}

// The region's links are as the ledger says.
pub spec fn Ledger.describes(self, region: Region) -> Bool {
  opaque
  @count() == region.count()
    and @count() <= empty_slot
    and @chains_are_held()
    and (every one in 0..@count() { @role(one).height >= 0 and @is_held(region, one) })
    and (every one in 0..@count() { @holds_its_own(region, one) })
}

// The ledger that gives each fragment a new role.
pub spec fn Ledger.with_roles(self, role_of: fn(Int) -> Role) -> Ledger {
  opaque

  claim result.count() == @count()
  claim every one in 0..@count() { result.role(one) == role_of(one) }
  claim every chain in 0..chain_count { result.chain(chain) == @chain(chain) }

  Ledger { ..self, roles: range_list(0, @count()).map(role_of) }
}

pub spec fn Ledger.with_role(self, fragment: Int, role: Role) -> Ledger {
  opaque

  claim result.count() == @count()
  claim every one in 0..@count() {
    result.role(one) == if one == fragment { role } else { @role(one) }
  }

  claim every chain in 0..chain_count { result.chain(chain) == @chain(chain) }
  claim if 0 <= fragment < @count() {
    result.size() == @size() + Int(result.has(fragment)) - Int(@has(fragment))
      and result.free_count() == @free_count() + Int(role.is_free) - Int(@role(fragment).is_free)
  }

  after = @with_roles(one => if one == fragment { role } else { @role(one) })
  proof if 0 <= fragment < @count() {
    count_differs_at(range_list(0, @count()), fragment, one => after.has(one), one => @has(one))
    count_differs_at(
      range_list(0, @count()),
      fragment,
      one => after.role(one).is_free,
      one => @role(one).is_free,
    )
  }

  after
}

pub spec fn Ledger.with_chain(self, chain: Int, members: [Int]) -> Ledger {
  opaque

  claim result.count() == @count()
    and result.size() == @size()
    and result.free_count() == @free_count()
  claim every one in 0..@count() { result.role(one) == @role(one) }
  claim every other in 0..chain_count {
    result.chain(other) == if other == chain { members } else { @chain(other) }
  }

  Ledger {
    ..self,
    chains: range_list(0, chain_count)
      .map(other => if other == chain { members } else { @chain(other) }),
  }
}

// A fragment becomes the head of a chain.
pub spec fn Ledger.pushed(self, chain: Int, fragment: Int, role: Role) -> Ledger {
  @with_role(fragment, Role { ..role, hold: :chain, holder: chain, position: @chain(chain).size })
    .with_chain(chain, @chain(chain) + [fragment])
}

// The head of a chain leaves it, and takes this role.
pub spec fn Ledger.popped(self, chain: Int, role: Role) -> Ledger {
  @with_role(@head(chain), role).with_chain(chain, @chain(chain)[..max(@chain(chain).size - 1, 0)])
}

// A fragment joins a chain, just behind any head.
pub spec fn Ledger.joined(self, chain: Int, node: Int) -> Ledger {
  members = @chain(chain)
  if members.is_empty() { return @pushed(chain, node, @role(node)) }
  last = members.size - 1
  @with_role(node, Role { ..@role(node), hold: :chain, holder: chain, position: last })
    .with_role(members[last], Role { ..@role(members[last]), position: last + 1 })
    .with_chain(chain, members.with_item_at(last, node) + [members[last]])
}

// A node's first remaining child leaves it, with whatever lies under that.
pub spec fn Ledger.split(self, node: Int, child: Int) -> Ledger {
  @with_role(node, Role { ..@role(node), first: @role(node).first + 1 })
    .with_role(child, Role { ..@role(child), hold: :nothing, is_free: false })
}

// A free fragment becomes an empty batch, at the head of the free list.
pub spec fn Ledger.with_batch(self, fragment: Int, fanout: Int) -> Ledger {
  @pushed(0, fragment, Role { height: 1, first: fanout, end: fanout, is_free: true })
}

// A free fragment takes a batch's last vacant slot.
pub spec fn Ledger.listed(self, batch: Int, fragment: Int) -> Ledger {
  position = @role(batch).first - 1
  @with_role(batch, Role { ..@role(batch), first: position })
    .with_role(fragment, Role { hold: :parent, holder: batch, position, is_free: true })
}

pub spec fn Ledger.is_child(self, fragment: Int, node: Int) -> Bool {
  @role(fragment).hold == :parent and @role(fragment).holder == node
}

// Several of a batch's fragments leave the stock.
pub spec fn Ledger.unlisted(self, batch: Int, count: Int) -> Ledger {
  first = @role(batch).first + count
  @with_roles(one => {
    if one == batch {
      Role { ..@role(batch), first }
    } else if @is_child(one, batch) and @role(one).position < first {
      Role {}
    } else {
      @role(one)
    }
  })
}

// A twig and its leaves become a batch.
pub spec fn Ledger.freed(self, twig: Int) -> Ledger {
  @with_roles(one => if one == twig or @is_child(one, twig) {
    Role { ..@role(one), is_free: true }
  } else {
    @role(one)
  })
}

// The first waiting twig moves to the free list.
pub spec fn Ledger.released_twig(self) -> Ledger {
  twig = @head(1)
  @popped(1, Role { ..@role(twig), hold: :nothing }).freed(twig).joined(0, twig)
}

// A loose twig and its leaves are taken out of the stock.
pub spec fn Ledger.without_twig(self, twig: Int) -> Ledger {
  @with_roles(one => if one == twig or @is_child(one, twig) { Role {} } else { @role(one) })
}

// Consecutive fragments take the same role.
pub spec fn Ledger.with_range(self, start: Int, end: Int, role: Role) -> Ledger {
  @with_roles(one => if start <= one < end { role } else { @role(one) })
}

pub spec fn Ledger.shelved(self, first: Int, cost: Int, leaves: Int) -> Ledger {
  @with_range(first + 1, first + cost, Role { hold: :shelved_tree, holder: first, is_free: true })
    .pushed(first_shelf + cost, first, Role { first: 1, is_free: true, leaves })
}

pub spec fn Ledger.unshelved(self, cost: Int) -> Ledger {
  first = @head(first_shelf + cost)
  @with_range(first + 1, first + cost, Role {}).popped(first_shelf + cost, Role {})
}

// The stock takes over the fragments of another ledger.
pub spec fn Ledger.merged(self, piece: Ledger) -> Ledger {
  @with_roles(one => if piece.has(one) { piece.role(one) } else { @role(one) })
}

// A node leaves the stock, and another fragment takes over its children, from slot 1 on.
pub spec fn Ledger.moved(self, node: Int, to: Int) -> Ledger {
  role = @role(node)
  @with_roles(one => {
    if one == node {
      Role {}
    } else if one == to {
      Role { height: role.height, first: 1, end: role.end - role.first + 1 }
    } else if @is_child(one, node) {
      Role { ..@role(one), holder: to, position: @role(one).position - role.first + 1 }
    } else {
      @role(one)
    }
  })
}

pub spec fn Ledger.new(count: Int) -> Ledger {
  opaque

  claim result.count() == max(count, 0)
    and result.size() == result.count()
    and result.free_count() == result.count()
  claim every one in 0..count { result.role(one) == Role { hold: :unused, is_free: true } }
  claim every chain in 0..chain_count { result.chain(chain).is_empty() }

  Ledger { roles: range_list(0, count).map(_ => Role { hold: :unused, is_free: true }), chains: [] }
}

// It has just one tree, which is loose.
pub spec fn Ledger.is_piece(self, region: Region, root: Int) -> Bool {
  @describes(region)
    and region.has(root)
    and @role(root).hold == :nothing
    and every one in 0..@count() {
      not @role(one).is_free and (one == root or not @has(one) or @role(one).hold == :parent)
    }
}

// Nothing holds this fragment, and it has its children from slot `first` on, unless it's a leaf.
pub spec fn Ledger.is_root(self, region: Region, root: Int, height: Int, first: Int) -> Bool {
  region.has(root)
    and @role(root).hold == :nothing
    and not @role(root).is_free
    and @role(root).height == height
    and (height == 0 or @role(root).first == first)
}

// Apart from these two, the same fragments are held by nothing, and none of those has changed.
pub spec fn Ledger.spares(
  self,
  before: Ledger,
  region: Region,
  was: Region,
  one: Int,
  another: Int,
) -> Bool {
  region.is_cut_like(was) and every other in 0..region.count() {
    other == one
      or other == another
      or if before.role(other).hold == :nothing {
        @role(other) == before.role(other) and region.page(other) == was.page(other)
      } else {
        @role(other).hold != :nothing and @role(other).height == before.role(other).height
      }
  }
}
