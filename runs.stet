// Finding a run, for arrays and queues alike. Leaves that are adjacent in the region make one run
// if they have the same twig, up to `max_run_leaves` of them.

import ./checks { corrupted }
import ./region { Fragment, Region }

// A run is measured leaf by leaf before it's handed over, even if only its start will be used.
const max_run_leaves = 64

// A stretch of the region's bytes.
pub data Span { start: Size, end: Size }

pub inline fn Span.size(self) -> Int { @end - @start }

// Returns the leaf in one of a twig's slots, and how many leaves its run covers. That's at least
// one, and otherwise no more than are wanted.
pub inline fn adjacent_leaves(
  region: Region,
  twig: Fragment,
  slot: Size,
  wanted: Int,
) -> (Fragment, Size) {
  spec fanout = region.geometry.fanout()
  spec fits = region.has(Int(twig)) and slot < fanout

  require slot <= 1 << 30

  claim 1 <= result.1 <= max(min(wanted, fanout - slot), 1)
  claim if fits {
    every other in slot..slot + result.1 {
      region.word(Int(twig), other) == Int(result.0) + other - slot
    }
  }

  claim before corrupted() { not fits }

  first = region.slot(twig, slot)
  limit = min(min(region.geometry.fanout() - slot, max_run_leaves), wanted)
  var count = 1
  while count < limit and Int(region.slot(twig, slot + count)) == Int(first) + count {
    invariant 1 <= count <= max(limit, 1)

    // The leaves so far are adjacent.
    invariant if fits {
      every other in slot..slot + count {
        region.word(Int(twig), other) == Int(first) + other - slot
      }
    }

    count += 1
  }

  (first, count)
}
