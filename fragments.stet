// An allocator that builds byte arrays of any length from equal fragments under a shallow index, so
// that scattered free space can always be used.

pub module

import ./geometry

pub type FragmentSize = geometry.FragmentSize
pub type Geometry = geometry.Geometry
