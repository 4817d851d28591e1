// The one way to panic, other than a caller's mistake. Anything that's read from the region, or
// counted beside it, is checked here before it's relied on. The claims that name `corrupted` prove
// that no check fails in a valid pool.

pub fn corrupted() -> never { panic("a pool's records are corrupt") }

pub inline fn check(holds: Bool) {
  claim holds
  claim before corrupted() { not holds }

  if not holds { corrupted() }
}

pub inline fn checked_size(number: Int) -> Size {
  claim result == number
  claim before corrupted() { not 0 <= number <= 1 << 56 }

  Size.of(number) else corrupted()
}
