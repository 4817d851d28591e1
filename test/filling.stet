// What large.stet and large_queue.stet need to fill a region. It has no main, so it isn't a script.

// The region's size in bytes. The script's argument gives it in mebibytes, if there is one.
pub fn requested_size(default_mebibytes: Size) -> Size {
  text = Env.args().first() else return default_mebibytes << 20
  mebibytes = text.to_int() else panic("the size isn't a number")
  mebibytes << 20
}

// The greatest length that costs no more than this many fragments.
pub fn longest_length(available: Size, cost: fn(Size) -> Size) -> Size {
  var length = 0
  for bit in reverse 0..48 {
    if cost(length + (1 << bit)) <= available { length += 1 << bit }
  }

  length
}

// It depends on every bit of the position, so two leaves that were mixed up would differ.
pub fn byte_at(position: Int) -> u8 { u8((u64(position) *% 0x9e37_79b9_7f4a_7c15) >> 56) }
