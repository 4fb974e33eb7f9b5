// Serial numbers, by which a secondary server tells that a zone has changed. They're compared on a
// circle of 2^32 numbers, where the half that follows a number counts as later (RFC 1982).

pub spec fn is_later(serial: Int, earlier: Int) -> Bool {
  0 < (serial - earlier).floor_mod(1 << 32) < 1 << 31
}

pub fn of_time(now: Moment) -> u32 { u32.wrap(now.seconds()) }

// Returns the serial for a zone that has changed: `wanted` if that's later, or else one more.
pub fn next(last: u32, wanted: u32) -> u32 {
  claim is_later(result, last)
  claim if is_later(wanted, last) { result == wanted }

  if 0 < wanted -% last < 1 << 31 { wanted } else { last +% 1 }
}

expect next(5, 100) == 100
expect next(100, 100) == 101
expect next(2027010700, 1799347200) == 2027010701
expect next(4294967295, 4294967295) == 0
