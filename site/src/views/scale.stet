// Turns amounts into lengths on the screen.

// Returns the part as a percentage of the whole, to two places. Any part of nothing is 0.
pub fn percent(part: Int, whole: Int) -> F64 {
  if whole == 0 { 0.0 } else { (F64(part) / F64(whole) * 10_000.0).round() / 100.0 }
}

// Returns the largest of 1, 2, 5, 10, 20 and so on that fits in the range this many times.
pub fn round_step(range: Int, times: Int) -> Int {
  most = range / times
  var power = 1
  while power <= most / 10 { power *= 10 }
  if power * 5 <= most { power * 5 } else if power * 2 <= most { power * 2 } else { power }
}

expect percent(1, 3) == 33.33 and percent(0, 0) == 0.0
expect round_step(11_626, 3) == 2000 and round_step(150, 3) == 50 and round_step(0, 3) == 1
