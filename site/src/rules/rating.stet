// How many flames a complete walk earns.

pub type Flames = Int where 0 <= it <= 3

// The longest walk that's no more than `percent` over the known one. It's rounded up to a whole
// centimeter, so that comparing the figures on the page gives the same answer as this does.
fn allowance(par: Size, percent: u8) -> Int { (par * (100 + Int(percent))).ceil_div(1000) * 10 }

pub fn two_flame_limit(par: Size) -> Int { allowance(par, 10) }

pub fn three_flame_limit(par: Size) -> Int { allowance(par, 2) }

pub fn flames(length: Int, par: Size) -> Flames {
  claim result >= 1
  claim if 100 * length <= 102 * par { result == 3 }
  claim if 100 * length <= 110 * par { result >= 2 }
  claim if 100 * (length - 10) >= 102 * par { result < 3 }
  claim if 100 * (length - 10) >= 110 * par { result == 1 }

  if length <= three_flame_limit(par) { 3 } else if length <= two_flame_limit(par) { 2 } else { 1 }
}

pub proof fn a_shorter_walk_never_earns_less(shorter: Int, longer: Int, par: Size) {
  require shorter <= longer
  claim flames(shorter, par) >= flames(longer, par)
}

expect [9000, 10_200, 10_201, 11_000, 11_001].map(length => flames(length, 10_000))
  == [3, 3, 2, 2, 1]
