// A walk is worked out all at once. This plays it out in time, so that the bearer is seen to walk
// and each patch flashes as the candle reaches it.
import math { pi, tau }
import ./rules/walk { Walk }
import ./vector

// The bearer hurries after the player's hand, walks slowly in a replay, and doesn't lag at all
// while a mark is being moved.
pub type Pace = brisk | stately | instant

// `shone_for` has the seconds since each patch glinted, or none for one that's still dark.
pub type Procession {
  millimeters: F64 = 0.0,
  pub readonly heading: F64,
  pub readonly shone_for: List<F64?>,
}

pub fn Procession.new(patch_count: Size, heading: F64) -> Procession {
  Procession { heading, shone_for: List.filled(patch_count, none) }
}

// How far along the walk the bearer is. The walk may have just been made shorter.
pub fn Procession.walked(self, walk: Walk) -> Int {
  claim 0 <= result <= walk.burned

  @millimeters.to_int_clamped(0, walk.burned)
}

// Returns how many patches have just glinted.
pub fn Procession.advance(edit self, walk: Walk, seconds: F64, pace: Pace) -> Int {
  // The plan and the picture are painted from `shone_for`, so it has just the patches that are lit.
  claim @shone_for.size == old @shone_for.size
  claim every patch, age in @shone_for { (age is not none) == walk.is_lit(patch, @walked(walk)) }

  end = F64(walk.burned)
  @millimeters = match pace {
    :brisk => min(@millimeters + max(5500.0, 5.0 * (end - @millimeters)) * seconds, end)
    :stately => min(@millimeters + 2600.0 * seconds, end)
    :instant => end
  }

  @turn(walk, seconds)
  walked = @walked(walk)
  var new_glints = 0
  for patch in 0..@shone_for.size {
    is_lit = walk.is_lit(patch, walked)
    if is_lit and @shone_for[patch] is none { new_glints += 1 }
    @shone_for[patch] = if is_lit {
      @shone_for[patch].map(age => age + seconds) else 0.0
    } else {
      none
    }
  }

  new_glints
}

fn Procession.turn(edit self, walk: Walk, seconds: F64) {
  walked = @walked(walk)
  ahead = vector.of(walk.place(walked)) - vector.of(walk.place(walked - 300))
  if ahead.length() == 0.0 { return }
  turn = (vector.angle(ahead) - @heading + pi).floor_mod(tau) - pi
  @heading += turn * min(14.0 * seconds, 1.0)
}
