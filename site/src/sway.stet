// The whole ladder rocks on its ropes when a block lands. It's only for show.
import math { tau }

const period_ms = 620.0
const half_life_ms = 260.0
const degrees_per_jolt = 0.9
const widest = 2.0
const too_small_to_see = 0.03

pub type Sway { reach: F64 = 0.0, phase: F64 = 0.0 }

pub fn Sway.new() -> Sway { Sway {} }

pub fn Sway.is_still(self) -> Bool { @reach == 0.0 }

pub fn Sway.degrees(self) -> F64 { @reach * @phase.sin() }

// A jolt changes the ladder's speed, and leaves its angle as it was.
pub fn Sway.jolt(edit self, is_forward: Bool) {
  angle = @degrees()
  speed = @reach * @phase.cos() + (if is_forward { degrees_per_jolt } else { -degrees_per_jolt })
  @reach = min(angle.hypot(speed), widest)
  @phase = angle.atan2(speed)
}

pub fn Sway.advance(edit self, ms: F64) {
  @phase = (@phase + tau * ms / period_ms).floor_mod(tau)
  @reach *= (-ms / half_life_ms).exp2()
  if @reach < too_small_to_see { @reach = 0.0 }
}
