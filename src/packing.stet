// Keeps a whole route's outcomes small.
import ./flight { Outcome }
import ./setup { Setup }

// An Outcome in 16 bytes. A fall that strikes is as long as its drop, so `end` has its speed,
// negated. For any other fall, it has the length.
pub data Packed { end: F32, climber_force: F32, screw_force: F32, belayer_lift: F32 }

// Holds a place until its fall has ended.
pub const blank = Packed { end: 0.0, climber_force: 0.0, screw_force: 0.0, belayer_lift: 0.0 }

pub fn pack(outcome: Outcome) -> Packed {
  // Nothing is lost, since a strike's speed is above zero and a length isn't below it.
  claim every drop: F32 {
    if outcome.stops_at(drop) { identical(result.outcome(drop), outcome) }
  }

  Packed {
    end: if outcome.strike_speed is some(speed) { -speed } else { outcome.length },
    climber_force: outcome.climber_force,
    screw_force: outcome.screw_force,
    belayer_lift: outcome.belayer_lift,
  }
}

pub inline fn Packed.outcome(self, drop: F32) -> Outcome {
  Outcome {
    length: if @end < 0.0 { drop } else { @end },
    strike_speed: if @end < 0.0 { -@end } else { none },
    climber_force: @climber_force,
    screw_force: @screw_force,
    belayer_lift: @belayer_lift,
  }
}

pub spec fn Packed.is_right_for(self, start: Setup) -> Bool {
  opaque

  @outcome(start.drop).is_right_for(start)
}
