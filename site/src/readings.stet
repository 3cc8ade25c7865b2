// What the page knows of the ride, as of its last frame.
import ./bike { top_rim_speed }
import ./grains { Tally }
import ./run { Run }
import ./session { Session }
import ./trial { Setup }

// `speed` is on the throttle's scale, so the gap between the two is what's lost to slip and effort.
pub data Readings {
  tally: Tally,
  throttle: F32,
  speed: F32,
  traction: Traction,
  is_riding_alone: Bool,
  trial: Setup?,
  can_dab: Bool,
  run: Run,
  share_ridden: F32,
}

pub table Traction | label: Str {
  gripping         | "Gripping"
  spinning         | "Spinning"
}

pub fn Readings.of(session: Session) -> Readings {
  outing = session.shown()
  bike = outing.world.bike
  Readings {
    tally: outing.world.grains.tally(),
    throttle: outing.pilot.throttle,
    speed: (bike.speed() / top_rim_speed).clamp(0, 1),
    traction: if outing.is_spinning() { :spinning } else { :gripping },
    is_riding_alone: outing.pilot.is_riding_alone(),
    trial: session.trial_setup(),
    can_dab: session.can_dab(),
    run: outing.world.run,
    share_ridden: outing.world.share_ridden(),
  }
}
