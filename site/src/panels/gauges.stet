// What the page says about the ride: where the grains are, and how the throttle and tire are doing.
import ../bike { top_rim_speed }
import ../grains { Tally }
import ../run { Run }
import ../session { Session }
import ./wording { percent }

// `speed` is on the throttle's scale, so the gap between the two is what's lost to slip and effort.
pub data Readings {
  tally: Tally,
  throttle: F32,
  speed: F32,
  traction: Traction,
  is_riding_alone: Bool,
  is_trial: Bool,
  can_dab: Bool,
  run: Run,
  share_ridden: F32,
}

pub table Traction | label: Str {
  gripping         | "Gripping"
  spinning         | "Spinning"
}

pub fn Readings.of(session: Session) -> Readings {
  outing = session.shown()
  bike = outing.world.bike
  Readings {
    tally: outing.world.grains.tally(),
    throttle: outing.pilot.throttle,
    speed: (bike.speed() / top_rim_speed).clamp(0, 1),
    traction: if outing.is_spinning() { :spinning } else { :gripping },
    is_riding_alone: outing.pilot.is_riding_alone(),
    is_trial: session.is_trial(),
    can_dab: session.can_dab(),
    run: outing.world.run,
    share_ridden: outing.world.share_ridden(),
  }
}

pub view GrainCount(tally: Tally) {
  <dl class="tally" aria-label="Where the grains are">
    <Count place="In the ground" grains={tally.ground}/>
    <Count place="On the tires" grains={tally.tires}/>
    <Count place="In the air" grains={tally.air}/>
    <Count place="On the fender" grains={tally.fender}/>
    <Count place="All grains" grains={tally.total()}/>
  </dl>
}

view Count(place: Str, grains: Int) {
  <div><dt>{place}</dt><dd>{grains.with_commas()}</dd></div>
}

// It's as wide as the window, so that the end of the bar is under the pointer that holds it.
pub view Throttle(readings: Readings) {
  <div class="throttle">
    <div class="effort" style.width="{percent(readings.throttle)}%"></div>
    <div class="speed" style.width="{percent(readings.speed)}%"></div>
    <p class="setting">
      <strong>"Throttle {percent(readings.throttle)}%"</strong>
      <span class="traction {readings.traction.name}">{readings.traction.label}</span>
    </p>
    <p class="hint">
      if readings.is_trial {
        "This is a trial, so the throttle is held for you."
      } else if readings.is_riding_alone {
        "Press and hold to take over. Further right is faster."
      } else {
        "Further right is faster. Let go to coast."
      }
    </p>
  </div>
}
