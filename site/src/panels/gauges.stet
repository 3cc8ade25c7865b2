// What the page says about the ride: where the grains are, and how the throttle and tire are doing.
import ../grains { Tally }
import ../readings { Readings }
import ./wording { percent }

pub view GrainCount(tally: Tally) {
  <dl class="tally" aria-label="Where the grains are">
    <Count place="In the ground" grains={tally.ground}/>
    <Count place="On the tires" grains={tally.tires}/>
    <Count place="In the air" grains={tally.air}/>
    <Count place="On the fender" grains={tally.fender}/>
    <Count place="All grains" grains={tally.total()}/>
  </dl>
}

view Count(place: Str, grains: Int) {
  <div><dt>{place}</dt><dd>{grains.with_commas()}</dd></div>
}

// It's as wide as the window, so that the end of the bar is under the pointer that holds it.
pub view Throttle(readings: Readings) {
  <div class="throttle">
    <div class="effort" style.width="{percent(readings.throttle)}%"></div>
    <div class="speed" style.width="{percent(readings.speed)}%"></div>
    <p class="setting">
      <strong>"Throttle {percent(readings.throttle)}%"</strong>
      <span class="traction {readings.traction.name}">{readings.traction.label}</span>
    </p>
    <p class="hint">
      if readings.trial is not none {
        "This is a trial, so the throttle is held for you."
      } else if readings.is_riding_alone {
        "Press and hold to take over. Further right is faster."
      } else {
        "Further right is faster. Let go to coast."
      }
    </p>
  </div>
}
