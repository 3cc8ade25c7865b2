// A run is one try at a lap of the trail.
import ./fender { Splat }
import ./tooth { Tooth }
import ./trail

// She's bogged down once she has pedaled for this long without getting this much further.
const patience: F32 = 5
const headway: F32 = 25

// `reached` is how far she had come when she last made headway. `wear` is how many seconds she has
// ridden on each tooth.
pub data Run {
  number: Int,
  seconds: F32 = 0,
  reached: F32 = 0,
  struggling: F32 = 0,
  wear: Map<Tooth, F32> = Map(),
}

pub type Ending = finished | bogged | abandoned

// What's kept of a run. `share` is how much of the lap she rode, from 0 to 1.
pub data Record {
  key number: Int,
  ending: Ending,
  seconds: F32,
  share: F32,
  tooth: Tooth,
  spatter: List<Splat>,
}

// `distance` is measured from the trailhead. Returns how the run has ended, if it has.
pub fn Run.advance(edit self, distance: F32, is_pedaling: Bool, seconds: F32) -> Ending? {
  @seconds += seconds
  if distance >= trail.length { return :finished }

  if distance > @reached + headway {
    (@reached, @struggling) = (distance, 0)
  } else if is_pedaling {
    @struggling += seconds
  }

  if @struggling > patience { :bogged } else { none }
}

pub fn Run.wear_down(edit self, tooth: Tooth, seconds: F32) {
  @wear.get_or_insert(tooth, 0) += seconds
}

// The tooth that she has ridden for longest, unless she has yet to set off.
pub fn Run.main_tooth(self) -> Tooth? {
  var main: Tooth? = none, longest: F32 = 0
  for tooth, seconds in @wear {
    if seconds > longest { (main, longest) = (tooth, seconds) }
  }

  main
}

test "resting isn't being bogged down, but pedaling on the spot is" {
  var run = Run { number: 1 }
  for _ in 0..60 { expect run.advance(100, false, 1) is none }
  for _ in 0..5 { expect run.advance(110, true, 1) is none }
  expect run.advance(110, true, 1) == :bogged
}
