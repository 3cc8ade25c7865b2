// A run is one try at a lap of the trail.
import json { Json }
import ./fender { Splat }
import ./tooth { Tooth }
import ./trail
import ./world { steps_per_second }

// She's bogged down once she has pedaled for this long without getting this much further.
const patience: F32 = 5
const headway: F32 = 25

// A run isn't mine unless I held the throttle for this many steps of it.
const least_held = 2 * steps_per_second

// Who works the throttle. Nobody does while she coasts.
pub type Control = held | coasting | alone

// `reached` is how far she had come when she last made headway. `wear` is how many steps she has
// ridden on each tooth. Steps are counted where a sum of seconds could miss a tie by rounding.
pub data Run {
  seconds: F32 = 0,
  reached: F32 = 0,
  struggling: F32 = 0,
  wear: Map<Tooth, Int> = Map(),
  steps_held: Int = 0,
  steps_alone: Int = 0,
  dabs: Size = 0,
}

pub type Ending = finished | bogged | abandoned
Ending is Json

// What's kept of a run. `share` is how much of the lap she rode, from 0 to 1. fender.Spot says why
// this saves its fender in a different form from a Report.
pub data Record {
  ending: Ending,
  seconds: F32,
  share: F32,
  tooth: Tooth,
  spatter: List<Splat>,
  is_mine: Bool,
  has_mixed_teeth: Bool,
  dabs: Size = 0,
} where seconds >= 0 and 0 <= share <= 1

Record is Json

// `distance` is measured from the trailhead. Returns how the run has ended, if it has.
pub fn Run.advance(edit self, distance: F32, is_pedaling: Bool, seconds: F32) -> Ending? {
  @seconds += seconds
  if distance >= trail.length { return :finished }

  if distance > @reached + headway {
    (@reached, @struggling) = (distance, 0)
  } else if is_pedaling {
    @struggling += seconds
  }

  if @struggling > patience { :bogged } else { none }
}

pub fn Run.credit(edit self, control: Control) {
  match control {
    :held => @steps_held += 1
    :coasting => {}
    :alone => @steps_alone += 1
  }
}

pub fn Run.is_mine(self) -> Bool { @steps_held >= least_held and @steps_held > @steps_alone }

pub fn Run.wear_down(edit self, tooth: Tooth) { @wear.get_or_insert(tooth, 0) += 1 }

// The tooth that she has ridden for longest, unless she has yet to set off.
pub fn Run.main_tooth(self) -> Tooth? {
  var main: Tooth? = none, longest = 0
  for tooth, steps in @wear {
    if steps > longest { (main, longest) = (tooth, steps) }
  }

  main
}

// Even the main tooth was ridden for less than nine tenths of the run.
pub fn Run.has_mixed_teeth(self) -> Bool {
  steps = @wear.values()
  (steps.max() else 0) * 10 < steps.sum() * 9
}

test "resting isn't being bogged down, but pedaling on the spot is" {
  var run = Run {}
  for _ in 0..60 { expect run.advance(100, false, 1) is none }
  for _ in 0..5 { expect run.advance(110, true, 1) is none }
  expect run.advance(110, true, 1) == :bogged
}
