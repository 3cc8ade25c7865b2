// A trial is one tooth's ride at one throttle. It has a world of its own, which begins as on a
// first visit, so nothing that was ridden before can change its report.
import ./camera { Camera }
import ./fender
import ./level { Level, throttle_of }
import ./outing { Outing }
import ./report { Report, Split }
import ./tooth { Tooth }
import ./trail

pub data Setup { tooth: Tooth, level: Level }

// The last of the `splits` is for the furthest stretch that the rear hub has reached.
pub type Trial { pub readonly setup: Setup, pub readonly outing: Outing, splits: List<Split> = [] }

// A wheel that starts a little turned can end a ride quite differently, so the tooth is centered
// first. It takes over the camera that was watching her, if there is one.
pub fn Trial.new(setup: Setup, camera: Camera? = none) -> Trial {
  claim result.setup == setup

  var outing = Outing(setup.tooth.centered())
  if camera is some(watching) { outing.camera = watching }
  Trial { setup, outing }
}

// Returns the report once she has lapped or bogged down, and the trial is then spent.
pub fn Trial.step(edit self, is_close: Bool) -> Report? {
  // A step is measured as it begins, since the last one ends with her back at the trailhead.
  (grains, wheel) = (@outing.world.grains, @outing.world.bike.rear)
  count_step(edit @splits, wheel.hub.x, @outing.is_spinning(), u32(wheel.mud_in_grooves(grains)))
  @outing.step(throttle_of(@setup.level), is_close)

  record = try @outing.world.records.first()
  Report {
    tooth: @setup.tooth,
    level: @setup.level,
    outcome: if record.ending == :finished { :lapped } else { :bogged(record.share) },
    splits: @splits,
    spots: record.spatter.map(fender.spot_of),
  }
}

// `x` is where the rear hub is. No step is long enough to cross a whole stretch.
fn count_step(edit splits: List<Split>, x: F32, is_spinning: Bool, mud: u32) {
  // Each step counts for just one stretch, so their times add up to the trial's.
  claim splits.sum(it => Int(it.steps)) == old splits.sum(it => Int(it.steps)) + 1

  // A stretch that she has left gets no more time, even if she slides back into it.
  claim splits.size >= old splits.size
  claim every k in 0..splits.size - 1 { identical(splits[k], (old splits)[k]) }

  if splits.is_empty() or trail.stretches.get(splits.size) is some(next) and x >= F32(next.start) {
    splits.push(Split { steps: 0, steps_spinning: 0, mud: 0 })
  }

  edit split = splits[splits.size - 1]
  split.steps += 1
  if is_spinning { split.steps_spinning += 1 }
  split.mud += mud
}

// Rides a whole trial with nobody watching. The page runs this as Wasm, which is three times as
// fast.
export fn unwatched(setup: Setup) -> Report {
  var trial = Trial(setup)
  loop {
    if trial.step(false) is some(report) { return report }
  }
}
