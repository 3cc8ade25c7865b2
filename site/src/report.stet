// What a trial found. Times are counted in the world's steps, so that they add up and tie exactly.
import json { Json }
import ./fender { Spot }
import ./level { Level }
import ./tooth { Tooth }
import ./trail

// `share` is how much of the lap she had ridden.
pub type Outcome = lapped | bogged(share: F32)
Outcome is Json

// The ride through one stretch. `mud` is the grains in the rear tire's grooves, summed over the
// steps.
pub data Split { steps: u32, steps_spinning: u32, mud: u32 }
Split is Json

// There's a split for each stretch that she reached.
pub data Report {
  tooth: Tooth,
  level: Level,
  outcome: Outcome,
  splits: List<Split>,
  spots: List<Spot>,
} where is_possible(tooth, outcome, splits)

Report is Json

fn is_possible(tooth: Tooth, outcome: Outcome, splits: [Split]) -> Bool {
  fits_trail = match outcome {
    :lapped => splits.size == trail.stretches.size
    :bogged(share) => 1 <= splits.size <= trail.stretches.size and 0 <= share <= 1
  }

  fits_trail and splits.all(it => {
    it.steps > 0 and it.steps_spinning <= it.steps and it.mud <= tooth.groove_room() * it.steps
  })
}

pub fn Report.steps(self) -> Int { @splits.sum(it => Int(it.steps)) }

// A lap beats a slower one and any bog, and a bog beats one that didn't get as far.
pub fn Report.beats(self, other: Report) -> Bool {
  match (@outcome, other.outcome) {
    (:lapped, :lapped) => @steps() < other.steps()
    (:lapped, :bogged(_)) => true
    (:bogged(_), :lapped) => false
    (:bogged(share), :bogged(other_share)) => share > other_share
  }
}

// The stretch where she bogged, counting from 0.
pub fn Report.bogged_in(self) -> Int? {
  if @outcome == :lapped { none } else { @splits.size - 1 }
}

fn Report.steps_through(self, stretch: Int) -> Int? {
  if @bogged_in() == stretch { return none }
  Int((try @splits.get(stretch)).steps)
}

// This is below zero for a gain, and none unless both of them got through the stretch.
pub fn Report.steps_lost_to(self, leader: Report, stretch: Int) -> Int? {
  (try @steps_through(stretch)) - (try leader.steps_through(stretch))
}

pub fn Split.spinning(self) -> F32 { F32(@steps_spinning) / F32(@steps) }

// The mean share of the groove room that held mud, unless the tooth has none.
pub fn Split.packed(self, tooth: Tooth) -> F32? {
  if tooth.groove_room() == 0 { return none }
  F32(@mud) / F32(tooth.groove_room() * @steps)
}
