// The ordinary ride, and the trial that has taken its place for a while, if one has.
import ./outing { Outing }
import ./report { Report }
import ./run { Record }
import ./tooth { Tooth }
import ./trial { Setup, Trial }

// During a trial, the ordinary ride waits at the trailhead.
pub type Session { ordinary: Outing, trial: Trial? = none }

pub fn Session.new(tooth: Tooth) -> Session { Session { ordinary: Outing(tooth) } }

pub fn Session.is_trial(self) -> Bool { @trial is not none }

pub fn Session.shown(self) -> read Outing {
  if @trial is some(trial) { trial.outing } else { @ordinary }
}

// A trial keeps the tooth that it began with.
pub fn Session.fit(edit self, tooth: Tooth) { @ordinary.world.fit(tooth) }

pub fn Session.can_dab(self) -> Bool { not @is_trial() and @ordinary.world.foot.is_ready() }

// A dab would make a trial unfair.
pub fn Session.dab(edit self) {
  claim if old @is_trial() { identical(self, old self) }

  if not @is_trial() { @ordinary.world.dab() }
}

// Ends the run or the trial that's under way, and then begins a trial if there's a setup for one.
pub fn Session.start_over(edit self, setup: Setup?) {
  if @is_trial() { @leave_trial() } else { @ordinary.world.end_run(:abandoned) }
  if setup is some(next) { @trial = Trial(next, camera: @ordinary.camera) }
}

pub fn Session.leave_trial(edit self) {
  if @trial.take() is some(trial) { @ordinary.camera = trial.outing.camera }
}

// Returns a report if this step has ended a trial.
pub fn Session.step(edit self, hand: F32?, is_close: Bool) -> Report? {
  // A trial isn't a run, so it adds nothing to one, and leaves no record.
  claim if old @is_trial() { identical(@ordinary.world, old @ordinary.world) }

  if edit @trial is some(trial) {
    report = try trial.step(is_close)
    @leave_trial()
    return report
  }

  @ordinary.step(hand, is_close)
  none
}

pub fn Session.collect_records(edit self) -> List<Record> { @ordinary.world.collect_records() }
