// The ordinary ride, and the trial that has taken its place for a while, if one has.
import ./orders { Orders }
import ./outing { Outing }
import ./report { Report }
import ./run { Record }
import ./tooth { Tooth }
import ./trial { Setup, Trial }

// Nothing else keeps a trial. During one, the ordinary ride waits at the trailhead.
pub type Session { ordinary: Outing, trial: Trial? = none }

pub fn Session.new(tooth: Tooth) -> Session { Session { ordinary: Outing(tooth) } }

pub fn Session.is_trial(self) -> Bool { @trial is not none }

pub fn Session.trial_setup(self) -> Setup? { @trial?.setup }

pub fn Session.shown(self) -> read Outing {
  if @trial is some(trial) { trial.outing } else { @ordinary }
}

// A trial keeps the tooth that it began with.
pub fn Session.fit(edit self, tooth: Tooth) { @ordinary.world.fit(tooth) }

pub fn Session.can_dab(self) -> Bool { not @is_trial() and @ordinary.world.foot.is_ready() }

pub fn Session.obey(edit self, orders: Orders) {
  // So the page can tell what trial is under way without waiting for a frame.
  claim @trial_setup() == orders.trial_after(old @trial_setup())

  match orders.turn {
    :carry_on => {}
    :restart => @start_over(none)
    :begin_trial(setup) => @start_over(setup)
    :leave_trial => {
      // A dab that was asked for in the trial isn't saved for the run.
      @leave_trial()
      return
    }
  }

  if orders.wants_dab { @dab() }
}

// A dab would make a trial unfair.
fn Session.dab(edit self) {
  claim if old @is_trial() { identical(self, old self) }

  if not @is_trial() { @ordinary.world.dab() }
}

// Ends the run or the trial that's under way, and then begins a trial if there's a setup for one.
fn Session.start_over(edit self, setup: Setup?) {
  if @is_trial() { @leave_trial() } else { @ordinary.world.end_run(:abandoned) }
  if setup is some(next) { @trial = Trial(next, camera: @ordinary.camera) }
}

fn Session.leave_trial(edit self) {
  if @trial.take() is some(trial) { @ordinary.camera = trial.outing.camera }
}

// Returns a report if this step has ended a trial.
pub fn Session.step(edit self, hand: F32?, is_close: Bool) -> Report? {
  // A trial isn't a run, so it adds nothing to one, and leaves no record.
  claim if old @is_trial() { identical(@ordinary.world, old @ordinary.world) }

  if edit @trial is some(trial) {
    report = try trial.step(is_close)
    @leave_trial()
    return report
  }

  @ordinary.step(hand, is_close)
  none
}

pub fn Session.collect_records(edit self) -> List<Record> { @ordinary.world.collect_records() }
