// What has been asked of the ride since its last frame. The next frame carries it out.
import ./trial { Setup }

// A later turn takes the place of an earlier one, so a frame ends at most one run this way.
pub type Turn = carry_on | leave_trial | restart | begin_trial(Setup)

pub type Orders { pub readonly turn: Turn = :carry_on, pub readonly wants_dab: Bool = false }

pub fn Orders.new() -> Orders { Orders {} }

pub fn Orders.dab(edit self) { @wants_dab = true }

// These two drop a dab that was asked for first, since it wasn't meant for what comes next.
pub fn Orders.restart(edit self) { self = Orders { turn: :restart } }

pub fn Orders.begin_trial(edit self, setup: Setup) { self = Orders { turn: :begin_trial(setup) } }

// A trial that's over before its first frame still ends the run.
pub fn Orders.leave_trial(edit self) {
  @turn = match @turn {
    :carry_on | :leave_trial => :leave_trial
    :restart | :begin_trial(_) => :restart
  }
}

// The trial that will be under way once these are carried out, given the one that is now.
pub fn Orders.trial_after(self, now: Setup?) -> Setup? {
  match @turn {
    :carry_on => now
    :leave_trial | :restart => none
    :begin_trial(setup) => setup
  }
}
