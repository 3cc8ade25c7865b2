// The words and figures that more than one panel shows.
import ../report { Report }
import ../run { Record }
import ../world { steps_per_second }

pub fn percent(share: F32) -> Int { (share * 100).round().to_int_clamped(0, 100) }

// These two verdicts round their times differently, and that has to stay, or what's already on
// someone's rack or boards would read differently. A run's time is a sum of F32s, and goes to
// whichever tenth that sum is nearer. A trial's is an exact count of steps, which can be halfway.
pub fn run_verdict(record: Record) -> Text {
  match record.ending {
    :finished => lap_in("{record.seconds.to_fixed(1)} s")
    :bogged => bogged_at(record.share)
    :abandoned => "Quit at {percent(record.share)}%"
  }
}

pub fn trial_verdict(report: Report) -> Text {
  match report.outcome {
    :lapped => lap_in(trial_time(report.steps()))
    :bogged(share) => bogged_at(share)
  }
}

// A time that's halfway between two tenths is rounded down.
pub fn trial_time(steps: Int) -> Text {
  tenths = (steps * 10 + steps_per_second / 2 - 1) / steps_per_second
  "{tenths / 10}.{tenths % 10} s"
}

fn lap_in(time: Str) -> Text { "Lap in {time}" }

fn bogged_at(share: F32) -> Text { "Bogged at {percent(share)}%" }
