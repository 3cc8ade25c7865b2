// The controls for a trial.
import worker
import ../report { Report }
import ../ride
import ../trial { Setup, Trial }
import ./level_choice { LevelChoice }
import ./results
import ./workbench

const steps_per_slice = 40

// Whether Skip has been pressed since the latest trial began.
var is_skipping = false

fn begin() {
  ride.begin_trial(Setup { tooth: workbench.carved, level: level_choice.chosen })
  @is_skipping = false
}

// This doesn't wait for a frame, so it also sees a tooth that's changed and soon changed back.
task call_off_for_a_new_tooth {
  run while ride.trial is some(setup) and setup.tooth != workbench.carved

  ride.leave_trial()
}

// The same trial is ridden from its start on another core. The one on the screen goes on meanwhile,
// and this stops if that ends first, or is called off.
task skip_to_the_end {
  run while @is_skipping and ride.trial is some(setup)

  report = await worker.run(() => trial.unwatched(setup)) else await ride_in_slices(setup)
  ride.leave_trial()
  results.keep(report)
}

// A worker can't be loaded if the network has gone. This is slower, but still lets the page draw.
fn ride_in_slices(setup: Setup) -> Report {
  var unseen = Trial(setup)
  loop {
    await sleep(1ms)
    for _ in 0..steps_per_slice {
      if unseen.step(false) is some(report) { return report }
    }
  }
}

// The group takes the focus when Skip goes.
pub view TrialControls() {
  <div class="trials" role="group" aria-label="Trials" tabindex="-1">
    <LevelChoice label="Throttle for the next trial"/>
    <button class="small primary" on.click={begin()}>"Trial"</button>
    <button id="open-board" class="small" aria-haspopup="dialog" on.click={results.open_board()}>
      "Board"
    </button>
    if ride.trial is not none {
      <button class="small" aria-busy={@is_skipping} on.click={@is_skipping = true}>"Skip"</button>
    }
  </div>
}
