// The controls for a trial.
import worker
import ../report { Report }
import ../trial { Setup, Trial }
import ./level_choice { LevelChoice }
import ./results
import ./workbench

const steps_per_slice = 40

pub var under_way: Setup? = none
var is_skipping = false

pub fn begin() {
  (@under_way, @is_skipping) =
    (Setup { tooth: workbench.carved, level: level_choice.chosen }, false)
}

pub fn end() { (@under_way, @is_skipping) = (none, false) }

pub fn finish(report: Report) {
  end()
  results.keep(report)
}

// This doesn't wait for a frame, so it also sees a tooth that's changed and soon changed back.
task call_off_for_a_new_tooth {
  run while @under_way is some(setup) and setup.tooth != workbench.carved

  end()
}

// The same trial is ridden from its start on another core. The one on the screen goes on meanwhile,
// and this stops if that ends first, or is called off.
task skip_to_the_end {
  run while @is_skipping and @under_way is some(setup)

  report = await worker.run(() => trial.unwatched(setup)) else await ride_in_slices(setup)
  finish(report)
}

// A worker can't be loaded if the network has gone. This is slower, but still lets the page draw.
fn ride_in_slices(setup: Setup) -> Report {
  var ride = Trial(setup)
  loop {
    await sleep(1ms)
    for _ in 0..steps_per_slice {
      if ride.step(false) is some(report) { return report }
    }
  }
}

// The group takes the focus when Skip goes.
pub view TrialControls(on.trial) {
  <div class="trials" role="group" aria-label="Trials" tabindex="-1">
    <LevelChoice label="Throttle for the next trial"/>
    <button class="small primary" on.click={on.trial()}>"Trial"</button>
    <button id="open-board" class="small" aria-haspopup="dialog" on.click={results.open_board()}>
      "Board"
    </button>
    if @under_way is not none {
      <button class="small" aria-busy={@is_skipping} on.click={@is_skipping = true}>"Skip"</button>
    }
  </div>
}
