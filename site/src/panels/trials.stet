// The controls for a trial.
import ../report { Level, Report }
import ../trial { Setup }
import ./results
import ./workbench

// The throttle for the next trial.
pub var level: Level = 7

pub var under_way: Setup? = none

pub fn begin() {
  @under_way = Setup { tooth: workbench.carved, level: @level }
}

pub fn end() { @under_way = none }

pub fn finish(report: Report) {
  end()
  results.keep(report)
}

// This doesn't wait for a frame, so it also sees a tooth that's changed and soon changed back.
task call_off_for_a_new_tooth {
  run while @under_way is some(setup) and setup.tooth != workbench.carved

  end()
}

pub view TrialControls(on.trial) {
  <div class="trials" role="group" aria-label="Trials">
    <LevelChoice label="Throttle for the next trial"/>
    <button class="small primary" on.click={on.trial()}>"Trial"</button>
  </div>
}

// No option begins with its digit, or riding with that key would choose it too.
view LevelChoice(label: Str) {
  <select aria-label={label} value={edit @level}>
    for choice in 1..=9 {
      <option value={choice}>"Throttle {choice}"</option>
    }
  </select>
}
