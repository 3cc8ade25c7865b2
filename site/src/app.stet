// The page: it lays the panels over the scene, and passes input on.
import icons { Icon }
import site
import widgets/toasts
import ./fingers
import ./hand
import ./panels/dabs { DabButton, is_dab_key }
import ./panels/gauges { GrainCount, Throttle }
import ./panels/logbook { Progress, Records }
import ./panels/results { Results }
import ./panels/trials { TrialControls }
import ./panels/workbench { Workbench }
import ./ride { Trail }

part callers

const config = site.Config { wasm: ["site/src/trial"] }

fn key_down(event: KeyEvent) {
  if is_dab_key(event) { ride.dab() } else { hand.key_down(event) }
}

fn listen() {
  hand.listen_for_letting_go()
  fingers.listen_for_taps()
}

view Page() {
  <main class="dark" on.mount={listen()} on.keydown={key_down(event)}>
    <Trail/>
    <header class="panel">
      <h1>"Tread in Wet Clay"</h1>
      <p>"Draw one tooth. It repeats around the tire."</p>
      <Workbench/>
    </header>
    <aside class="panel">
      if ride.readings is some(readings) {
        <GrainCount tally={readings.tally}/>
        <Progress
          seconds={readings.run.seconds}
          share={readings.share_ridden}
          is_trial={readings.trial is not none}
        />
      }
      <div class="row">
        <button class="small" aria-pressed={ride.is_close} on.click={ride.toggle_close_up()}>
          <Icon name={icons.zoom_in}/>"Close-up"
        </button>
        <button class="small" on.click={ride.restart()}>
          <Icon name={icons.rotate_ccw}/>"Restart"
        </button>
      </div>
    </aside>
    <DabButton is_ready={ride.readings?.can_dab == true} on.dab={ride.dab()}/>
    <TrialControls/>
    <Records/>
    if ride.readings is some(readings) {
      <Throttle readings={readings}/>
    }
    <Results/>
    <toasts.ToastList/>
    if ride.has_gpu == false {
      <p class="alert" role="alert">"This page needs WebGPU to show the ride."</p>
    }
  </main>
}
