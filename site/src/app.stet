// The page: it lays the panels over the scene, and passes input on.
import icons { Icon }
import site
import widgets/toasts
import ./bike { Bike }
import ./clogging
import ./fender
import ./fingers
import ./foot { Foot }
import ./grains { Grains }
import ./hand
import ./panels/dabs { DabButton, is_dab_key }
import ./panels/gauges { GrainCount, Throttle }
import ./panels/logbook { Progress, Records }
import ./panels/results { Results }
import ./panels/trials { TrialControls }
import ./panels/workbench { Workbench }
import ./ride { Trail }
import ./session { Session }
import ./world { World }

const config = site.Config { wasm: ["site/src/trial"] }

// Grains are only made when a world begins.
claim never uses Grains.new except [World.new]

// A clod is only ever pulled by these, and each of them claims what force it uses.
claim never uses Grains.let_go except [
  clogging.press,
  clogging.shed,
  fender.drip,
  fender.knock_clean,
]

claim never uses clogging.press except [World.move_mud]
claim never uses clogging.shed except [World.move_mud]

// The fender is only knocked between runs.
claim never uses fender.knock_clean except [World.end_run]

// Only her foot pushes off, and only in a dab that the run has counted.
claim never uses Bike.push_off except [Foot.step]
claim never uses Foot.dab except [World.dab]
claim never uses World.dab except [Session.dab]

fn key_down(event: KeyEvent) {
  if is_dab_key(event) { ride.dab() } else { hand.key_down(event) }
}

fn listen() {
  hand.listen_for_letting_go()
  fingers.listen_for_taps()
}

view Page() {
  <main class="dark" on.mount={listen()} on.keydown={key_down(event)}>
    <Trail/>
    <header class="panel">
      <h1>"Tread in Wet Clay"</h1>
      <p>"Draw one tooth. It repeats around the tire."</p>
      <Workbench/>
    </header>
    <aside class="panel">
      if ride.readings is some(readings) {
        <GrainCount tally={readings.tally}/>
        <Progress
          seconds={readings.run.seconds}
          share={readings.share_ridden}
          is_trial={readings.trial is not none}
        />
      }
      <div class="row">
        <button class="small" aria-pressed={ride.is_close} on.click={ride.toggle_close_up()}>
          <Icon name={icons.zoom_in}/>"Close-up"
        </button>
        <button class="small" on.click={ride.restart()}>
          <Icon name={icons.rotate_ccw}/>"Restart"
        </button>
      </div>
    </aside>
    <DabButton is_ready={ride.readings?.can_dab == true} on.dab={ride.dab()}/>
    <TrialControls/>
    <Records/>
    if ride.readings is some(readings) {
      <Throttle readings={readings}/>
    }
    <Results/>
    <toasts.ToastList/>
    if ride.has_gpu == false {
      <p class="alert" role="alert">"This page needs WebGPU to show the ride."</p>
    }
  </main>
}
