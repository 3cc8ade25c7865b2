// The page: it passes input to the world, steps it 60 times a second, and draws it on each frame.
import browser
import gpu
import graphics
import icons { Icon }
import site
import widgets/toasts
import ./bike { Bike }
import ./clogging
import ./draw/scene
import ./fender
import ./fingers
import ./foot { Foot }
import ./grains { Grains }
import ./hand
import ./panels/dabs { DabButton, is_dab_key }
import ./panels/gauges { GrainCount, Readings, Throttle }
import ./panels/logbook { Progress, Records }
import ./panels/results { Results }
import ./panels/trials { TrialControls }
import ./panels/workbench { Workbench }
import ./run { Record }
import ./session { Session }
import ./world { World, step_seconds }

const config = site.Config { wasm: ["site/src/trial"] }

// Grains are only made when a world begins.
claim never uses Grains.new except [World.new]

// A clod is only ever pulled by these, and each of them claims what force it uses.
claim never uses Grains.let_go except [
  clogging.press,
  clogging.shed,
  fender.drip,
  fender.knock_clean,
]

claim never uses clogging.press except [World.move_mud]
claim never uses clogging.shed except [World.move_mud]

// The fender is only knocked between runs.
claim never uses fender.knock_clean except [World.end_run]

// Only her foot pushes off, and only in a dab that the run has counted.
claim never uses Bike.push_off except [Foot.step]
claim never uses Foot.dab except [World.dab]
claim never uses World.dab except [Session.dab]

var screen: HTMLCanvasElement? = none
var has_gpu: Bool? = none

var is_close = false
var starts_over = false
var wants_dab = false
var readings: Readings? = none

// A browser may take its GPU away, as after a long sleep, and then have none for a while.
task find_gpu {
  loop {
    @has_gpu = await gpu.start()
    if @has_gpu == true {
      await gpu.lost()
      @has_gpu = none
    }

    await sleep(2s)
  }
}

// The world keeps nothing on the GPU, so the ride goes on if that's lost.
task play {
  run while @screen is some(canvas)

  var session = Session(workbench.carved)
  var last_frame = await Window.next_frame(), unspent = step_seconds / 4
  loop {
    now = await Window.next_frame()

    // Steps are all the same length. A hidden tab gets no frames, so the gap is limited.
    unspent = min(unspent + F32(now - last_frame) / 1000, 4.25 * step_seconds)
    last_frame = now
    session.fit(workbench.carved)
    if replace(edit @starts_over, false) { session.start_over(trials.under_way) }
    if replace(edit @wants_dab, false) { session.dab() }
    if trials.under_way is none { session.leave_trial() }
    while unspent >= step_seconds {
      if session.step(hand.held_at(), @is_close) is some(found) { trials.finish(found) }
      unspent -= step_seconds
    }

    @readings = Readings.of(session)
    for record in session.collect_records() { report(record) }
    if @has_gpu == true {
      graphics.resize_to_display(canvas, most_pixels: 2_600_000)
      outing = session.shown()
      scene.draw(outing.world, outing.camera, canvas, is_trial: session.is_trial())
    }
  }
}

fn restart() {
  trials.end()
  start_over()
}

fn begin_trial() {
  trials.begin()
  start_over()
}

// A dab that was asked for since the last frame wasn't meant for the next run.
fn start_over() { (@starts_over, @wants_dab) = (true, false) }

fn key_down(event: KeyEvent) {
  if is_dab_key(event) { @wants_dab = true } else { hand.key_down(event) }
}

fn report(record: Record) {
  logbook.keep(record)
  if record.ending == :bogged {
    toasts.show(
      "She bogged down, and walked back. Try square edges, or more speed to clear the grooves."
    )
  }
}

fn listen() {
  hand.listen_for_letting_go()
  fingers.listen_for_taps()
}

view Page() {
  <main class="dark" on.mount={listen()} on.keydown={key_down(event)}>
    <Trail/>
    <header class="panel">
      <h1>"Tread in Wet Clay"</h1>
      <p>"Draw one tooth. It repeats around the tire."</p>
      <Workbench/>
    </header>
    <aside class="panel">
      if @readings is some(readings) {
        <GrainCount tally={readings.tally}/>
        <Progress
          seconds={readings.run.seconds}
          share={readings.share_ridden}
          is_trial={readings.is_trial}
        />
      }
      <div class="row">
        <button class="small" aria-pressed={@is_close} on.click={@is_close = not @is_close}>
          <Icon name={icons.zoom_in}/>"Close-up"
        </button>
        <button class="small" on.click={restart()}>
          <Icon name={icons.rotate_ccw}/>"Restart"
        </button>
      </div>
    </aside>
    <DabButton is_ready={@readings?.can_dab == true} on.dab={@wants_dab = true}/>
    <TrialControls on.trial={begin_trial()}/>
    <Records/>
    if @readings is some(readings) {
      <Throttle readings={readings}/>
    }
    <Results/>
    <toasts.ToastList/>
    if @has_gpu == false {
      <p class="alert" role="alert">"This page needs WebGPU to show the ride."</p>
    }
  </main>
}

view Trail() {
  <canvas
    role="img"
    aria-label="A mountain biker on a trail of clay, gravel and puddles. Hold the pointer down, or a key from 1 to 9, to work the throttle."
    on.mount={@screen = element}
    on.pointerdown={hand.pointer_down(event)}
    on.pointermove={hand.pointer_move(event)}
    on.pointerup={hand.pointer_up(event)}
    on.pointercancel={hand.pointer_up(event)}
  ></canvas>
}
