// The frame loop: it steps the world 60 times a second, and draws it on each frame. The session is
// the loop's own. The rest of the page sends it orders, and gets back readings.
import browser
import gpu
import graphics
import ./draw/scene
import ./hand
import ./orders { Orders }
import ./panels/logbook
import ./panels/results
import ./panels/workbench
import ./readings { Readings }
import ./session { Session }
import ./trial { Setup }
import ./world { step_seconds }

var screen: HTMLCanvasElement? = none
pub var has_gpu: Bool? = none
pub var is_close = false

var orders = Orders()
pub var readings: Readings? = none

// The trial that's under way. It follows an order at once, since a hidden tab gets no frames.
pub live trial = @orders.trial_after(@readings?.trial)

pub fn toggle_close_up() { @is_close = not @is_close }

pub fn dab() { @orders.dab() }

pub fn restart() { @orders.restart() }

pub fn begin_trial(setup: Setup) { @orders.begin_trial(setup) }

pub fn leave_trial() { @orders.leave_trial() }

// A browser may take its GPU away, as after a long sleep, and then have none for a while.
task find_gpu {
  loop {
    @has_gpu = await gpu.start()
    if @has_gpu == true {
      await gpu.lost()
      @has_gpu = none
    }

    await sleep(2s)
  }
}

// The world keeps nothing on the GPU, so the ride goes on if that's lost.
task play {
  run while @screen is some(canvas)

  var session = Session(workbench.carved)
  var last_frame = await Window.next_frame(), unspent = step_seconds / 4
  loop {
    now = await Window.next_frame()

    // Steps are all the same length. A hidden tab gets no frames, so the gap is limited.
    unspent = min(unspent + F32(now - last_frame) / 1000, 4.25 * step_seconds)
    last_frame = now
    session.fit(workbench.carved)
    session.obey(replace(edit @orders, Orders()))
    while unspent >= step_seconds {
      if session.step(hand.held_at(), @is_close) is some(report) { results.keep(report) }
      unspent -= step_seconds
    }

    @readings = Readings.of(session)
    for record in session.collect_records() { logbook.keep(record) }
    if @has_gpu == true {
      graphics.resize_to_display(canvas, most_pixels: 2_600_000)
      outing = session.shown()
      scene.draw(outing.world, outing.camera, canvas, is_trial: session.is_trial())
    }
  }
}

pub view Trail() {
  <canvas
    role="img"
    aria-label="A mountain biker on a trail of clay, gravel and puddles. Hold the pointer down, or a key from 1 to 9, to work the throttle."
    on.mount={@screen = element}
    on.pointerdown={hand.pointer_down(event)}
    on.pointermove={hand.pointer_move(event)}
    on.pointerup={hand.pointer_up(event)}
    on.pointercancel={hand.pointer_up(event)}
  ></canvas>
}
