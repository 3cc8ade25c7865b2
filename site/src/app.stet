// The page.
import browser
import gpu
import graphics
import ./camera { Camera }
import ./draw/scene
import ./tooth
import ./world { World, step_seconds }

var screen: HTMLCanvasElement? = none
var has_gpu: Bool? = none
var throttle: F32? = none
var is_close = false

// A browser may take its GPU away, as after a long sleep, and then have none for a while.
task find_gpu {
  loop {
    @has_gpu = await gpu.start()
    if @has_gpu == true {
      await gpu.lost()
      @has_gpu = none
    }

    await sleep(2s)
  }
}

task play {
  run while @has_gpu == true and @screen is some(canvas)

  var world = World(1, tooth.blocks), camera = Camera(world.bike)
  var last_frame = await Window.next_frame(), unspent = step_seconds / 4
  loop {
    now = await Window.next_frame()

    // Steps are all the same length. A hidden tab gets no frames, so the gap is limited.
    unspent = min(unspent + F32(now - last_frame) / 1000, 4.25 * step_seconds)
    last_frame = now
    while unspent >= step_seconds {
      world.step(@throttle else 0)
      camera.follow(world.bike, @is_close, step_seconds)
      unspent -= step_seconds
    }

    graphics.resize_to_display(canvas)
    scene.draw(world, camera, canvas)
  }
}

fn hold(event: PointerEvent) { @throttle = F32(event.x / max(event.width, 1.0)).clamp(0, 1) }

view Page() {
  <main>
    <canvas
      role="img"
      aria-label="A mountain bike on a muddy trail in a forest"
      on.mount={@screen = element}
      on.pointerdown={hold(event)}
      on.pointermove={if @throttle is not none { hold(event) }}
      on.pointerup={@throttle = none}
      on.pointercancel={@throttle = none}
    ></canvas>
    <label><input type="checkbox" role="switch" checked={edit @is_close}/>"Close-up"</label>
    if @has_gpu == false { <p>"This page needs WebGPU."</p> }
  </main>
}
