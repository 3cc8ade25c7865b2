// The page.
import browser
import gpu
import graphics
import ./draw/scene
import ./tooth
import ./world { World }

var screen: HTMLCanvasElement? = none
var has_gpu: Bool? = none

// A browser may take its GPU away, as after a long sleep, and then have none for a while.
task find_gpu {
  loop {
    @has_gpu = await gpu.start()
    if @has_gpu == true {
      await gpu.lost()
      @has_gpu = none
    }

    await sleep(2s)
  }
}

task play {
  run while @has_gpu == true and @screen is some(canvas)

  world = World(1, tooth.blocks)
  loop {
    _ = await Window.next_frame()
    graphics.resize_to_display(canvas)
    scene.draw(world, canvas)
  }
}

view Page() {
  <main>
    <canvas role="img" aria-label="A muddy trail in a forest" on.mount={@screen = element}></canvas>
    if @has_gpu == false { <p>"This page needs WebGPU."</p> }
  </main>
}
