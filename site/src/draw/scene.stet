// Draws the world, from the back to the front.
import browser
import graphics { Frame, RenderPass }
import shading { smoothstep, vec2 }
import ../camera { Camera, Shot }
import ../world { World }
import ./earth
import ./figure
import ./forest
import ./frame
import ./mudguard
import ./puddles
import ./signpost
import ./sketch { Sketch }
import ./specks { Specks }
import ./wheels

pub fn draw(world: World, camera: Camera, canvas: HTMLCanvasElement, is_trial: Bool) {
  var picture = Frame.new(canvas)
  shot = camera.shot(world.bike, vec2(F32(picture.width), F32(picture.height)), F32(world.time))
  specks = specks_in(world, shot)
  mud = specks.blend_mud(edit picture, shot)

  picture.render_to_screen(forest.mist, (edit pass) => {
    pass.camera = shot.camera()
    pass.fill(pixel => forest.color_at(pixel.position_2d(), shot))
    signpost.sketch(shot).draw(edit pass, shot)
    earth.draw(edit pass, shot)
    behind_wheels(world).draw(edit pass, shot)
    wheels.draw(edit pass, world.bike, shot)
    mudguard.draw(edit pass, world.bike, shot)
    puddles.draw_water(edit pass, world, shot)
    specks.draw(edit pass, mud, shot)
    before_wheels(world, shot).draw(edit pass, shot)
    puddles.draw_spray(edit pass, world)
    if world.has_walked_back or is_trial { fade_in(edit pass, world) }
  })
}

// A ride that begins at rest comes out of the mist, which hides the jump back to the trailhead.
fn fade_in(edit pass: RenderPass, world: World) {
  thickness = smoothstep(0.7, 0, world.run.seconds)
  if thickness > 0 {
    pass.fill_with_alpha(:alpha, _ => forest.mist.with_alpha(thickness))
  }
}

fn specks_in(world: World, shot: Shot) -> Specks {
  var specks = Specks()
  specks.add_ground(world.grains, shot)
  specks.add_tire(world.grains, world.bike.rear)
  specks.add_tire(world.grains, world.bike.front)
  specks.add_fender(world.grains, world.bike)
  specks.add_air(world.grains)
  specks
}

fn behind_wheels(world: World) -> Sketch {
  var sketch = Sketch(world.bike.rear.hub, world.bike.heading())
  figure.sketch_far_side(edit sketch, world.rider, world.footfall())
  sketch
}

fn before_wheels(world: World, shot: Shot) -> Sketch {
  var sketch = Sketch(world.bike.rear.hub, world.bike.heading())
  frame.sketch(edit sketch)
  figure.sketch_near_side(edit sketch, world.rider, world.footfall(), shot.time)
  sketch
}
