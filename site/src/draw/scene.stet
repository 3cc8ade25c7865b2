// Draws the world, from the back to the front.
import browser
import graphics { Frame }
import shading { vec2 }
import ../camera { Camera }
import ../world { World }
import ./earth
import ./forest
import ./puddles
import ./specks { Specks }
import ./wheels

pub fn draw(world: World, camera: Camera, canvas: HTMLCanvasElement) {
  var frame = Frame.new(canvas)
  shot = camera.shot(world.bike, vec2(F32(frame.width), F32(frame.height)), F32(world.time))

  var specks = Specks()
  specks.add_ground(world.grains, shot)
  specks.add_tire(world.grains, world.bike.rear)
  specks.add_tire(world.grains, world.bike.front)
  specks.add_air(world.grains)
  mud = specks.blend_mud(edit frame, shot)

  frame.render_to_screen(forest.mist, (edit pass) => {
    pass.camera = shot.camera()
    pass.fill(it => forest.color_at(it.position_2d(), shot))
    earth.draw(edit pass, shot)
    wheels.draw(edit pass, world.bike, shot)
    puddles.draw_water(edit pass, world, shot)
    specks.draw(edit pass, mud, shot)
    puddles.draw_spray(edit pass, world)
  })
}
