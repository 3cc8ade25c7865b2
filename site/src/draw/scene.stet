// Draws the world, from the back to the front.
import browser
import graphics { Frame }
import shading { vec2 }
import ../camera { Shot }
import ../world { World }
import ./earth
import ./forest
import ./specks { Specks }

pub fn draw(world: World, canvas: HTMLCanvasElement) {
  var frame = Frame.new(canvas)
  pixel = 320 / F32(frame.height)
  shot = Shot {
    center: vec2(200, 95),
    size: vec2(F32(frame.width), F32(frame.height)) * pixel,
    pixel,
    time: 0,
  }

  var specks = Specks()
  specks.add_ground(world.grains, shot)
  mud = specks.blend_mud(edit frame, shot)

  frame.render_to_screen(forest.mist, (edit pass) => {
    pass.camera = shot.camera()
    pass.fill(it => forest.color_at(it.position_2d(), shot))
    earth.draw(edit pass, shot)
    specks.draw(edit pass, mud, shot)
  })
}
