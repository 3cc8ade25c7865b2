// The grains. Damp ones run together into glossy lumps, and gravel is drawn a pebble at a time.
import gpu
import graphics { Fragment, Frame, RenderPass, Texture }
import shading { Quad, Rgb, Rgba, Vec2, Vec3, fract, saturate, smoothstep, srgb, vec2, vec3 }
import ../bike { Bike }
import ../camera { Shot }
import ../fender
import ../grain { Grain, Soil }
import ../grains { Grains }
import ../surface { sector_count }
import ../trail
import ../wheel { Wheel }

data Pigment { dry: Rgb, wet: Rgb }

// These are constants because converting a color for each grain would take a third of the frame.
const loam = Pigment { dry: srgb(0x8d6b45), wet: srgb(0x46301f) }
const clay = Pigment { dry: srgb(0xc9804e), wet: srgb(0x74301a) }
const gravel = Pigment { dry: srgb(0xb4b0a6), wet: srgb(0x666b70) }
const water = Pigment { dry: srgb(0xcfe9ee), wet: srgb(0xcfe9ee) }

table pigment_of(soil: Soil) -> Pigment {
  :loam   => loam
  :clay   => clay
  :gravel => gravel
  :water  => water
}

const sandstone = srgb(0xb08d62)
const sunlight = srgb(0xfff0d8)
const toward_sun = vec3(0.48, 0.68, 0.55)

// A grain as it's drawn.
data Speck { at: Vec2, color: Rgb, radius: F32 }

// The grains that are in the shot. `stones` is the coarsest of the gravel, which is drawn over the
// rest.
pub type Specks { mud: List<Speck> = [], pebbles: List<Speck> = [], stones: List<Speck> = [] }

pub fn Specks.new() -> Specks { Specks {} }

pub fn color_of(grain: Grain) -> Rgb {
  (luck, pigment) = (luck_of(grain), pigment_of(grain.soil))
  color = pigment.dry.mix(pigment.wet, F32(grain.dampness) / 9)
  if grain.soil != :gravel { return color * (0.78 + luck * 0.44) }
  color.mix(sandstone, fract(luck * 53).powi(4)) * (0.35 + luck * 0.95)
}

fn luck_of(grain: Grain) -> F32 { F32(grain.mark) / 255 }

fn Specks.add(edit self, grain: Grain, at: Vec2, light: F32 = 1) {
  luck = luck_of(grain)
  jitter = vec2(fract(luck * 37) - 0.5, fract(luck * 91) - 0.5)
  (color, bulk) = (color_of(grain) * light, fract(luck * 13))
  if grain.soil != :gravel {
    @mud.push(Speck { at: at + jitter * 0.45, color, radius: 1.25 + bulk * 0.35 })
  } else if bulk < 0.88 {
    @pebbles.push(Speck { at: at + jitter * 0.7, color, radius: 0.75 + bulk * 0.3 })
  } else {
    @stones.push(Speck { at: at + jitter * 0.7, color, radius: 1.2 + fract(luck * 71) * 0.6 })
  }
}

// Grains get darker with depth, so that the surface and the prints in it stand out.
pub fn Specks.add_ground(edit self, grains: Grains, shot: Shot) {
  for column in shot.first_column()..=shot.last_column() {
    pile = grains.pile(:ground, column)
    floor = vec2(F32(column) + 0.5, F32(trail.bedrock(column)) + 0.5)
    for layer, grain in pile {
      light = 0.4 + 0.75 / (1 + F32(pile.size - 1 - layer) * 0.16)
      @add(grain, floor + vec2(0, F32(layer)), light)
    }
  }
}

pub fn Specks.add_tire(edit self, grains: Grains, wheel: Wheel) {
  for sector in 0..sector_count {
    for layer, grain in grains.pile(wheel.surface, sector) {
      @add(grain, wheel.place_of(sector, layer))
    }
  }
}

pub fn Specks.add_fender(edit self, grains: Grains, bike: Bike) {
  for splat in fender.spatter(grains) {
    @add(splat.grain, bike.rear.hub + splat.at.rotate(bike.heading()))
  }
}

pub fn Specks.add_air(edit self, grains: Grains) {
  for flying in grains.air {
    if flying.grain.soil != :water { @add(flying.grain, flying.flight.position()) }
  }
}

// Each grain of mud adds a soft blob of its color. The alpha then says how thick the mud is.
pub fn Specks.blend_mud(self, edit frame: Frame, shot: Shot) -> Texture {
  frame.render_to_texture(frame.width, frame.height, shading.transparent, (edit pass) => {
    pass.camera = shot.camera()
    pass.draw_quads(
      gpu.Buffer.of(@mud),
      :sum,
      speck => Quad.square(speck.at, speck.radius),
      (pixel, speck) => speck.color.opaque()
        * saturate(1 - from_middle(pixel).length_squared()).powi(2),
    )
  })
}

pub fn Specks.draw(self, edit pass: RenderPass, mud: Texture, shot: Shot) {
  pass.fill_with_alpha(:alpha, pixel => lit_mud(mud, pixel.uv, shot))
  pass.draw_quads(
    gpu.Buffer.of(@pebbles + @stones),
    :alpha,
    speck => Quad.square(speck.at, speck.radius),
    (pixel, speck) => lit_pebble(speck, from_middle(pixel)),
  )
}

// A pixel's place in its quad, from -1 to 1 each way.
fn from_middle(pixel: Fragment) -> Vec2 { pixel.uv * 2 - vec2(1, 1) }

fn lit_mud(mud: Texture, uv: Vec2, shot: Shot) -> Rgba {
  here = mud.sample(uv)
  if here.a < 0.2 { return shading.transparent }

  reach = vec2(0.55, 0.55) / shot.size
  slope = vec2(
    thickness(mud, uv - vec2(reach.x, 0)) - thickness(mud, uv + vec2(reach.x, 0)),
    thickness(mud, uv + vec2(0, reach.y)) - thickness(mud, uv - vec2(0, reach.y)),
  )

  normal = Vec3.of(slope * 1.7, 1).normalize_or_zero()
  lit(here.rgb() / here.a, normal, 0.5).with_alpha(smoothstep(0.2, 0.45, here.a))
}

// It levels off inside a lump, so that only the lump's edges are rounded.
fn thickness(mud: Texture, uv: Vec2) -> F32 { 1 - (mud.sample(uv).a * -1.1).exp() }

fn lit_pebble(speck: Speck, at: Vec2) -> Rgba {
  normal = Vec3.of(at, saturate(1 - at.length_squared()).sqrt())
  lit(speck.color, normal, 0.15).with_alpha(smoothstep(1, 0.75, at.length()))
}

fn lit(color: Rgb, normal: Vec3, gloss: F32) -> Rgb {
  facing = saturate(normal.dot(toward_sun))
  color * (0.4 + facing * 1.05) + sunlight * (facing.powi(24) * gloss)
}
