// The bike's frame, fork, saddle and chain. Places are measured from the rear hub.
import shading { Vec2, direction, srgb, vec2 }
import ../bike { wheelbase }
import ../fender
import ./sketch { Sketch }

const paint = srgb(0x1789b5)
pub const black = srgb(0x202228)
pub const alloy = srgb(0xaab2b8)
const gold = srgb(0xd9a441)

pub const bottom_bracket = vec2(58, -3)
pub const handgrip = vec2(119, 81)
const rear_hub = vec2(0, 0)
const front_hub = vec2(wheelbase, 0)
const seat_cluster = vec2(47, 40)
const saddle = vec2(41, 63)
const crown = vec2(125, 56)
const headset = vec2(119, 70)

pub fn sketch(edit sketch: Sketch) {
  sketch.line(rear_hub, direction(fender.last_angle - 0.1) * fender.inner_radius, 0.6, black)
  sketch.line(direction(fender.first_angle) * (fender.inner_radius + 4), seat_cluster, 1, black)
  chain(edit sketch)
  sketch.line(seat_cluster, saddle, 1.6, alloy)
  sketch.taper(saddle + vec2(-11, 2), saddle + vec2(13, 1), 3, 1.6, black)
  fork(edit sketch)

  sketch.taper(rear_hub, bottom_bracket, 1.7, 2.6, paint)
  sketch.taper(rear_hub, seat_cluster, 1.6, 2, paint)
  sketch.taper(bottom_bracket, seat_cluster.mix(saddle, 0.3), 3, 2.4, paint)
  sketch.taper(seat_cluster, headset.mix(crown, 0.2), 2.3, 3.1, paint)
  sketch.taper(bottom_bracket, crown.mix(headset, 0.3), 4, 3.7, paint)
  sketch.line(
    bottom_bracket.mix(crown, 0.52) + vec2(0, 2),
    bottom_bracket.mix(crown, 0.78) + vec2(0, 3),
    1.1,
    srgb(0xf2efe4),
  )
  sketch.line(crown.mix(headset, 0.1), headset, 3.6, paint)
  sketch.dot(rear_hub, 2.8, black)
}

fn fork(edit sketch: Sketch) {
  sketch.line(crown, front_hub, 2.1, gold)
  sketch.taper(crown.mix(front_hub, 0.36), front_hub, 3.1, 2.5, black)
  sketch.line(crown + vec2(1, -3), headset + vec2(-3, 7), 2.6, black)
  sketch.line(headset + vec2(-3, 7), handgrip + vec2(3, -1), 1.9, black)
  sketch.line(handgrip + vec2(3, 0), handgrip + vec2(11, -4), 0.8, alloy)
  sketch.dot(front_hub, 1.4, alloy)
}

fn chain(edit sketch: Sketch) {
  (links, jockey) = (alloy * 0.3, vec2(4, -17))
  sketch.line(vec2(0, 7.5), bottom_bracket + vec2(0, 9), 0.7, links)
  sketch.line(jockey - vec2(0, 2), bottom_bracket - vec2(0, 9), 0.7, links)
  sketch.taper(vec2(-3, -5), jockey, 2, 2.6, black)
  sketch.dot(bottom_bracket, 9.6, links)
  sketch.dot(bottom_bracket, 7.8, black)
}

pub fn pedal_at(crank: F32) -> Vec2 { bottom_bracket + direction(-crank) * 18 }
