// The rider.
import math { pi }
import shading { Vec2, direction, mix, sin, smoothstep, srgb, vec2 }
import ../foot { Footfall }
import ../rider { Rider, joint }
import ./frame { alloy, black, bottom_bracket, handgrip, pedal_at }
import ./sketch { Sketch }

const jacket = srgb(0xf5b82a)
const shorts = srgb(0x27344f)
const skin = srgb(0xd99a72)
const hair = srgb(0x43261c)
const white = srgb(0xf4f1e8)
const coral = srgb(0xe2504a)

const leg_bone: F32 = 47
const arm_bone: F32 = 28
const back_length: F32 = 50

// Her foot can't get further below the hubs than this.
const lowest_sole: F32 = -64

// Her far arm and leg are this much darker.
const shade: F32 = 0.5

data Pose { hip: Vec2, shoulder: Vec2 }

// She rises out of the saddle and lowers her shoulders to sprint. To dab, she drops in front of it,
// and sits up.
fn pose_of(rider: Rider, footfall: Footfall) -> Pose {
  sprint = smoothstep(0.55, 0.95, rider.effort)
  bob = sin(rider.crank * 2) * rider.effort * 1.3
  riding = vec2(39 + sprint * 11, max(74 + sprint * 5 + bob - rider.sag * 0.6, 73))
  hip = riding.mix(vec2(62, sole_of(footfall).y + 100), footfall.reach)
  lean = 0.88 - rider.effort * 0.26 - sprint * 0.1 - rider.sag * 0.02
  Pose { hip, shoulder: hip + direction(mix(lean, 0.98, footfall.reach)) * back_length }
}

fn sole_of(footfall: Footfall) -> Vec2 {
  vec2(footfall.ground.x, max(footfall.ground.y, lowest_sole))
}

pub fn sketch_far_side(edit sketch: Sketch, rider: Rider, footfall: Footfall) {
  pose = pose_of(rider, footfall)
  leg(edit sketch, pose.hip, rider.crank + pi, Footfall { ..footfall, reach: 0 }, shade)
  arm(edit sketch, pose.shoulder + vec2(3, 1), shade)
}

pub fn sketch_near_side(edit sketch: Sketch, rider: Rider, footfall: Footfall, time: F32) {
  pose = pose_of(rider, footfall)
  leg(edit sketch, pose.hip, rider.crank, footfall, 1)
  body(edit sketch, pose)
  head(edit sketch, pose.shoulder + vec2(13, 16), rider.hair, time)
  arm(edit sketch, pose.shoulder, 1)
}

fn leg(edit sketch: Sketch, hip: Vec2, crank: F32, footfall: Footfall, light: F32) {
  pedal = pedal_at(crank)
  pedal_tilt = -0.18 - sin(crank - 0.6) * 0.2

  // Her heel comes up as she pushes off.
  sole = pedal.mix(sole_of(footfall), footfall.reach)
  toes = direction(mix(pedal_tilt, -0.1 - footfall.stride * 0.6, footfall.reach))
  ankle = sole + vec2(-6, 8).rotate(toes)
  knee = joint(hip, ankle, leg_bone, 1)

  sketch.taper(bottom_bracket, pedal, 2.6, 1.7, alloy * light)
  sketch.line(pedal - direction(pedal_tilt) * 4, pedal + direction(pedal_tilt) * 4, 1.2, black)
  sketch.taper(knee, ankle, 5.8, 3.1, skin * light)
  sketch.taper(knee.mix(ankle, 0.66), ankle, 4.2, 3.3, coral * light)
  sketch.taper(
    ankle - vec2(1.5, 2.6),
    sole + vec2(7, 3.4).rotate(toes),
    4,
    2.5,
    black * (light * 1.6),
  )
  sketch.taper(knee, knee.mix(ankle, 0.2), 6.4, 5.5, black * (light * 1.6))
  sketch.taper(hip, hip.mix(knee, 0.84), 10, 7, shorts * light)
}

fn body(edit sketch: Sketch, pose: Pose) {
  spine = pose.shoulder - pose.hip
  up = spine.normalize_or_zero().perpendicular()
  sketch.taper(pose.hip + spine * 0.42 + up * 11, pose.hip + spine * 0.84 + up * 11, 7.5, 6, coral)
  sketch.taper(pose.shoulder, pose.shoulder + vec2(10, 12), 4.4, 3.6, skin * 0.8)
  sketch.taper(pose.hip + spine * 0.16 + up, pose.hip + spine * 0.92, 9.6, 10.6, jacket)
}

fn arm(edit sketch: Sketch, shoulder: Vec2, light: F32) {
  wrist = handgrip + vec2(-3, 2)
  elbow = joint(shoulder, wrist, arm_bone, -1)
  sketch.taper(shoulder - vec2(2, 1), elbow, 5.8, 4.3, jacket * (light * 0.86))
  sketch.taper(elbow, wrist, 4.3, 2.9, jacket * (light * 0.86))
  sketch.taper(wrist, handgrip + vec2(1, 0), 3.1, 3.5, black * (light * 1.6))
}

fn head(edit sketch: Sketch, at: Vec2, streaming: Vec2, time: F32) {
  ponytail(edit sketch, at + vec2(-9, 0), streaming, time)
  sketch.dot(at + vec2(-2.5, 0), 8.4, hair)
  sketch.taper(at + vec2(1.5, 0), at + vec2(4.6, -5.6), 7.6, 4.4, skin)
  sketch.taper(at + vec2(7.5, -1), at + vec2(9.8, -3), 1.5, 1.3, skin)
  sketch.line(at + vec2(-2.5, 2), at + vec2(2, -9), 0.45, black)
  sketch.taper(at + vec2(4.4, 0.6), at + vec2(8, 0.2), 1.7, 2.2, shorts)
  sketch.taper(at + vec2(-4.5, 5.6), at + vec2(3.5, 7.6), 7.2, 5.2, white)
  sketch.line(at + vec2(-6, 8), at + vec2(-1.5, 9.6), 0.9, shorts)
  sketch.taper(at + vec2(4, 7), at + vec2(15, 5), 1.7, 0.7, coral)
}

// A wave runs down it, and the wave is larger in a stronger wind.
fn ponytail(edit sketch: Sketch, root: Vec2, streaming: Vec2, time: F32) {
  radii: [F32; _] = [2.2, 3.5, 3.7, 3.2, 2.4, 1.5, 0.5]
  var at = root
  for k in 1..radii.size {
    way = vec2(-1, 0.4).mix(streaming, min(F32(k) / 3, 1)).normalize_or_zero()
    next = at + way.rotate(direction(sin(time * 10 - F32(k)) * streaming.x * 0.12)) * 4.6
    sketch.taper(at, next, radii[k - 1], radii[k], hair)
    at = next
  }
}
