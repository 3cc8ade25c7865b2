// How the rider moves on the bike. None of this pushes back on it.
import math { pi, tau }
import shading { Vec2, mix, modulo, vec2 }
import ./bike { Bike }

// The cranks turn this far for each turn of the rear wheel.
const gearing: F32 = 0.85

// `crank` is an angle, clockwise from level. `effort` follows the throttle. `sag` is how far a jolt
// has pushed her down, and `hair` is the way that her ponytail streams.
pub data Rider {
  crank: F32 = 0,
  effort: F32 = 0,
  sag: F32 = 0,
  rising: F32 = 0,
  hair: Vec2 = vec2(-0.3, -1),
}

pub fn Rider.step(edit self, bike: Bike, throttle: F32, seconds: F32) {
  @effort = mix(@effort, throttle, seconds * 3)
  if bike.push(throttle) > 0 {
    @crank = modulo(@crank + bike.rear.spin * gearing * seconds, tau)
  } else {
    // She coasts with her pedals level.
    @crank = mix(@crank, (@crank / pi).round() * pi, seconds * 3)
  }

  // Her body is slow to follow the bike up or down, and her arms and legs are its springs.
  jolt = (bike.rear.velocity.y + bike.front.velocity.y) / 2 - @rising
  @rising += (jolt * 9 + @sag * 60) * seconds
  @sag = (@sag + jolt * seconds).clamp(-9, 7)

  wind = vec2(-0.3 - bike.speed().abs() / 110, -1 + bike.speed().abs() / 500 - jolt / 40)
  @hair = @hair.mix(wind, seconds * 6)
}

// Where the knee or elbow is, for a limb whose two bones are this long. `side` is 1 or -1.
pub fn joint(root: Vec2, tip: Vec2, bone: F32, side: F32) -> Vec2 {
  span = tip - root
  bend = max(bone * bone - span.length_squared() / 4, 0).sqrt()
  root + span / 2 + span.normalize_or_zero().perpendicular() * (bend * side)
}

expect joint(vec2(0, 0), vec2(0, -8), 5, 1) == vec2(3, -4)
expect joint(vec2(0, 0), vec2(0, -12), 5, 1) == vec2(0, -6)
