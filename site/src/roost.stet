// Roost is the ground that a tire throws up behind it, without the grains ever sticking to it.
import random
import shading { vec2 }
import ./bike
import ./flight { Flight }
import ./grains { Grains, keeps_every_soil }
import ./patch { Patch, is_off_the_ground }
import ./trail
import ./wheel { Wheel }

// The chances that a grain is thrown, for each grain's length of slipping and of rolling. Rolling
// only throws gravel.
const slip_rate: F32 = 0.055
const roll_rate: F32 = 0.007

pub fn throw(wheel: Wheel, edit grains: Grains, seconds: F32, edit rng: random.Rng) {
  claim keeps_every_soil(old grains, grains)
  claim if is_off_the_ground(wheel, old grains) { identical(grains, old grains) }

  patch = Patch.under(wheel, grains, ahead: 0)
  if not patch.is_touching() { return }

  slip = max(wheel.rim_speed() - wheel.velocity.length() - bike.spinning_slip, 0)
  for station in patch.stations {
    if station.depth < -1 or station.outward.x > 0 { continue }
    is_loose = trail.top_grain(grains, station.column).soil == :gravel
    rate = slip * slip_rate + (if is_loose { wheel.rim_speed().abs() * roll_rate } else { 0 })
    if not rng.chance(rate * seconds) { continue }

    // The grain is carried a little way up the back of the tire before it comes free.
    way = vec2(0, -1).rotate(shading.direction(-0.45 - F32(rng.float()) * 0.5))
    center = wheel.hub + way * (wheel.radius() + 1)
    velocity = wheel.velocity_at(center) * (0.55 + F32(rng.float()) * 0.45)
    grains.kick(:ground, station.column, Flight { center, velocity })
  }
}
