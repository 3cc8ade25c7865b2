// Grains in the air fly until they meet something.
import random
import shading { vec2 }
import ./bike { Bike }
import ./fender
import ./flight { Flight }
import ./grains { Flying, Grains, keeps_every_soil }
import ./trail

// Gravel that comes down faster than this bounces.
const bouncing_speed: F32 = 110

const sinking = vec2(0, -25)

pub fn fly(edit grains: Grains, bike: Bike, seconds: F32, edit rng: random.Rng) {
  claim keeps_every_soil(old grains, grains)

  // A grain that lands gives its number to the last one, which has already had its turn.
  for number in reverse 0..grains.air.size {
    var flying = copy grains.air[number]
    flying.flight.advance(seconds)
    grains.steer(number, flying.flight)
    if fender.is_in_line(flying.grain)
        and not flying.flight.is_aside
        and fender.slot_at(bike, flying.flight.position()) is some(slot) {
      meet_fender(edit grains, number, slot, bike)
    } else {
      meet_trail(edit grains, number, flying, edit rng)
    }
  }
}

// What doesn't stick loses its speed against the fender, and falls from there.
fn meet_fender(edit grains: Grains, number: Size, slot: Int, bike: Bike) {
  Flying { grain, flight } = grains.air[number]
  if fender.takes(grains, slot, grain) {
    grains.land(number, :fender, slot)
  } else {
    against = flight.velocity - bike.rear.velocity
    velocity = bike.rear.velocity + vec2(min(against.x, -30), min(against.y, 0))
    grains.steer(number, Flight { center: flight.position(), velocity })
  }
}

fn meet_trail(edit grains: Grains, number: Size, flying: Flying, edit rng: random.Rng) {
  (at, velocity) = (flying.flight.position(), flying.flight.velocity)
  column = trail.column_at(at.x)
  height = F32(trail.ground_height(grains, column))
  water_level = F32(trail.water_height(grains, column))
  if at.y >= water_level { return }

  if flying.grain.soil == :water {
    grains.land(number, :puddles, column)
  } else if at.y >= height {
    grains.steer(number, Flight { center: at, velocity: velocity.mix(sinking, 0.35) })
  } else if flying.grain.soil == :gravel and velocity.y < -bouncing_speed {
    rebound = velocity * vec2(0.5, -0.35) + flight.scatter(edit rng) * 18
    grains.steer(number, Flight { center: vec2(at.x, height), velocity: rebound })
  } else {
    grains.land(number, :ground, lowest_near(grains, column))
  }
}

// A clod spreads out as it lands.
fn lowest_near(grains: Grains, column: Int) -> Int {
  nearby = [column, column - 1, column + 1]
  nearby.min_by(it => trail.ground_height(grains, it)) else column
}
