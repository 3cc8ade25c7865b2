// Puddles. Water is made of grains too, which pass from column to column in waves.
import random
import shading { vec2 }
import ./flight { Flight }
import ./grains { Grains, keeps_every_soil }
import ./surface { column_count }
import ./trail
import ./wheel { Wheel }

// This is the square of a wave's speed, which has to be less than a column for each step.
const stiffness: F32 = 2600
const friction: F32 = 1.1
const fastest_flow: F32 = 55

// Between one column and the next. `flow` is in grains a second, and `owed` is the part of a grain
// that has flowed through but hasn't been moved yet.
data Channel { flow: F32 = 0, owed: F32 = 0 }

pub type Water { channels: List<Channel> } where channels.size == column_count

pub fn Water.new() -> Water { Water { channels: List.filled(column_count, Channel {}) } }

fn Water.channel_after(self, column: Int) -> edit Channel {
  @channels[column.floor_mod(column_count)]
}

// The height of the surface, to a fraction of a grain.
pub fn Water.level(self, grains: Grains, column: Int) -> F32 {
  owed = @channel_after(column - 1).owed - @channel_after(column).owed
  F32(trail.water_height(grains, column)) + owed
}

pub fn Water.flow(edit self, edit grains: Grains, first: Int, last: Int, seconds: F32) {
  for column in first..last { @accelerate(grains, column, seconds) }
  for column in first..last {
    edit channel = @channel_after(column)
    channel.owed += channel.flow * seconds
    if channel.owed.abs() < 0.5 { continue }
    (from, to) = if channel.owed > 0 { (column, column + 1) } else { (column + 1, column) }
    grains.shift(:puddles, from, :puddles, to)
    channel.owed -= channel.owed.sign()
  }
}

fn Water.accelerate(edit self, grains: Grains, column: Int, seconds: F32) {
  (is_wet, is_next_wet) =
    (grains.can_spare(:puddles, column), grains.can_spare(:puddles, column + 1))
  if not is_wet and not is_next_wet {
    @channel_after(column) = Channel {}
    return
  }

  // Each flow is drawn toward its neighbors', which smooths away ripples that are one grain long.
  around = (@channel_after(column - 1).flow + @channel_after(column + 1).flow) / 2
  drop = @level(grains, column) - @level(grains, column + 1)
  edit channel = @channel_after(column)
  flow =
    shading.mix(channel.flow, around, 0.25) + (drop * stiffness - channel.flow * friction) * seconds
  channel.flow =
    flow.clamp(if is_next_wet { -fastest_flow } else { 0 }, if is_wet { fastest_flow } else { 0 })
}

// How deep a wheel is in water.
pub fn wading_depth(wheel: Wheel, grains: Grains) -> F32 {
  // A depth below zero would turn the water's drag into a push.
  claim not (result < 0)

  column = trail.column_at(wheel.hub.x)
  under_surface = F32(trail.water_height(grains, column)) - (wheel.hub.y - wheel.radius())
  under_surface.clamp(0, F32(grains.pile(:puddles, column).size))
}

// The chance that a grain is thrown, for each grain's length that a tire moves through the water.
const spray_rate: F32 = 0.045

// A tire parts the water in front of it, and drags some up behind it.
pub fn splash(wheel: Wheel, edit grains: Grains, seconds: F32, edit rng: random.Rng) {
  claim keeps_every_soil(old grains, grains)

  hub_column = trail.column_at(wheel.hub.x)
  for column in hub_column - 36..=hub_column + 36 {
    at = vec2(F32(column) + 0.5, F32(trail.water_height(grains, column)) + 0.5)
    if not grains.can_spare(:puddles, column) or (at - wheel.hub).length() > wheel.radius() + 2 {
      continue
    }

    speed = if column > hub_column { wheel.velocity.x } else { wheel.rim_speed() }
    if not rng.chance(max(speed - 30, 0) * spray_rate * seconds) { continue }

    strength = 0.35 + F32(rng.float()) * 0.65
    throw = if column > hub_column { vec2(0.45, 0.75) } else { vec2(-0.55, 0.95) }
    velocity = wheel.velocity * 0.8 + (throw * strength + flight.scatter(edit rng) * 0.07) * speed
    grains.kick(:puddles, column, Flight { center: at, velocity })
  }
}
