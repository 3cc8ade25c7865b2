// How hard a tire can push along the ground.
import ./grain { Grain, Soil }

// Mud that's stuck to the tire slides on the ground, with this percentage of rubber's friction.
const muddy_friction = 55

// A place where the tire touches a grain of the ground. `load` is how hard it presses, and `bite`
// is how many grains stand against the edge of a knob there.
pub data Contact { grain: Grain, load: Size, bite: Size = 0, is_muddy: Bool = false }

// The most force that this contact can give before it slips.
pub fn Contact.hold(self) -> Int {
  claim 0 <= result <= @load + @bite * @grain.soil.shear
  claim if @load == 0 and @bite == 0 { result == 0 }

  on_rubber = @load * @grain.soil.friction / 100
  friction = if @is_muddy { on_rubber * muddy_friction / 100 } else { on_rubber }
  friction + @bite * @grain.soil.shear
}

// The forward force that the ground gives, where `needed` would stop the tire from slipping.
pub fn grip(contacts: [Contact], needed: Int) -> Int {
  spec most = contacts.sum(contact => contact.hold())

  claim if contacts.is_empty() { result == 0 }
  claim result.abs() == min(needed.abs(), most)

  // Grip only ever resists a slip, so it can't drive a wheel that isn't driven.
  claim min(needed, 0) <= result <= max(needed, 0)

  limit = contacts.sum(contact => contact.hold())
  needed.clamp(-limit, limit)
}

const on_clay = Contact { grain: Grain { soil: :clay, dampness: 5 }, load: 1000 }

expect grip([on_clay, on_clay], 500) == 500
expect grip([on_clay, on_clay], -5000) == -720
expect grip([Contact { ..on_clay, is_muddy: true }], 5000) == 198
expect grip([Contact { ..on_clay, bite: 2 }], 5000) == 4560

test "each soil holds by its own friction and shear" {
  for soil in Soil.all {
    clean = Contact { grain: Grain { soil, dampness: 5 }, load: 1000 }
    (muddy, biting) = (Contact { ..clean, is_muddy: true }, Contact { ..clean, bite: 2 })
    expect (clean.hold(), muddy.hold(), biting.hold()) == match soil {
      :loam => (750, 412, 3750)
      :clay => (360, 198, 4560)
      :gravel => (580, 319, 2380)
      :water => (0, 0, 0)
    }
  }
}
