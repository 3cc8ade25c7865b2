// The whole world, which knows nothing of the page or the GPU.
import random
import ./grains { Grains }
import ./trail

pub type World { pub readonly grains: Grains, rng: random.Rng }

pub fn World.new(seed: Int) -> World {
  var rng = random.new(seed)
  World { grains: trail.lay(edit rng), rng }
}
