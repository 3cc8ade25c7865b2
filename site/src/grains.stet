// Every grain in the world, and the only ways to move one. Other modules decide what should move
// and where, but can't write these fields, so the rules here hold whatever they do.
import ./clod { Clod }
import ./flight { Flight }
import ./grain { Grain, Soil }
import ./surface { Surface, TrailSurface, column_count, first_bike_pile, pile_count }
import ./tooth { Tooth }

pub data Flying { grain: Grain, flight: Flight }

// A pile is listed from the bottom up. `supply` is how many grains the world began with.
pub type Grains {
  piles: List<List<Grain>>,
  pub readonly air: List<Flying>,
  pub readonly supply: Int,
} where piles.size == pile_count
  // No grain is ever made or lost.
  claim @piles.sum(pile => pile.size) + @air.size == @supply
  // The ground is never dug bare, so there's nothing but grains for a tire to stand on.
  claim every column in 0..column_count { @piles[column].size > 0 }

pub spec fn Grains.amount_of(self, soil: Soil) -> Int {
  @piles.sum(pile => pile.count(grain => grain.soil == soil))
    + @air.count(it => it.grain.soil == soil)
}

pub spec fn keeps_every_soil(before: Grains, after: Grains) -> Bool {
  after.supply == before.supply
    and every soil: Soil { after.amount_of(soil) == before.amount_of(soil) }
}

spec fn keeps_stuck_grains(before: Grains, after: Grains) -> Bool {
  every index in first_bike_pile..pile_count { after.piles[index].size >= before.piles[index].size }
}

// Starts with these piles on each column of the trail, and a clean bike.
pub fn Grains.new(ground: [List<Grain>], puddles: [List<Grain>]) -> Grains {
  require ground.size == column_count, puddles.size == column_count
  require ground.all(pile => pile.size > 0)

  piles = ground + puddles + List.filled(pile_count - first_bike_pile, List<Grain>())
  Grains { piles, air: [], supply: piles.sum(pile => pile.size) }
}

pub fn Grains.pile(self, surface: Surface, at: Int) -> [Grain] { @piles[surface.index(at)] }

// Whether a pile on the trail has a grain to spare. The ground's last one is the hardpan.
pub fn Grains.can_spare(self, surface: TrailSurface, at: Int) -> Bool {
  @pile(surface, at).size > (if surface == :ground { 1 } else { 0 })
}

// Moves the top grain of a pile on the trail to any other pile, if it can be spared.
pub fn Grains.shift(edit self, from: TrailSurface, at: Int, onto: Surface, to: Int) {
  claim keeps_every_soil(old self, self) and keeps_stuck_grains(old self, self)
  claim every index, pile in old @piles {
    @piles[index].size
      == pile.size
        + (if old @can_spare(from, at) {
          Int(index == onto.index(to)) - Int(index == from.index(at))
        } else {
          0
        })
  }

  claim if old @can_spare(from, at) { @pile(onto, to).last() == old @pile(from, at).last() }

  if not @can_spare(from, at) { return }
  grain = @piles[from.index(at)].pop() else panic("a pile that can spare a grain has one")
  @piles[onto.index(to)].push(grain)
}

// Throws the top grain of a pile on the trail into the air, if it can be spared.
pub fn Grains.kick(edit self, from: TrailSurface, at: Int, flight: Flight) {
  claim keeps_every_soil(old self, self) and keeps_stuck_grains(old self, self)
  claim every index, pile in old @piles {
    @piles[index].size == pile.size - Int(old @can_spare(from, at) and index == from.index(at))
  }

  claim if old @can_spare(from, at) { @air.last()?.grain == old @pile(from, at).last() }

  if not @can_spare(from, at) { return }
  grain = @piles[from.index(at)].pop() else panic("a pile that can spare a grain has one")
  @air.push(Flying { grain, flight })
}

// Brings a flying grain to rest. The last one in the air takes its number.
pub fn Grains.land(edit self, number: Size, onto: Surface, at: Int) {
  require number < @air.size
  claim keeps_every_soil(old self, self) and keeps_stuck_grains(old self, self)
  claim every index, pile in old @piles {
    @piles[index].size == pile.size + Int(index == onto.index(at))
  }

  claim @pile(onto, at).last() == old @air[number].grain

  @piles[onto.index(at)].push(@air.swap_remove(number).grain)
}

pub fn Grains.steer(edit self, number: Size, flight: Flight) {
  require number < @air.size
  claim keeps_every_soil(old self, self) and keeps_stuck_grains(old self, self)

  @air[number].flight = flight
}

// This is the only way off a tire or the fender. If the force beats the clod's stickiness, its
// grains fly off as `launch` says for each one's pile and layer.
pub fn Grains.let_go(
  edit self,
  clod: Clod,
  tooth: Tooth,
  force: Int,
  launch: pure fn(Int, Int) -> Flight,
) {
  require clod.surface is not :ground
  spec is_beaten = force > clod.stickiness(old self, tooth)

  claim keeps_every_soil(old self, self)
  claim is_beaten or identical(self, old self)
  claim every index, pile in old @piles {
    @piles[index].size
      == if is_beaten and clod.meets(index) is some(at) {
        min(pile.size, clod.base(tooth, at))
      } else {
        pile.size
      }
  }

  if force <= clod.stickiness(self, tooth) { return }
  for at in clod.first..clod.end {
    invariant every index, pile in old @piles {
      @piles[index].size
        == if clod.meets(index) is some(done) and done < at {
          min(pile.size, clod.base(tooth, done))
        } else {
          pile.size
        }
    }

    @strip(clod.surface.index(at), clod.base(tooth, at), layer => launch(at, layer))
  }
}

// Throws all but the lowest `base` grains of a pile into the air.
fn Grains.strip(edit self, index: Int, base: Size, launch: pure fn(Int) -> Flight) {
  require column_count <= index < pile_count
  claim keeps_every_soil(old self, self)
  claim every other, pile in old @piles {
    @piles[other].size == if other == index { min(pile.size, base) } else { pile.size }
  }

  while @piles[index].size > base {
    flight = launch(@piles[index].size - 1)
    grain = @piles[index].pop() else panic("the pile is above its base")
    @air.push(Flying { grain, flight })
  }
}

pub data Tally { ground: Int, tires: Int, air: Int, fender: Int }

pub fn Tally.total(self) -> Int { @ground + @tires + @air + @fender }

// Counts the grains afresh. Puddles count as ground.
pub fn Grains.tally(self) -> Tally {
  claim result.ground + result.tires + result.air + result.fender == @supply

  Tally {
    ground: @piles[..first_bike_pile].sum(pile => pile.size),
    tires: @piles[first_bike_pile..Surface.fender.first].sum(pile => pile.size),
    air: @air.size,
    fender: @piles[Surface.fender.first..].sum(pile => pile.size),
  }
}
