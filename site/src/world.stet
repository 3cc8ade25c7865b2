// The whole world, which knows nothing of the page or the GPU.
import random
import shading { vec2 }
import ./air
import ./bike { Bike }
import ./clogging
import ./fender
import ./flight { Flight }
import ./foot { Foot, Footfall }
import ./grains { Grains, keeps_every_soil }
import ./rake { rake }
import ./rider { Rider }
import ./roost
import ./run { Control, Ending, Record, Run }
import ./slump { slump }
import ./surface { column_count }
import ./tooth { Tooth }
import ./trail
import ./water { Water }

pub const steps_per_second = 60
pub const step_seconds: F32 = 1 / F32(steps_per_second)
const bike_steps = 6
pub const trailhead: F32 = 60

// The ground and the water move for this many columns on each side of the bike. Beyond that, the
// trail is out of sight and is raked.
const lively_reach = 700

// `records` has the runs that have ended and are still to be collected, oldest first.
// `has_walked_back` says whether she did so to begin this run.
pub type World {
  pub readonly grains: Grains,
  pub readonly bike: Bike,
  pub readonly rider: Rider = Rider {},
  pub readonly foot: Foot = Foot(),
  pub readonly water: Water = Water(),
  pub readonly run: Run = Run {},
  pub readonly records: List<Record> = [],
  pub readonly has_walked_back: Bool = false,
  pub readonly time: F64 = 0.0,
  rng: random.Rng,
}
  // Nothing but riding shortens her rest between dabs, and the end of a run doesn't.
  claim every method except [step] { @foot.rest >= old @foot.rest }

pub fn World.new(seed: Int, tooth: Tooth) -> World {
  var rng = random.new(seed)
  grains = trail.lay(edit rng)
  World { bike: Bike(grains, tooth, trailhead), grains, rng }
}

// How much of the lap she has ridden, from 0 to 1.
pub fn World.share_ridden(self) -> F32 { (@distance() / trail.length).clamp(0, 1) }

fn World.distance(self) -> F32 { @bike.rear.hub.x - trailhead }

// The tread can be changed on the move. Any mud stays on top of the new rubber.
pub fn World.fit(edit self, tooth: Tooth) { @bike.fit(tooth) }

// Does nothing unless she's ready.
pub fn World.dab(edit self) {
  // A dab is counted, and begins two seconds' rest. Any other press changes nothing.
  claim if old @foot.rest == 0 and old @foot.swing is none {
    @foot.rest == 120 and @foot.swing == 0 and identical(self, World {
      ..old self,
      foot: @foot,
      run: Run { ..old @run, dabs: old @run.dabs + 1 },
    })
  } else {
    identical(self, old self)
  }

  if @foot.dab() { @run.dabs += 1 }
}

pub fn World.footfall(self) -> Footfall { @foot.footfall(@bike, @grains) }

// The throttle runs from 0 to 1.
pub fn World.step(edit self, throttle: F32, control: Control = :held) {
  claim keeps_every_soil(old @grains, @grains)
  claim @foot.rest == max(old @foot.rest - 1, 0)
  claim if old @foot.swing is none { @foot.swing is none }
  claim if @records.size == old @records.size {
    @run.dabs == old @run.dabs
  } else {
    has_handed_in_dabs(old self, self)
  }

  @time += step_seconds
  @foot.step(edit @bike, @grains)
  for _ in 0..bike_steps {
    @bike.step(edit @grains, throttle, step_seconds / F32(bike_steps))
  }

  @rider.step(@bike, throttle, step_seconds)
  @move_mud()
  @tend_trail()
  @run.credit(control)
  @run.wear_down(@bike.rear.tooth)
  if @run.advance(@distance(), throttle > 0, step_seconds) is some(ending) { @end_run(ending) }
}

fn World.move_mud(edit self) {
  claim keeps_every_soil(old @grains, @grains)

  // The forces on a clod come from the wheels as they really are.
  spec bike = old @bike
  claim before clogging.press(wheel, _, _, _) {
    identical(wheel, bike.rear) or identical(wheel, bike.front)
  }

  claim before clogging.shed(wheel, _, _) {
    identical(wheel, bike.rear) or identical(wheel, bike.front)
  }

  for wheel in [@bike.rear, @bike.front] {
    clogging.press(wheel, edit @grains, step_seconds, edit @rng)
    clogging.shed(wheel, edit @grains, edit @rng)
    roost.throw(wheel, edit @grains, step_seconds, edit @rng)
    water.splash(wheel, edit @grains, step_seconds, edit @rng)
  }

  fender.drip(@bike, edit @grains, edit @rng)
  air.fly(edit @grains, @bike, step_seconds, edit @rng)
}

fn World.tend_trail(edit self) {
  claim keeps_every_soil(old @grains, @grains)

  column = trail.column_at(@bike.rear.hub.x)
  (first, last) = (column - lively_reach, column + lively_reach)
  @water.flow(edit @grains, first, last, step_seconds)
  slump(edit @grains, first, last, edit @rng)
  rake(edit @grains, last, column_count - 2 * lively_reach, 120, edit @rng)
}

// Keeps a record of the fender, and begins the next run with a clean one.
pub fn World.end_run(edit self, ending: Ending) {
  claim keeps_every_soil(old @grains, @grains)
  claim has_handed_in_dabs(old self, self)

  @records.push(Record {
    ending,
    seconds: @run.seconds,
    share: @share_ridden(),
    tooth: @run.main_tooth() else @bike.rear.tooth,
    spatter: fender.spatter(@grains),
    is_mine: @run.is_mine(),
    has_mixed_teeth: @run.has_mixed_teeth(),
    dabs: @run.dabs,
  })

  @run = Run {}
  @has_walked_back = ending != :finished
  fender.knock_clean(@bike, edit @grains, edit @rng)
  @wave_aside()
  if @has_walked_back { @walk_back() } else { @ride_on() }
}

// There's one new record, which has the run's dabs, and the next run begins with none.
spec fn has_handed_in_dabs(before: World, after: World) -> Bool {
  after.records.size == before.records.size + 1
    and after.records[before.records.size].dabs == before.run.dabs
    and after.run.dabs == 0
}

pub fn World.collect_records(edit self) -> List<Record> { replace(edit @records, []) }

// What's in the air belongs to the run that's over, so it mustn't come down on the clean fender.
fn World.wave_aside(edit self) {
  claim keeps_every_soil(old @grains, @grains)

  for number in 0..@grains.air.size {
    @grains.steer(number, Flight { ..@grains.air[number].flight, is_aside: true })
  }
}

// The grains in the air go back a lap with her.
fn World.ride_on(edit self) {
  @bike.go_back_a_lap()
  lap = vec2(trail.length, 0)
  for number in 0..@grains.air.size {
    flight = @grains.air[number].flight
    @grains.steer(number, Flight { ..flight, center: flight.center - lap })
  }
}

// The whole trail is raked while she walks back, so that she doesn't start in her own hole.
fn World.walk_back(edit self) {
  rake(edit @grains, 0, column_count, 60_000, edit @rng)
  @bike = Bike(@grains, @bike.rear.tooth, trailhead)
  @foot.return_to_pedal()
}
