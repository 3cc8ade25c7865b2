import random
import ./patch { random_tooth }
import ./surface { sector_count }
import ./tooth { blocks, scoop, slick }
import ./world { World }

fn is_near(found: [F32], expected: [F32], slack: F32) -> Bool {
  found.size == expected.size
    and (every k in 0..found.size { (found[k] - expected[k]).abs() <= slack })
}

test "Block laps at throttle 7, with its known time, spinning and packing in each stretch" {
  report = unwatched(Setup { tooth: blocks, level: 7 })
  expect report.outcome == :lapped and report.steps() == 1478 and report.spots.size == 330

  seconds = report.splits.map(it => F32(it.steps) / 60)
  expect is_near(seconds, [1.2, 6.0, 3.0, 2.7, 6.1, 3.5, 2.2], 0.051)
  expect is_near(report.splits.map(it => it.spinning() * 100), [87, 92, 63, 57, 85, 40, 0], 0.5)
  packed = report.splits.filter_map(it => it.packed(blocks)).map(it => it * 100)
  expect is_near(packed, [1, 10, 6, 4, 10, 5, 5], 0.5)
}

test "a tooth that's the same height all the way along has no groove room" {
  flat = Tooth { heights: [each(0, 3, 7); 14] }
  report = unwatched(Setup { tooth: flat, level: 7 })
  expect report.splits.all(it => it.packed(flat) is none)
}

test "a slick at throttle 5 bogs in the second clay" {
  report = unwatched(Setup { tooth: slick, level: 5 })
  expect report.outcome is :bogged(share) and 0.645 < share < 0.655
  expect report.splits.size == 5
  expect is_near([F32(report.steps()) / 60, F32(report.splits[4].steps) / 60], [35.4, 14.6], 0.051)
}

// The tooth in each of its fourteen places on the workbench.
fn positions(drawn: Tooth) -> List<Tooth> {
  List.filled_by(14, shift => {
    var moved = copy drawn
    for sector, height in drawn.heights { moved.heights[(sector + shift) % 14] = height }
    moved
  })
}

test "Block and Scoop keep their results in all fourteen positions" {
  set_time_limit(4m)
  (pattern, level, steps, grains) = each((blocks, 7, 1478, 330), (scoop, 9, 1252, 507))
  drawn = positions(pattern)[each(0..14)]
  report = unwatched(Setup { tooth: drawn, level })
  expect report.outcome == :lapped and report.steps() == steps and report.spots.size == grains
  expect report.tooth == drawn
}

fn tooth_ridden(trial: Trial) -> Tooth { trial.outing.world.bike.rear.tooth }

type Period = Int where 1 <= it <= 14

// A short part that's repeated makes the ties that a rule for choosing a position could get wrong.
test "wherever a tooth is drawn, its trial begins on the same bike, with one of its positions" (
  sample: Tooth,
  has_few_heights: Bool,
  period: Period,
) {
  set_time_limit(4m)
  var drawn = copy sample
  for sector in 0..14 {
    drawn.heights[sector] = sample.heights[sector % period] % (if has_few_heights { 2 } else { 8 })
  }

  first = Trial(Setup { tooth: drawn, level: 7 })
  expect positions(drawn).has(tooth_ridden(first))
  for moved in positions(drawn) {
    expect Trial(Setup { tooth: moved, level: 7 }).outing.world.bike == first.outing.world.bike
  }
}

test "time counts for the furthest stretch that the hub has reached" {
  var splits = List<Split>()
  for x in [60, 59, 149, 150, 149, 20, 1449, 1450, 2150, 2850, 4150, 5050, 5659, 60] {
    count_step(edit splits, F32(x), is_spinning: x < 150, mud: 2)
  }

  expect splits.map(it => it.steps) == [3, 4, 1, 1, 1, 1, 3]
  expect splits.map(it => it.steps_spinning) == [3, 2, 0, 0, 0, 0, 1]
  expect splits.map(it => it.mud) == [6, 8, 2, 2, 2, 2, 6]
}

// The grains of the rear tire's mud that are lower than its tallest knob, counted one at a time.
fn grains_below_knobs(world: World, tooth: Tooth) -> u32 {
  var count: u32 = 0
  for sector in 0..sector_count {
    for layer, _ in world.grains.pile(:rear_tire, sector) {
      if tooth.heights.any(knob => tooth.heights[sector % 14] + layer < knob) { count += 1 }
    }
  }

  count
}

test "at each throttle, a drawn tooth's trial is a first visit's run on one of its positions" {
  set_time_limit(4m)
  level = each(1..=9)
  var rng = random.new(level)
  setup = Setup { tooth: random_tooth(edit rng), level }

  var trial = Trial(setup)
  ridden = tooth_ridden(trial)
  expect positions(setup.tooth).has(ridden)

  var plain = World(1, ridden), report: Report? = none
  var furthest: F32 = 0, steps: [u32; 7] = [0; 7], mud: [u32; 7] = [0; 7]
  while report is none {
    expect plain.records.is_empty()
    furthest = max(furthest, plain.bike.rear.hub.x)
    stretch = [150, 1450, 2150, 2850, 4150, 5050].count(start => furthest >= F32(start))
    steps[stretch] += 1
    mud[stretch] += grains_below_knobs(plain, ridden)

    report = trial.step(is_close: rng.below(2) == 0)
    plain.step(F32(level) / 9)
    expect trial.outing.world.grains.tally().total() == 108_348
  }

  (found, record) = (report else panic("it has ended"), plain.records[0])
  expect found == unwatched(setup) and found.tooth == setup.tooth
  moved = positions(setup.tooth)[1 + rng.below(13)]
  expect unwatched(Setup { tooth: moved, level }) == Report { ..found, tooth: moved }
  expect found.outcome == (if record.share == 1 { :lapped } else { :bogged(record.share) })
  expect found.spots.map(fender.splat_at) == record.spatter
  expect (F32(found.steps()) / 60 - record.seconds).abs() < 0.005
  expect found.splits.map(it => it.steps) == steps.filter(it => it > 0)
  expect found.splits.map(it => it.mud) == mud[..found.splits.size]
}
