import shading
import ./tooth { blocks, slick }

test "however a trial ends, she then rides just as if Trial had been Restart" {
  // A slick laps at throttle 7, and bogs at 1.
  (level, is_called_off) = each((7, false), (1, false), (7, true))
  var session = Session(slick), restarted = Session(slick)
  for _ in 0..200 {
    _ = session.step(0.9, false)
    _ = restarted.step(0.9, false)
  }

  restarted.start_over(none)
  session.start_over(Setup { tooth: slick, level })
  if is_called_off {
    for _ in 0..200 { expect session.step(0.2, false) is none }
    session.start_over(none)
  } else {
    var report: Report? = none
    while report is none { report = session.step(0.2, true) }
    expect report == trial.unwatched(Setup { tooth: slick, level })
  }

  expect not session.is_trial() and session.shown().world.share_ridden() == 0
  for _ in 0..200 {
    _ = session.step(0.6, false)
    _ = restarted.step(0.6, false)
  }

  expect session.shown().world.bike == restarted.shown().world.bike
  expect session.collect_records() == restarted.collect_records()
}

test "the close-up doesn't pull back as a trial begins or ends" {
  var session = Session(blocks)
  for _ in 0..60 { _ = session.step(none, true) }
  for setup in [some(Setup { tooth: blocks, level: 7 }), none] {
    session.start_over(setup)
    outing = session.shown()
    expect outing.camera.shot(outing.world.bike, shading.vec2(190, 150), 0).pixel < 1.1
  }
}

type Ask = dab | restart | trial | call_off

// After one frame has carried these out: how many runs ended, whether a trial is under way, and the
// run's dabs.
fn after_asking(asks: [Ask], is_in_trial: Bool) -> (Size, Bool, Size) {
  setup = Setup { tooth: blocks, level: 7 }
  var session = Session(blocks), asked = Orders()
  if is_in_trial { session.start_over(setup) }
  _ = session.collect_records()
  for ask in asks {
    match ask {
      :dab => asked.dab()
      :restart => asked.restart()
      :trial => asked.begin_trial(setup)
      :call_off => asked.leave_trial()
    }
  }

  session.obey(asked)
  (session.collect_records().size, session.is_trial(), session.ordinary.world.run.dabs)
}

test after_asking {
  [:dab], false                    => (0, false, 1)
  [:restart, :restart], false      => (1, false, 0)
  [:dab, :restart], false          => (1, false, 0)
  [:restart, :dab], false          => (1, false, 1)
  [:dab, :trial], false            => (1, true, 0)
  [:trial, :dab], false            => (1, true, 0)
  [:trial, :restart], false        => (1, false, 0)
  [:trial, :call_off], false       => (1, false, 0)
  [:trial, :call_off, :dab], false => (1, false, 1)
  [:dab], true                     => (0, true, 0)
  [:dab, :call_off], true          => (0, false, 0)
  [:call_off, :dab], true          => (0, false, 0)
  [:restart, :dab], true           => (0, false, 1)
  [:call_off, :restart], true      => (0, false, 0)
  [:call_off, :trial], true        => (0, true, 0)
}
