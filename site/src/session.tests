import shading
import ./tooth { blocks, slick }

test "however a trial ends, she then rides just as if Trial had been Restart" {
  // A slick laps at throttle 7, and bogs at 1.
  (level, is_called_off) = each((7, false), (1, false), (7, true))
  var session = Session(slick), restarted = Session(slick)
  for _ in 0..200 {
    _ = session.step(0.9, false)
    _ = restarted.step(0.9, false)
  }

  restarted.start_over(none)
  session.start_over(Setup { tooth: slick, level })
  if is_called_off {
    for _ in 0..200 { expect session.step(0.2, false) is none }
    session.start_over(none)
  } else {
    var report: Report? = none
    while report is none { report = session.step(0.2, true) }
    expect report == trial.unwatched(Setup { tooth: slick, level })
  }

  expect not session.is_trial() and session.shown().world.share_ridden() == 0
  for _ in 0..200 {
    _ = session.step(0.6, false)
    _ = restarted.step(0.6, false)
  }

  expect session.shown().world.bike == restarted.shown().world.bike
  expect session.collect_records() == restarted.collect_records()
}

test "the close-up doesn't pull back as a trial begins or ends" {
  var session = Session(blocks)
  for _ in 0..60 { _ = session.step(none, true) }
  for setup in [some(Setup { tooth: blocks, level: 7 }), none] {
    session.start_over(setup)
    outing = session.shown()
    expect outing.camera.shot(outing.world.bike, shading.vec2(190, 150), 0).pixel < 1.1
  }
}
