import ./grains { clay, level_ground }
import ./tooth { blocks }

test "a wheel that spins in the air moves the bike nowhere" {
  var grains = level_ground([clay, clay])
  var bike = Bike(grains, blocks, 100)
  bike.rear.hub = vec2(100, 500)
  bike.front.hub = vec2(100 + wheelbase, 500)
  for _ in 0..360 { bike.step(edit grains, 1, 1.0 / 360.0) }

  expect bike.rear.rim_speed() > 400 and bike.rear.hub.y < 400
  expect bike.rear.hub.x == 100 and bike.rear.velocity.x == 0
}

test "the frame keeps its length through a hard landing" {
  var grains = level_ground(List.filled(18, clay))
  var bike = Bike(grains, blocks, 100)
  bike.front.hub = bike.rear.hub + vec2(0.8, 0.6) * wheelbase
  for _ in 0..720 {
    bike.step(edit grains, 0, 1.0 / 360.0)
    expect ((bike.front.hub - bike.rear.hub).length() - wheelbase).abs() < 1
  }

  expect bike.heading().y.abs() < 0.15
}
