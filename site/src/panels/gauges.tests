import test_tabs { css }
import ../helpers { tally }
import ../viewing { Viewing }

with test_tabs

test "the count of the grains follows the ride, and its total never changes" {
  var page = Viewing(has_gpu: false)
  page.run(1)
  total = tally(page.tab)[4]

  page.hold(0.95)
  page.run(60)
  twins = page.twin.world.grains.tally()
  counts = [twins.ground, twins.tires, twins.air, twins.fender]
  expect counts.all(it => it > 20)
  expect tally(page.tab) == counts.map(it => it.with_commas()) + [total]
  expect page.tab.texts(css(".tally dt"))
    == ["In the ground", "On the tires", "In the air", "On the fender", "All grains"]
}
