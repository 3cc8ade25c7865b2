import ../board { report_of }
import ../tooth { blocks }

test "a lap of just 24.75 seconds is rounded up on the rack, and down on a board" {
  record = Record {
    ending: :finished,
    seconds: 24.75,
    share: 1,
    tooth: blocks,
    spatter: [],
    is_mine: true,
    has_mixed_teeth: false,
  }

  expect run_verdict(record) == "Lap in 24.8 s"
  expect trial_verdict(report_of(blocks, 7, [285, 200, 200, 200, 200, 200, 200])) == "Lap in 24.7 s"
}
