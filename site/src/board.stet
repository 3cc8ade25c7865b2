// The best teeth that have been tried at each throttle.
import json { Json }
import ./level { Level }
import ./report { Report }
import ./tooth { Tooth }

const board_size = 8

// There's a board for each throttle, beginning with 1's. A board's best row comes first.
pub type Boards { boards: List<List<Report>> } where boards.size == 9
  claim every k, rows in @boards { is_board(rows, k + 1) }

pub Boards is Json

// A board has at most eight rows, all at its own throttle. No row beats one that's ahead of it,
// and no tooth has two.
fn is_board(rows: [Report], level: Int) -> Bool {
  rows.size <= 8
    and rows.all(it => it.level == level)
    and (every later in 0..rows.size {
      every earlier in 0..later {
        not rows[later].beats(rows[earlier]) and rows[later].tooth != rows[earlier].tooth
      }
    })
}

pub fn Boards.new() -> Boards { Boards { boards: List.filled(9, List<Report>()) } }

pub fn Boards.rows(self, level: Level) -> [Report] { @boards[level - 1] }

// Counts from 1, and is none if the tooth isn't on that board.
pub fn Boards.place_of(self, tooth: Tooth, level: Level) -> Int? {
  (try @rows(level).find_where(it => it.tooth == tooth)) + 1
}

pub fn Boards.add(edit self, report: Report) {
  spec before = old @boards[report.level - 1]
  claim every k, rows in old @boards { k == report.level - 1 or identical(@boards[k], rows) }
  claim if before.has(report) { identical(self, old self) }
  claim if before.all(it => it.tooth != report.tooth) {
    is_ranked_in(report, before, @rows(report.level))
  }

  claim only_displaces_a_worse_eighth(report, before, @rows(report.level))

  edit rows = @boards[report.level - 1]
  if rows.has(report) { return }

  // If the tooth has a row that says something else, that wasn't from today's ride.
  if rows.find_where(it => it.tooth == report.tooth) is some(stale) { _ = rows.remove(stale) }
  rank_in(edit rows, report)
}

fn rank_in(edit rows: List<Report>, newcomer: Report) {
  proved require is_board(rows, newcomer.level) and rows.all(it => it.tooth != newcomer.tooth)
  claim is_board(rows, newcomer.level) and is_ranked_in(newcomer, old rows, rows)

  place = rows.find_where(it => newcomer.beats(it)) else rows.size
  prove every k, row in rows { newcomer.beats(row) == (k >= place) }
  rows.insert(place, newcomer)
  rows.truncate(board_size)
}

// The newcomer goes ahead of just the rows that it beats, and the first eight are kept.
spec fn is_ranked_in(newcomer: Report, before: [Report], after: [Report]) -> Bool {
  any place in 0..=before.size {
    (every k, row in before { newcomer.beats(row) == (k >= place) })
      and identical(
        after,
        (before[..place] + [newcomer] + before[place..])[..min(before.size + 1, 8)],
      )
  }
}

// Another tooth loses its row only if that's the eighth, and the newcomer beats it and gets a row.
spec fn only_displaces_a_worse_eighth(newcomer: Report, before: [Report], after: [Report]) -> Bool {
  every place, row in before {
    row.tooth == newcomer.tooth
      or (any kept in after { identical(kept, row) })
      or (place == 7 and newcomer.beats(row) and (any kept in after { identical(kept, newcomer) }))
  }
}
