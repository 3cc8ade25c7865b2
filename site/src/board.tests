import ./report { Split }
import ./tooth { slick }

// Each number below 64 has a tooth of its own.
pub fn numbered_tooth(number: Int) -> Tooth {
  var made = copy slick
  (made.heights[0], made.heights[1], made.heights[2]) = (7, number / 8, number % 8)
  made
}

pub fn report_of(tooth: Tooth, level: Level, steps: [u32], bogged_at: F32? = none) -> Report {
  Report {
    tooth,
    level,
    outcome: if bogged_at is some(share) { :bogged(share) } else { :lapped },
    splits: steps.map(it => Split { steps: it, steps_spinning: 0, mud: 0 }),
    spots: [],
  }
}

// Three results in each kind make plenty of ties, and would all show the same once they're rounded.
type Grade = Int where 0 <= it < 6
type ToothNumber = Int where 0 <= it < 14

// The lower the grade, the better. A bog is always quicker than a lap.
fn graded(number: ToothNumber, level: Level, grade: Grade) -> Report {
  if grade < 3 {
    report_of(numbered_tooth(number), level, [60, 60, 60, 60 + u32(grade), 60, 60, 60])
  } else {
    report_of(numbered_tooth(number), level, [u32(grade)], 0.68 - F32(grade) / 10_000)
  }
}

test "each board has the best eight of all the teeth that were ever tried at its throttle" (
  grades: [Grade; 14],
  tries: [(ToothNumber, Bool); 40],
) {
  var boards = Boards(), tried = List<(ToothNumber, Level)>()
  for (number, is_fast) in tries {
    level: Level = if is_fast { 9 } else { 1 }
    boards.add(graded(number, level, grades[number]))
    if not tried.has((number, level)) { tried.push((number, level)) }

    for shown in 1..=9 {
      ranked = tried.filter(it => it.1 == shown).map(it => it.0).sorted_by(it => grades[it])
      best = ranked[..min(ranked.size, 8)]
      expect boards.rows(shown) == best.map(it => graded(it, shown, grades[it]))
      expect boards.place_of(numbered_tooth(number), shown) == best.find(number).map(it => it + 1)
    }
  }

  expect json.try_decode<Boards>(json.encode(boards)) == boards
}

test "a ninth tooth has to beat the last row, and a tie isn't enough" {
  var boards = Boards()
  for number in 0..8 { boards.add(graded(number, 5, 1)) }
  full = copy boards
  boards.add(graded(8, 5, 1))
  expect boards == full

  boards.add(graded(9, 5, 0))
  expect boards.rows(5).map(it => it.tooth) == [9, 0, 1, 2, 3, 4, 5, 6].map(numbered_tooth)
}

test "a row that today's ride doesn't give is replaced when its tooth is tried" {
  var boards = Boards()
  for (number, grade) in [(0, 0), (1, 1), (0, 2)] { boards.add(graded(number, 5, grade)) }
  expect boards.rows(5) == [graded(1, 5, 1), graded(0, 5, 2)]
}
