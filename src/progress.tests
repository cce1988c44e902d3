import time { Date }

fn june(day: Int, id: Str) -> Mark {
  Mark { day: Date { year: 2026, month: 6, day }.day_number(), id }
}

test "a later report isn't judged just because it's early in the list" {
  first = Progress {}.plus(Stretch { last_report: 1, through: june(9, "b") })
  expect first.reaches(1, june(9, "b")) and first.reaches(0, june(8, "c"))
  expect not first.reaches(1, each(june(9, "c"), june(10, "a"))) and not first.reaches(1, none)
  expect not first.reaches(2, june(1, "a"))

  second = first.plus(Stretch { last_report: 2, through: june(3, "a") })
  expect second.reaches(2, june(1, "a")) and second.reaches(1, june(5, "a"))
  expect not second.reaches(2, june(5, "a"))
}

test "a grant that keeps up with the reports has one stretch" {
  var progress = Progress {}
  for last_report in 1..=100 {
    progress = progress.plus(Stretch { last_report, through: none })
  }

  expect progress.stretches.size == 1 and progress.reaches(100, none)
}
