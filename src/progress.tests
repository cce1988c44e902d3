import time { Date }

fn june(day: Int, id: Str) -> Mark {
  Mark { day: Date { year: 2026, month: 6, day }.day_number(), id }
}

test "a later report isn't judged just because it's early in the list" {
  first = Progress {}.plus(Stretch { last_report: 1, through: june(9, "b") })
  expect first.reaches(1, june(9, "b")) and first.reaches(0, june(8, "c"))
  expect not first.reaches(1, each(june(9, "c"), june(10, "a"))) and not first.reaches(1, none)
  expect not first.reaches(2, june(1, "a"))

  second = first.plus(Stretch { last_report: 2, through: june(3, "a") })
  expect second.reaches(2, june(1, "a")) and second.reaches(1, june(5, "a"))
  expect not second.reaches(2, june(5, "a"))
}

test "a grant that keeps up with the reports has one stretch" {
  var progress = Progress {}
  for last_report in 1..=100 {
    progress = progress.plus(Stretch { last_report, through: none })
  }

  expect progress.stretches.size == 1 and progress.reaches(100, none)
}

test "a stretch for warnings says nothing of older sightings" {
  since = june(5, "").day
  recent = Progress {}.plus(Stretch { last_report: 1, through: none, since })
  expect recent.has_judged(1, june(5, "a")) and not recent.has_judged(1, june(4, "z"))
  expect recent.reaches(1, none, since + each(0, 1)) and not recent.reaches(1, none, since - 1)
  expect not recent.reaches(1, june(9, "a")) and recent.complete_through(none) is none
}

test "a grant that asks for warnings every day has one stretch" {
  var progress = Progress {}
  for day in 1..=30 {
    since = progress.start_for(june(day, "").day)
    progress = progress.plus(Stretch { last_report: day, through: none, since })
  }

  expect progress.stretches.size == 1 and progress.reaches(30, none, june(30, "").day)
}
