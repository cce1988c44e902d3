import ./sketches { area }

type Day = Int where 1 <= it <= 5
type Few = Int where 0 <= it <= 3

data Row { is_other_name: Bool, number: Few, day: Day, must_wait: Bool }

test "what's due is the grant's own rows in order, but for those that still wait" (
  rows: List<Row>,
  last_old: Day,
  first: Day,
  first_id: Few,
  count: Few,
) {
  var saved = Clearances(), expected = List<Mark>()
  start = Mark { day: first, id: "{first_id}" }
  for at, Row { is_other_name, number, day, must_wait } in rows {
    name = if is_other_name { "planners-2" } else { "planners" }
    mark = Mark { day, id: "{at}" }
    saved.add((name, number), mark, Clearance { area: area(0, 0, 4, 4), must_wait })
    if not is_other_name and number == 1 and mark >= start and (day <= last_old or not must_wait) {
      expected.push(mark)
    }
  }

  expect saved.due(("planners", 1), last_old, start, count).map(it => it.mark)
    == expected.sorted().first_items(count)
}
