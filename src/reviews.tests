// Compares the steward's review with a slow model of an organization, which knows nothing of zones
// or cuts. It sees the areas that each cell's sightings would be shown as, and counts cells.
import random
import ./calendar { Period }
import ./geometry { Cell }
import ./sketches
import ./state { Grant }
import ./survey { Recent, Row, Survey }

const today = Date { year: 2027, month: 3, day: 1 }
const long_ago = Date { year: 2026, month: 6, day: 1 }

fn sighting_at(cell: Cell, date: Date) -> Sighting {
  Sighting { date, place: sketches.middle_of(cell), reported_by: "bakyt" }
}

// Returns none if the grant doesn't cover the sighting.
fn entry_of(judge: Judge, sighting: Sighting) -> Entry? {
  entries_for(judge, [try if_covered(judge, "a", sighting)]).first()
}

// A habitat cell, and what each grant so far has shown of an old sighting there.
data Suspect { cell: Cell, seen: List<Area?> = [] }

// The habitat cells that the organization can't tell from this one.
fn alike(suspects: [Suspect], suspect: Suspect) -> List<Cell> {
  suspects.filter(other => other.seen == suspect.seen).map(other => other.cell)
}

data Model { suspects: List<Suspect>, lens: Lens, minimum: Int }

fn Model.in_square(self, cell: Cell, other: Cell) -> Bool {
  cell.x / @lens.grid == other.x / @lens.grid and cell.y / @lens.grid == other.y / @lens.grid
}

// A reason's code and the end of its message, if this many cells are too few.
fn Model.too_few(self, code: reasons.Code, cells: Int) -> (reasons.Code, Text)? {
  if cells >= @minimum { return none }
  noun = if cells == 1 { "cell" } else { "cells" }
  (code, "would leave {cells} habitat {noun} possible, and the minimum is {@minimum}.")
}

// Returns none if it's safe to show the sighting.
fn Model.why_withheld(self, suspect: Suspect) -> (reasons.Code, Text)? {
  possible = alike(@suspects, suspect)
  outside = possible.count(cell => not @lens.region.has(cell))
  is_missed = outside > 0 and suspect.seen.any(area => area is not none)
  @too_few(:small_region, @suspects.count(other => @lens.region.has(other.cell)))
    else @too_few(:earlier_grants, possible.size - outside)
    else if is_missed { @too_few(:telling_absence, outside) } else { none }
}

// Returns none if the area has no cause to be more than the sighting's own square.
fn Model.why_coarsened(self, suspect: Suspect, area: Area) -> (reasons.Code, Text)? {
  square = @suspects.map(other => other.cell).filter(cell => @in_square(suspect.cell, cell))
  possible = alike(@suspects, suspect).filter(cell => @lens.region.has(cell))
  has_sparse_neighbor = possible.any(cell => {
    area.has(cell) and possible.count(other => @in_square(cell, other)) < @minimum
  })

  @too_few(:sparse_habitat, square.size)
    else @too_few(:grant_border, square.count(cell => @lens.region.has(cell)))
    else @too_few(:earlier_grants, possible.count(cell => square.has(cell)))
    else if has_sparse_neighbor {
      (reasons.Code.shields_neighbor, "has too few possible cells.")
    } else {
      none
    }
}

fn check_old_entry(model: Model, judge: Judge, suspect: Suspect) {
  sighting = sighting_at(suspect.cell, long_ago)
  found = entry_of(judge, sighting)
  expect (found is not none) == model.lens.region.has(suspect.cell)
  entry = found else return
  area = judge.shown_area(sighting)
  expect (area is none) == (model.why_withheld(suspect) is not none)
  why = if area is some(shown) {
    model.why_coarsened(suspect, shown)
  } else {
    model.why_withheld(suspect)
  }

  if why is some((code, ending)) {
    expect entry.outcome == if area is none { :withheld } else { :coarsened }
    expect entry.reasons.size == 1 and entry.reasons[0].code == code
    expect entry.reasons[0].message.ends_with(ending)
  } else {
    expect entry.outcome == :as_granted and entry.reasons.is_empty()
  }
}

// A recent sighting gets an old one's entry, unless it's delayed. For that, the grants have to have
// set apart some group of cells that's under the larger minimum.
fn check_recent_entry(judge: Judge, cell: Cell, smallest_group: Int) {
  entry = entry_of(judge, sighting_at(cell, today)) else return
  as_old = Entry {
    ..entry_of(judge, sighting_at(cell, long_ago)) else panic("it's covered"),
    date: today,
  }

  if entry.outcome is not :delayed {
    expect entry == as_old
    return
  }

  needed = judge.terrain.recent.minimum_cells
  expect smallest_group < needed
  expect entry.area == as_old.area and entry.delayed_until == Date { ..today, day: 31 }
  expect entry.reasons.map(it => it.code) == as_old.reasons.map(it => it.code) + [:recent_sighting]
  expect entry.reasons.any(it => it.message.starts_with("Until 2027-03-31 it needs {needed} "))
}

// Turning warnings on only adds a warning's area, or the reason that a delayed record has none.
fn check_warned_entry(plain: Judge, warning: Judge, sighting: Sighting) {
  var expected = entry_of(plain, sighting) else return
  entry = entry_of(warning, sighting) else panic("it's covered")
  if expected.outcome is :delayed {
    expected.warning_area = entry.warning_area
    if entry.warning_area is none { expected.reasons.push(reasons.no_safe_warning(plain)) }
  } else if sighting.date == today and expected.area is not none {
    expected.warning_area = some(expected.area)
  }

  expect entry == expected
}

test "each outcome, reason and count is the one that trying every cell gives" (seed: u64) {
  var rng = random.new(seed), stored = state.empty_state()
  terrain = Terrain(sketches.random_survey(edit rng))
  var suspects = sketches.habitat_cells(terrain.habitat).map(cell => Suspect { cell })
  for number in 1..=4 {
    lens = Lens { region: sketches.random_area(edit rng), grid: 1 + rng.below(6) }

    // Its reasons would be those of its first use.
    if stored.lenses("planners").has(lens) { break }
    period = Period { first_day: long_ago, last_day: today }
    terms = Terms { lens, period, expires_at: Moment.epoch() }
    stored.grants.insert(("planners", number), Grant { terms })
    judge = Judge(stored, terrain, "planners", terms, today.start_of_day())

    model = Model { suspects, lens, minimum: terrain.minimum }
    for edit suspect in suspects {
      check_old_entry(model, judge, suspect)
      suspect.seen.push(judge.shown_area(sighting_at(suspect.cell, long_ago)))
    }

    smallest_group = suspects.map(suspect => alike(suspects, suspect).size).min() else return
    for suspect in suspects { check_recent_entry(judge, suspect.cell, smallest_group) }

    warned = Terms { ..terms, has_warnings: true }
    warning = Judge(stored, terrain, "planners", warned, today.start_of_day())
    for suspect in suspects {
      for date in [long_ago, today] {
        check_warned_entry(judge, warning, sighting_at(suspect.cell, date))
      }
    }

    // A whole page has the entries that each would get alone.
    page = suspects
      .filter(it => lens.region.has(it.cell))
      .map(it => Covered { id: "a", sighting: sighting_at(it.cell, today) })
    expect entries_for(warning, page) == page.filter_map(it => entry_of(warning, it.sighting))
  }
}

// The reason for a sighting on a slope that has a square of 16 cells to itself. The only other
// habitat is a ledge, 80 cells to the east.
fn reason_across_plain(ledge: Str, date: Date) -> Text {
  row: Row = "####" + ".".repeat(80) + ledge
  recent = Recent { days: 30, minimum_cells: 16 }
  terrain = Terrain(Survey {
    west: 78,
    south: 41,
    cell_degrees: 0.01,
    minimum_cells: 5,
    recent,
    rows: List.filled(4, row),
  })

  lens = Lens { region: terrain.habitat.extent(), grid: 4 }
  terms = Terms {
    lens,
    period: Period { first_day: long_ago, last_day: today },
    expires_at: Moment.epoch(),
  }

  judge = Judge(state.empty_state(), terrain, "planners", terms, today.start_of_day())
  entry = entry_of(judge, sighting_at(Cell { x: 0, y: 0 }, date)) else panic("it's covered")
  entry.reasons.map(reason => reason.message).join(" ")
}

test "a reason doesn't say that its cause is nearby, since it may be far off" {
  expect reason_across_plain("#...", long_ago)
    == "Its grid square shares an area with another that has too few possible cells."
  expect reason_across_plain("###.", today)
    == "Until 2027-03-31 it needs 16 possible cells, and this grant or an earlier one leaves fewer, here or elsewhere on the map."
}
