import random
import ./calendar { Period }
import ./sketches
import ./state { Grant }

const first_day = Date { year: 2027, month: 1, day: 1 }

fn draw_date(edit rng: random.Rng) -> Date {
  Date.from_day_number(first_day.day_number() + rng.below(60))
}

test "a clearance gives the ruling of any day, whatever is granted later" (seed: u64) {
  var rng = random.new(seed), stored = state.empty_state()
  terrain = Terrain(sketches.random_survey(edit rng))

  // Some are off the map.
  sightings = List.filled_by(40, _ => {
    cell = Cell { x: rng.below(sketches.side + 1), y: rng.below(sketches.side) }
    Sighting { date: draw_date(edit rng), place: sketches.middle_of(cell), reported_by: "bakyt" }
  })

  var cleared = List<(Terms, List<Clearance?>)>()
  for number in 1..=4 {
    lens = Lens { region: sketches.random_area(edit rng), grid: 1 + rng.below(6) }
    period = Period { first_day, last_day: draw_date(edit rng) }
    terms = Terms { lens, period, expires_at: Moment.epoch(), has_warnings: rng.below(2) == 0 }
    stored.grants.insert(("planners", number), Grant { terms })
    judge = Judge(stored, terrain, "planners", terms, draw_date(edit rng).start_of_day())
    cleared.push((terms, judge.clear_all(sightings)))
  }

  for (terms, clearances) in cleared {
    judge = Judge(stored, terrain, "planners", terms, draw_date(edit rng).start_of_day())
    for at, sighting in sightings {
      is_held = clearances[at]?.must_wait == true and judge.is_recent(sighting.date)
      expect judge.shown_area(sighting) == if is_held { none } else { clearances[at]?.area }
      warning = if judge.is_recent(sighting.date) { clearances[at]?.warning } else { none }
      expect judge.warning_area(sighting) == warning
    }

    covered = sightings.filter(sighting => judge.covered_cell(sighting) is not none)
    expect judge.find_all(covered).map(it => (some(it.ruling), it.warning))
      == covered.map(it => (judge.rule_on(it), judge.warning_area(it)))
  }
}
