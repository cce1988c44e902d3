// These tests break each rule in `State.rules` on purpose. The routes never do, so nothing else
// would notice if a rule were weakened or removed.
import json
import settings
import ./progress { Mark }
import ./scenes
import ./sketches { area }

const june = Date { year: 2026, month: 6, day: 1 }

// For other modules' tests, which can't build one.
pub fn empty_state() -> State { State {} }

fn survey() -> Survey { json.decode<Survey>(scenes.survey_file) }

fn sighting(latitude: degrees.Latitude) -> Sighting {
  Sighting { date: june, place: Point { latitude, longitude: 78 }, reported_by: "bakyt" }
}

fn grant(grid: Int) -> Grant {
  period = Period { first_day: june, last_day: june }
  lens = Lens { region: area(0, 0, 8, 8), grid }
  Grant { terms: Terms { lens, period, expires_at: Moment.epoch() } }
}

fn disclose(edit state: State, name: Str, number: Int, shown: Area, kind: Kind = :fetch) {
  state.disclosures.put((name, "a", number, kind.name), Disclosure {
    area: shown,
    at: Moment.epoch(),
  })
}

// Whether the rules allow an edit to a State that has one row in each table.
fn is_allowed(make_edit: fn(edit State)) -> Bool {
  is_allowed_after(_ => {}, make_edit)
}

fn is_allowed_after(set_up: fn(edit State), make_edit: fn(edit State)) -> Bool {
  var before = State {}
  before.set_survey(survey())
  before.organizations.insert("planners", Organization { token_hash: "old" })
  before.sightings.insert("a", sighting(41))
  before.grants.insert(("planners", 1), grant(4))
  disclose(edit before, "planners", 1, area(0, 0, 5, 4))
  set_up(edit before)
  var after = copy before, tx = saved_state.fake_tx("aigul", Moment.epoch())
  make_edit(edit after)
  with settings.Given = settings.give(Terrain(survey())) {
    saved_state.run_rules(before, after, edit tx)
  }

  tx.broken_rule is none
}

test "the survey is fixed by the first grant" {
  laxer = Survey { ..survey(), minimum_cells: 1 }
  expect not is_allowed(state => state.set_survey(laxer))
}

test "an organization is never removed" {
  expect is_allowed(state => state.organizations.put("planners", Organization {
    token_hash: "new",
  }))

  expect not is_allowed(state => state.organizations.remove("planners"))
}

test "a sighting is never edited" {
  expect is_allowed(state => state.sightings.remove("a"))
  expect not is_allowed(state => state.sightings.put("a", sighting(41.01)))
}

test "a new sighting is in a new report" {
  report = each(0, 1, 2)
  was_allowed = is_allowed(state => {
    state.last_report = 1
    state.sightings.insert("b", Sighting { ..sighting(41), report })
  })

  expect was_allowed == (report == 1)
  expect not is_allowed(state => state.last_report = -1)
}

test "grants keep their terms and their order" {
  expect is_allowed(state => state.grants.put(("planners", 1), Grant {
    ..grant(4),
    is_revoked: true,
  }))

  expect is_allowed(state => state.grants.put(("planners", 2), grant(2)))
  expect not is_allowed(state => state.grants.put(("planners", each(0, 1, 3)), grant(2)))
  expect not is_allowed(state => state.grants.remove(("planners", 1)))
}

test "an organization has at most 1,000 grants" {
  expect is_allowed(state => for n in 2..=1_000 { state.grants.insert(("planners", n), grant(4)) })
  expect not is_allowed(
    state => for n in 2..=1_001 { state.grants.insert(("planners", n), grant(4)) }
  )
}

test "an organization has at most 200 lenses" {
  expect is_allowed(
    state => for n in 2..=200 { state.grants.insert(("planners", n), grant(n + 4)) }
  )
  expect not is_allowed(
    state => for n in 2..=201 { state.grants.insert(("planners", n), grant(n + 4)) }
  )
}

test "a disclosure is never changed or forgotten" {
  expect not is_allowed(state => state.disclosures.remove(("planners", "a", 1, "fetch")))
  expect not is_allowed(state => disclose(edit state, "planners", 1, area(0, 0, 8, 8)))
}

test "a withdrawn sighting is never disclosed" {
  expect not is_allowed(state => {
    state.sightings.remove("a")
    disclose(edit state, "planners", 2, area(0, 0, 8, 8))
  })
}

fn clear(edit state: State, id: Str) {
  clearance = blur.Clearance {
    area: area(0, 0, 8, 8),
    must_wait: each(true, false),
    warning: each(none, some(area(0, 0, 8, 8))),
  }

  state.clearances.add(("planners", 1), Mark { day: june.day_number(), id }, clearance)
}

test "a withdrawn sighting has no clearance" {
  expect is_allowed(state => clear(edit state, "a"))
  expect not is_allowed(state => clear(edit state, "b"))
  forgets = each(true, false)
  expect forgets == is_allowed_after(
    state => clear(edit state, "a"),
    state => {
      state.sightings.remove("a")
      if forgets { state.clearances.forget("a") }
    },
  )
}

test "the areas disclosed to one organization overlap on enough habitat" {
  expect is_allowed(state => disclose(edit state, "planners", 2, area(0, 3, 8, 8)))
  expect not is_allowed(state => disclose(edit state, "planners", 2, area(1, 3, 8, 8)))
  expect is_allowed(state => disclose(edit state, "students", 1, area(1, 3, 8, 8)))
  expect not is_allowed(state => disclose(edit state, "students", 1, area(12, 0, 16, 8)))
}

test "the warnings to one organization overlap on the larger minimum" {
  north = each(3, 4)
  expect (north == 4) == is_allowed_after(
    state => disclose(edit state, "planners", 1, area(0, 0, 4, 8), :warning),
    state => disclose(edit state, "planners", 2, area(0, 0, 8, north), :warning),
  )
}

test "a disclosure from before there were warnings is a fetch's" {
  expect as_fetch(("planners", "a", 1)) == ("planners", "a", 1, "fetch")
}

test "an organization's lenses are those of all its own grants, in the order of their first use" {
  var state = State {}
  for at, grid in [9, 8, 9, 7, 7, 6, 5, 4, 3, 2, 8, 1] {
    state.grants.insert(("planners", at + 1), Grant { ..grant(grid), is_revoked: at % 2 == 0 })
  }

  warned = Grant { terms: Terms { ..grant(9).terms, has_warnings: true } }
  state.grants.insert(("planners", 13), warned)
  state.grants.insert(("planners-2", 1), grant(10))
  expect state.lenses("planners").map(lens => lens.grid) == [9, 8, 7, 6, 5, 4, 3, 2, 1]
}
