import random
import time { Date }
import ./blur { Lens }
import ./calendar { Period }
import ./geometry { Cell }
import ./sketches
import ./state { Grant, Terms }
import ./survey { Terrain }

const grant: GrantKey = ("planners", 1)

fn june(day: Int) -> Date { Date { year: 2026, month: 6, day } }

fn report(edit stored: State, edit rng: random.Rng) {
  stored.last_report += 1
  for n in 0..rng.below(10) {
    cell = Cell { x: rng.below(sketches.side), y: rng.below(sketches.side) }
    sighting = Sighting {
      date: june(1 + rng.below(5)),
      place: sketches.middle_of(cell),
      reported_by: "bakyt",
      report: stored.last_report,
    }

    stored.sightings.insert("{rng.below(100)}-{stored.last_report}-{n}", sighting)
  }
}

test "each covered sighting is judged just once, however reports and batches interleave" (
  seed: u64,
) {
  var rng = random.new(seed), stored = state.empty_state(), judged = Set<Text>()
  terrain = Terrain(sketches.random_survey(edit rng))
  lens = Lens { region: sketches.random_area(edit rng), grid: 1 + rng.below(6) }
  period = Period { first_day: june(2), last_day: june(4) }
  terms = Terms { lens, period, expires_at: Moment.epoch() }
  stored.grants.insert(grant, Grant { terms })
  judge = Judge(stored, terrain, "planners", terms, june(30).start_of_day())

  // These are as an earlier release saved them, with no number.
  stored.last_report = -1
  report(edit stored, edit rng)
  for round in 1..=12 {
    since = if round < 12 and rng.below(2) == 0 {
      some(june(1 + rng.below(5)).day_number())
    } else {
      none
    }

    batch = next(stored, judge, grant, if round == 12 { 1_000 } else { 1 + rng.below(4) }, since)
    if round < 12 and rng.below(2) == 0 { report(edit stored, edit rng) }
    for case in batch.cases {
      expect not judged.has(case.mark.id)
      judged.add(case.mark.id)
    }

    save(edit stored, grant, clear(judge, batch.cases))
    stored.clearances.advance(grant, batch.stretch)
    done = stored.clearances.progress_of(grant)
    for (id, sighting) in stored.sightings.all().to_list() {
      if judge.covered_cell(sighting) is none { continue }
      mark = Mark { day: sighting.date.day_number(), id }
      expect judged.has(id) == done.has_judged(sighting.report, mark)
    }
  }

  expect stored.clearances.progress_of(grant).reaches(stored.last_report, none)
  due = stored.clearances.due(grant, june(30).day_number(), Mark { day: 0, id: "" }, 1_000)
  expected = stored.sightings.all()
    .to_list()
    .filter_map(((id, sighting)) => { some((copy id, try judge.clearance(sighting)?.area)) })

  expect due.map(it => (copy it.mark.id, it.area)).sorted_by(it => it.0[..]) == expected
}

test "a sighting that's withdrawn while it's being judged isn't saved" {
  var stored = state.empty_state()
  clearance = Clearance { area: sketches.area(0, 0, 4, 4), must_wait: false }
  save(edit stored, grant, [Cleared { mark: Mark { day: 0, id: "gone" }, clearance }])
  expect stored.clearances.areas.size() == 0
}

test "a flood of reports after a grant has caught up is all judged too" {
  var rng = random.new(1), stored = state.empty_state()
  terrain = Terrain(sketches.random_survey(edit rng))
  period = Period { first_day: june(1), last_day: june(5) }
  lens = Lens { region: terrain.habitat.extent(), grid: 4 }
  terms = Terms { lens, period, expires_at: Moment.epoch() }
  judge = Judge(stored, terrain, "planners", terms, june(30).start_of_day())
  stored.clearances.advance(grant, next(stored, judge, grant, 1).stretch)
  while stored.sightings.size() <= few + 1 { report(edit stored, edit rng) }
  expect next(stored, judge, grant, 2 * few).cases.size == stored.sightings.size()
}
