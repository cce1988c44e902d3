import json
import ./blur { Clearance, Lens }
import ./boxes { SearchBox }
import ./keys { GrantKey }
import ./progress { Stretch }
import ./scenes
import ./sketches { area }
import ./state { Grant, Terms }
import ./survey { Survey }

const june = Date { year: 2026, month: 6, day: 1 }
const grant: GrantKey = ("planners", 1)

// The clerk saves a large batch from west to east, so a part of one would tell where they are.
test "a fetch that began before a report sends all of that report or none" {
  var stored = state.empty_state()
  terrain = Terrain(json.decode<Survey>(scenes.survey_file))
  now = june.start_of_day()
  period = Period { first_day: june, last_day: june }
  terms = Terms { lens: Lens { region: area(0, 0, 8, 8), grid: 8 }, period, expires_at: now + 1h }
  stored.grants.insert(grant, Grant { terms })
  stored.clearances.advance(grant, Stretch { last_report: 0, through: none })

  place = sketches.middle_of(geometry.Cell { x: 0, y: 0 })
  for id in ["a", "b"] {
    stored.sightings.insert(id, Sighting { date: june, place, reported_by: "bakyt", report: 1 })
  }

  saved = each(0..=2)
  clearance = Clearance { area: terms.lens.region, must_wait: false }
  for id in ["a", "b"][..saved] {
    stored.clearances.add(grant, Mark { day: june.day_number(), id }, clearance)
  }

  if saved == 2 {
    stored.clearances.advance(grant, Stretch { last_report: 1, through: none })
  }

  box = each(none, SearchBox.read("78.07,41.07,79,42"))
  inquiry = Inquiry { grant, kind: :fetch, wanted: Wanted {}, box }
  page = find_page(stored, terrain, inquiry, 0, now)
  expect page?.items.size == if saved == 1 { none } else { some(saved) }
}
