// An organization attacks the running server. There's an old and a recent sighting in every habitat
// cell, so its replies say what it would have been sent wherever a sighting was. The cells with the
// same replies as the true one are all that it's left with.
import json { Json }
import random
import time { Date }
import server/scenarios { TestClient, day, kill, move_clock, start }
import ./blur { Lens }
import ./boxes { SearchBox }
import ./calendar { Period }
import ./degrees { Bounds, Latitude, Longitude, Point }
import ./geometry { Area, Cell }
import ./scenes {
  Item, Proposal, Route, all_pages, ask, enroll, fetch, grant, on_record, promised, researcher,
  revoke, warnings, with_survey,
}
import ./sketches
import ./survey { Terrain }

with scenarios

const old_date = Date { year: 2026, month: 6, day: 1 }
const recent_date = Date { year: 2027, month: 3, day: 1 }  // A scene starts on this day.

data Report is Json { date: Date, latitude: Latitude, longitude: Longitude }
data Receipt is Json { ids: List<Text> }

// `heard` is all that the organization has been sent about it.
data Planted { id: Text, cell: Cell, date: Date, heard: Text = "" }

data Granted { lens: Lens, period: Period, ends_on_day: Int, has_warnings: Bool }

data Attack {
  terrain: Terrain,
  planners: TestClient,
  planted: List<Planted>,
  granted: List<Granted> = [],
  sent: Set<(Text, Int, Text, Bounds?)> = Set(),
  warned: Map<(Text, Lens), Bounds?> = Map(),
  days_passed: Int = 0,
}

fn plant(cells: [Cell], date: Date) -> List<Planted> {
  reports = cells.map(cell => {
    place = sketches.middle_of(cell)
    Report { date, latitude: place.latitude, longitude: place.longitude }
  })

  reply = researcher().post("/sightings", json.object().put("sightings", reports).finish())
  ids = json.decode<Receipt>(reply.body).ids
  List.filled_by(cells.size, at => Planted { id: ids[at], cell: cells[at], date })
}

fn Attack.add_grant(edit self, edit rng: random.Rng) {
  fresh = Lens { region: sketches.random_area(edit rng), grid: 1 + rng.below(6) }
  lens = if rng.below(4) == 0 { rng.choice(@granted)?.lens else fresh } else { fresh }
  period = match rng.below(4) {
    0 => Period { first_day: old_date, last_day: old_date }
    1 => Period { first_day: recent_date, last_day: recent_date }
    else => Period { first_day: old_date, last_day: recent_date }
  }

  ends_on_day = @days_passed + 1 + rng.below(60)
  expires_at = recent_date.start_of_day() + day * ends_on_day
  has_warnings = rng.below(4) > 0
  terms = Proposal {
    region: @terrain.bounds_of(lens.region),
    grid: lens.grid,
    period: scenes.Period { first_day: "{period.first_day}", last_day: "{period.last_day}" },
    expires_at: "{expires_at}",
    warnings: some(json.Tree.bool(has_warnings)),
  }

  expect grant("planners", terms).int_at("number") == @granted.size + 1
  @granted.push(Granted { lens, period, ends_on_day, has_warnings })
}

fn Attack.revoke(edit self, number: Int) {
  expect revoke("planners", number).status() == 204
  @granted[number - 1].ends_on_day = 0
}

fn Attack.is_recent(self, date: Date) -> Bool { date == recent_date and @days_passed < 30 }

// What the blur gives, if it's told of every grant that this test has made.
fn Attack.expected(self, granted: Granted, sighting: Planted) -> Bounds? {
  lenses = Set.of(@granted.map(it => it.lens)).keys()
  (blurrer, larger) = (@terrain.blurrer(), @terrain.recent.minimum_cells)
  :shown(area) = blurrer.answer(lenses, granted.lens, sighting.cell) else return none
  is_delayed = @is_recent(sighting.date)
    and not blurrer.also_meets(larger, lenses, granted.lens, sighting.cell)
  if granted.period.has(sighting.date) and not is_delayed { @terrain.bounds_of(area) } else { none }
}

fn Attack.fetch(edit self, number: Int) {
  granted = @granted[number - 1]
  if @days_passed >= granted.ends_on_day {
    expect fetch(@planners, number).status() == 403
    return
  }

  items = all_pages(query => fetch(@planners, number, query))
  expected = @planted.filter_map(it => some(Item { id: it.id, area: try @expected(granted, it) }))
  expect items.sorted_by(it => it.id[..]) == expected.sorted_by(it => it.id[..])
  expect items == promised("planners", :fetch, number)
  @hear(number, :fetch, items)
}

fn Attack.ask_for_warnings(edit self, number: Int) {
  granted = @granted[number - 1]
  if @days_passed >= granted.ends_on_day or not granted.has_warnings {
    expect warnings(@planners, number).status() == 403
    return
  }

  items = all_pages(query => warnings(@planners, number, query))
  expect items == promised("planners", :warnings, number)
  for item in items {
    expect @planted.any(it => it.id == item.id and @is_recent(it.date))

    // Any grant with the same region and grid has given the same area.
    expect @warned.get_or_insert((item.id, granted.lens), item.area) == item.area
  }

  @hear(number, :warnings, items)
}

// Being sent for a box is one more thing that it has heard of a sighting.
fn Attack.ask_with_box(edit self, number: Int, route: Route, box: SearchBox) {
  granted = @granted[number - 1]
  if @days_passed >= granted.ends_on_day or route is :warnings and not granted.has_warnings {
    expect ask(@planners, route, number, "?box={box}").status() == 403
    return
  }

  items = all_pages(20, query => ask(@planners, route, number, "{query}&box={box}"))
  whole = promised("planners", route, number, limit: 200)
  expect items == whole.filter(it => it.overlaps(box.bounds))

  // Nothing that's really in the box is missed.
  for item in whole {
    sighting = @planted.first_where(it => it.id == item.id) else panic("it was planted")
    Point { latitude, longitude } = sketches.middle_of(sighting.cell)
    Bounds { west, south, east, north } = box.bounds
    if west <= longitude < east and south <= latitude < north { expect items.has(item) }
  }

  @hear(number, route, items)
}

fn Attack.hear(edit self, number: Int, route: Route, items: [Item]) {
  kind = if route is :fetch { "fetch" } else { "warning" }
  for item in items {
    @sent.add((item.id, number, kind, item.area))
    edit sighting = @planted.first_where(it => it.id == item.id) else panic("it was expected")
    sighting.heard.add("{kind} of grant {number} on day {@days_passed}: {json.encode(item.area)}; ")
  }
}

// This knows nothing of how the server blurs.
fn Attack.check_cells_left(self) {
  var by_sighting = Map<(Date, Text), Int>(), dens = Map<Cell, Text>(), by_den = Map<Text, Int>()
  for sighting in @planted.filter(it => not it.heard.is_empty()) {
    by_sighting.increment((sighting.date, sighting.heard))
    dens.get_or_insert(sighting.cell, "").add("{sighting.date}: {sighting.heard}")
  }

  for (date, _), cells in by_sighting {
    expect cells >= if @is_recent(date) { @terrain.recent.minimum_cells } else { @terrain.minimum }
  }

  // It may also guess that the old sighting and the recent one are at one den.
  for _, heard in dens { by_den.increment(heard) }
  expect by_den.all((_, cells) => cells >= @terrain.minimum)
}

test "an attacker who tries every cell through the routes is left with the minimum" (seed: u64) {
  set_time_limit(5m)
  var rng = random.new(seed)
  chosen = sketches.random_survey(edit rng)
  terrain = Terrain(chosen)
  cells = sketches.habitat_cells(terrain.habitat)
  if cells.is_empty() { return }
  with_survey(json.encode(chosen), () => {
    planted = plant(cells, old_date) + plant(cells, recent_date)
    var attack = Attack { terrain, planners: enroll("planners"), planted }
    for round in 1..=5 {
      attack.add_grant(edit rng)
      for number in [round, 1 + rng.below(round)] {
        for route in Route.all {
          attack.ask_with_box(number, route, sketches.random_box(edit rng))
        }

        attack.check_cells_left()
        warns_first = rng.below(2) == 0
        if warns_first { attack.ask_for_warnings(number) }
        attack.fetch(number)
        if not warns_first { attack.ask_for_warnings(number) }
      }

      attack.check_cells_left()

      if rng.below(3) == 0 { attack.revoke(1 + rng.below(round)) }
      if rng.below(4) == 0 {
        kill()
        start([])
      }

      days = rng.below(20)
      move_clock(day * days)
      attack.days_passed += days
    }

    recorded = on_record("planners")
    expect Set.of(recorded.map(it => (it.sighting, it.grant, it.kind, it.area))) == attack.sent
  })
}
