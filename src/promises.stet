// What the service promises about a sighting, in terms of the stored grants and of the areas that a
// recipient is shown by rulings_model.stet. Nothing calls this. The grants may be live, expired or
// revoked.
import ./blur
import ./boxes { SearchBox }
import ./cuts { Minimum }
import ./geometry { Area, Cell, Zone }
import ./rulings { Judge }
import ./state { Sighting, State, Terms }
import ./survey { Terrain }

// Once a grant shows a sighting or warns of it, its hiding place has as many habitat cells as it's
// owed.
pub proof fn enough_cells_hide_it(
  judge: Judge,
  stored: State,
  name: Text,
  sighting: Sighting,
  cell: Cell,
  owed: Minimum,
) {
  require judge.is_for(stored, name), is_owed(judge, sighting, owed)
  require judge.terrain.cell_at(sighting.place) == cell
  require judge.shown_area(sighting) is not none or judge.warning_area(sighting) is not none
  claim habitat_in(judge.terrain, hiding_place(stored, judge.terrain, name, cell, owed)) >= owed

  (blurrer, lens) = (judge.terrain.blurrer(), judge.terms.lens)
  if judge.shown_area(sighting) is none {
    blur.warned_cells_are_shown(
      blurrer, judge.terrain.recent.minimum_cells, judge.granted, lens, cell,
    )
    blur.enough_stay_possible(blurrer.with_minimum(owed), judge.granted, lens, cell)
  } else if owed == judge.terrain.minimum {
    blur.enough_stay_possible(blurrer, judge.granted, lens, cell)
  } else {
    blur.more_stay_possible(blurrer, owed, judge.granted, lens, cell)
  }
}

// Had it been in another habitat cell of that hiding place, each of the organization's grants would
// show the same area, or none, on each day that the minimum is owed.
pub proof fn hidden_cells_look_alike(
  judge: Judge,
  stored: State,
  name: Text,
  sighting: Sighting,
  cell: Cell,
  owed: Minimum,
  twin: Sighting,
  other: Cell,
) {
  require judge.is_for(stored, name), is_owed(judge, sighting, owed), twin.date == sighting.date
  require judge.terrain.cell_at(sighting.place) == cell, judge.terrain.habitat.has(cell)
  require judge.terrain.cell_at(twin.place) == other, judge.terrain.habitat.has(other)
  require hiding_place(stored, judge.terrain, name, cell, owed).has(other)
  require judge.answer(cell) returns _, judge.meets_larger_minimum(cell) returns _
  require judge.answer(other) returns _, judge.meets_larger_minimum(other) returns _
  claim judge.shown_area(twin) == judge.shown_area(sighting)

  (blurrer, lens) = (judge.terrain.blurrer(), judge.terms.lens)
  larger = judge.terrain.recent.minimum_cells
  if owed == judge.terrain.minimum {
    blur.possible_cells_look_alike(blurrer, judge.granted, lens, cell, other)
    blur.delays_tell_nothing(blurrer, larger, judge.granted, lens, cell, other)
  } else {
    blur.recent_cells_look_alike(blurrer, larger, judge.granted, lens, cell, other)
  }
}

// It would give the same warning, or none, too. The usual minimum is owed on every day, so a
// warning takes nothing from the cells that are left once the sighting is no longer recent.
pub proof fn hidden_cells_warn_alike(
  judge: Judge,
  stored: State,
  name: Text,
  sighting: Sighting,
  cell: Cell,
  owed: Minimum,
  twin: Sighting,
  other: Cell,
) {
  require judge.is_for(stored, name), is_owed(judge, sighting, owed), twin.date == sighting.date
  require judge.terrain.cell_at(sighting.place) == cell, judge.terrain.habitat.has(cell)
  require judge.terrain.cell_at(twin.place) == other, judge.terrain.habitat.has(other)
  require hiding_place(stored, judge.terrain, name, cell, owed).has(other)
  require judge.warning(cell) returns _, judge.warning(other) returns _
  claim judge.warning_area(twin) == judge.warning_area(sighting)

  larger = judge.terrain.recent.minimum_cells
  blur.warnings_tell_nothing(
    judge.terrain.blurrer(),
    larger,
    judge.granted,
    judge.terms.lens,
    cell,
    other,
    owed,
  )
}

// A grant's option makes no difference to what it shows or delays, or to the day that a delay ends.
pub proof fn warnings_cost_nothing(plain: Judge, warning: Judge, sighting: Sighting) {
  require identical(warning.terrain, plain.terrain), warning.granted == plain.granted
  require warning.terms == Terms { ..plain.terms, has_warnings: true }, warning.today == plain.today
  claim warning.rule_on(sighting) == plain.rule_on(sighting)
}

// A warning is the same from any grant with its region and grid, whatever has been granted since,
// for as long as the sighting is recent.
pub proof fn warnings_are_final(
  first: Judge,
  earlier: State,
  again: Judge,
  later: State,
  name: Text,
  sighting: Sighting,
) {
  require earlier.is_numbered(), later.is_numbered(), later.follows(earlier)
  require first.is_for(earlier, name), again.is_for(later, name)
  require identical(again.terrain, first.terrain), again.terms.lens == first.terms.lens
  require first.warning_area(sighting) is not none
  claim again.warning_area(sighting)
    == if again.terms.has_warnings
        and again.terms.period.has(sighting.date)
        and again.is_recent(sighting.date) {
          first.warning_area(sighting)
        } else {
          none
        }

  state.lenses_only_grow(earlier, later, name)
}

// Only a recent sighting that's shown or delayed is warned of. The area has its exact place and the
// fetch's area, follows the grid, and is the fetch's own unless that's delayed.
pub proof fn warnings_are_true(judge: Judge, sighting: Sighting) {
  claim if judge.warning_area(sighting) is some(area) {
    judge.terms.has_warnings
      and judge.is_recent(sighting.date)
      and (if judge.rule_on(sighting) returns ruling {
        ruling is some(:shown(block) | :delayed(block, _)) and block.is_within(area)
      })
      and cuts.follows_grid(area, judge.terms.lens.region, judge.terms.lens.grid)
      and if judge.terrain.bounds_of(area) returns bounds { bounds.has(sighting.place) }
  }

  claim if judge.terms.has_warnings
      and judge.is_recent(sighting.date)
      and judge.shown_area(sighting) is some(area) {
    judge.warning_area(sighting) == area
  }

  cell = judge.terrain.cell_at(sighting.place) else return
  if not judge.terrain.habitat.has(cell) { return }
  larger = judge.terrain.recent.minimum_cells
  blur.warnings_fit(judge.terrain.blurrer(), larger, judge.granted, judge.terms.lens, cell)
}

// An area that was shown is shown again, whatever has been granted since, by the same grant or by
// another with its region and grid that covers the date.
pub proof fn blurs_are_final(
  first: Judge,
  earlier: State,
  again: Judge,
  later: State,
  name: Text,
  sighting: Sighting,
) {
  require earlier.is_numbered(), later.is_numbered(), later.follows(earlier)
  require first.is_for(earlier, name), again.is_for(later, name)
  require identical(again.terrain, first.terrain), again.terms.lens == first.terms.lens
  require first.shown_area(sighting) is not none
  claim again.shown_area(sighting) is none
    or again.shown_area(sighting) == first.shown_area(sighting)
  claim if again.today >= first.today and again.terms.period.has(sighting.date) {
    again.shown_area(sighting) == first.shown_area(sighting)
  }

  cell = first.terrain.cell_at(sighting.place) else return
  state.lenses_only_grow(earlier, later, name)
  blur.answers_are_final(
    first.terrain.blurrer(),
    first.granted,
    again.granted,
    first.terms.lens,
    cell,
  )
}

// A clearance says just what the grant shows, on any day.
pub proof fn clearances_match_rulings(judge: Judge, sighting: Sighting) {
  claim if judge.clearance(sighting) returns found
      and judge.shown_area(sighting) returns shown
      and judge.terrain.last_old_day(judge.today) returns last_old_day {
    is_old = sighting.date.day_number() <= last_old_day
    if found is some(clearance) and (is_old or not clearance.must_wait) {
      shown == clearance.area
    } else {
      shown is none
    }
  }
}

// It says just what the grant warns of, too.
pub proof fn clearances_match_warnings(judge: Judge, sighting: Sighting) {
  claim if judge.clearance(sighting) returns found
      and judge.warning_area(sighting) returns warned
      and judge.terrain.last_old_day(judge.today) returns last_old_day {
    warned == if sighting.date.day_number() > last_old_day { found?.warning } else { none }
  }
}

// It would be made the same way again, on any day and whatever has been granted since.
pub proof fn clearances_are_final(
  first: Judge,
  earlier: State,
  again: Judge,
  later: State,
  name: Text,
  sighting: Sighting,
) {
  require earlier.is_numbered(), later.is_numbered(), later.follows(earlier)
  require first.is_for(earlier, name), again.is_for(later, name)
  require identical(again.terrain, first.terrain), again.terms == first.terms
  claim if first.clearance(sighting) returns was and again.clearance(sighting) returns now {
    now == was
  }

  state.lenses_only_grow(earlier, later, name)
}

// The rectangle that's sent, in degrees, has the sighting's exact place, and follows the grid.
pub proof fn areas_are_true(judge: Judge, sighting: Sighting) {
  claim if judge.shown_area(sighting) is some(area) {
    cuts.follows_grid(area, judge.terms.lens.region, judge.terms.lens.grid)
      and if judge.terrain.bounds_of(area) returns bounds { bounds.has(sighting.place) }
  }
}

// A box takes an area just if the rectangle that's sent overlaps it, which the recipient could have
// worked out from the list without a box.
pub proof fn boxes_tell_nothing(terrain: Terrain, box: SearchBox, area: Area) {
  claim if terrain.bounds_of(area) returns sent {
    area.meets(terrain.cells_touching(box.bounds)) == sent.overlaps(box.bounds)
  }
}

// If a sighting's exact place is in a box, the box takes its area and its warning's, and doesn't
// count as missing the region.
pub proof fn boxes_miss_nothing(judge: Judge, sighting: Sighting, box: SearchBox, cells: Area) {
  require box.bounds.has(sighting.place), cells == judge.terrain.cells_touching(box.bounds)
  claim if judge.shown_area(sighting) is some(area) {
    area.meets(cells) and cells.meets(judge.terms.lens.region)
  }

  claim if judge.warning_area(sighting) is some(area) {
    area.meets(cells) and cells.meets(judge.terms.lens.region)
  }

  cell = judge.terrain.cell_at(sighting.place) else return
  if not judge.terrain.habitat.has(cell) { return }
  larger = judge.terrain.recent.minimum_cells
  blur.warnings_fit(judge.terrain.blurrer(), larger, judge.granted, judge.terms.lens, cell)
}

// The cells that all of the organization's grants together leave possible, under this minimum.
fn hiding_place(stored: State, terrain: Terrain, name: Text, cell: Cell, minimum: Minimum) -> Zone {
  terrain.blurrer().with_minimum(minimum).knowledge(stored.lenses(name), cell).possible
}

// A sighting is always owed the usual minimum, and the larger one too while it's recent.
spec fn is_owed(judge: Judge, sighting: Sighting, cells: Int) -> Bool {
  cells == judge.terrain.minimum
    or judge.is_recent(sighting.date) and cells == judge.terrain.recent.minimum_cells
}

spec fn habitat_in(terrain: Terrain, zone: Zone) -> Int {
  terrain.habitat.cells_where(cell => zone.has(cell))
}
