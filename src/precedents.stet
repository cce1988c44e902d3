// Remembers what a judge has shown, during one fetch. A fetch may pass over any number of records,
// and a den or a camera trap gives many in one cell, which then cost no more to judge than one.
import ./geometry { Area, Cell }
import ./rulings { Judge }
import ./state { Sighting }

// All that decides what's shown of a sighting in the grant's period.
data Case { cell: Cell, is_recent: Bool }

pub type Precedents { pub readonly judge: read Judge, areas: Map<Case, Area?> }
  claim every case, area in @areas { area == area_for(@judge, case) }

pub fn Precedents.new(judge: Judge) -> Precedents { Precedents { judge, areas: Map() } }

pub fn Precedents.shown_area(edit self, sighting: Sighting) -> Area? {
  claim if @judge.shown_area(sighting) returns area { result == area }

  if not @judge.terms.period.has(sighting.date) { return none }
  cell = try @judge.terrain.cell_at(sighting.place)
  case = Case { cell, is_recent: @judge.is_recent(sighting.date) }
  if @areas.get(case) is some(known) { return known }
  area = @judge.shown_area(sighting)
  @areas[case] = area
  area
}

spec fn area_for(judge: Judge, case: Case) -> Area? {
  Case { cell, is_recent } = case
  if not (judge.terms.lens.region.has(cell) and judge.terrain.habitat.has(cell)) { return none }
  :shown(area) = judge.answer(cell) else return none
  if is_recent and not judge.meets_larger_minimum(cell) { none } else { area }
}
