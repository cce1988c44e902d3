import codec
import random
import sha256
import ./sketches { area, drawn }

fn plain() -> Habitat { drawn(["########", "########", "########", "########"]) }

// What the last of the lenses shows of a cell on the plain's southern edge.
fn last_answer(minimum: Minimum, lenses: [Lens], x: Int) -> Answer {
  habitat = plain()
  Blurrer { habitat, minimum }.answer(lenses, lenses[lenses.size - 1], Cell { x, y: 0 })
}

fn columns(west: Int, east: Int, grid: GridSize) -> Lens {
  Lens { region: area(west, 0, east, 4), grid }
}

test "a square that the border cuts too small joins its neighbor" {
  expect last_answer(5, [columns(3, 8, 4)], each(3, 7)) == :shown(area(3, 0, 8, 4))
}

test "a region with too little habitat shows nothing, and tells nothing" {
  expect last_answer(5, [columns(3, 4, 1)], 3) == :withheld(:few_inside(4))
  expect last_answer(5, [columns(3, 4, 1), columns(0, 8, 4)], 3) == :shown(area(0, 0, 4, 4))
}

test "exactly the minimum is enough" {
  expect last_answer(4, [columns(3, 4, 1)], 3) == :shown(area(3, 0, 4, 4))
}

test "a second grid is coarsened where it would cross the first too closely" {
  expect last_answer(5, [columns(0, 8, 3)], 3) == :shown(area(3, 0, 6, 4))
  expect last_answer(5, [columns(0, 8, 4), columns(0, 8, 3)], 3) == :shown(area(0, 0, 6, 4))
}

test "a region that's one column wider doesn't show what the first one left out" {
  expect last_answer(5, [columns(0, 4, 8), columns(0, 5, 8)], 4) == :withheld(:few_inside(4))
}

test "a region that's one column narrower doesn't show which sightings drop out" {
  expect last_answer(5, [columns(0, 5, 8), columns(0, 4, 8)], each(0..5))
    == :withheld(:few_outside(4))
}

test "a renewed grant repeats its answer, whatever came between" {
  expect last_answer(4, [columns(0, 8, 4), columns(0, 8, 2), columns(0, 8, 4)], 0)
    == :shown(area(0, 0, 4, 4))
}

test "a large block waits with a small one that was cut from the same known area" {
  habitat = plain()
  lenses = [columns(0, 4, 4), columns(0, 4, 3)]
  blurrer = Blurrer { habitat, minimum: 4 }
  cell = Cell { x: each(0, 3), y: 0 }
  expect blurrer.also_meets(8, lenses, lenses[0], cell)
  expect not blurrer.also_meets(8, lenses, lenses[1], cell)
}

fn random_lenses(edit rng: random.Rng) -> List<Lens> {
  count = 1 + rng.below(5)
  List.filled_by(count, _ => Lens {
    region: sketches.random_area(edit rng),
    grid: 1 + rng.below(6),
  })
}

// The attacker knows the map, the grants and this code. They work out what they would have been
// shown of each cell, and keep the cells that match what they were shown.
test "an attacker who tries every cell is left with the minimum" (seed: u64) {
  var rng = random.new(seed)
  habitat = sketches.random_habitat(edit rng)
  blurrer = Blurrer { habitat, minimum: 1 + rng.below(8) }
  lenses = List.filled_by(1 + rng.below(5), _ => Lens {
    region: sketches.random_area(edit rng),
    grid: 1 + rng.below(6),
  })

  recent_minimum = blurrer.minimum + rng.below(8)
  var suspects = Map<Text, Int>(), early_suspects = Map<Text, Int>()
  for cell in sketches.habitat_cells(habitat) {
    var seen = "", seen_early = ""
    for at, lens in lenses {
      :shown(block) = blurrer.answer(lenses, lens, cell) else continue
      is_early = blurrer.also_meets(recent_minimum, lenses, lens, cell)
      seen.add("{at}: {block} {is_early} ")
      if is_early { seen_early.add("{at}: {block} ") }
    }

    if not seen.is_empty() { suspects.increment(seen) }
    if not seen_early.is_empty() { early_suspects.increment(seen_early) }
  }

  expect suspects.all((_, count) => count >= blurrer.minimum)
  expect early_suspects.all((_, count) => count >= recent_minimum)
}

test "cells that are blurred together each get what they'd get alone" (seed: u64) {
  var rng = random.new(seed)
  habitat = sketches.random_habitat(edit rng)
  blurrer = Blurrer { habitat, minimum: 1 + rng.below(8) }
  (larger, lenses) = (blurrer.minimum + rng.below(8), random_lenses(edit rng))
  count = rng.below(100)
  cells =
    List.filled_by(count, _ => Cell { x: rng.below(sketches.side), y: rng.below(sketches.side) })
  for lens in lenses {
    expect blurrer.clearances(larger, lenses, lens, cells)
      == Map.of(cells, cell => (cell, blurrer.clearance(larger, lenses, lens, cell)))
  }
}

// A server works old grants' answers out afresh. If a release changed them, two sightings at one
// den could get different areas, so don't update this hash once there's real data.
test "the answers are the ones that earlier releases gave" {
  var rng = random.new(2027), answers = ""
  for _ in 0..40 {
    habitat = sketches.random_habitat(edit rng)
    blurrer = Blurrer { habitat, minimum: 1 + rng.below(8) }
    lenses = random_lenses(edit rng)
    for cell in sketches.habitat_cells(habitat) {
      for lens in lenses {
        if blurrer.answer(lenses, lens, cell) is :shown(Area { west, south, east, north }) {
          answers.add("{west} {south} {east} {north}")
        }

        answers.add(";")
      }
    }
  }

  expect codec.hex(sha256.sha256(answers))[..16] == "24c86d5891937bd9"
}

// What the last of the lenses warns of for a cell on the plain's southern edge.
fn last_warning(lenses: [Lens], x: Int) -> Area? {
  habitat = plain()
  Blurrer { habitat, minimum: 4 }.warning(12, lenses, lenses[lenses.size - 1], Cell { x, y: 0 })
}

test "a warning stops at the first cut that the larger minimum doesn't share" {
  expect last_warning([columns(0, 8, 1)], each(0..4)) == area(0, 0, 4, 4)
}

test "a warning is carried over to a later grid, unless its border cuts the warning" {
  expect last_warning([columns(0, 8, 1), columns(0, 8, 3)], 0) == area(0, 0, 6, 4)
  expect last_warning([columns(0, 8, 1), columns(0, 2, 1)], 0) is none
}

test "a region that was too small for warnings doesn't stop them where the cuts set it apart" {
  habitat = drawn(List.filled(4, "##################"))
  lenses = [columns(0, 1, 1), columns(0, 18, 4)]
  blurrer = Blurrer { habitat, minimum: 4 }
  expect blurrer.warning(12, lenses, lenses[1], Cell { x: 17, y: 0 }) == area(12, 0, 18, 4)
  expect blurrer.warning(12, lenses, lenses[1], Cell { x: 0, y: 0 }) is none
}

// A drawn map and grants. Half of the regions are the whole map, so that warnings carry over.
data Drawn { habitat: Habitat, minimum: Minimum, larger: Minimum, lenses: List<Lens> }

fn Drawn.new(edit rng: random.Rng) -> Drawn {
  habitat = sketches.random_habitat(edit rng)
  minimum = 1 + rng.below(6)
  var lenses = random_lenses(edit rng)
  for edit lens in lenses {
    if rng.below(2) == 0 { lens.region = habitat.extent() }
  }

  Drawn { habitat, minimum, larger: minimum + rng.below(16), lenses: Set.of(lenses).keys() }
}

fn Drawn.blurrer(self) -> Blurrer { Blurrer { habitat: @habitat, minimum: @minimum } }

fn Drawn.warning(self, lens: Lens, cell: Cell) -> Area? {
  @blurrer().warning(@larger, @lenses, lens, cell)
}

fn Drawn.clearance(self, lens: Lens, cell: Cell) -> Clearance? {
  @blurrer().clearance(@larger, @lenses, lens, cell)
}

test "an attacker who tries every cell is left with the minimum by warnings too" (seed: u64) {
  var rng = random.new(seed), recent = Map<List<Area?>, Int>(), later = Map<List<Area?>, Int>()
  it = Drawn(edit rng)
  for cell in sketches.habitat_cells(it.habitat) {
    warnings = it.lenses.map(lens => it.warning(lens, cell))
    cleared = it.lenses.map(lens => it.clearance(lens, cell))
    prompt = cleared.map(found => if found?.must_wait == false { found?.area } else { none })
    recent.increment(warnings + prompt)
    later.increment(warnings + prompt + cleared.map(found => found?.area))
  }

  expect recent.all((heard, count) => count >= it.larger or heard.all(area => area is none))
  expect later.all((heard, count) => count >= it.minimum or heard.all(area => area is none))
}

fn cells_of(area: Area) -> List<Cell> {
  var cells = List<Cell>()
  for y in area.south..area.north {
    for x in area.west..area.east { cells.push(Cell { x, y }) }
  }

  cells
}

// The cells of the grid's squares that the area reaches into, as far as the region goes.
fn whole_squares(area: Area, lens: Lens) -> List<Cell> {
  squares = Set.of(cells_of(area).map(cell => (cell.x / lens.grid, cell.y / lens.grid)))
  cells_of(lens.region).filter(cell => squares.has((cell.x / lens.grid, cell.y / lens.grid)))
}

fn Drawn.check_warning(self, at: Int, cell: Cell) {
  lens = @lenses[at]
  warning = @warning(lens, cell)
  cleared = @clearance(lens, cell) else {
    expect warning is none
    return
  }

  if not cleared.must_wait or warning is not none {
    expect warning is some(area)
      and cells_of(area) == whole_squares(area, lens)
      and cells_of(cleared.area).all(inner => area.has(inner))
      and (cleared.must_wait or area == cleared.area)
  }

  if at == 0 and @habitat.count(lens.region) >= @larger { expect warning is not none }
  for first in @lenses[..at].filter_map(before => @warning(before, cell)) {
    if not cells_of(first).all(inner => lens.region.has(inner)) { continue }
    allowed = whole_squares(first, lens)
    expect warning is some(area) and cells_of(area).all(inner => allowed.has(inner))
  }
}

test "each warning that's owed is given, in whole squares around the fetch's area" (seed: u64) {
  var rng = random.new(seed)
  it = Drawn(edit rng)
  for cell in sketches.habitat_cells(it.habitat) {
    for at in 0..it.lenses.size { it.check_warning(at, cell) }
  }
}

test "cells that are warned of together each get what they'd get alone" (seed: u64) {
  var rng = random.new(seed)
  it = Drawn(edit rng)
  (blurrer, count) = (it.blurrer(), rng.below(100))
  cells =
    List.filled_by(count, _ => Cell { x: rng.below(sketches.side), y: rng.below(sketches.side) })
  for lens in it.lenses {
    expect blurrer.warned_clearances(it.larger, it.lenses, lens, cells)
      == Map.of(cells, cell => (cell, blurrer.warned_clearance(it.larger, it.lenses, lens, cell)))
  }
}

// As above, don't update this hash once there's real data.
test "the warnings are the ones that earlier releases gave" {
  var rng = random.new(2027), warnings = ""
  for _ in 0..100 {
    it = Drawn(edit rng)
    for cell in sketches.habitat_cells(it.habitat) {
      for lens in it.lenses {
        if it.warning(lens, cell) is some(Area { west, south, east, north }) {
          warnings.add("{west} {south} {east} {north}")
        }

        warnings.add(";")
      }
    }
  }

  expect codec.hex(sha256.sha256(warnings))[..16] == "4e99c28368b6cdec"
}
