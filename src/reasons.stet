// Explains a ruling to the steward. A reason narrows down where the sighting is, so recipients
// never get one.
import json { Json }
import time { Date }
import ./blur { Danger }
import ./geometry { max_side, Area, Cell }
import ./rulings { Judge }

pub type Code =
  | sparse_habitat
  | grant_border
  | earlier_grants
  | shields_neighbor
  | small_region
  | telling_absence
  | off_habitat
  | recent_sighting

pub data Reason is Json { code: Code, message: Text }

fn too_few(judge: Judge, code: Code, subject: Str, cells: Int) -> Reason {
  left = cells.with_noun("habitat cell", "habitat cells")
  Reason {
    code,
    message: "{subject} would leave {left} possible, and the minimum is {judge.terrain.minimum}.",
  }
}

// Returns none if the area is just the grid's square, as far as the region goes.
pub fn for_coarsening(judge: Judge, cell: Cell, area: Area) -> Reason? {
  habitat = judge.terrain.habitat
  (minimum, lens) = (judge.terrain.minimum, judge.terms.lens)
  whole_square = square_around(cell, lens.grid)
  square = whole_square.overlap(lens.region)
  if area == square { return none }

  in_square = habitat.count(whole_square)
  if in_square < minimum {
    return too_few(judge, :sparse_habitat, "Its grid square", in_square)
  }

  in_region = habitat.count(square)
  if in_region < minimum {
    return too_few(judge, :grant_border, "Its grid square, cut by the grant's border,", in_region)
  }

  known = judge.terrain.blurrer().known_before(judge.granted, lens, cell)
  left = habitat.count_within(known.possible, square)
  if left < minimum {
    return too_few(judge, :earlier_grants, "Its grid square, together with earlier grants,", left)
  }

  Reason {
    code: :shields_neighbor,
    message: "Its grid square shares an area with one nearby that has too few possible cells.",
  }
}

fn square_around(cell: Cell, grid: Int) -> Area {
  (west, south) = (cell.x - cell.x % grid, cell.y - cell.y % grid)
  Area { west, south, east: min(west + grid, max_side), north: min(south + grid, max_side) }
}

pub fn for_withholding(judge: Judge, danger: Danger) -> Reason {
  in_region = judge.terrain.habitat.count(judge.terms.lens.region)
  match danger {
    :few_inside(_) if in_region < judge.terrain.minimum =>
      too_few(judge, :small_region, "The whole region", in_region)
    :few_inside(left) =>
      too_few(judge, :earlier_grants, "The whole region, together with earlier grants,", left)
    :few_outside(left) => {
      subject =
        "The border cuts an area that an earlier grant shows. A sighting's absence from this grant"
      too_few(judge, :telling_absence, subject, left)
    }
  }
}

pub fn for_delay(judge: Judge, until: Date) -> Reason {
  needed = judge.terrain.recent.minimum_cells
  Reason {
    code: :recent_sighting,
    message: "Until {until} it needs {needed} possible cells, and this grant or an earlier one leaves fewer here or nearby.",
  }
}

pub fn off_habitat() -> Reason {
  Reason {
    code: :off_habitat,
    message: "Its cell isn't habitat on the map, so the count of possible cells wouldn't protect it.",
  }
}
