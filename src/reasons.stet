// Explains a ruling to the steward. A reason narrows down where the sighting is, so recipients
// never get one.
part reasons_laws

import json { Json }
import time { Date }
import ./blur { Danger, Knowledge, Lens }
import ./cuts { share_square, square_around }
import ./geometry { Area, Cell }
import ./habitat { one_counted }
import ./rulings { Judge }

pub type Code =
  | sparse_habitat
  | grant_border
  | earlier_grants
  | shields_neighbor
  | small_region
  | telling_absence
  | off_habitat
  | recent_sighting
  | no_safe_warning

pub data Reason is Json { code: Code, message: Text }

fn too_few(judge: Judge, code: Code, subject: Str, cells: Int) -> Reason {
  claim result.code == code

  left = cells.with_noun("habitat cell", "habitat cells")
  Reason {
    code,
    message: "{subject} would leave {left} possible, and the minimum is {judge.terrain.minimum}.",
  }
}

// Returns none if the area is just the grid's square, as far as the region goes. `left` is how many
// of that square's cells the earlier grants left possible.
pub fn for_coarsening(judge: Judge, cell: Cell, area: Area, left: Int) -> Reason? {
  proved require judge.leaves_in_square(cell, left)
  claim (result is none)
    == (area == square_around(cell, judge.terms.lens.grid).overlap(judge.terms.lens.region))

  // The reason is the first cause that leaves the square too few cells, and the count is its own.
  claim if result is some(reason) and reason.code is not :shields_neighbor {
    too_few returned reason
  }

  claim if result is some(reason) and reason.code is :shields_neighbor {
    left_in_square(judge, known_before(judge, cell), cell) >= judge.terrain.minimum
  }

  claim before too_few(_, code, _, cells) {
    cells < judge.terrain.minimum and match code {
      :sparse_habitat => cells == habitat_in_square(judge, cell)
      :grant_border => cells == granted_in_square(judge, cell)
        and habitat_in_square(judge, cell) >= judge.terrain.minimum
      :earlier_grants => cells == left_in_square(judge, known_before(judge, cell), cell)
        and granted_in_square(judge, cell) >= judge.terrain.minimum
      else => false
    }
  }

  habitat = judge.terrain.habitat
  (minimum, lens) = (judge.terrain.minimum, judge.terms.lens)
  whole_square = square_around(cell, lens.grid)
  square = whole_square.overlap(lens.region)
  if area == square { return none }

  in_square = habitat.count(whole_square)
  if in_square < minimum {
    return too_few(judge, :sparse_habitat, "Its grid square", in_square)
  }

  in_region = habitat.count(square)
  prove in_region == granted_in_square(judge, cell)
  if in_region < minimum {
    return too_few(judge, :grant_border, "Its grid square, cut by the grant's border,", in_region)
  }

  if left < minimum {
    return too_few(judge, :earlier_grants, "Its grid square, together with earlier grants,", left)
  }

  Reason {
    code: :shields_neighbor,
    message: "Its grid square shares an area with another that has too few possible cells.",
  }
}

pub fn for_withholding(judge: Judge, danger: Danger) -> Reason {
  // `Blurrer.answer` proves that the danger's own count is the true one.
  claim too_few returned result
  claim before too_few(_, code, _, cells) {
    match code {
      :small_region =>
        danger is :few_inside(_) and cells == habitat_in_region(judge) < judge.terrain.minimum
      :earlier_grants =>
        danger == :few_inside(cells) and habitat_in_region(judge) >= judge.terrain.minimum
      :telling_absence => danger == :few_outside(cells)
      else => false
    }
  }

  in_region = judge.terrain.habitat.count(judge.terms.lens.region)
  match danger {
    :few_inside(_) if in_region < judge.terrain.minimum =>
      too_few(judge, :small_region, "The whole region", in_region)
    :few_inside(left) =>
      too_few(judge, :earlier_grants, "The whole region, together with earlier grants,", left)
    :few_outside(left) => {
      subject =
        "The border cuts an area that an earlier grant shows. A sighting's absence from this grant"
      too_few(judge, :telling_absence, subject, left)
    }
  }
}

pub fn for_delay(judge: Judge, until: Date) -> Reason {
  needed = judge.terrain.recent.minimum_cells
  Reason {
    code: :recent_sighting,
    message: "Until {until} it needs {needed} possible cells, and this grant or an earlier one leaves fewer, here or elsewhere on the map.",
  }
}

pub fn no_safe_warning(judge: Judge) -> Reason {
  needed = judge.terrain.recent.minimum_cells
  Reason {
    code: :no_safe_warning,
    message: "No wider area in the region was found that's sure to leave {needed} possible cells, together with other grants.",
  }
}

pub fn off_habitat() -> Reason {
  Reason {
    code: :off_habitat,
    message: "Its cell isn't habitat on the map, so the count of possible cells wouldn't protect it.",
  }
}

// Only claims call this, since it runs the model.
fn known_before(judge: Judge, cell: Cell) -> Knowledge {
  judge.terrain.blurrer().known_before(judge.granted, judge.terms.lens, cell)
}

spec fn habitat_in_region(judge: Judge) -> Int {
  judge.terrain.habitat.cells_where(cell => judge.terms.lens.region.has(cell))
}

// The habitat in the cell's square of the grid.
spec fn habitat_in_square(judge: Judge, cell: Cell) -> Int {
  judge.terrain.habitat.cells_where(other => share_square(cell, other, judge.terms.lens.grid))
}

// How much of that is in the region.
spec fn granted_in_square(judge: Judge, cell: Cell) -> Int {
  Lens { region, grid } = judge.terms.lens
  judge.terrain.habitat.cells_where(other => share_square(cell, other, grid) and region.has(other))
}

// How much of that is still possible.
spec fn left_in_square(judge: Judge, known: Knowledge, cell: Cell) -> Int {
  Lens { region, grid } = judge.terms.lens
  judge.terrain.habitat.cells_where(
    other => share_square(cell, other, grid) and region.has(other) and known.possible.has(other)
  )
}
