// The operator's file, which has the habitat map and the minimums, and what's worked out from it.
import json { Json }
import settings
import time { Date, DayNumber }
import ./blur { Blurrer }
import ./cuts { Minimum }
import ./degrees { Bounds, CellSize, Frame, Latitude, Longitude, Point }
import ./geometry { max_side, Area, Cell }
import ./habitat { Habitat }

pub type Row = Text
  where 1 <= it.size <= max_side and it.bytes.all(mark => mark is '#' | '.'),
    "must be 1 to 2000 marks, with # for habitat and . for other terrain"

pub type Rows = List<Row>
  where 1 <= it.size <= max_side and it.all(row => row.size == it[0].size),
    "must be 1 to 2000 rows of the same length"

pub type Days = Int where 0 <= it <= 36_500

// For this many days, starting with its date, a sighting needs a larger minimum.
pub data Recent { days: Days, minimum_cells: Minimum }

pub data Survey is Json {
  west: Longitude,
  south: Latitude,
  cell_degrees: CellSize,
  minimum_cells: Minimum,
  recent: Recent,
  rows: Rows,  // from north to south, as a map is drawn
}

// Reads the file that SURVEY names, if that's set.
pub fn from_settings() -> Survey? {
  // allow(mass-assignment): the operator sets all of a survey.
  survey = settings.json_file<Survey>(try settings.path("SURVEY"))
  extent = Area { west: 0, south: 0, east: survey.rows[0].size, north: survey.rows.size }
  if survey.frame().bounds_of(extent) is none {
    fail settings.invalid("SURVEY", "the map runs past a pole or the 180th meridian")
  }

  if survey.recent.minimum_cells < survey.minimum_cells {
    fail settings.invalid("SURVEY", "recent.minimum_cells is less than minimum_cells")
  }

  survey
}

fn Survey.frame(self) -> Frame {
  Frame { west: @west, south: @south, cell_size: @cell_degrees }
}

// A survey in the form that the server works with.
pub type Terrain {
  frame: Frame,
  pub readonly habitat: Habitat,
  pub readonly minimum: Minimum,
  pub readonly recent: Recent,
}

pub fn Terrain.new(survey: Survey) -> Terrain {
  claim result.minimum == survey.minimum_cells and result.recent == survey.recent

  rows = survey.rows.reversed().map(row => row.bytes.map(mark => mark == '#'))
  Terrain {
    frame: survey.frame(),
    habitat: Habitat(survey.rows[0].size, survey.rows.size, rows),
    minimum: survey.minimum_cells,
    recent: survey.recent,
  }
}

// The terrain that the server started with.
pub fn Terrain.current() -> Frozen<Terrain> { settings.Given<Terrain>.get() }

pub fn Terrain.blurrer(self) -> Blurrer { Blurrer { habitat: @habitat, minimum: @minimum } }

// The latest day whose sightings are no longer recent.
pub fn Terrain.last_old_day(self, today: Date) -> DayNumber { today.day_number() - @recent.days }

// Returns none for a point that's off the map.
pub fn Terrain.cell_at(self, point: Point) -> Cell? {
  cell = try @frame.cell_at(point)
  if @habitat.extent().has(cell) { cell } else { none }
}

pub fn Terrain.cells_inside(self, bounds: Bounds) -> Area {
  @frame.cells_inside(bounds).overlap(@habitat.extent())
}

pub fn Terrain.cells_touching(self, bounds: Bounds) -> Area { @frame.cells_touching(bounds) }

pub fn Terrain.bounds_of(self, area: Area) -> Bounds {
  claim every point: Point {
    if @cell_at(point) is some(cell) { result.has(point) == area.has(cell) }
  }

  @frame.bounds_of(area) else panic("the area is on the map, and the map is on the globe")
}
