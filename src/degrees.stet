// Converts between the degrees that callers use and the map's cells.
import json { Json }
import ./geometry { max_side, Area, Cell, Position }

pub type Degrees = Decimal(6)
pub type Latitude = Degrees where -90 <= it <= 90
pub type Longitude = Degrees where -180 <= it <= 180
pub type CellSize = Degrees where 0 < it <= 1

pub data Point { latitude: Latitude, longitude: Longitude }

pub data Bounds is Json { west: Longitude, south: Latitude, east: Longitude, north: Latitude }

// Where the map's south-west corner is, and the side of a cell.
pub data Frame { west: Longitude, south: Latitude, cell_size: CellSize }

// A point on the line between two cells is in the one to its north or east.
pub fn Frame.cell_at(self, point: Point) -> Cell? {
  x = try Position.of((point.longitude - @west).units.floor_div(@cell_size.units))
  y = try Position.of((point.latitude - @south).units.floor_div(@cell_size.units))
  Cell { x, y }
}

// The cells that lie wholly inside the bounds. A border that ran through a cell would tell which
// part of it a sighting is in.
pub fn Frame.cells_inside(self, bounds: Bounds) -> Area {
  Area {
    west: (bounds.west - @west).units.ceil_div(@cell_size.units).clamp(0, max_side),
    south: (bounds.south - @south).units.ceil_div(@cell_size.units).clamp(0, max_side),
    east: (bounds.east - @west).units.floor_div(@cell_size.units).clamp(0, max_side),
    north: (bounds.north - @south).units.floor_div(@cell_size.units).clamp(0, max_side),
  }
}

// The cells that have any part inside the bounds.
pub fn Frame.cells_touching(self, bounds: Bounds) -> Area {
  Area {
    west: (bounds.west - @west).units.floor_div(@cell_size.units).clamp(0, max_side),
    south: (bounds.south - @south).units.floor_div(@cell_size.units).clamp(0, max_side),
    east: (bounds.east - @west).units.ceil_div(@cell_size.units).clamp(0, max_side),
    north: (bounds.north - @south).units.ceil_div(@cell_size.units).clamp(0, max_side),
  }
}

// Returns none if the area runs past a pole or the 180th meridian.
pub fn Frame.bounds_of(self, area: Area) -> Bounds? {
  Bounds {
    west: try Longitude.of(@west + @cell_size * area.west),
    south: try Latitude.of(@south + @cell_size * area.south),
    east: try Longitude.of(@west + @cell_size * area.east),
    north: try Latitude.of(@south + @cell_size * area.north),
  }
}

pub spec fn Bounds.has(self, point: Point) -> Bool {
  @west <= point.longitude < @east and @south <= point.latitude < @north
}

// Sharing an edge or a corner isn't enough.
pub spec fn Bounds.overlaps(self, other: Bounds) -> Bool {
  max(@west, other.west) < min(@east, other.east)
    and max(@south, other.south) < min(@north, other.north)
}

// An area's bounds have just the points whose cells are in it.
pub proof fn bounds_are_true(frame: Frame, area: Area, point: Point) {
  claim if frame.cell_at(point) is some(cell) and frame.bounds_of(area) is some(bounds) {
    bounds.has(point) == area.has(cell)
  }
}

// A region never reaches past the bounds that were asked for.
pub proof fn regions_stay_inside(frame: Frame, bounds: Bounds, point: Point) {
  require frame.cell_at(point) is some(cell) and frame.cells_inside(bounds).has(cell)
  claim bounds.has(point)
}
