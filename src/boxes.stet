// The box that a recipient may narrow a list to.
import server/http
import ./degrees { Bounds, Degrees, Latitude, Longitude }

// It needn't follow the cells, or stay on the map.
pub data SearchBox { bounds: Bounds }
  where bounds.west < bounds.east and bounds.south < bounds.north

pub SearchBox is Shown {
  fn text(self) -> Text {
    "{@bounds.west},{@bounds.south},{@bounds.east},{@bounds.north}"
  }
}

pub SearchBox is FromText {
  misfit = "must be west,south,east,north in degrees, to at most six places, with room inside"

  fn read(text: Str) -> SearchBox? {
    [west, south, east, north] = text.split(',').list() else return none
    bounds = Bounds {
      west: try Longitude.of(try read_degrees(west)),
      south: try Latitude.of(try read_degrees(south)),
      east: try Longitude.of(try read_degrees(east)),
      north: try Latitude.of(try read_degrees(north)),
    }

    if bounds.west >= bounds.east or bounds.south >= bounds.north { return none }
    SearchBox { bounds }
  }
}

// `Degrees.read` by itself would take an exponent, or zeros past the sixth place.
fn read_degrees(text: Str) -> Degrees? {
  (whole, places) = text.trim_prefix("-").cut('.')
  if not is_digits(whole) { return none }
  if places is some(digits) and (digits.size > 6 or not is_digits(digits)) { return none }
  Degrees.read(text)
}

fn is_digits(text: Str) -> Bool { not text.is_empty() and text.bytes.all(c => c.is_digit()) }

// An empty `box=` is a mistake, and mustn't put the whole list on record.
pub data Narrowing { box: SearchBox? = none }
pub Narrowing is http.Query { null_is_none = false }
