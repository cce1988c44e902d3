// Which sightings have been judged for one grant. They're judged in the order of a list, and only
// as far as its fetches need, but a later report may add one anywhere in that order.
import time { DayNumber }

// A sighting's place in a list, which goes by date and then by id.
pub data Mark { day: DayNumber, id: Text }
pub Mark is Ordered

// The `next` of a page that ends here.
pub fn Mark.cursor(self) -> Text { "{@day}.{@id}" }

// A mark that comes just after the cursor's own, since ids all have the same length.
pub fn Mark.after_cursor(cursor: Str) -> Mark? {
  (day, id) = cursor.cut('.')
  Mark { day: try DayNumber.of(try day.to_int()), id: "{try id}." }
}

// The sightings of the reports up to this one, as far as a mark. With none, it has them all.
pub data Stretch { last_report: Int, through: Mark? }

// `mark` is none for the end of the list.
pub fn Stretch.reaches(self, report: Int, mark: Mark?) -> Bool {
  report <= @last_report and match (mark, @through) {
    (_, none) => true
    (none, some(_)) => false
    (some(wanted), some(last)) => wanted <= last
  }
}

pub data Progress { stretches: List<Stretch> = [] }

// Whether every sighting is judged that came by that report, and is listed no later than the mark.
pub fn Progress.reaches(self, report: Int, mark: Mark?) -> Bool {
  @stretches.any(stretch => stretch.reaches(report, mark))
}

// The latest report by which all of the list has been judged.
pub fn Progress.complete_through(self) -> Int? {
  @stretches.first_where(stretch => stretch.through is none)?.last_report
}

pub fn Progress.plus(self, take added: Stretch) -> Progress {
  // Nothing is forgotten, which would have it judged again, and nothing else is taken as judged.
  claim every report: Int {
    every mark: Mark? {
      result.reaches(report, mark) == (@reaches(report, mark) or added.reaches(report, mark))
    }
  }

  var stretches = @stretches.filter(kept => not added.reaches(kept.last_report, kept.through))
  stretches.push(added)
  Progress { stretches }
}
