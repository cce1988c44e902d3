// Which sightings have been judged for one grant. They're judged in the order of a list, and only
// as far as its fetches need, but a later report may add one anywhere in that order. Warnings only
// need the recent end of the list.
import time { DayNumber }

// A sighting's place in a list, which goes by date and then by id.
pub data Mark { day: DayNumber, id: Text }
pub Mark is Ordered

// The `next` of a page that ends here.
pub fn Mark.cursor(self) -> Text { "{@day}.{@id}" }

// No sighting comes between the two, since ids all have the same length.
pub fn Mark.just_after(self) -> Mark { Mark { day: @day, id: "{@id}." } }

pub fn Mark.after_cursor(cursor: Str) -> Mark? {
  (day, id) = cursor.cut('.')
  Mark { day: try DayNumber.of(try day.to_int()), id: try id }.just_after()
}

// The sightings of the reports up to this one, as far as a mark. With none, it has them all.
// It leaves out any that are dated before `since`.
pub data Stretch { last_report: Int, through: Mark?, since: DayNumber? = none }

// `day` is none for the start of the list.
pub fn Stretch.starts_by(self, day: DayNumber?) -> Bool {
  first = @since else return true
  day is some(wanted) and first <= wanted
}

// `mark` is none for the end of the list.
pub fn Stretch.reaches(self, report: Int, mark: Mark?, since: DayNumber?) -> Bool {
  report <= @last_report and @starts_by(since) and match (mark, @through) {
    (_, none) => true
    (none, some(_)) => false
    (some(wanted), some(last)) => wanted <= last
  }
}

// `resets` goes up whenever the grant's clearances are dropped, so that work under way can tell.
pub data Progress { stretches: List<Stretch> = [], resets: Int = 0 }

// Whether every sighting is judged that came by that report, and is listed no later than the mark.
// With `since`, those that are dated before that day don't count.
pub fn Progress.reaches(self, report: Int, mark: Mark?, since: DayNumber? = none) -> Bool {
  @stretches.any(stretch => stretch.reaches(report, mark, since))
}

pub fn Progress.has_judged(self, report: Int, mark: Mark) -> Bool {
  @reaches(report, mark, mark.day)
}

// The latest report by which all of the list has been judged, from that day on.
pub fn Progress.complete_through(self, since: DayNumber?) -> Int? {
  complete = @stretches.filter(stretch => stretch.through is none and stretch.starts_by(since))
  complete.map(stretch => stretch.last_report).max()
}

// Where a stretch for this day should start. It keeps an earlier one's start, so as to replace it,
// or else each day would leave a stretch behind.
pub fn Progress.start_for(self, day: DayNumber) -> DayNumber {
  min(day, @stretches.filter_map(stretch => stretch.since).min() else day)
}

pub fn Progress.plus(self, take added: Stretch) -> Progress {
  // Nothing is forgotten, which would have it judged again, and nothing else is taken as judged.
  claim every report: Int {
    every mark: Mark? {
      every since: DayNumber? {
        result.reaches(report, mark, since)
          == (@reaches(report, mark, since) or added.reaches(report, mark, since))
      }
    }
  }

  var stretches =
    @stretches.filter(kept => not added.reaches(kept.last_report, kept.through, kept.since))
  stretches.push(added)
  Progress { stretches, resets: @resets }
}
