// Chooses the next sightings to judge for a grant, and saves the outcome.
import time { Date, DayNumber }
import ./blur { Clearance }
import ./clearances
import ./keys { GrantKey }
import ./progress { Mark, Progress, Stretch }
import ./rulings { Judge }
import ./state { Sighting, State }

pub data Case { mark: Mark, sighting: Sighting }

fn Case.new(id: Text, sighting: Sighting) -> Case {
  Case { mark: Mark { day: sighting.date.day_number(), id }, sighting }
}

// Once its cases are saved, all of the stretch has been judged.
pub data Batch { cases: List<Case>, stretch: Stretch }

// The first few sightings that the grant covers, and that haven't been judged for it. With
// `needed_since`, it may pass over those that are dated before that day.
pub fn next(
  state: State,
  judge: Judge,
  grant: GrantKey,
  size: Int,
  needed_since: DayNumber? = none,
) -> Batch {
  claim every case in result.cases {
    state.sightings.row(case.mark.id) == case.sighting
      and case.mark.day == case.sighting.date.day_number()
      and not state.clearances.progress_of(grant).has_judged(case.sighting.report, case.mark)
  }

  (done, period) = (state.clearances.progress_of(grant), judge.terms.period)
  since = needed_since.map(day => done.start_for(day))
  var batch = Batch {
    cases: [],
    stretch: Stretch { last_report: state.last_report, through: none, since },
  }

  if latest_few(state, done, since) is some(cases) {
    for case in cases {
      if batch.fills_with(case, judge, done, size) { break }
    }
  } else {
    first_day = since.map(day => Date.from_day_number(day)) else period.first_day
    for row in state.sightings
        .all_by(it => it.date)
        .from(max(first_day, period.first_day))
        .through(period.last_day) {
      if batch.fills_with(Case(row.key(), row.value()), judge, done, size) { break }
    }
  }

  batch
}

// Adds a case if it needs judging, and returns true if that ends the batch.
fn Batch.fills_with(edit self, case: Case, judge: Judge, done: Progress, size: Int) -> Bool {
  if not @stretch.starts_by(case.mark.day) { return false }

  // Nothing looks at a sighting's place again, once it has been judged.
  if done.has_judged(case.sighting.report, case.mark) { return false }
  if judge.covered_cell(case.sighting) is none { return false }
  @cases.push(case)
  if @cases.size < size { return false }
  @stretch.through = case.mark
  true
}

const few = 5_000

// What's been reported since all of the list was judged, in its order, if there's little enough.
// That spares a grant that keeps up from going through the whole store after each report.
fn latest_few(state: State, done: Progress, since: DayNumber?) -> List<Case>? {
  latest = state.sightings.all_by(it => it.report).after(try done.complete_through(since))
  var cases = latest.limit(few + 1).to_list().map(((id, sighting)) => Case(id, sighting))
  if cases.size > few { return none }
  cases.sort_by(case => (case.mark.day, case.mark.id[..]))
  cases
}

pub data Cleared { mark: Mark, clearance: Clearance }

// Leaves out the cases that the grant withholds.
pub fn clear(judge: Judge, cases: [Case]) -> List<Cleared> {
  claim every cleared in result {
    any case in cases {
      case.mark == cleared.mark
        and if judge.clearance(case.sighting) returns alone { alone == cleared.clearance }
    }
  }

  var cleared = List<Cleared>()
  for at, found in judge.clear_all(cases.map(case => case.sighting)) {
    if found is some(clearance) { cleared.push(Cleared { mark: cases[at].mark, clearance }) }
  }

  cleared
}

pub fn save(edit state: State, grant: GrantKey, cleared: [Cleared]) {
  claim before clearances.Clearances.add(_, key, mark, clearance) {
    key == grant and cleared.has(Cleared { mark, clearance })
  }

  for Cleared { mark, clearance } in cleared {
    // It may have been withdrawn while it was being judged.
    if state.sightings.has(mark.id) { state.clearances.add(grant, mark, clearance) }
  }
}
