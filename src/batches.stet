// Chooses the next sightings to judge for a grant, and saves the outcome.
import ./blur { Clearance }
import ./clearances { GrantKey }
import ./progress { Mark, Stretch }
import ./rulings { Judge }
import ./state { Sighting, State }

pub data Case { mark: Mark, sighting: Sighting }

// Once its cases are saved, all of the stretch has been judged.
pub data Batch { cases: List<Case>, stretch: Stretch }

// The first few sightings that the grant covers, and that haven't been judged for it.
pub fn next(state: State, judge: Judge, grant: GrantKey, size: Int) -> Batch {
  claim every case in result.cases {
    state.sightings.row(case.mark.id) == case.sighting
      and case.mark.day == case.sighting.date.day_number()
      and not state.clearances.progress_of(grant).reaches(case.sighting.report, case.mark)
  }

  (done, period) = (state.clearances.progress_of(grant), judge.terms.period)
  var cases = List<Case>(), through: Mark? = none
  for row in state.sightings.all_by(it => it.date).from(period.first_day).through(period.last_day) {
    sighting = row.value()
    mark = Mark { day: sighting.date.day_number(), id: row.key() }

    // Nothing looks at a sighting's place again, once it has been judged.
    if done.reaches(sighting.report, mark) or judge.covered_cell(sighting) is none { continue }
    cases.push(Case { mark, sighting })
    if cases.size >= size {
      through = mark
      break
    }
  }

  Batch { cases, stretch: Stretch { last_report: state.last_report, through } }
}

pub data Cleared { mark: Mark, clearance: Clearance }

// Leaves out the cases that the grant withholds.
pub fn clear(judge: Judge, cases: [Case]) -> List<Cleared> {
  claim every cleared in result {
    any case in cases {
      case.mark == cleared.mark
        and if judge.clearance(case.sighting) returns alone { alone == cleared.clearance }
    }
  }

  var cleared = List<Cleared>()
  for at, found in judge.clear_all(cases.map(case => case.sighting)) {
    if found is some(clearance) { cleared.push(Cleared { mark: cases[at].mark, clearance }) }
  }

  cleared
}

pub fn save(edit state: State, grant: GrantKey, cleared: [Cleared]) {
  claim before clearances.Clearances.add(_, key, mark, clearance) {
    key == grant and cleared.has(Cleared { mark, clearance })
  }

  for Cleared { mark, clearance } in cleared {
    // It may have been withdrawn while it was being judged.
    if state.sightings.has(mark.id) { state.clearances.add(grant, mark, clearance) }
  }
}
