// The routes that tell a steward what a grant does with each sighting, and why.
import error
import json { Json }
import time { Date }
import server/http { Request }
import server/verbs { Verbs }
import ./access { Steward }
import ./blur { Lens }
import ./cuts
import ./degrees { Bounds }
import ./geometry { Area }
import ./grants { Proposal }
import ./paging { Wanted }
import ./reasons { Reason }
import ./rulings { Finding, Judge }
import ./state { database, Sighting, Terms }
import ./survey { Terrain }

pub fn add_routes(edit router: http.Router<Text>) {
  router.read("GET /organizations/:name/grants/:number/review", review)
  router.read("POST /organizations/:name/preview", preview)
}

type Outcome = as_granted | coarsened | delayed | withheld

data Entry {
  id: Text,
  date: Date,
  outcome: Outcome,
  area: Bounds? = none,
  delayed_until: Date? = none,
  warning_area: Bounds?? = none,  // It's left out where there's no warning, and is never null.
  reasons: List<Reason> = [],
}

data Review { sightings: List<Entry>, next: Text? }
Review is Json { writes_null = true }

fn review(_: Steward, request: Request, name: Str, number: Int, wanted: Wanted) -> Review {
  grant = error.found(database.state().grants.get((name, number)))
  review_terms(request, name, grant.terms, wanted)
}

// Reviews a grant without making it, since one that's made counts as known for good.
fn preview(_: Steward, request: Request, name: Str, proposal: Proposal, wanted: Wanted) -> Review {
  if not database.state().organizations.has(name) { fail error.not_found() }
  review_terms(request, name, proposal.terms(Terrain.current(), Clock.now()), wanted)
}

fn review_terms(request: Request, name: Str, terms: Terms, wanted: Wanted) -> Review {
  (terrain, now) = (Terrain.current(), Clock.now())
  database.read(request, state => {
    judge = Judge(state, terrain, name, terms, now)
    page = state.page_of_period(terms.period, wanted, (id, seen) => if_covered(judge, id, seen))
    Review { sightings: entries_for(judge, page.items), next: page.next }
  })
}

// A sighting that the grant covers.
data Covered { id: Text, sighting: Sighting }

// Chooses a review's sightings.
fn if_covered(judge: Judge, id: Str, sighting: Sighting) -> Covered? {
  // A sighting gets an entry just if `rule_on` covers it.
  claim if judge.rule_on(sighting) returns ruling { (result is none) == (ruling is none) }
  claim if result is some(covered) { covered.id == id and covered.sighting == sighting }

  if judge.covered_cell(sighting) is none { none } else { Covered { id, sighting } }
}

fn entries_for(judge: Judge, covered: [Covered]) -> List<Entry> {
  // Each that was chosen gets one entry, in the same order.
  claim result.size == covered.size
  claim every at, entry in result {
    entry.id == covered[at].id and entry.date == covered[at].sighting.date
  }

  findings = judge.find_all(covered.map(it => it.sighting))
  List.filled_by(covered.size, at => {
    Covered { id, sighting } = covered[at]
    entry_for(judge, id, sighting, findings[at])
  })
}

fn entry_for(judge: Judge, id: Str, sighting: Sighting, finding: Finding) -> Entry {
  proved require judge.finds(sighting, finding)
  claim result.id == id and result.date == sighting.date

  // The steward is told what a fetch does, and why if that's anything less than what was granted.
  claim result.reasons.is_empty() == (result.outcome is :as_granted) and match finding.ruling {
    :shown(area) =>
      result.outcome is :as_granted | :coarsened and result.area == judge.terrain.bounds_of(area)
    :delayed(area, until) => result.outcome is :delayed
      and result.delayed_until == until
      and result.area == judge.terrain.bounds_of(area)
    :withheld(_) | :off_habitat => result.outcome is :withheld and result.area is none
  }

  claim if finding.ruling is :shown(area) and judge.terrain.cell_at(sighting.place) is some(cell) {
    Lens { region, grid } = judge.terms.lens
    (result.outcome is :as_granted) == (area == cuts.square_around(cell, grid).overlap(region))
  }

  // The steward is told of each warning too, and why a delayed record has none.
  claim if finding.warning is some(area) {
    result.warning_area == some(some(judge.terrain.bounds_of(area)))
  } else {
    result.warning_area is none
      and if judge.terms.has_warnings and result.outcome is :delayed {
        result.reasons.last()?.code == :no_safe_warning
      }
  }

  var entry = Entry { id, date: sighting.date, outcome: :withheld }
  match finding.ruling {
    :shown(area) => entry.show(judge, finding, area)
    :delayed(area, until) => {
      entry.show(judge, finding, area)
      entry.outcome = :delayed
      entry.delayed_until = until
      entry.reasons.push(reasons.for_delay(judge, until))
    }
    :withheld(danger) => entry.reasons.push(reasons.for_withholding(judge, danger))
    :off_habitat => entry.reasons.push(reasons.off_habitat())
  }

  if finding.warning is some(area) {
    entry.warning_area = some(judge.terrain.bounds_of(area))
  } else if judge.terms.has_warnings and entry.outcome is :delayed {
    entry.reasons.push(reasons.no_safe_warning(judge))
  }

  entry
}

fn Entry.show(edit self, judge: Judge, finding: Finding, area: Area) {
  proved require judge.leaves_in_square(finding.cell, finding.left_in_square)

  @area = judge.terrain.bounds_of(area)
  @outcome = :as_granted
  if reasons.for_coarsening(judge, finding.cell, area, finding.left_in_square) is some(reason) {
    @outcome = :coarsened
    @reasons.push(reason)
  }
}
