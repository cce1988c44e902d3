// The routes that tell a steward what a grant does with each sighting, and why.
import error
import json { Json }
import time { Date }
import server/http { Request }
import server/verbs { Verbs }
import ./access { Steward }
import ./degrees { Bounds }
import ./grants { Proposal }
import ./paging { Wanted }
import ./reasons { Reason }
import ./rulings { Judge }
import ./state { database, Sighting, State }
import ./survey { Terrain }

pub fn add_routes(edit router: http.Router<Text>) {
  router.read("GET /organizations/:name/grants/:number/review", review)
  router.read("POST /organizations/:name/preview", preview)
}

type Outcome = as_granted | coarsened | withheld

data Entry { id: Text, date: Date, outcome: Outcome, area: Bounds? = none, reasons: List<Reason> }
data Review { sightings: List<Entry>, next: Text? }
Review is Json { writes_null = true }

fn review(_: Steward, request: Request, name: Str, number: Int, wanted: Wanted) -> Review {
  terrain = Terrain.current()
  database.read(request, state => {
    terms = error.found(state.grants.get((name, number))).terms
    review_page(state, Judge { terrain, granted: state.lenses(name), terms }, wanted)
  })
}

// Reviews a grant without making it, since one that's made counts as known for good.
fn preview(_: Steward, request: Request, name: Str, proposal: Proposal, wanted: Wanted) -> Review {
  terrain = Terrain.current()
  terms = proposal.terms(terrain, Clock.now())
  database.read(request, state => {
    if not state.organizations.has(name) { fail error.not_found() }
    review_page(state, Judge { terrain, granted: state.lenses(name), terms }, wanted)
  })
}

fn review_page(state: State, judge: Judge, wanted: Wanted) -> Review {
  page = state.page_of_period(
    judge.terms.period,
    wanted,
    (id, sighting) => entry_for(judge, id, sighting),
  )
  Review { sightings: page.items, next: page.next }
}

fn entry_for(judge: Judge, id: Str, sighting: Sighting) -> Entry? {
  cell = try judge.covered_cell(sighting)
  date = sighting.date
  match try judge.rule_on(sighting) {
    :shown(area) => {
      bounds = judge.terrain.bounds_of(area)
      match reasons.for_coarsening(judge, cell, area) {
        some(reason) => Entry { id, date, outcome: :coarsened, area: bounds, reasons: [reason] }
        none => Entry { id, date, outcome: :as_granted, area: bounds, reasons: [] }
      }
    }
    :withheld(danger) => Entry {
      id,
      date,
      outcome: :withheld,
      reasons: [reasons.for_withholding(judge, danger)],
    }
    :off_habitat => Entry { id, date, outcome: :withheld, reasons: [reasons.off_habitat()] }
  }
}
