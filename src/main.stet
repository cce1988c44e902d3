// A service that shares snow leopard sightings without giving away where the animals live.
// NOTES.md lists what must always hold, and README.md says what checks each rule.

import cores
import settings
import system
import server/config
import server/http
import server/mailbox
import server/rules
import server/saved_state
import ./access
import ./blur
import ./clearances
import ./clerk
import ./degrees
import ./disclosures
import ./fetches
import ./grants
import ./organizations
import ./pacing
import ./promises
import ./reviews
import ./rulings
import ./sightings
import ./state { database }
import ./survey { Survey, Terrain }
import ./sweeper

// A recipient can repeat a request and time it. So none of its requests finds out which cell a
// sighting is in, which is the first step of any judging.
claim before degrees.Frame.cell_at(_, _) inside sightings.report,
    reviews.review,
    reviews.preview,
    clerk.work {
  true
}

// It only waits for the clerk, or looks for what it may be sent, where a wait hides the time.
claim before clerk.ask(_) inside pacing.in_steps { true }
claim before clearances.Clearances.due(_, _, _, _, _) inside pacing.in_steps { true }
claim before clearances.Clearances.warned(_, _, _, _, _) inside pacing.in_steps { true }

// What a fetch reads was put there by the clerk.
claim before clearances.Clearances.add(_, _, _, _) inside clerk.judge_batch { true }
claim before clearances.Clearances.advance(_, _, _) inside clerk.judge_batch { true }

// No request has clearances dropped, which takes longer the more records a grant held back.
claim before clearances.Clearances.drop_some(_, _, _) inside sweeper.work { true }

// The server never runs the models, which can take seconds over one cell under ragged grants.
claim before rulings.Judge.rule_on(_, _) { false }
claim before blur.Blurrer.knowledge(_, _, _) { false }
claim before blur.Blurrer.look(_, _, _, _) { false }
claim before blur.Blurrer.warning(_, _, _, _, _) { false }

fn add_routes(edit router: http.Router<Text>) {
  organizations.add_routes(edit router)
  sightings.add_routes(edit router)
  grants.add_routes(edit router)
  reviews.add_routes(edit router)
  fetches.add_routes(edit router)
  disclosures.add_routes(edit router)
  clerk.start(edit router)
  sweeper.start(edit router)
  router.health("/healthz", () => true)
}

fn choose_survey(offered: Survey?) -> Survey {
  saved = database.state().survey()
  offered else saved else fail settings.invalid("SURVEY", "is needed at the first start")
}

// The survey is saved with the grants, which mean nothing without it.
fn save_survey(chosen: Survey) {
  if database.state().survey() == some(chosen) { return }
  database.change(rules.no_caller(), (state, _) => {
    if state.grants.size() > 0 {
      fail settings.invalid("SURVEY", "isn't the one that the grants were made under")
    }

    state.set_survey(chosen)
  })
}

fn main() {
  system.private_file_modes()  // so that this machine's other users can't read what it saves
  host = settings.host("HOST") else "127.0.0.1"
  port = settings.port("PORT") else 8080
  people = access.People.from_settings()
  offered_survey = survey.from_settings()
  http_config = http.Config { max_body: 65_536, staff_role: access.steward_role }

  // Check the settings first, since opening the data may upgrade it, and that can't be undone.
  http_config.validate(host)
  with saved_state.Store = database.open() {
    chosen = choose_survey(offered_survey)
    with settings.Given = settings.give(Terrain(chosen)), clerk.Desk = mailbox.new() {
      save_survey(chosen)
      cores.each(config.core_count(port), _ => {
        http.serve(
          host,
          port,
          http_config,
          request => access.sign_in(people, request),
          http.coded_errors,
          add_routes,
          store: database.upkeep(),
        )
      })
    }
  }
}
