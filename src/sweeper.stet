// The task that drops the clearances of grants that have ended. Nothing else needs them: a review
// judges afresh, and what counts as known is the grants themselves.
import cores
import tasks
import server/http
import server/rules
import ./clearances
import ./keys { GrantKey }
import ./state { database, State }

const interval = 1s

// Other writers wait while this many are dropped.
const part_size = 2_000

pub fn start(edit router: http.Router<Text>) { router.background(work) }

fn work() {
  loop {
    due = find_due() else return
    for grant in due {
      while drop_part(grant) {}
    }

    if tasks.sleep(interval) is not :woke { return }
  }
}

// Returns none if the server is stopping.
fn find_due() -> List<GrantKey>? {
  (state, now) = (database.state(), Clock.now())
  cores.compute(() => state.grants.all().keys().filter(grant => is_due(state, grant, now)))
}

fn is_due(state: State, key: GrantKey, now: Moment) -> Bool {
  grant = state.grants.get(key) else panic("a grant is never removed")
  grant.status(now) is not :live and state.clearances.has_any_for(key)
}

// Returns false if there was nothing to drop.
fn drop_part(grant: GrantKey) -> Bool {
  database.change(rules.no_caller(), (state, tx) => {
    // A live grant's sightings would be judged again, and could be timed again.
    claim before clearances.Clearances.drop_some(_, key, _) {
      (old state).grants.row(key) is some(ended)
        and (ended.is_revoked or ended.terms.expires_at <= old tx.now)
    }

    if not is_due(state, grant, tx.now) { return false }
    tx.allow_when_full()
    state.clearances.drop_some(grant, part_size)
    true
  })
}
