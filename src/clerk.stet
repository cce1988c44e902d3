// The background work that judges sightings for recipients. A fetch asks it for more, and waits.
//
// Judging takes a time that depends on where a sighting is, so no recipient may have it done twice.
// A request can't do that work, since it can be sent many times at once, or be stopped partway.
import backoff
import cores
import error
import tasks
import time { DayNumber }
import server/http
import server/mailbox
import server/rules
import server/slots
import ./batches { Case }
import ./keys { organization_of, GrantKey }
import ./progress { Progress }
import ./rulings { Judge }
import ./state { database, State }
import ./survey { Terrain }

// It's dropped if the grant's progress is no longer what the fetch saw. `since` is the first day
// whose sightings are needed, if they aren't all.
pub data Order { grant: GrantKey, seen: Progress, size: Int, since: DayNumber? }

pub locked port Desk = mailbox.Mailbox<Order, ()>

// This many are judged on one thread and saved in one change.
const part_size = 2_000

// This many organizations can each have a batch in hand, and share the threads by the part.
const max_batches = 16

pub fn start(edit router: http.Router<Text>) { router.background(work) }

// Each organization has one order in line at a time, so that none can crowd out the others.
pub fn ask(order: Order) {
  organization = organization_of(order.grant)
  one_at_a_time("line {organization}", () => {
    // The last order's batch may have outlasted its request.
    one_at_a_time("batch {organization}", () => {})

    // Judging discloses nothing, so a request that runs out of time can be told to try again.
    mailbox.call(Desk, order, is_read_only: true)
  })
}

fn work() {
  tasks.workers(
    max_tasks: max_batches,
    () => if mailbox.receive(Desk) is some(call) { :ok(call) } else { :done },
    ((ticket, order)) => {
      fill(order) catch e { Log.line("a batch wasn't finished: {e}") }
      Desk.reply(ticket, ())
    },
  )
}

fn fill(order: Order) {
  one_at_a_time("batch {organization_of(order.grant)}", () => {
    stored = database.state()
    if stored.clearances.progress_of(order.grant) == order.seen {
      judge_batch(stored, Terrain.current(), order)
    }
  })
}

inline fn one_at_a_time(key: Str, f: fn() fails error.Error) {
  slots.run_when_free(key, () => 1, forever, f)
    else fail error.unavailable("the clerk wasn't free in time")
}

fn judge_batch(take stored: Frozen<State>, terrain: Terrain, order: Order) {
  // The judge is one that promises.stet is about.
  claim before batches.clear(judge, _) {
    (organization, _) = order.grant
    judge.is_for(stored, organization)
      and stored.grants.row(order.grant)?.terms == judge.terms
      and identical(judge.terrain, terrain)
  }

  Order { grant, size, since, .. } = order
  terms = stored.grants.get(grant)?.terms else panic("a grant is never removed")
  judge = Judge(stored, terrain, organization_of(grant), terms, Clock.now())
  var batch = compute(() => batches.next(stored, judge, grant, size, since))

  // It would keep rows in memory after they're swept, and the saves below may need their room.
  drop(stored)

  // Neighbors share most of their work, so they go in the same part.
  batch.cases.sort_by_int(case => case.sighting.place.longitude.units)
  parts = batch.cases.chunks(part_size).list()
  _ = tasks.map(parts, max_tasks: 4, cases => judge_part(judge, order, cases))
  change_in_the_end(order, state => state.clearances.advance(grant, batch.stretch))
}

fn judge_part(judge: Judge, order: Order, cases: [Case]) {
  claim before batches.save(_, key, saved) {
    key == order.grant and any batches.clear returned cleared { cleared == saved }
  }

  cleared = compute(() => batches.clear(judge, cases))
  change_in_the_end(order, state => batches.save(edit state, order.grant, cleared))
}

inline fn compute<R: Copy + Owned>(f: pure fn() -> R) -> R {
  cores.compute(f) else fail error.unavailable("the server is stopping")
}

// If a change were given up, as on a full disk, each fetch would have its batch judged again.
inline fn change_in_the_end(order: Order, make_edit: pure fn(edit State)) {
  backoff.retry_any_failure(
    () => database.change(rules.no_caller(), (state, _) => {
      // The grant may have ended, and lost the clearances that this batch builds on.
      if state.clearances.progress_of(order.grant) == order.seen { make_edit(edit state) }
    }),
    max_attempts: Int.max_value(),
    max_delay: 5s,
  )
}
