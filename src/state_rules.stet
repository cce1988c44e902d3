// The rules that every change to the stored data follows. All are checked as a change is made, and
// one that breaks any of them isn't saved.
part of state

pub State is saved_state.Stored {
  // A token may be replaced while a request that used it is still running.
  fn check_caller(self, user: saved_state.AppUser, _now: Moment) {
    hash = user.key_hash else return
    if @organizations.find(it => it.token_hash, hash) is none {
      fail error.new(401, code: "token_replaced")
    }
  }

  fn rules(before: State, after: State, edit tx: Tx) {
    // It's proved that no route or task breaks any of these.
    kept_survey =
      tx.keeps_rule("the survey is fixed by the first grant", keeps_survey(before, after))
    proved require kept_survey

    kept_organizations =
      tx.keeps_rule("an organization is never removed", keeps_organizations(before, after))
    proved require kept_organizations

    kept_sightings = tx.keeps_rule("a sighting is never edited", edits_no_sighting(before, after))
    proved require kept_sightings

    kept_reports =
      tx.keeps_rule("a new sighting is in a new report", adds_in_new_report(before, after))
    proved require kept_reports

    kept_grants =
      tx.keeps_rule("grants keep their terms and their order", keeps_grants(before, after))
    proved require kept_grants

    kept_disclosures =
      tx.keeps_rule("a disclosure is never changed or forgotten", keeps_disclosures(before, after))
    proved require kept_disclosures

    kept_withdrawals =
      tx.keeps_rule("a withdrawn sighting is never disclosed", discloses_only_stored(before, after))
    proved require kept_withdrawals

    // This is what `lenses_only_grow` needs. Only a test of the rules skips proofs.
    if not tx.skips_proof {
      proved require if before.is_numbered() { after.is_numbered() and after.follows(before) }
    }

    check_limits(before, after, edit tx)
    check_unproved_rules(before, after, edit tx)
  }
}

// A caller who goes past one of these gets 409, with its message.
fn check_limits(before: State, after: State, edit tx: Tx) {
  tx.guard_rule(
    "sightings are limited",
    after.sightings.size() <= 100_000,
    message: "The service holds at most 100,000 sightings.",
  )

  tx.guard_rule(
    "grants are limited",
    all_with_changed_grants(before, after, name => after.grants.count_under(name) <= 1_000),
    message: "An organization has at most 1,000 grants.",
  )

  // The time to blur a sighting can grow with the square of this.
  tx.guard_rule(
    "lenses are limited",
    all_with_changed_grants(before, after, name => after.lenses(name).size <= 200),
    message: "An organization's grants have at most 200 different pairs of a region and a grid.",
  )
}

// Only a bug could break these, but that isn't proved.
fn check_unproved_rules(before: State, after: State, edit tx: Tx) {
  tx.guard_rule("a withdrawn sighting has no clearance", clears_only_stored(before, after))
  tx.guard_rule("disclosed areas overlap on enough habitat", hides_all_disclosed(before, after))
}

fn keeps_survey(before: State, after: State) -> Bool {
  before.grants.size() == 0 or after.surveys.all_changes(before.surveys, (_, _, _) => false)
}

// Otherwise one could be added again, with no record of what it knows.
fn keeps_organizations(before: State, after: State) -> Bool {
  after.organizations.all_changes(before.organizations, (_, _, new) => new is not none)
}

// Two places under one id would give a recipient two areas to intersect. The prover only follows
// this through a report's loop if it's inline.
inline fn edits_no_sighting(before: State, after: State) -> Bool {
  after.sightings.all_changes(before.sightings, (_, was, new) => was is none or new is none)
}

// Otherwise a grant would take a new sighting for one that it has judged, and never send it.
fn adds_in_new_report(before: State, after: State) -> Bool {
  (last_before, last) = (before.last_report, after.last_report)
  last_before <= last and after.sightings.all_changes(before.sightings, (_, _, new) => {
    if new is some(added) { last_before < added.report <= last } else { true }
  })
}

// Each blur is worked out from the grants before it, so those have to stay as they were.
fn keeps_grants(before: State, after: State) -> Bool {
  after.grants.all_changes(before.grants, ((name, number), was, new) => {
    match (was, new) {
      (some(earlier), some(later)) => later.terms == earlier.terms
      (none, _) => before.grants.count_under(name) < number <= after.grants.count_under(name)
      (_, none) => false
    }
  })
}

fn keeps_disclosures(before: State, after: State) -> Bool {
  after.disclosures.all_old_rows(before.disclosures, _ => false)
}

fn discloses_only_stored(before: State, after: State) -> Bool {
  after.disclosures.all_changes(
    before.disclosures,
    ((_, sighting, _, _), _, _) => after.sightings.has(sighting),
  )
}

// Tests the name of each organization whose grants have changed.
fn all_with_changed_grants(before: State, after: State, is_allowed: fn(Str) -> Bool) -> Bool {
  after.grants.all_changes(before.grants, ((name, _), _, _) => is_allowed(name))
}

// So that a fetch has no withdrawn sighting to pass over.
fn clears_only_stored(before: State, after: State) -> Bool {
  State { sightings, clearances, .. } = after
  clearances.areas.all_changes(
    before.clearances.areas,
    ((_, _, _, _, id), _, new) => new is none or sightings.has(id),
  )
    and clearances.warnings.all_changes(
      before.clearances.warnings,
      ((_, _, _, id), _, new) => new is none or sightings.has(id),
    )
    and sightings.all_changes(before.sightings, (id, _, new) => {
      new is not none
        or clearances.areas.count_by(it => it.sighting, id) == 0
          and clearances.warnings.count_by(it => it.sighting, id) == 0
    })
}

// The blur is proved to do better than this. But the proof is about one release, and this holds
// even if a later one cuts differently.
fn hides_all_disclosed(before: State, after: State) -> Bool {
  terrain = Terrain.current()
  after.disclosures.all_changes(
    before.disclosures,
    ((name, sighting, _, _), _, _) => after.leaves_enough(terrain, name, sighting),
  )
}

// Whether the areas that an organization has been sent for a sighting overlap on enough habitat.
// Its warnings are only sent while it's recent, so they have to leave the larger minimum.
fn State.leaves_enough(self, terrain: Terrain, organization: Str, sighting: Str) -> Bool {
  var common = terrain.habitat.extent(), warned: Area? = none
  for row in @disclosures.all().under((organization, sighting)) {
    common = common.overlap(row.value().area)
    (_, _, _, kind) = row.key()
    if kind == Kind.warning.name {
      warned = row.value().area.overlap(warned else terrain.habitat.extent())
    }
  }

  if warned is some(area) and terrain.habitat.count(area) < terrain.recent.minimum_cells {
    return false
  }

  terrain.habitat.count(common) >= terrain.minimum
}
