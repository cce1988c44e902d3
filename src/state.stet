// The stored data, and the rules that every change to it follows.
part state_laws

import error
import time { Date }
import server/saved_state { Tx }
import server/store
import ./blur { Lens }
import ./calendar { Period }
import ./clearances { Clearances }
import ./degrees { Point }
import ./geometry { Area }
import ./keys { organization_of, DisclosureKey, GrantKey }
import ./paging { Wanted }
import ./survey { Survey, Terrain }

const name_letters = ascii_set_where(c => c is 'a'..='z' | '0'..='9' | '-')

pub type OrganizationName = Text
  where 1 <= it.size <= 64 and it.bytes.all(c => name_letters.has(c)),
    "must be 1 to 64 lower-case letters, digits or hyphens"

pub data Organization { token_hash: Text }

// `report` is the number of the report that it came in, or 0 if it's from before they had numbers.
pub data Sighting { date: Date, place: Point, reported_by: Text, report: Int = 0 }

// A grant covers the sightings that are dated in its period, and can be used until it expires.
pub data Terms { lens: Lens, period: Period, expires_at: Moment, has_warnings: Bool = false }
pub data Grant { terms: Terms, is_revoked: Bool = false }
pub type GrantStatus = live | expired | revoked

pub fn Grant.status(self, now: Moment) -> GrantStatus {
  if @is_revoked { :revoked } else if now >= @terms.expires_at { :expired } else { :live }
}

// An area that was sent to an organization, and when it first was.
pub data Disclosure { area: Area, at: Moment }

// Which of a grant's lists it was sent in.
pub type Kind = fetch | warning

pub type State {
  // This has one row. It isn't a plain field, since every change would copy that.
  surveys: store.Table<Int, Survey> = store.Table(),
  // By name.
  pub organizations: store.Table<Text, Organization, store.InMemory, OrganizationIndexes> =
    store.Table(),
  // By id.
  pub sightings: store.Table<Text, Sighting, store.InMemory, SightingIndexes> = store.Table(),
  // The number of the latest report of sightings.
  pub last_report: Int = 0,
  pub grants: store.Table<GrantKey, Grant> = store.Table(),
  pub clearances: Clearances = Clearances(),
  pub disclosures: store.Table<DisclosureKey, Disclosure> = store.Table(),
}

pub State is store.Tables { disclosures as store.key_version(2, by: as_fetch) }

// Before there were warnings, a key had no kind.
fn as_fetch(old: (Text, Text, Int)) -> DisclosureKey? {
  (organization, sighting, number) = old
  (organization, sighting, number, Kind.fetch.name)
}

pub const database = saved_state.Database<State>.new()

pub fn State.survey(self) -> Survey? { @surveys.get(0) }

pub fn State.set_survey(edit self, take survey: Survey) { @surveys.put(0, survey) }

// All of an organization's grants, with their keys, from the oldest.
pub fn State.grants_of(self, organization: Str) -> List<(GrantKey, Grant)> {
  claim result.size == @last_number(organization)
  claim every (key, grant) in result {
    organization_of(key) == organization and @grants.row(key) == grant
  }

  claim every number: Int {
    if @grants.row((organization, number)) is some(grant) {
      any (_, listed) in result { listed == grant }
    }
  }

  claim if @is_numbered() {
    every at, ((_, number), _) in result { number == at + 1 }
  }

  rows = @grants.all().under(organization).to_list()
  prove every (key, grant) in rows {
    organization_of(key) == organization and @grants.row(key) == grant
  }

  prove rows.size == @last_number(organization)
  prove every ((_, number), _) in rows { @grants.row((organization, number)) is not none }
  prove if @is_numbered() {
    every at, ((_, number), _) in rows { number == at + 1 }
  } by {
    numbers_count_up(rows)
  }

  rows
}

// Each lens that an organization has ever been granted, once, from the oldest. A grant that has
// expired or been revoked still counts as known.
pub fn State.lenses(self, organization: Str) -> List<Lens> {
  claim every number: Int {
    if @grants.row((organization, number)) is some(grant) { result.has(grant.terms.lens) }
  }

  claim result.all_distinct(lens => lens)
  claim if @is_numbered() {
    result == @lenses_through(organization, @last_number(organization))
  }

  grants = @grants_of(organization)
  var lenses = List<Lens>()
  for done, (_, grant) in grants {
    // Grants are numbered from 1, so `done` is the number of the last one so far.
    invariant if @is_numbered() { lenses == @lenses_through(organization, done) }

    lenses.push_unique(grant.terms.lens)
  }

  lenses
}

// A page of the sightings in a period, by date, without those for which `to_item` returns none.
pub fn State.page_of_period<T: Owned>(
  self,
  period: Period,
  wanted: Wanted,
  to_item: fn(Text, Sighting) -> T?,
) -> store.Page<T> {
  dated = @sightings.all_by(it => it.date).from(period.first_day).through(period.last_day)
  dated.page(wanted.from, wanted.limit, to_item)
}

// Whether the areas that an organization has been sent for a sighting overlap on enough habitat.
// Its warnings are only sent while it's recent, so they have to leave the larger minimum.
fn State.leaves_enough(self, terrain: Terrain, organization: Str, sighting: Str) -> Bool {
  var common = terrain.habitat.extent(), warned: Area? = none
  for row in @disclosures.all().under((organization, sighting)) {
    common = common.overlap(row.value().area)
    (_, _, _, kind) = row.key()
    if kind == Kind.warning.name {
      warned = row.value().area.overlap(warned else terrain.habitat.extent())
    }
  }

  if warned is some(area) and terrain.habitat.count(area) < terrain.recent.minimum_cells {
    return false
  }

  terrain.habitat.count(common) >= terrain.minimum
}

pub data OrganizationIndexes { token_hash: store.Index<Text> }

OrganizationIndexes is store.Indexes<Text, Organization> {
  fn add_keys(edit self, _name: Text, organization: Organization) {
    @token_hash.add_unique(organization.token_hash)
  }
}

pub data SightingIndexes { date: store.Index<Date>, report: store.Index<Int> }

SightingIndexes is store.Indexes<Text, Sighting> {
  fn add_keys(edit self, _id: Text, sighting: Sighting) {
    @date.add(sighting.date)
    @report.add(sighting.report)
  }
}

pub State is saved_state.Stored {
  // A token may be replaced while a request that used it is still running.
  fn check_caller(self, user: saved_state.AppUser, _now: Moment) {
    hash = user.key_hash else return
    if @organizations.find(it => it.token_hash, hash) is none {
      fail error.new(401, code: "token_replaced")
    }
  }

  fn rules(before: State, after: State, edit tx: Tx) {
    State { surveys, organizations, sightings, last_report, grants, clearances, disclosures } =
      after

    is_fixed = before.grants.size() == 0 or surveys.all_changes(before.surveys, (_, _, _) => false)
    kept_survey = tx.keeps_rule("the survey is fixed by the first grant", is_fixed)
    proved require kept_survey

    // Otherwise it could be added again, with no record of what it knows.
    none_removed = organizations.all_changes(before.organizations, (_, _, new) => new is not none)
    kept_organizations = tx.keeps_rule("an organization is never removed", none_removed)
    proved require kept_organizations

    // Two places under one id would give a recipient two areas to intersect.
    none_edited =
      sightings.all_changes(before.sightings, (_, was, new) => was is none or new is none)
    kept_sightings = tx.keeps_rule("a sighting is never edited", none_edited)
    proved require kept_sightings
    tx.guard_rule(
      "sightings are limited",
      sightings.size() <= 100_000,
      message: "The service holds at most 100,000 sightings.",
    )

    // Otherwise a grant would take a new sighting for one that it has judged, and never send it.
    in_new_report = before.last_report <= last_report
      and sightings.all_changes(before.sightings, (_, _, new) => {
        if new is some(added) { before.last_report < added.report <= last_report } else { true }
      })

    kept_reports = tx.keeps_rule("a new sighting is in a new report", in_new_report)
    proved require kept_reports

    // Each blur is worked out from the grants before it, so those have to stay as they were.
    only_added = grants.all_changes(before.grants, ((name, number), was, new) => {
      match (was, new) {
        (some(earlier), some(later)) => later.terms == earlier.terms
        (none, _) => before.grants.count_under(name) < number <= grants.count_under(name)
        (_, none) => false
      }
    })

    kept_grants = tx.keeps_rule("grants keep their terms and their order", only_added)
    proved require kept_grants

    // This is what `lenses_only_grow` needs. Only a test of the rules skips proofs.
    if not tx.skips_proof {
      proved require if before.is_numbered() { after.is_numbered() and after.follows(before) }
    }

    few_grants =
      grants.all_changes(before.grants, ((name, _), _, _) => grants.count_under(name) <= 1_000)
    tx.guard_rule(
      "grants are limited",
      few_grants,
      message: "An organization has at most 1,000 grants.",
    )

    // The time to blur a sighting can grow with the square of this.
    few_lenses =
      grants.all_changes(before.grants, ((name, _), _, _) => after.lenses(name).size <= 200)
    tx.guard_rule(
      "lenses are limited",
      few_lenses,
      message: "An organization's grants have at most 200 different pairs of a region and a grid.",
    )

    // So that a fetch has none to pass over.
    all_stored = clearances.areas.all_changes(
      before.clearances.areas,
      ((_, _, _, _, id), _, new) => new is none or sightings.has(id),
    )
      and clearances.warnings.all_changes(
        before.clearances.warnings,
        ((_, _, _, id), _, new) => new is none or sightings.has(id),
      )
      and sightings.all_changes(before.sightings, (id, _, new) => {
        new is not none
          or clearances.areas.count_by(it => it.sighting, id) == 0
            and clearances.warnings.count_by(it => it.sighting, id) == 0
      })

    tx.guard_rule("a withdrawn sighting has no clearance", all_stored)

    all_kept = disclosures.all_old_rows(before.disclosures, _ => false)
    kept_disclosures = tx.keeps_rule("a disclosure is never changed or forgotten", all_kept)
    proved require kept_disclosures

    none_withdrawn = disclosures.all_changes(
      before.disclosures,
      ((_, sighting, _, _), _, _) => sightings.has(sighting),
    )
    kept_withdrawals = tx.keeps_rule("a withdrawn sighting is never disclosed", none_withdrawn)
    proved require kept_withdrawals

    // blur.stet is proved to do better than this. But the proof is about one release, and this
    // holds even if a later one cuts differently.
    terrain = Terrain.current()
    is_hidden = disclosures.all_changes(
      before.disclosures,
      ((name, sighting, _, _), _, _) => after.leaves_enough(terrain, name, sighting),
    )
    tx.guard_rule("disclosed areas overlap on enough habitat", is_hidden)
  }
}
