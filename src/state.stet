// The stored data. state_rules.stet has the rules that every change to it follows.
part state_laws, state_rules

import error
import time { Date }
import server/saved_state { Tx }
import server/store
import ./blur { Lens }
import ./calendar { Period }
import ./clearances { Clearances }
import ./degrees { Point }
import ./geometry { Area }
import ./keys { DisclosureKey, GrantKey }
import ./paging { Wanted }
import ./survey { Survey, Terrain }

const name_letters = ascii_set_where(c => c is 'a'..='z' | '0'..='9' | '-')

pub type OrganizationName = Text
  where 1 <= it.size <= 64 and it.bytes.all(c => name_letters.has(c)),
    "must be 1 to 64 lower-case letters, digits or hyphens"

pub data Organization { token_hash: Text }

// `report` is the number of the report that it came in, or 0 if it's from before they had numbers.
pub data Sighting { date: Date, place: Point, reported_by: Text, report: Int = 0 }

// A grant covers the sightings that are dated in its period, and can be used until it expires.
pub data Terms { lens: Lens, period: Period, expires_at: Moment, has_warnings: Bool = false }
pub data Grant { terms: Terms, is_revoked: Bool = false }
pub type GrantStatus = live | expired | revoked

pub fn Grant.status(self, now: Moment) -> GrantStatus {
  if @is_revoked { :revoked } else if now >= @terms.expires_at { :expired } else { :live }
}

// An area that was sent to an organization, and when it first was.
pub data Disclosure { area: Area, at: Moment }

// Which of a grant's lists it was sent in.
pub type Kind = fetch | warning

pub type State {
  // This has one row. It isn't a plain field, since every change would copy that.
  surveys: store.Table<Int, Survey> = store.Table(),
  // By name.
  pub organizations: store.Table<Text, Organization, store.InMemory, OrganizationIndexes> =
    store.Table(),
  // By id.
  pub sightings: store.Table<Text, Sighting, store.InMemory, SightingIndexes> = store.Table(),
  // The number of the latest report of sightings.
  pub last_report: Int = 0,
  pub grants: store.Table<GrantKey, Grant> = store.Table(),
  pub clearances: Clearances = Clearances(),
  pub disclosures: store.Table<DisclosureKey, Disclosure> = store.Table(),
}

pub State is store.Tables { disclosures as store.key_version(2, by: as_fetch) }

// Before there were warnings, a key had no kind.
fn as_fetch(old: (Text, Text, Int)) -> DisclosureKey? {
  (organization, sighting, number) = old
  (organization, sighting, number, Kind.fetch.name)
}

pub const database = saved_state.Database<State>.new()

pub fn State.survey(self) -> Survey? { @surveys.get(0) }

pub fn State.set_survey(edit self, take survey: Survey) { @surveys.put(0, survey) }

// All of an organization's grants, with their keys, from the oldest.
pub fn State.grants_of(self, organization: Str) -> List<(GrantKey, Grant)> {
  claim result.size == @last_number(organization)
  claim every ((name, number), grant) in result {
    name == organization and @grants.row((name, number)) == grant
  }

  claim every number: Int {
    if @grants.row((organization, number)) is some(grant) {
      any (_, listed) in result { listed == grant }
    }
  }

  claim if @is_numbered() {
    every at, ((_, number), _) in result { number == at + 1 }
  }

  rows = @grants.all().under(organization).to_list()
  prove every ((name, number), grant) in rows {
    name == organization and @grants.row((name, number)) == grant
  }

  prove rows.size == @last_number(organization)
  prove every ((_, number), _) in rows { @grants.row((organization, number)) is not none }
  prove if @is_numbered() {
    every at, ((_, number), _) in rows { number == at + 1 }
  } by {
    numbers_count_up(rows)
  }

  rows
}

// Each lens that an organization has ever been granted, once, from the oldest. A grant that has
// expired or been revoked still counts as known.
pub fn State.lenses(self, organization: Str) -> List<Lens> {
  claim every number: Int {
    if @grants.row((organization, number)) is some(grant) { result.has(grant.terms.lens) }
  }

  claim result.all_distinct(lens => lens)
  claim if @is_numbered() {
    result == @lenses_through(organization, @last_number(organization))
  }

  grants = @grants_of(organization)
  var lenses = List<Lens>()
  for done, (_, grant) in grants {
    // Grants are numbered from 1, so `done` is the number of the last one so far.
    invariant if @is_numbered() { lenses == @lenses_through(organization, done) }

    lenses.push_unique(grant.terms.lens)
  }

  lenses
}

// A page of the sightings in a period, by date, without those for which `to_item` returns none.
pub fn State.page_of_period<T: Owned>(
  self,
  period: Period,
  wanted: Wanted,
  to_item: fn(Text, Sighting) -> T?,
) -> store.Page<T> {
  dated = @sightings.all_by(it => it.date).from(period.first_day).through(period.last_day)
  dated.page(wanted.from, wanted.limit, to_item)
}

pub data OrganizationIndexes { token_hash: store.Index<Text> }

OrganizationIndexes is store.Indexes<Text, Organization> {
  fn add_keys(edit self, _name: Text, organization: Organization) {
    @token_hash.add_unique(organization.token_hash)
  }
}

pub data SightingIndexes { date: store.Index<Date>, report: store.Index<Int> }

SightingIndexes is store.Indexes<Text, Sighting> {
  fn add_keys(edit self, _id: Text, sighting: Sighting) {
    @date.add(sighting.date)
    @report.add(sighting.report)
  }
}
