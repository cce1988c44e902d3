// The stored data, and the rules that every change to it follows.
import error
import time { Date }
import server/saved_state { Tx }
import server/store
import ./degrees { Point }
import ./survey { Survey }

const name_letters = ascii_set_where(c => c is 'a'..='z' | '0'..='9' | '-')

pub type OrganizationName = Text
  where 1 <= it.size <= 64 and it.bytes.all(c => name_letters.has(c)),
    "must be 1 to 64 lower-case letters, digits or hyphens"

pub data Organization { token_hash: Text }

pub data Sighting { date: Date, place: Point, reported_by: Text }

pub type State {
  // This has one row. It isn't a plain field, since every change would copy that.
  surveys: store.Table<Int, Survey> = store.Table(),
  // By name.
  pub organizations: store.Table<Text, Organization, store.InMemory, OrganizationIndexes> =
    store.Table(),
  // By id.
  pub sightings: store.Table<Text, Sighting, store.InMemory, SightingIndexes> = store.Table(),
}

pub State is store.Tables

pub const database = saved_state.Database<State>.new()

pub fn State.survey(self) -> Survey? { @surveys.get(0) }

pub fn State.set_survey(edit self, take survey: Survey) { @surveys.put(0, survey) }

pub data OrganizationIndexes { token_hash: store.Index<Text> }

OrganizationIndexes is store.Indexes<Text, Organization> {
  fn add_keys(edit self, _name: Text, organization: Organization) {
    @token_hash.add_unique(organization.token_hash)
  }
}

pub data SightingIndexes { date: store.Index<Date> }

SightingIndexes is store.Indexes<Text, Sighting> {
  fn add_keys(edit self, _id: Text, sighting: Sighting) { @date.add(sighting.date) }
}

pub State is saved_state.Stored {
  // A token may be replaced while a request that used it is still running.
  fn check_caller(self, user: saved_state.AppUser, _now: Moment) {
    hash = user.key_hash else return
    if @organizations.find(it => it.token_hash, hash) is none {
      fail error.new(401, code: "token_replaced")
    }
  }

  fn rules(before: State, after: State, edit tx: Tx) {
    State { surveys: _, organizations, sightings } = after

    // Otherwise it could be added again, with no record of what it knows.
    none_removed = organizations.all_changes(before.organizations, (_, _, new) => new is not none)
    tx.guard_rule("an organization is never removed", none_removed)

    // Two places under one id would give a recipient two areas to intersect.
    none_edited =
      sightings.all_changes(before.sightings, (_, was, new) => was is none or new is none)
    tx.guard_rule("a sighting is never edited", none_edited)
    tx.guard_rule(
      "sightings are limited",
      sightings.size() <= 100_000,
      message: "The service holds at most 100,000 sightings.",
    )
  }
}
