// The saved outcome of judging sightings for each grant. A fetch or a list of warnings reads its
// page from here, and never comes to a record that's held back, so its time doesn't depend on them.
import time { Date, DayNumber }
import server/store
import ./blur { Clearance }
import ./geometry { Area }
import ./keys { AreaKey, GrantKey, WarningKey }
import ./progress { Mark, Progress, Stretch }

pub type Clearances {
  // A sighting that a grant withholds or leaves out has no row.
  pub readonly areas: store.Table<AreaKey, Area, store.InMemory, AreaIndexes> = store.Table(),
  // Nor has one that it wouldn't warn of.
  pub readonly warnings: store.Table<WarningKey, Area, store.InMemory, WarningIndexes> =
    store.Table(),
  pub readonly progress: store.Table<GrantKey, Progress> = store.Table(),
}

pub Clearances is store.Tables

pub data AreaIndexes { sighting: store.Index<Text> }

AreaIndexes is store.Indexes<AreaKey, Area> {
  fn add_keys(edit self, key: AreaKey, _area: Area) {
    (_, _, _, _, id) = key
    @sighting.add(id)
  }
}

pub data WarningIndexes { sighting: store.Index<Text> }

WarningIndexes is store.Indexes<WarningKey, Area> {
  fn add_keys(edit self, key: WarningKey, _area: Area) {
    (_, _, _, id) = key
    @sighting.add(id)
  }
}

pub fn Clearances.new() -> Clearances { Clearances {} }

pub fn Clearances.add(edit self, grant: GrantKey, mark: Mark, clearance: Clearance) {
  (name, number) = grant
  @areas.put((name, number, clearance.must_wait, mark.day, mark.id), clearance.area)
  if clearance.warning is some(area) { @warnings.put((name, number, mark.day, mark.id), area) }
}

pub fn Clearances.forget(edit self, sighting: Str) {
  _ = @areas.remove_range_by(it => it.sighting, :exactly(sighting))
  _ = @warnings.remove_range_by(it => it.sighting, :exactly(sighting))
}

pub fn Clearances.progress_of(self, grant: GrantKey) -> Progress {
  @progress.get(grant) else Progress {}
}

// The stretch's clearances have to be saved first.
pub fn Clearances.advance(edit self, grant: GrantKey, take judged: Stretch) {
  @progress.put(grant, @progress_of(grant).plus(judged))
}

pub fn Clearances.has_any_for(self, grant: GrantKey) -> Bool {
  not @progress_of(grant).stretches.is_empty()
    or @areas.count_under(grant) + @warnings.count_under(grant) > 0
}

// Removes up to `limit` of the grant's areas, and as many warnings. Nothing counts as judged for it
// afterward, since setting the clock back can revive a grant that has expired.
pub fn Clearances.drop_some(edit self, grant: GrantKey, limit: Int) {
  @progress.put(grant, Progress { resets: @progress_of(grant).resets + 1 })
  _ = @areas.remove_range(:under(grant), limit)
  _ = @warnings.remove_range(:under(grant), limit)
}

pub data Due { mark: Mark, area: Area }

// The first few that the grant shows, from `start` on. Those dated after `last_old_day` are recent.
pub fn Clearances.due(
  self,
  grant: GrantKey,
  last_old_day: DayNumber,
  start: Mark,
  count: Size,
) -> List<Due> {
  claim every due in result { @is_due(grant, last_old_day, due) }

  prompt = @between(grant, false, start, last_day_of_all, count)
  var due = prompt + @between(grant, true, start, last_old_day, count)
  due.sort_by(it => (it.mark.day, it.mark.id[..]))
  due.truncate(count)
  due
}

const last_day_of_all = Date { year: 9999, month: 12, day: 31 }.day_number()

fn Clearances.between(
  self,
  grant: GrantKey,
  must_wait: Bool,
  start: Mark,
  last_day: DayNumber,
  count: Size,
) -> List<Due> {
  claim every due in result {
    (name, number) = grant
    @areas.row((name, number, must_wait, due.mark.day, due.mark.id)) == due.area
      and due.mark.day <= last_day
  }

  (name, number) = grant
  rows = @areas.all()
    .under((name, number, must_wait))
    .from((name, number, must_wait, start.day, start.id))
    .through((name, number, must_wait, last_day))
    .limit(count)
    .to_list()

  prove every (key, area) in rows { @areas.row(key) == area }
  prove every ((owner, numbered, waits, _, _), _) in rows {
    owner == name and numbered == number and waits == must_wait
  }

  due = rows.map((((_, _, _, day, id), area)) => Due { mark: Mark { day, id }, area })

  // A proof doesn't know the order of these keys, and a slip here would send a delayed record.
  if due.any(it => it.mark.day > last_day) { panic("the walk ends at the last day") }
  due
}

pub spec fn Clearances.is_due(self, grant: GrantKey, last_old_day: DayNumber, due: Due) -> Bool {
  (name, number) = grant
  Mark { day, id } = due.mark
  @areas.row((name, number, false, day, id)) == due.area
    or @areas.row((name, number, true, day, id)) == due.area and day <= last_old_day
}

// The first few that the grant warns of, from `start` on.
pub fn Clearances.warned(
  self,
  grant: GrantKey,
  last_old_day: DayNumber,
  start: Mark,
  count: Size,
) -> List<Due> {
  claim every due in result { @is_warned(grant, last_old_day, due) }

  (name, number) = grant
  first = if start.day > last_old_day { start } else { Mark { day: last_old_day + 1, id: "" } }
  rows =
    @warnings.all().under(grant).from((name, number, first.day, first.id)).limit(count).to_list()

  prove every (key, area) in rows { @warnings.row(key) == area }
  prove every ((owner, numbered, _, _), _) in rows { owner == name and numbered == number }
  due = rows.map((((_, _, day, id), area)) => Due { mark: Mark { day, id }, area })
  if due.any(it => it.mark.day <= last_old_day) { panic("the walk starts at a recent day") }
  due
}

pub spec fn Clearances.is_warned(self, grant: GrantKey, last_old_day: DayNumber, due: Due) -> Bool {
  (name, number) = grant
  Mark { day, id } = due.mark
  @warnings.row((name, number, day, id)) == due.area and day > last_old_day
}
