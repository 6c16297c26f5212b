// The names that a household has on a day, booked or waiting. Two of its members may not know that
// the other has the same guest, so booking, joining a list, moving and renaming all check here.
import calls { CallError }
import time { Date }
import ../share/wording
import ./access { HouseholdKey, NamedPass, WaitingGuest }
import ./spelling { check_readable, is_readable, name_key, takes_name }
import ./state { Name, State }

// `booked` has those who have a place this season. Both are in the order that they were added.
pub data GuestList { booked: List<NamedPass>, waiting: List<WaitingGuest> }

// With no day, this has every day's guests.
pub fn GuestList.new(db: State, key: HouseholdKey, now: Moment, only_day: Date?) -> GuestList {
  GuestList {
    booked: access.guests_of(db, key)
      .filter(it => it.pass.status.counts() and (only_day is none or only_day == it.pass.date)),
    waiting: access.waiting_guests(db, key, now, only_day),
  }
}

// For a party that's being booked, or is joining a waiting list.
pub fn check_party(db: State, key: HouseholdKey, now: Moment, date: Date, names: [Name]) {
  claim if db.season is some(season) {
    succeeds == are_good_names(db, key.id, season.number, now, date, names)
  }

  if names.is_empty() { fail calls.invalid("Name at least one guest.") }
  for i, name in names { check_readable(name, "Guest {i + 1}'s name") }

  listed = GuestList(db, key, now, date)
  listed.check_none_is_booked(date, names)
  if first_repeat(names.map(name => name_key(name))) is some(i) {
    fail listed_twice(names[i], date)
  }

  listed.check_none_is_waiting(date, names)
}

// Their names aren't new, so they needn't be readable, or differ from one another.
pub fn check_move(db: State, key: HouseholdKey, now: Moment, date: Date, party: [NamedPass]) {
  claim if db.season is some(season) {
    succeeds
      == (party.all_distinct(it => it.id)
        and are_free(db, key.id, season.number, now, date, party.map(it => it.name)))
  }

  if first_repeat(party.map(it => it.id)) is some(i) { fail listed_twice(party[i].name, date) }
  (listed, names) = (GuestList(db, key, now, date), party.map(it => it.name))
  listed.check_none_is_booked(date, names)
  listed.check_none_is_waiting(date, names)
}

// The guest is on the list too, so this asks whether they'd take a name that isn't already theirs.
pub fn check_rename(db: State, key: HouseholdKey, now: Moment, guest: NamedPass, name: Name) {
  if name != guest.name { check_readable(name, "A guest's name") }

  date = guest.pass.date
  GuestList { booked, waiting } = GuestList(db, key, now, date)
  if booked.any(it => takes_name(guest.name, name, it.name)) { fail listed_twice(name, date) }
  if waiting.any(it => takes_name(guest.name, name, it.name)) { fail already_waiting(name, date) }
}

// By each name's key: the days on which it's booked, and then those for which it waits. This leaves
// out the guests who are booked for `date`, and those who didn't come.
pub fn GuestList.other_days(self, date: Date, today: Date) -> Map<Text, List<Date>> {
  var days_of = Map<Text, List<Date>>()
  for guest in @booked {
    is_no_show = guest.pass.status is :expected and guest.pass.date < today
    if guest.pass.date == date or is_no_show { continue }
    days_of.get_or_insert(name_key(guest.name), []).push(guest.pass.date)
  }

  for guest in @waiting {
    days_of.get_or_insert(name_key(guest.name), []).push(guest.date)
  }

  days_of
}

fn GuestList.check_none_is_booked(self, date: Date, names: [Name]) {
  claim succeeds == every guest in @booked { is_absent(guest.name, names) }

  if first_taken(@booked.map(it => name_key(it.name)), names) is some(name) {
    fail listed_twice(name, date)
  }
}

fn GuestList.check_none_is_waiting(self, date: Date, names: [Name]) {
  claim succeeds == every guest in @waiting { is_absent(guest.name, names) }

  if first_taken(@waiting.map(it => name_key(it.name)), names) is some(name) {
    fail already_waiting(name, date)
  }
}

fn first_taken(keys: [Text], names: [Name]) -> Name? {
  claim (result is none) == every name in names { not keys.has(name_key(name)) }

  taken = Set.of(keys)
  names.first_where(name => taken.has(name_key(name)))
}

// The position of the first key that has come before.
fn first_repeat(keys: [Text]) -> Int? {
  claim (result is none) == keys.all_distinct(it => it)
  claim if result is some(i) { 0 <= i < keys.size }

  var earlier = Set<Text>()
  for done, key in keys {
    invariant every it: Text { earlier.has(it) == keys[..done].has(it) }
    invariant keys[..done].all_distinct(it => it)

    if earlier.has(key) { return done }
    earlier.add(key)
  }

  none
}

fn listed_twice(name: Str, date: Date) -> CallError {
  calls.invalid("{name} would be on your list twice for {wording.day(date)}.")
}

fn already_waiting(name: Str, date: Date) -> CallError {
  calls.invalid("{name} is already on your waiting list for {wording.day(date)}.")
}

// ## The words that the claims use

pub spec fn are_good_names(
  db: State,
  household_id: Text,
  season: Int,
  now: Moment,
  date: Date,
  names: [Name],
) -> Bool {
  names.size > 0
    and names.all(name => is_readable(name))
    and names.all_distinct(name => name_key(name))
    and are_free(db, household_id, season, now, date, names)
}

// The household has none of these names on that day.
pub spec fn are_free(
  db: State,
  household_id: Text,
  season: Int,
  now: Moment,
  date: Date,
  names: [Name],
) -> Bool {
  arent_booked(db, household_id, season, date, names)
    and arent_waiting(db, household_id, now, date, names)
}

spec fn arent_booked(
  db: State,
  household_id: Text,
  season: Int,
  date: Date,
  names: [Name],
) -> Bool {
  every id: Text {
    if db.passes.row(id) is some(pass)
        and pass.household_id == household_id
        and pass.season == season
        and pass.date == date
        and pass.status is :expected | :arrived(_)
        and db.guest_name(id) is some(listed) {
      is_absent(listed, names)
    }
  }
}

spec fn arent_waiting(
  db: State,
  household_id: Text,
  now: Moment,
  date: Date,
  names: [Name],
) -> Bool {
  every name: Name {
    if db.has_waiting_guest(household_id, date, now, name) { is_absent(name, names) }
  }
}

spec fn is_absent(name: Name, names: [Name]) -> Bool {
  every other in names { name_key(other) != name_key(name) }
}
