// A household books a party.
import calls { CallError }
import time { Date }
import server/backend { Tx, User }
import ../share/wording
import ./access
import ./spelling { check_readable, is_readable, name_key }
import ./state { Name, Refusal, State }

pub type GuestName = Name

// `points_shown` is the price on the person's screen. Returns what they were charged, which is less
// if the day has emptied since.
export mutation book(
  user: User,
  edit db: State,
  edit tx: Tx,
  date: Date,
  names: List<Name>,
  points_shown: Int,
) -> Int {
  require user.id == tx.user_id  // The server supplies both.
  claim if succeeds { result <= points_shown }

  // The rules would all hold if every party were refused, so this says exactly when one isn't.
  claim succeeds == is_good_party(old db, user.id, old tx.now, date, names, points_shown)
  claim if succeeds { db.has_charged(old db, user.id, date, names.size, result) }
  claim if succeeds { db.has_kept_guests(old db) }

  check_names(db, access.own_household(db, user), tx.now, date, names)
  db.book(edit tx, date, names, points_shown) catch refusal { fail explain(refusal, date) }
}

// For a party that's being booked, or is joining a waiting list.
pub fn check_names(
  db: State,
  household: access.HouseholdKey,
  now: Moment,
  date: Date,
  names: [Name],
) {
  claim if db.season is some(season) {
    succeeds == are_good_names(db, household.id, season.number, now, date, names)
  }

  if names.is_empty() { fail calls.invalid("Name at least one guest.") }
  for i, name in names { check_readable(name, "Guest {i + 1}'s name") }
  check_none_is_booked(access.guests_of(db, household), date, names)
  if first_repeat(names.map(name => name_key(name))) is some(i) {
    fail listed_twice(names[i], date)
  }

  check_none_is_waiting(access.waiting_guests(db, household, date, now), date, names)
}

spec fn is_good_party(
  db: State,
  user_id: Text,
  now: Moment,
  date: Date,
  names: [Name],
  points_shown: Int,
) -> Bool {
  db.memberships.row(user_id) is some(payer)
    and db.season is some(season)
    and are_good_names(db, payer, season.number, now, date, names)
    and db.can_take(season, payer, now, date, names.size, points_shown, 0)
}

pub spec fn are_good_names(
  db: State,
  household_id: Text,
  season: Int,
  now: Moment,
  date: Date,
  names: [Name],
) -> Bool {
  names.size > 0
    and names.all(name => is_readable(name))
    and names.all_distinct(name => name_key(name))
    and arent_booked(db, household_id, season, date, names)
    and arent_waiting(db, household_id, now, date, names)
}

// No name is already on the household's list for that day.
pub spec fn arent_booked(
  db: State,
  household_id: Text,
  season: Int,
  date: Date,
  names: [Name],
) -> Bool {
  every id: Text {
    if db.passes.row(id) is some(pass)
        and pass.household_id == household_id
        and pass.season == season
        and pass.date == date
        and pass.status is :expected | :arrived(_)
        and db.guest_name(id) is some(listed) {
      is_absent(listed, names)
    }
  }
}

// No name is in the household's party that waits for that day.
pub spec fn arent_waiting(
  db: State,
  household_id: Text,
  now: Moment,
  date: Date,
  names: [Name],
) -> Bool {
  every name: Name {
    if db.has_waiting_guest(household_id, date, now, name) { is_absent(name, names) }
  }
}

spec fn is_absent(name: Name, names: [Name]) -> Bool {
  every other in names { name_key(other) != name_key(name) }
}

// The position of the first key that has come before.
pub fn first_repeat(keys: [Text]) -> Int? {
  claim (result is none) == keys.all_distinct(it => it)
  claim if result is some(i) { 0 <= i < keys.size }

  var earlier = Set<Text>()
  for done, key in keys {
    invariant every it: Text { earlier.has(it) == keys[..done].has(it) }
    invariant keys[..done].all_distinct(it => it)

    if earlier.has(key) { return done }
    earlier.add(key)
  }

  none
}

pub fn listed_twice(name: Str, date: Date) -> CallError {
  calls.invalid("{name} would be on your list twice for {wording.day(date)}.")
}

// Two people in a household may not know that the other has booked the same guest.
pub fn check_none_is_booked(others: [access.NamedPass], date: Date, names: [Name]) {
  claim succeeds == every other in others {
    if other.pass.date == date and other.pass.status.counts() { is_absent(other.name, names) }
  }

  booked = others.filter(guest => guest.pass.date == date and guest.pass.status.counts())
  taken = Set.of(booked.map(guest => name_key(guest.name)))
  prove every other in others {
    if other.pass.date == date and other.pass.status.counts() { taken.has(name_key(other.name)) }
  }

  if names.first_where(name => taken.has(name_key(name))) is some(name) {
    fail listed_twice(name, date)
  }
}

pub fn check_none_is_waiting(waiting: [Name], date: Date, names: [Name]) {
  claim succeeds == every name in waiting { is_absent(name, names) }

  taken = Set.of(waiting.map(name => name_key(name)))
  if names.first_where(name => taken.has(name_key(name))) is some(name) {
    fail calls.invalid("{name} is already on your waiting list for {wording.day(date)}.")
  }
}

pub fn explain(refusal: Refusal, date: Date) -> CallError {
  day = wording.day(date)
  calls.invalid(match refusal {
    :no_household => "You aren't in a household."
    :out_of_season => "{day} is outside the season."
    :day_has_passed => "{day} has already passed."
    :closed(reason) => "{day} is closed to guests: {reason}"
    :too_many(0) => "{day} is full."
    :too_many(left) => "{day} has only {wording.places(left)} left."
    :price_went_up(cost) => "Nothing was booked, since this party now costs {wording.points(cost)}."
    :too_few_points(cost, left, set_aside) => "This party costs {wording.points(cost)}, and your household has {left} left{wording.with_set_aside(set_aside)}."
    :too_many_canceled =>
      "Your household has canceled too many guests this season. Ask the manager for more points."
    :list_has_ended => "The waiting list for {day} ended at noon."
    :fits_now => "{day} has room for this party now, so book it as usual."
    :over_daily_limit(limit) => "A day takes only {wording.guests(limit)}, so this party can't fit."
    :already_waiting => "Your household already has a party waiting for {day}."
    :ceiling_too_low(least) =>
      "Each guest costs at least 1 point, so the ceiling has to be at least {least}."
    :ceiling_too_high(left, set_aside) => "The ceiling can't be above the {wording.points(left)} that your household has left{wording.with_set_aside(set_aside)}."
  })
}
