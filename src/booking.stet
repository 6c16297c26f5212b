// A household books a party.
import calls { CallError }
import time { Date }
import unicode
import server/backend { Tx, User }
import ../share/wording
import ./access
import ./state { Name, Refusal, State }

pub type GuestName = Name

// `points_shown` is the price on the person's screen. Returns what they were charged, which is less
// if the day has emptied since.
export mutation book(
  user: User,
  edit db: State,
  edit tx: Tx,
  date: Date,
  names: List<Name>,
  points_shown: Int,
) -> Int {
  claim if succeeds { result <= points_shown }

  household = access.own_household(db, user)
  if names.is_empty() { fail calls.invalid("Name at least one guest.") }
  check_names_are_new(access.guests_of(db, household), date, names)
  db.book(edit tx, date, names, points_shown) catch refusal { fail explain(refusal, date) }
}

// Two people in a household may not know that the other has booked the same guest.
pub fn check_names_are_new(others: [access.NamedPass], date: Date, names: [Name]) {
  booked = others.filter(guest => guest.pass.date == date and guest.pass.status.counts())
  var taken = Set.of(booked.map(guest => unicode.name_key(guest.name)))
  for name in names {
    key = unicode.name_key(name)
    if taken.has(key) {
      fail calls.invalid("{name} would be on your list twice for {wording.day(date)}.")
    }

    taken.add(key)
  }
}

fn explain(refusal: Refusal, date: Date) -> CallError {
  day = wording.day(date)
  calls.invalid(match refusal {
    :no_household => "You aren't in a household."
    :out_of_season => "{day} is outside the season."
    :day_has_passed => "{day} has already passed."
    :closed(reason) => "{day} is closed to guests: {reason}"
    :too_many(0) => "{day} is full."
    :too_many(left) => "{day} has only {wording.places(left)} left."
    :price_went_up(cost) => "Nothing was booked, since this party now costs {wording.points(cost)}."
    :too_few_points(cost, left) =>
      "This party costs {wording.points(cost)}, and your household has {left} left."
  })
}
