// A household books a party.
import calls { CallError }
import time { Date }
import server/backend { Tx, User }
import ../share/wording
import ./access
import ./guest_list
import ./state { Name, Refusal, State }

pub type GuestName = Name

// `points_shown` is the price on the person's screen. Returns what they were charged, which is less
// if the day has emptied since.
export mutation book(
  user: User,
  edit db: State,
  edit tx: Tx,
  date: Date,
  names: List<Name>,
  points_shown: Int,
) -> Int {
  require user.id == tx.user_id  // The server supplies both.
  claim if succeeds { result <= points_shown }

  // The rules would all hold if every party were refused, so this says exactly when one isn't.
  claim succeeds == is_good_party(old db, user.id, old tx.now, date, names, points_shown)
  claim if succeeds { db.has_charged(old db, user.id, date, names.size, result) }
  claim if succeeds { db.has_kept_guests(old db) }

  guest_list.check_party(db, access.own_household(db, user), tx.now, date, names)
  db.book(edit tx, date, names, points_shown) catch refusal { fail explain(refusal, date) }
}

spec fn is_good_party(
  db: State,
  user_id: Text,
  now: Moment,
  date: Date,
  names: [Name],
  points_shown: Int,
) -> Bool {
  db.memberships.row(user_id) is some(payer)
    and db.season is some(season)
    and guest_list.are_good_names(db, payer, season.number, now, date, names)
    and db.can_take(season, payer, now, date, names.size, points_shown, 0)
}

pub fn explain(refusal: Refusal, date: Date) -> CallError {
  day = wording.day(date)
  calls.invalid(match refusal {
    :no_household => "You aren't in a household."
    :out_of_season => "{day} is outside the season."
    :day_has_passed => "{day} has already passed."
    :closed(reason) => "{day} is closed to guests: {reason}"
    :too_many(0) => "{day} is full."
    :too_many(left) => "{day} has only {wording.places(left)} left."
    :price_went_up(cost) => "Nothing was booked, since this party now costs {wording.points(cost)}."
    :too_few_points(cost, left, set_aside) => "This party costs {wording.points(cost)}, and your household has {left} left{wording.with_set_aside(set_aside)}."
    :too_many_canceled =>
      "Your household has canceled too many guests this season. Ask the manager for more points."
    :list_has_ended => "The waiting list for {day} ended at noon."
    :fits_now => "{day} has room for this party now, so book it as usual."
    :over_daily_limit(limit) => "A day takes only {wording.guests(limit)}, so this party can't fit."
    :already_waiting => "Your household already has a party waiting for {day}."
    :ceiling_too_low(least) =>
      "Each guest costs at least 1 point, so the ceiling has to be at least {least}."
    :ceiling_too_high(left, set_aside) => "The ceiling can't be above the {wording.points(left)} that your household has left{wording.with_set_aside(set_aside)}."
  })
}
