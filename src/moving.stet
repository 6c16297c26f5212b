// A household moves some of one day's guests to another day.
import calls { CallError, Seen }
import time { Date }
import server/backend { Now, Tx, User }
import ../share/wording
import ./access
import ./booking
import ./guests { Chosen, Statement }
import ./spelling { name_key }
import ./state { Refusal, State }

// The other days on which a guest's household has their name, booked or waiting.
pub data Repeats { id: Text, dates: List<Date> }

// For the guests who are expected on this day. The page asks, so that it needn't load the tables
// that compare names.
export query repeats(user: User, db: State, now: Now, date: Date) -> List<Repeats> {
  repeats_in(guests.ours(user, db, now), date)
}

fn repeats_in(ours: Statement, date: Date) -> List<Repeats> {
  var days_of = Map<Text, List<Date>>()
  for guest in ours.guests {
    if guest.date == date or guest.visit is not :expected | :arrived { continue }
    days_of.get_or_insert(name_key(guest.name), []).push(guest.date)
  }

  for party in ours.waiting {
    for name in party.names { days_of.get_or_insert(name_key(name), []).push(party.date) }
  }

  ours.guests
    .filter(guest => guest.date == date and guest.visit is :expected)
    .map(guest => Repeats { id: guest.id, dates: days_of.get(name_key(guest.name)) else [] })
}

pub data Moved { returned: Int, charged: Int }

// Cancels these guests and books their names on `date`. A refusal saves nothing, so they then keep
// their places. `points_shown` is the new cost on the person's screen.
export mutation move(
  user: User,
  edit db: State,
  edit tx: Tx,
  seen: Seen<List<Chosen>>,
  date: Date,
  points_shown: Int,
) -> Moved {
  party = seen.value.map(it => access.guest_to_move(db, user, it.id, tx.now))
  seen.check_unchanged(
    party.map(guest => Chosen { id: guest.id, name: guest.name }),
    message: "Nobody was moved, since one of those guests has been renamed.",
  )

  old_date = party.first()?.pass.date else fail calls.invalid("Choose at least one guest to move.")
  if party.any(guest => guest.pass.date != old_date) {
    fail calls.invalid("Move one day's guests at a time.")
  }

  if date == old_date {
    fail calls.invalid("They're already booked for {wording.day(date)}.")
  }

  // The names aren't new, so they needn't be readable.
  (key, names) = (access.own_household(db, user), party.map(guest => guest.name))
  booking.check_names_are_new(access.guests_of(db, key), date, names)
  booking.check_none_is_waiting(access.waiting_guests(db, key, date, tx.now), date, names)

  var returned = 0
  for guest in party { returned += db.refund(guest.id, :canceled(user.id)) }

  // Ids sort in order of booking. Places don't, since a canceled one's number is used again.
  in_order = party.sorted_by(guest => guest.id).map(guest => guest.name)
  charged = db.book(edit tx, date, in_order, points_shown) catch refusal {
    fail explain(refusal, date, returned)
  }

  db.admit_waiting(edit tx, [old_date])
  Moved { returned, charged }
}

fn explain(refusal: Refusal, date: Date, returned: Int) -> CallError {
  calls.invalid(match refusal {
    :price_went_up(cost) => "Nobody was moved, since the new cost is now {wording.points(cost)}."
    :too_few_points(cost, left, set_aside) =>
      wording.too_few_to_move(cost, returned, left - returned, set_aside)
    else => return booking.explain(refusal, date)
  })
}
