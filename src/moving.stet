// A household moves some of one day's guests to another day.
import calls { CallError, Seen }
import time { Date }
import server/backend { Now, Tx, User }
import ../share/pricing { guest_by_guest }
import ../share/wording
import ./access { NamedPass }
import ./booking
import ./guest_list { GuestList }
import ./guests { Chosen }
import ./spelling { name_key }
import ./state { Pass, Refusal, State }

// The other days on which a guest's household has their name, booked or waiting.
pub data Repeats { id: Text, dates: List<Date> }

// For the guests who are expected on this day. The page asks, so that it needn't load the tables
// that compare names.
export query repeats(user: User, db: State, now: Now, date: Date) -> List<Repeats> {
  key = access.own_household(db, user)
  today = db.season?.today(now) else return []
  repeats_in(GuestList(db, key, now, none), date, today)
}

fn repeats_in(listed: GuestList, date: Date, today: Date) -> List<Repeats> {
  if date < today { return [] }
  days_of = listed.other_days(date, today)
  listed.booked
    .filter(guest => guest.pass.date == date and guest.pass.status is :expected)
    .map(guest => Repeats { id: guest.id, dates: days_of.get(name_key(guest.name)) else [] })
}

pub data Moved { returned: Int, charged: Int }

// Cancels these guests and books their names on `date`, and gives their old places to any parties
// that wait. `points_shown` is the new cost on the person's screen.
export mutation move(
  user: User,
  edit db: State,
  edit tx: Tx,
  seen: Seen<List<Chosen>>,
  date: Date,
  points_shown: Int,
) -> Moved {
  require user.id == tx.user_id  // The server supplies both.
  spec ids = seen.value.map(it => it.id)
  claim if fails { identical(db, old db) }
  claim if succeeds {
    result.charged <= points_shown and result.returned == cost_of(old db, ids)
  }

  claim if succeeds { db.has_changed_just(old db, ids, :canceled(user.id)) }
  claim if succeeds {
    (old db).season is some(season)
      and result.charged == guest_by_guest(season.terms.pricing, (old db).headcount(date), ids.size)
      and db.headcount(date) == (old db).headcount(date) + ids.size
  }

  // The rules would all hold if every move were refused, so this says exactly when one isn't.
  claim succeeds
    == ((every it in seen.value { may_go(old db, user, old tx.now, it) })
      and may_all_go(old db, user, old tx.now, seen.value, date)
      and (old db).memberships.row(user.id) is some(payer)
      and (old db).season is some(season)
      and (old db).can_take(
        season,
        payer,
        old tx.now,
        date,
        ids.size,
        points_shown,
        cost_of(old db, ids),
      ))

  // The rules in rules.stet are proved from these.
  claim if succeeds { db.has_kept_totals(old db) }
  claim if succeeds { db.has_booked_fairly(old db, user.id, old tx.now) }

  party = check_guests(db, user, tx.now, seen, date)
  prove party.map(it => it.id) == ids
  moved = rebook(edit db, edit tx, party, date, points_shown)
  db.admit_waiting(edit tx, [party[0].pass.date])
  proof state.totals_are_kept(old db, db)
  moved
}

// Every refusal comes before the first edit.
fn rebook(edit db: State, edit tx: Tx, party: [NamedPass], date: Date, points_shown: Int) -> Moved {
  spec ids = party.map(it => it.id)
  spec first = party[0].pass
  proved require is_one_party(db, party) and party[0].pass.date != date
  proved require db.memberships.row(tx.user_id) == party[0].pass.household_id
    and db.season?.number == party[0].pass.season
  claim if fails { identical(db, old db) }
  claim succeeds
    == ((old db).season is some(season)
      and (old db).can_take(
        season,
        first.household_id,
        old tx.now,
        date,
        party.size,
        points_shown,
        cost_of(old db, ids),
      ))
  claim if succeeds {
    result.charged <= points_shown and result.returned == cost_of(old db, ids)
  }

  claim if succeeds { db.has_changed_just(old db, ids, :canceled(old tx.user_id)) }
  claim if succeeds {
    (old db).season is some(season)
      and result.charged
        == guest_by_guest(season.terms.pricing, (old db).headcount(date), party.size)
      and db.headcount(date) == (old db).headcount(date) + party.size
      and db.spent_by(first.household_id, first.season)
        == (old db).spent_by(first.household_id, first.season) - result.returned + result.charged
      and db.spent.differs_only_at((old db).spent, first.account())
  }

  claim if succeeds { db.adds_up(old db) }
  claim if succeeds { db.has_booked_fairly(old db, old tx.user_id, old tx.now) }

  (season, payer) = (access.season(db), party[0].pass.household_id)
  paid = party.sum(guest => Int(guest.pass.points))
  prove paid == cost_of(db, ids)
  _ = db.check_party(season, payer, tx.now, date, party.size, points_shown, paid) catch refusal {
    fail explain(refusal, date, paid)
  }

  returned = refund_all(edit db, party, tx.user_id)

  // Ids sort in order of booking. Places don't, since a canceled one's number is used again.
  names = party.sorted_by(guest => guest.id).map(guest => guest.name)
  charged = db.book(edit tx, date, names, points_shown) catch _ {
    panic("the party has just been checked, counting the points that came back")
  }

  Moved { returned, charged }
}

fn refund_all(edit db: State, party: [NamedPass], by: Text) -> Int {
  spec ids = party.map(it => it.id)
  spec first = party[0].pass
  proved require is_one_party(db, party)
  claim db.has_changed_just(old db, ids, :canceled(by)) and db.has_added_nobody(old db)
  claim result == cost_of(old db, ids) and has_returned(db, old db, first, result)
  claim db.adds_up(old db)

  var returned = 0
  for done, guest in party {
    invariant db.has_changed_just(old db, ids[..done], :canceled(by))
    invariant db.has_added_nobody(old db)
    invariant returned == cost_of(old db, ids[..done])
    invariant has_returned(db, old db, first, returned)
    invariant db.adds_up(old db)

    returned += db.refund(guest.id, :canceled(by))
  }

  returned
}

// Returns the chosen guests, if nothing about them stops them from going to `date`.
fn check_guests(
  db: State,
  user: User,
  now: Moment,
  seen: Seen<List<Chosen>>,
  date: Date,
) -> List<NamedPass> {
  claim succeeds
    == ((every it in seen.value { may_go(db, user, now, it) })
      and may_all_go(db, user, now, seen.value, date))
  claim if succeeds {
    result.size == seen.value.size and every i in 0..result.size {
      result[i].id == seen.value[i].id and db.passes.row(result[i].id) == result[i].pass
    }
  }

  var party = List<NamedPass>(), current = List<Chosen>()
  for done, chosen in seen.value {
    invariant party.size == done and current.size == done
    invariant every i in 0..done {
      current[i].id == seen.value[i].id and may_go(db, user, now, current[i])
    }

    invariant every i in 0..done {
      party[i].id == seen.value[i].id
        and db.passes.row(party[i].id) == party[i].pass
        and db.guest_name(party[i].id) == party[i].name
    }

    guest = access.guest_to_move(db, user, chosen.id, now)
    current.push(Chosen { id: guest.id, name: guest.name })
    party.push(guest)
  }

  seen.check_unchanged(
    current,
    message: "Nobody was moved, since one of those guests has been renamed.",
  )

  old_date = party.first()?.pass.date else fail calls.invalid("Choose at least one guest to move.")
  if party.any(guest => guest.pass.date != old_date) {
    fail calls.invalid("Move one day's guests at a time.")
  }

  if date == old_date {
    fail calls.invalid("They're already booked for {wording.day(date)}.")
  }

  prove party.map(it => it.name) == seen.value.map(it => db.guest_name(it.id) else "?")
  guest_list.check_move(db, access.own_household(db, user), now, date, party)
  party
}

fn explain(refusal: Refusal, date: Date, returned: Int) -> CallError {
  calls.invalid(match refusal {
    :price_went_up(cost) => "Nobody was moved, since the new cost is now {wording.points(cost)}."
    :too_few_points(cost, left, set_aside) =>
      wording.too_few_to_move(cost, returned, left, set_aside)
    else => return booking.explain(refusal, date)
  })
}

// ## The words that the claims use

// Whether these are saved guests, of one household and one day.
spec fn is_one_party(db: State, party: [NamedPass]) -> Bool {
  party.size > 0 and every it in party {
    db.passes.row(it.id) == it.pass
      and it.pass.date == party[0].pass.date
      and it.pass.account() == party[0].pass.account()
  }
}

// Whether this pass's household has these points back, and just its day has fewer guests.
spec fn has_returned(db: State, earlier: State, pass: Pass, points: Int) -> Bool {
  points >= 0
    and db.spent_by(pass.household_id, pass.season)
      == earlier.spent_by(pass.household_id, pass.season) - points
    and db.spent.differs_only_at(earlier.spent, pass.account())
    and db.headcount(pass.date) <= earlier.headcount(pass.date)
    and db.headcounts.differs_only_at(earlier.headcounts, pass.date.day_number())
}

spec fn cost_of(db: State, ids: [Text]) -> Int { ids.sum(id => db.passes.row(id)?.points else 0) }

// The guest is the caller's household's, is still expected, and has the name that was seen.
spec fn may_go(db: State, user: User, now: Moment, chosen: Chosen) -> Bool {
  (some(pass), some(season)) = (db.passes.row(chosen.id), db.season) else return false
  db.memberships.row(user.id) == pass.household_id
    and pass.season == season.number
    and pass.status is :expected
    and season.today(now) <= pass.date
    and db.guest_name(chosen.id) is some(name)
    and name == chosen.name
}

// They're different guests from one other day, and the household has none of their names on the new
// one.
spec fn may_all_go(db: State, user: User, now: Moment, party: [Chosen], date: Date) -> Bool {
  (some(payer), some(season)) = (db.memberships.row(user.id), db.season) else return false
  first = party.first() else return false
  old_date = db.passes.row(first.id)?.date
  names = party.map(it => db.guest_name(it.id) else "?")
  old_date != date
    and every it in party { db.passes.row(it.id)?.date == old_date }
    and party.all_distinct(it => it.id)
    and guest_list.are_free(db, payer, season.number, now, date, names)
}
