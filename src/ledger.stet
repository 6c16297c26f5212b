// The only code that can change a pass, a day's headcount or what a household has spent.
part of state

pub fn State.headcount(self, date: Date) -> Headcount { @headcounts.get(date.day_number()) else 0 }

pub fn State.spent_by(self, household_id: Str, season: Int) -> Points {
  @spent.get((household_id, season)) else 0
}

pub fn State.spent_this_season(self, household_id: Str) -> Points {
  if @season is some(season) { @spent_by(household_id, season.number) } else { 0 }
}

// What a household has neither spent nor set aside.
pub fn State.points_left(self, household_id: Str, allowance: Points, now: Moment) -> Int {
  allowance - @spent_this_season(household_id) - @set_aside_by(household_id, now)
}

// The passes that take up a place on this day, by id.
pub fn State.passes_on(self, date: Date) -> List<(Text, Pass)> {
  @passes.all_with_key(it => it.date, date).to_list().filter(((_, pass)) => pass.status.counts())
}

// The ids of the guests who have yet to arrive on this day, each of them once.
pub fn State.expected_on(self, date: Date) -> List<Text> {
  claim every id: Text {
    result.has(id)
      == (@passes.row(id) is some(pass) and pass.date == date and pass.status is :expected)
  }

  claim result.all_distinct(id => id)

  @passes
    .all_with_key(it => it.date, date)
    .keys()
    .filter(id => @passes.get(id)?.status == :expected)
}

// A day of `season` that has guests, but that these terms don't include.
pub fn State.day_left_out(self, season: Season, terms: Terms) -> Date? {
  claim (result is none) == every id: Text {
    if @passes.row(id) is some(pass)
        and pass.season == season.number
        and pass.status.counts()
        and season.terms.opens <= pass.date <= season.terms.closes {
      terms.opens <= pass.date <= terms.closes
    }
  }

  season.terms.opens.through(season.terms.closes)
    .first_where(date => not terms.includes(date) and @has_guests(season.number, date))
}

// A day of these terms that already has guests, and isn't one of those that the season `had`.
pub fn State.day_taken_over(self, terms: Terms, had: Terms?) -> Date? {
  claim (result is none) == every date: Date {
    if terms.opens <= date <= terms.closes and @headcount(date) > 0 {
      had is some(earlier) and earlier.opens <= date <= earlier.closes
    }
  }

  terms.opens.through(terms.closes)
    .first_where(date => @headcount(date) > 0 and had?.includes(date) != true)
}

fn State.has_guests(self, season: Int, date: Date) -> Bool {
  claim result == any id: Text {
    @passes.row(id) is some(pass)
      and pass.date == date
      and pass.season == season
      and pass.status.counts()
  }

  @passes_on(date).any(((_, it)) => it.season == season)
}

// ## Booking

// Books a party for the caller's household, and returns what it was charged.
pub fn State.book(edit self, edit tx: Tx, date: Date, names: [Name], points_shown: Int) -> Int {
  claim if succeeds { result <= points_shown and @has_kept_guests(old self) }
  claim if succeeds {
    @has_charged(old self, old tx.user_id, date, names.size, result)
  }

  claim succeeds
    == ((old @memberships).get(old tx.user_id) is some(payer)
      and (old @season) is some(current)
      and (old self).can_take(current, payer, old tx.now, date, names.size, points_shown, 0))

  // A move's rules are proved from these.
  claim if succeeds { @adds_up(old self) }
  claim if succeeds { @has_booked_fairly(old self, old tx.user_id, old tx.now) }
  claim if succeeds {
    every id: Text {
      if (old @passes).row(id) is none and @passes.row(id) is some(pass) {
        pass.date == date and pass.wait_id is none
      }
    }
  }

  household_id = @memberships.get(tx.user_id) else fail Refusal.no_household
  season = copy (@season else fail Refusal.out_of_season)
  cost = @check_party(season, household_id, tx.now, date, names.size, points_shown, 0)
  @end_overdue_waits(household_id, tx.now)

  party = names.map(name => Private(household_id, Guest { name }))
  @give_places(edit tx, season, household_id, date, party, copy tx.user_id, none)
  cost
}

pub type Refusal =
  | no_household
  | out_of_season
  | day_has_passed
  | closed(reason: Reason)
  | too_many(places_left: Int)
  | price_went_up(cost: Int)
  | too_few_points(cost: Int, points_left: Int, set_aside: Int)
  | too_many_canceled
  | list_has_ended
  | fits_now
  | over_daily_limit(limit: Int)
  | already_waiting
  | ceiling_too_low(least: Int)
  | ceiling_too_high(points_left: Int, set_aside: Int)

// How many more guests a household may book this season. Canceled ones count too, since they stay
// on its list, and so do those who wait. The limit lets it book and cancel its whole allowance more
// than ten times.
fn State.bookings_left(self, account: Account, allowance: Points, now: Moment) -> Int {
  waiting = @waiting_of(account.0, now).sum(((_, wait)) => Int(wait.size))
  1_000 + 10 * allowance - @passes.count_by(it => it.account, account) - waiting
}

// The day is open, the party fits it and the household's list, and it costs no more than was shown
// or is left, counting any points that are `coming_back`.
pub spec fn State.can_take(
  self,
  season: Season,
  household_id: Str,
  now: Moment,
  date: Date,
  size: Size,
  points_shown: Int,
  coming_back: Int,
) -> Bool {
  @households.get(household_id) is some(payer)
    and season.terms.opens <= date <= season.terms.closes
    and season.today(now) <= date
    and not @closures.has(date)
    and @headcount(date) + size <= season.terms.pricing.daily_limit
    and guest_by_guest(season.terms.pricing, @headcount(date), size) <= min(
      points_shown,
      payer.allowance
        - @spent_by(household_id, season.number)
        - @set_aside_by(household_id, now)
        + coming_back,
    )
    and size <= @bookings_left((household_id, season.number), payer.allowance, now)
}

// Returns what the party costs.
pub fn State.check_party(
  self,
  season: Season,
  household_id: Str,
  now: Moment,
  date: Date,
  size: Size,
  points_shown: Int,
  coming_back: Int,
) -> Int {
  proved require @season == season
  claim succeeds == @can_take(season, household_id, now, date, size, points_shown, coming_back)

  household = @households.get(household_id) else fail Refusal.no_household
  @check_day_is_open(season, now, date)

  places_left = season.terms.pricing.daily_limit - @headcount(date)
  if size > places_left { fail Refusal.too_many(max(0, places_left)) }

  cost = season.terms.pricing.party_cost(@headcount(date), size)
  if cost > points_shown { fail Refusal.price_went_up(cost) }

  points_left = @points_left(household_id, household.allowance, now)
  if cost > points_left + coming_back {
    fail Refusal.too_few_points(cost, points_left, @set_aside_by(household_id, now))
  }

  if size > @bookings_left((household_id, season.number), household.allowance, now) {
    fail Refusal.too_many_canceled
  }

  cost
}

fn State.check_day_is_open(self, season: Season, now: Moment, date: Date) {
  if date < season.today(now) { fail Refusal.day_has_passed }
  if not season.terms.includes(date) { fail Refusal.out_of_season }
  if @closures.get(date) is some(reason) { fail Refusal.closed(reason) }
}

fn State.book_wait(edit self, edit tx: Tx, season: Season, wait_id: Text, wait: Wait) {
  party = @waiting_names.get(wait_id) else panic("a wait has its names until it ends")
  if party.size != wait.size { panic("a wait has a name for each guest") }
  @give_places(edit tx, season, wait.household_id, wait.date, party, wait.joined_by, wait_id)
}

// Gives a party the day's next places, at their present prices.
fn State.give_places(
  edit self,
  edit tx: Tx,
  season: Season,
  household_id: Text,
  date: Date,
  take party: List<Private<Guest>>,
  booked_by: Text,
  wait_id: Text?,
) {
  booked = @headcount(date)
  spec account = (household_id, season.number)
  for i, name in take party {
    invariant @headcount(date) == booked + i
    invariant @spent_by(household_id, season.number)
      == (old self).spent_by(household_id, season.number)
        + guest_by_guest(season.terms.pricing, booked, i)
    invariant @headcounts.differs_only_at(old @headcounts, date.day_number())
    invariant @spent.differs_only_at(old @spent, account)
    invariant @adds_up(old self)
    invariant @has_kept_guests(old self)
    invariant every id: Text {
      if (old @passes).row(id) is none {
        if @passes.row(id) is some(pass) {
          booked < pass.place <= booked + i
            and pass.points == season.terms.pricing.price_of(pass.place)
            and pass.account() == account
            and pass.date == date
            and pass.wait_id == wait_id
            and pass.status is :expected
            and @guest_names.row(id)?.owner == household_id
        } else {
          @guest_names.row(id) == (old @guest_names).row(id)
        }
      }
    }

    if name.owner != household_id { panic("a name belongs to its party's household") }

    place = booked + i + 1
    points = season.terms.pricing.price_of(place)
    pass = Pass { household_id, season: season.number, date, place, points, booked_by, wait_id }
    @issue(tx.new_id(), pass, name)
  }
}

fn State.issue(edit self, id: Str, pass: Pass, name: Private<Guest>) {
  @passes.insert(id, pass)
  @guest_names.insert(id, name)
  @headcounts.put(pass.date.day_number(), @headcount(pass.date) + 1)
  @spent.put(pass.account(), @spent_by(pass.household_id, pass.season) + pass.points)
}

// ## Arriving and canceling

// `by` is the account of whoever gives the tick, or takes it back.
pub fn State.set_arrived(edit self, id: Str, has_arrived: Bool, by: Str, now: Moment) {
  if not has_arrived and @passes.get(id)?.status is some(:arrived(_)) {
    @ticks_taken_back.put((id, by), now)
  }

  _ = @passes.update(id, pass => {
    if has_arrived and pass.status is :expected { pass.status = :arrived(now) }
    if not has_arrived and pass.status is :arrived(_) { pass.status = :expected }
  })
}

// Gives up the place of a guest who is expected, and returns their points to their household.
pub fn State.refund(edit self, id: Str, status: Status) -> Price {
  proved require not status.counts()
  claim (old @passes).get(id) is some(paid)
    and paid.status is :expected
    and result == paid.points
    and @spent_by(paid.household_id, paid.season)
      == (old self).spent_by(paid.household_id, paid.season) - paid.points

  pass = @passes.get(id) else panic("the caller has just found this pass")
  if pass.status is not :expected { panic("the caller has just seen that the guest is expected") }

  @passes.put(id, Pass { ..pass, status })
  @headcounts.put(pass.date.day_number(), @headcount(pass.date) - 1)
  @spent.put(pass.account(), @spent_by(pass.household_id, pass.season) - pass.points)
  pass.points
}
