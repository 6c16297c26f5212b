// The only code that can change a waiting list, or what a household has set aside.
//
// A party is *waiting* until its noon. From then until its ending is saved it's *overdue*, and its
// status is still :waiting. Each function that finds parties says by its name which it includes.
part of state

// The parties that wait for this day, by id, in order of joining.
pub fn State.waiting_on(self, date: Date, now: Moment) -> List<(Text, Wait)> {
  @waits.all_with_key(it => it.date, date).to_list().filter(((_, wait)) => wait.is_waiting(now))
}

// The household's parties that are waiting, by id.
pub fn State.waiting_of(self, household_id: Str, now: Moment) -> List<(Text, Wait)> {
  claim every it in result {
    @waits.row(it.0) == it.1 and it.1.household_id == household_id and it.1.is_waiting(now)
  }

  claim every id: Text {
    if @waits.row(id) is some(wait) and wait.household_id == household_id and wait.is_waiting(now) {
      result.has((id, wait))
    }
  }

  @waiting_or_overdue_of(household_id).filter(((_, wait)) => now < wait.ends_at)
}

fn State.overdue_of(self, household_id: Str, now: Moment) -> List<(Text, Wait)> {
  @waiting_or_overdue_of(household_id).filter(((_, wait)) => wait.ends_at <= now)
}

fn State.waiting_or_overdue_of(self, household_id: Str) -> List<(Text, Wait)> {
  @waits.all_with_key(it => it.holder, household_id).to_list()
}

// Day by day, and in order of joining.
fn State.waiting_or_overdue_ids(self, days: [Date]) -> List<Text> {
  claim every id: Text {
    if @waits.row(id) is some(wait) and wait.status is :waiting and days.has(wait.date) {
      result.has(id)
    }
  }

  claim every id in result { @waits.row(id) is some(wait) and days.has(wait.date) }

  days.flat_map(date => @waits.all_with_key(it => it.date, date).keys())
}

fn State.ceilings_of(self, household_id: Str) -> Points { @ceilings.get(household_id) else 0 }

pub fn State.set_aside_by(self, household_id: Str, now: Moment) -> Int {
  @ceilings_of(household_id) - @overdue_of(household_id, now).sum(((_, wait)) => Int(wait.ceiling))
}

// Why a wait ended with no booking, if it has.
pub fn Wait.ending(self, now: Moment) -> Ending? {
  match @status {
    :ended(ending) => ending
    :waiting if @ends_at <= now => :noon
    else => none
  }
}

// ## Joining

// Puts a party of the caller's household at the back of a day's list, and returns the wait's id.
pub fn State.join_list(edit self, edit tx: Tx, date: Date, names: [Name], ceiling: Int) -> Text {
  household_id = @memberships.get(tx.user_id) else fail Refusal.no_household
  season = copy (@season else fail Refusal.out_of_season)
  @check_wait(season, household_id, tx.now, date, names.size, ceiling)

  id = tx.new_id()
  if @waits.has(id) { panic("the id is new") }
  @end_overdue_waits(household_id, tx.now)
  @waits.insert(id, Wait {
    household_id,
    date,
    size: names.size,
    ceiling,
    joined_by: tx.user_id,
    ends_at: season.noon(date),
  })

  @waiting_names.insert(id, names.map(name => Private(household_id, Guest { name })))
  @ceilings.put(household_id, @ceilings_of(household_id) + ceiling)
  id
}

// The day's list is open, the party doesn't fit but could, it's the household's only one, and the
// household can afford its ceiling.
pub spec fn State.can_wait(
  self,
  season: Season,
  household_id: Text,
  now: Moment,
  date: Date,
  size: Size,
  ceiling: Int,
) -> Bool {
  @households.get(household_id) is some(payer)
    and season.terms.opens <= date <= season.terms.closes
    and season.today(now) <= date
    and now < season.noon(date)
    and not @closures.has(date)
    and size <= season.terms.pricing.daily_limit < @headcount(date) + size
    and (every id: Text {
      if @waits.row(id) is some(wait) and wait.household_id == household_id and wait.date == date {
        not wait.is_waiting(now)
      }
    })
    and size <= ceiling
    and ceiling
      <= payer.allowance - @spent_by(household_id, season.number) - @set_aside_by(household_id, now)
    and size <= @bookings_left((household_id, season.number), payer.allowance, now)
}

fn State.check_wait(
  self,
  season: Season,
  household_id: Str,
  now: Moment,
  date: Date,
  size: Size,
  ceiling: Int,
) {
  household = @households.get(household_id) else fail Refusal.no_household
  @check_day_is_open(season, now, date)

  limit = season.terms.pricing.daily_limit
  if @headcount(date) + size <= limit { fail Refusal.fits_now }
  if size > limit { fail Refusal.over_daily_limit(limit) }
  if season.noon(date) <= now { fail Refusal.list_has_ended }
  if @waiting_of(household_id, now).any(((_, wait)) => wait.date == date) {
    fail Refusal.already_waiting
  }

  if ceiling < size { fail Refusal.ceiling_too_low(size) }

  points_left = @points_left(household_id, household.allowance, now)
  if ceiling > points_left {
    fail Refusal.ceiling_too_high(points_left, @set_aside_by(household_id, now))
  }

  if size > @bookings_left((household_id, season.number), household.allowance, now) {
    fail Refusal.too_many_canceled
  }
}

// ## Getting in

// What the party would cost on a day that has `booked` guests, if it fits and is within its
// ceiling.
fn Wait.cost_after(self, booked: Headcount, pricing: Pricing) -> Int? {
  claim if result is some(cost) { cost == guest_by_guest(pricing, booked, @size) }
  claim (result is not none) == @can_follow(booked, pricing)

  if @size > pricing.places_left(booked) { return none }
  cost = pricing.party_cost(booked, @size)
  if cost <= @ceiling { cost } else { none }
}

// Books each party on these days that can be, in order. Call it once a change has freed places or
// changed their prices. One round is enough, since a booking never makes room or lowers a price.
pub fn State.admit_waiting(edit self, edit tx: Tx, days: [Date]) {
  spec line = (old self).waiting_or_overdue_ids(days)
  claim every id: Text {
    if @season is some(current) and @waits.row(id) is some(wait) and days.has(wait.date) {
      @is_beyond_reach(id, current, old tx.now)
    }
  }

  claim every i in 0..line.size {
    if @season is some(current) {
      @is_not_overtaken(old self, line[i], line[..i], current, old tx.now)
    }
  }

  claim @has_kept_guests(old self) and @has_added_only_from_lists(old self)
  claim every it: Date { @headcount(it) >= (old self).headcount(it) }
  claim every it: Date {
    if not days.has(it) { @headcount(it) == (old self).headcount(it) }
  }

  // The rules of the changes that call this are proved from these.
  claim @adds_up(old self)
  claim @has_booked_fairly(old self, old tx.user_id, old tx.now)

  season = copy (@season else return)
  ids = @waiting_or_overdue_ids(days)
  for done, id in ids {
    // For the claim that nobody is left who could be booked.
    invariant every i in 0..done { @is_beyond_reach(ids[i], season, old tx.now) }

    // For the claim that nobody is overtaken. The first says that no later party is in yet.
    invariant @has_admitted_only(old self, ids[..done])
    invariant every i in 0..done {
      @is_not_overtaken(old self, ids[i], ids[..i], season, old tx.now)
    }

    // For the claims about guests and headcounts.
    invariant @has_kept_guests(old self)
    invariant every it: Date {
      if not days.has(it) { @headcount(it) == (old self).headcount(it) }
    }

    // For the rules.
    invariant @adds_up(old self)
    invariant @has_booked_fairly(old self, old tx.user_id, old tx.now)

    wait = @waits.get(id) else panic("that id is from the table")
    if not wait.is_waiting(tx.now) { continue }
    proof fuller_day_is_no_better(wait, season.terms.pricing, @headcount(wait.date))
    cost = wait.cost_after(@headcount(wait.date), season.terms.pricing) else continue
    if not @is_list_open(season, tx.now, wait.date) { continue }

    spec earlier = self
    @settle(id, :booked(cost))
    @book_wait(edit tx, season, id, wait)
    prove every date: Date { @headcount(date) >= earlier.headcount(date) }
    prove every it: Text {
      @passes.row(it) == earlier.passes.row(it) or @passes.row(it)?.wait_id == id
    }

    waiting_mail.queue(self, edit tx, id, wait.household_id)
  }
}

// The same change may have left the day out of the season, or moved its noon into the past.
fn State.is_list_open(self, season: Season, now: Moment, date: Date) -> Bool {
  claim result
    == (season.terms.opens <= date <= season.terms.closes
      and season.today(now) <= date
      and now < season.noon(date)
      and not @closures.has(date))

  @check_day_is_open(season, now, date) catch _ { return false }
  now < season.noon(date)
}

// ## Ending

// Gives a wait its last status, and returns its ceiling to its household.
fn State.settle(edit self, id: Str, status: WaitStatus) {
  wait = @waits.get(id) else panic("the caller has just found this wait")
  if wait.status is not :waiting { panic("the caller has just seen that the party is waiting") }

  @waits.put(id, Wait { ..wait, status })
  @ceilings.put(wait.household_id, @ceilings_of(wait.household_id) - wait.ceiling)
}

pub fn State.end_wait(edit self, id: Str, ending: Ending) {
  @settle(id, :ended(ending))
  @waiting_names.remove(id)
}

pub fn State.end_list(edit self, date: Date, now: Moment, ending: Ending) {
  for (id, _) in @waiting_on(date, now) { @end_wait(id, ending) }
}

// Brings these days' lists into line with a season's new dates and time zone. A wait that has
// passed its old noon stays ended.
pub fn State.follow_season(edit self, season: Season, days: [Date], now: Moment) {
  // The rules of a change to the season are proved from these.
  claim @adds_up(old self)
  claim @has_only_followed_season(old self, now)

  for id in @waiting_or_overdue_ids(days) {
    invariant @adds_up(old self)
    invariant @has_only_followed_season(old self, now)

    wait = @waits.get(id) else panic("that id is from the table")
    if not wait.is_waiting(now) { continue }

    if season.terms.includes(wait.date) {
      @waits.put(id, Wait { ..wait, ends_at: season.noon(wait.date) })
    } else {
      @end_wait(id, :out_of_season)
    }
  }
}

// Whether each wait that has changed was waiting, and has only had its noon moved or been ended.
spec fn State.has_only_followed_season(self, earlier: State, now: Moment) -> Bool {
  (every it: Text { @ceilings_of(it) <= earlier.ceilings_of(it) }) and every id: Text {
    @waits.row(id) == earlier.waits.row(id)
      or (earlier.waits.row(id) is some(was)
        and @waits.row(id) is some(wait)
        and was.is_waiting(now)
        and wait == Wait { ..was, ends_at: wait.ends_at, status: wait.status }
        and wait.status is not :booked(_))
  }
}

// This keeps nothing, or joining and leaving could fill the server's memory.
pub fn State.leave_list(edit self, id: Str) {
  @end_wait(id, :taken_off)
  @waits.remove(id)
}

// Call this before relying on the points that those waits had set aside.
pub fn State.end_overdue_waits(edit self, household_id: Text, now: Moment) {
  set_aside = @set_aside_by(household_id, now)
  for id in @waits.all_with_key(it => it.holder, household_id).keys() {
    wait = @waits.get(id) else panic("that id is from the table")
    if wait.ends_at <= now { @end_wait(id, :noon) }
  }

  if @ceilings_of(household_id) != set_aside { panic("those are the waits that were overdue") }
}

// For a household that's being removed, and isn't waiting.
pub fn State.forget_waits(edit self, household_id: Str, now: Moment) {
  @end_overdue_waits(household_id, now)
  for id in @waits.all_with_key(it => it.household, household_id).keys() {
    if @waits.get(id)?.status is some(:ended(_)) { @waits.remove(id) }
  }

  if @ceilings_of(household_id) == 0 { @ceilings.remove(household_id) }
}
