// The only code that can change a waiting list, or what a household has set aside.
part of state

// The parties that wait for this day, by id, in order of joining.
pub fn State.waits_on(self, date: Date, now: Moment) -> List<(Text, Wait)> {
  @waits.all_with_key(it => it.date, date).to_list().filter(((_, wait)) => wait.is_waiting(now))
}

// The household's parties that are waiting, by id.
pub fn State.waits_of(self, household_id: Str, now: Moment) -> List<(Text, Wait)> {
  @holds_of(household_id).filter(((_, wait)) => now < wait.ends_at)
}

// Those whose noon has come, though that hasn't been saved yet.
fn State.overdue_waits(self, household_id: Str, now: Moment) -> List<(Text, Wait)> {
  @holds_of(household_id).filter(((_, wait)) => wait.ends_at <= now)
}

fn State.holds_of(self, household_id: Str) -> List<(Text, Wait)> {
  @waits.all_with_key(it => it.holder, household_id).to_list()
}

fn State.ceilings_of(self, household_id: Str) -> Points { @ceilings.get(household_id) else 0 }

pub fn State.set_aside_by(self, household_id: Str, now: Moment) -> Int {
  @ceilings_of(household_id)
    - @overdue_waits(household_id, now).sum(((_, wait)) => Int(wait.ceiling))
}

// Why a wait ended with no booking, if it has.
pub fn Wait.ending(self, now: Moment) -> Ending? {
  match @status {
    :ended(ending) => ending
    :waiting if @ends_at <= now => :noon
    else => none
  }
}

// ## Joining

// Puts a party of the caller's household at the back of a day's list, and returns the wait's id.
pub fn State.join_list(edit self, edit tx: Tx, date: Date, names: [Name], ceiling: Int) -> Text {
  household_id = @memberships.get(tx.user_id) else fail Refusal.no_household
  season = copy (@season else fail Refusal.out_of_season)
  @check_wait(season, household_id, tx.now, date, names.size, ceiling)
  @end_overdue_waits(household_id, tx.now)

  id = tx.new_id()
  @waits.insert(id, Wait {
    household_id,
    date,
    size: names.size,
    ceiling,
    joined_by: tx.user_id,
    ends_at: season.noon(date),
  })

  @waiting_names.insert(id, names.map(name => Private(household_id, Guest { name })))
  @ceilings.put(household_id, @ceilings_of(household_id) + ceiling)
  id
}

fn State.check_wait(
  self,
  season: Season,
  household_id: Str,
  now: Moment,
  date: Date,
  size: Size,
  ceiling: Int,
) {
  household = @households.get(household_id) else fail Refusal.no_household
  @check_day_is_open(season, now, date)

  limit = season.terms.pricing.daily_limit
  if @headcount(date) + size <= limit { fail Refusal.fits_now }
  if size > limit { fail Refusal.over_daily_limit(limit) }
  if season.noon(date) <= now { fail Refusal.list_has_ended }
  if @waits_of(household_id, now).any(((_, wait)) => wait.date == date) {
    fail Refusal.already_waiting
  }

  if ceiling < size { fail Refusal.ceiling_too_low(size) }

  points_left = @points_left(household_id, household.allowance, now)
  if ceiling > points_left {
    fail Refusal.ceiling_too_high(points_left, @set_aside_by(household_id, now))
  }

  if size > @bookings_left((household_id, season.number), household.allowance, now) {
    fail Refusal.too_many_canceled
  }
}

// ## Getting in

// What the party would cost on a day that has `booked` guests, if it fits and is within its
// ceiling.
fn Wait.cost_after(self, booked: Headcount, pricing: Pricing) -> Int? {
  if @size > pricing.places_left(booked) { return none }
  cost = pricing.party_cost(booked, @size)
  if cost <= @ceiling { cost } else { none }
}

// Books each party that can be, in order. Call it once a change has freed places or changed their
// prices. One round is enough, since a booking never makes room or lowers a price.
pub fn State.admit_waiting(edit self, edit tx: Tx, date: Date) {
  season = copy (@season else return)
  line = @waits_on(date, tx.now)
  if line.is_empty() { return }
  @check_day_is_open(season, tx.now, date) catch _ { return }

  for (id, wait) in line {
    cost = wait.cost_after(@headcount(date), season.terms.pricing) else continue
    @settle(id, :booked(cost))
    @book_wait(edit tx, season, id, wait)
    waiting_mail.queue(self, edit tx, id, wait.household_id)
  }
}

// ## Ending

// Gives a wait its last status, and returns its ceiling to its household.
fn State.settle(edit self, id: Str, status: WaitStatus) {
  wait = @waits.get(id) else panic("the caller has just found this wait")
  if wait.status is not :waiting { panic("the caller has just seen that the party is waiting") }

  @waits.put(id, Wait { ..wait, status })
  @ceilings.put(wait.household_id, @ceilings_of(wait.household_id) - wait.ceiling)
}

pub fn State.end_wait(edit self, id: Str, ending: Ending) {
  @settle(id, :ended(ending))
  @waiting_names.remove(id)
}

pub fn State.end_list(edit self, date: Date, now: Moment, ending: Ending) {
  for (id, _) in @waits_on(date, now) { @end_wait(id, ending) }
}

// Brings a day's list into line with the season's new terms, which may have another time zone. A
// wait that has passed its old noon stays ended.
pub fn State.follow_terms(edit self, edit tx: Tx, date: Date) {
  season = copy (@season else return)
  if not season.terms.includes(date) { return @end_list(date, tx.now, :out_of_season) }

  for (id, _) in @waits_on(date, tx.now) {
    _ = @waits.update(id, wait => { wait.ends_at = season.noon(date) })
  }

  @admit_waiting(edit tx, date)
}

// This keeps nothing, or joining and leaving could fill the server's memory.
pub fn State.leave_list(edit self, id: Str) {
  @end_wait(id, :taken_off)
  @waits.remove(id)
}

// Call this before relying on the points that those waits had set aside.
pub fn State.end_overdue_waits(edit self, household_id: Str, now: Moment) {
  for (id, _) in @overdue_waits(household_id, now) { @end_wait(id, :noon) }
}

// For a household that's being removed, and isn't waiting.
pub fn State.forget_waits(edit self, household_id: Str, now: Moment) {
  @end_overdue_waits(household_id, now)
  for id in @waits.all_with_key(it => it.household, household_id).keys() {
    if @waits.get(id)?.status is some(:ended(_)) { @waits.remove(id) }
  }

  if @ceilings_of(household_id) == 0 { @ceilings.remove(household_id) }
}
