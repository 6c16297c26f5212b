// What a guest costs. The page quotes with these functions, and the server charges with them.
//
// A guest's *place* is their number on their day, counting from 1.

pub const max_daily_limit = 1_000
pub const max_steps = 5

pub type GuestCount = Int where 1 <= it <= max_daily_limit, "Enter from 1 to 1,000 guests."
pub type Headcount = Int where 0 <= it <= max_daily_limit
pub type Price = Int where 1 <= it <= 100, "Enter from 1 to 100 points."

// Once a day has `after` guests, each further one costs `points`.
pub data Step { after: GuestCount, points: Price }

// Guests cost one point each until the first step.
pub data Pricing { daily_limit: GuestCount, steps: List<Step> }
  where steps.size <= max_steps, "A day can have up to 5 steps.",
    steps.all(step => step.after < daily_limit), "Each step has to come before the daily limit.",
    steps.all(step => step.points > 1), "A step has to cost more than the first guests' 1 point.",
    is_rising(steps), "Each step has to come later, and cost more, than the one before it."

fn is_rising(steps: [Step]) -> Bool {
  claim result == every later in 0..steps.size {
    every earlier in 0..later { is_below(steps[earlier], steps[later]) }
  }

  for later, step in steps {
    if not steps[..later].all(earlier => is_below(earlier, step)) { return false }
  }

  true
}

fn is_below(low: Step, high: Step) -> Bool { low.after < high.after and low.points < high.points }

pub fn Pricing.price_of(self, place: Int) -> Price {
  // A guest pays for the highest step that they've passed, or one point if they've passed none.
  claim every step in @steps {
    if step.after < place { result >= step.points }
  }

  claim result == 1 or any step in @steps { step.after < place and result == step.points }

  @steps.last_where(step => step.after < place)?.points else 1
}

pub fn Pricing.places_left(self, booked: Headcount) -> Headcount { max(0, @daily_limit - booked) }

// What each guest of a party would cost, on a day that already has `booked` guests.
pub fn Pricing.party_prices(self, booked: Headcount, size: Headcount) -> List<Price> {
  claim result.size == size
  claim every i in 0..size { result[i] == @price_of(booked + i + 1) }

  List.filled_by(size, i => @price_of(booked + i + 1))
}

pub fn Pricing.party_cost(self, booked: Headcount, size: Headcount) -> Int {
  claim result == guest_by_guest(self, booked, size)

  var cost = 0
  for i in 0..size {
    invariant cost == guest_by_guest(self, booked, i)

    cost += @price_of(booked + i + 1)
  }

  cost
}

// How many guests a day has when it has just this many places left.
pub fn Pricing.before_last(self, size: Headcount) -> Headcount { max(0, @daily_limit - size) }

// What a party costs, as the brief puts it.
pub spec fn guest_by_guest(pricing: Pricing, booked: Headcount, size: Headcount) -> Int {
  claim size <= result <= 100 * size

  if size == 0 { return 0 }
  guest_by_guest(pricing, booked, size - 1) + pricing.price_of(booked + size)
}

// ## What follows from that

pub proof fn first_guest_costs_one_point(pricing: Pricing) { claim pricing.price_of(1) == 1 }

pub proof fn quieter_day_never_costs_more(
  pricing: Pricing,
  quiet: Headcount,
  busy: Headcount,
  size: Headcount,
) {
  require quiet <= busy
  claim pricing.party_cost(quiet, size) <= pricing.party_cost(busy, size)

  if size > 0 { quieter_day_never_costs_more(pricing, quiet, busy, size - 1) }
}

pub proof fn splitting_a_party_saves_nothing(
  pricing: Pricing,
  booked: Headcount,
  first: Headcount,
  rest: Headcount,
) {
  require booked + first + rest <= max_daily_limit
  claim pricing.party_cost(booked, first) + pricing.party_cost(booked + first, rest)
    == pricing.party_cost(booked, first + rest)

  if rest > 0 {
    splitting_a_party_saves_nothing(pricing, booked, first, rest - 1)
  }
}
