// What each day has to offer a party. The server works this out again when the party is booked.
import time
import ../../share/pricing { GuestCount, Headcount, Pricing }
import ../../share/wording
import ../../src/calendar { Calendar, Day }

pub type Offer = costs(Int) | no_room(places_left: Int) | closed(reason: Text) | past

pub fn for_party(season: Calendar, day: Day, party: GuestCount) -> Offer {
  if day.date < season.today { return :past }
  if day.closed_for is some(reason) { return :closed(reason) }

  places_left = season.pricing.places_left(day.booked)
  if party > places_left { return :no_room(places_left) }
  :costs(season.pricing.party_cost(day.booked, party))
}

// For a party that doesn't fit an open day. It's none if they can join its waiting list.
pub fn why_not_wait(season: Calendar, day: Day, party: GuestCount) -> Text? {
  limit = season.pricing.daily_limit
  if party > limit { return "A day takes only {wording.guests(limit)}." }
  if day.date == season.today and season.is_past_noon { return "Its waiting list ended at noon." }
  none
}

// A day's steps and headcount as the person saw them, which give the price of any party.
pub data Quote { date: time.Date, pricing: Pricing, booked: Headcount }

pub fn Quote.new(season: Calendar, day: Day) -> Quote {
  Quote { date: day.date, pricing: season.pricing, booked: day.booked }
}

pub fn Quote.cost(self, party: GuestCount) -> Int { @pricing.party_cost(@booked, party) }

pub fn Quote.has_room(self, party: GuestCount) -> Bool { party <= @pricing.places_left(@booked) }

pub fn last_places_cost(pricing: Pricing, party: GuestCount) -> Int {
  pricing.party_cost(pricing.before_last(party), party)
}

pub data Deal { day: Day, cost: Int }

fn deals(season: Calendar, party: GuestCount) -> List<Deal> {
  season.days.filter_map(day => {
    :costs(cost) = for_party(season, day, party) else return none
    some(Deal { day, cost })
  })
}

// Of days that cost the same, this prefers the quietest, and then the earliest.
pub fn best_in(
  season: Calendar,
  party: GuestCount,
  month: time.YearMonth,
  on_weekend: Bool,
) -> Deal? {
  deals(season, party)
    .filter(
      deal => deal.day.date.year_month() == month and (deal.day.date.weekday() >= 6) == on_weekend
    )
    .min_by(deal => (deal.cost, deal.day.booked, deal.day.date))
}

// The cheapest day within a week, and of those the nearest, if it beats this one.
pub fn cheaper_nearby(season: Calendar, day: Day, party: GuestCount) -> Deal? {
  best = try deals(season, party)
    .filter(deal => days_apart(deal.day, day) <= 7)
    .min_by(deal => (deal.cost, days_apart(deal.day, day)))

  if for_party(season, day, party) is :costs(cost) and cost <= best.cost { none } else { best }
}

fn days_apart(first: Day, second: Day) -> Int { time.days_between(first.date, second.date).abs() }
