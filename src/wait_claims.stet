// The words that the claims about getting in from a waiting list use. None of this runs.
part of state

// Whether the party could be booked on a day that has `booked` guests, as NOTES.md puts it.
spec fn Wait.can_follow(self, booked: Headcount, pricing: Pricing) -> Bool {
  booked + @size <= pricing.daily_limit and guest_by_guest(pricing, booked, @size) <= @ceiling
}

// Whether the party can't be booked, now or if its day fills further, if it's still waiting.
spec fn State.is_beyond_reach(self, id: Text, season: Season, now: Moment) -> Bool {
  if @waits.row(id) is some(wait)
      and wait.is_waiting(now)
      and @is_list_open(season, now, wait.date) {
    every booked: Headcount {
      if booked >= @headcount(wait.date) { not wait.can_follow(booked, season.terms.pricing) }
    }
  }
}

// Whether each guest who has got in since is in one of these parties.
spec fn State.has_admitted_only(self, earlier: State, ids: [Text]) -> Bool {
  every pass_id: Text {
    if earlier.passes.row(pass_id) is none and @passes.row(pass_id) is some(pass) {
      pass.wait_id is some(wait_id) and ids.has(wait_id)
    }
  }
}

// If the party is still waiting, only those `ahead` of it have taken a place that it could have.
spec fn State.is_not_overtaken(
  self,
  earlier: State,
  id: Text,
  ahead: [Text],
  season: Season,
  now: Moment,
) -> Bool {
  every pass_id: Text {
    if @waits.row(id) is some(wait)
        and wait.is_waiting(now)
        and @is_list_open(season, now, wait.date)
        and earlier.passes.row(pass_id) is none
        and @passes.row(pass_id) is some(pass)
        and pass.date == wait.date
        and Headcount.of(pass.place - 1) is some(booked)
        and wait.can_follow(booked, season.terms.pricing) {
      pass.wait_id is some(wait_id) and ahead.has(wait_id)
    }
  }
}

proof fn fuller_day_is_no_better(wait: Wait, terms: Pricing, quiet: Headcount) {
  claim every busy: Headcount {
    if quiet <= busy and wait.can_follow(busy, terms) { wait.can_follow(quiet, terms) }
  } by {
    pricing.quieter_day_never_costs_more(terms, quiet, busy, wait.size)
  }
}

// Whether no earlier guest has changed, and each new one is from a waiting list.
pub spec fn State.has_only_added_waiting_guests(self, earlier: State) -> Bool {
  @has_kept_guests(earlier) and every id: Text {
    if earlier.passes.row(id) is none and @passes.row(id) is some(pass) { pass.wait_id is not none }
  }
}

// Whether each wait that has changed was waiting, and is booked.
spec fn State.has_only_booked_waits(self, earlier: State, now: Moment) -> Bool {
  every id: Text {
    @waits.row(id) == earlier.waits.row(id)
      or (earlier.waits.row(id) is some(was)
        and was.is_waiting(now)
        and @waits.row(id) is some(wait)
        and wait.status is :booked(_))
  }
}

spec fn State.has_priced_new_guests(self, earlier: State, season: Season) -> Bool {
  every id: Text {
    if earlier.passes.row(id) is none and @passes.row(id) is some(pass) {
      0 < pass.place <= @headcount(pass.date)
        and pass.points == season.terms.pricing.price_of(pass.place)
        and pass.season == season.number
    }
  }
}

// Whether all that any household has spent since is from points that it had set aside.
spec fn State.has_only_spent_ceilings(self, earlier: State, season: Int) -> Bool {
  every account: Account {
    @ceilings_of(account.0) <= earlier.ceilings_of(account.0)
      and if account.1 == season {
        committed(self, account) <= committed(earlier, account)
      } else {
        @spent.row(account) == earlier.spent.row(account)
      }
  }
}
