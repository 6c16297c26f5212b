// The words in which claims say what a change did. None of this runs. Those that take `earlier`
// compare the State with what it was then. A word that says when one call goes through, such as
// `can_take`, is beside that call's checks.
part of state

// ## What became of the guests
//
// A claim takes one of the first two for the guests who were there, and may add one of the next
// two for any who are new.

// Whether no earlier guest has changed.
pub spec fn State.has_kept_guests(self, earlier: State) -> Bool {
  every id: Text {
    if earlier.passes.row(id) is some(was) {
      @passes.row(id) == was and @guest_names.row(id) == earlier.guest_names.row(id)
    }
  }
}

// Whether these earlier guests have been given this status, and that's all that any has changed.
pub spec fn State.has_changed_just(self, earlier: State, ids: [Text], status: Status) -> Bool {
  every id: Text {
    if earlier.passes.row(id) is some(was) {
      @passes.row(id) == if ids.has(id) { Pass { ..was, status } } else { was }
        and @guest_names.row(id) == earlier.guest_names.row(id)
    } else {
      not ids.has(id)
    }
  }
}

// Whether there's no new guest, and no new name.
pub spec fn State.has_added_nobody(self, earlier: State) -> Bool {
  identical(@guest_names, earlier.guest_names) and every id: Text {
    if earlier.passes.row(id) is none { @passes.row(id) is none }
  }
}

// Whether each new guest is from a waiting list.
pub spec fn State.has_added_only_from_lists(self, earlier: State) -> Bool {
  every id: Text {
    if earlier.passes.row(id) is none and @passes.row(id) is some(pass) { pass.wait_id is not none }
  }
}

// Whether the user's household has paid `cost` for this many guests, and no other total has moved.
pub spec fn State.has_charged(
  self,
  earlier: State,
  user_id: Text,
  date: Date,
  size: Size,
  cost: Int,
) -> Bool {
  earlier.memberships.row(user_id) is some(payer)
    and earlier.season is some(season)
    and @headcount(date) == earlier.headcount(date) + size
    and cost == guest_by_guest(season.terms.pricing, earlier.headcount(date), size)
    and @spent_by(payer, season.number) == earlier.spent_by(payer, season.number) + cost
    and @headcounts.differs_only_at(earlier.headcounts, date.day_number())
    and @spent.differs_only_at(earlier.spent, (payer, season.number))
}

// ## Who gets in from a list
//
// Only `State.admit_waiting` uses these.

// Whether the party could be booked on a day that has `booked` guests, as NOTES.md puts it.
spec fn Wait.can_follow(self, booked: Headcount, pricing: Pricing) -> Bool {
  booked + @size <= pricing.daily_limit and guest_by_guest(pricing, booked, @size) <= @ceiling
}

// Whether the party can't be booked, now or if its day fills further, if it's still waiting.
spec fn State.is_beyond_reach(self, id: Text, season: Season, now: Moment) -> Bool {
  if @waits.row(id) is some(wait)
      and wait.is_waiting(now)
      and @is_list_open(season, now, wait.date) {
    every booked: Headcount {
      if booked >= @headcount(wait.date) { not wait.can_follow(booked, season.terms.pricing) }
    }
  }
}

// Whether each guest who has got in since is in one of these parties.
spec fn State.has_admitted_only(self, earlier: State, ids: [Text]) -> Bool {
  every pass_id: Text {
    if earlier.passes.row(pass_id) is none and @passes.row(pass_id) is some(pass) {
      pass.wait_id is some(wait_id) and ids.has(wait_id)
    }
  }
}

// If the party is still waiting, only those `ahead` of it have taken a place that it could have.
spec fn State.is_not_overtaken(
  self,
  earlier: State,
  id: Text,
  ahead: [Text],
  season: Season,
  now: Moment,
) -> Bool {
  every pass_id: Text {
    if @waits.row(id) is some(wait)
        and wait.is_waiting(now)
        and @is_list_open(season, now, wait.date)
        and earlier.passes.row(pass_id) is none
        and @passes.row(pass_id) is some(pass)
        and pass.date == wait.date
        and Headcount.of(pass.place - 1) is some(booked)
        and wait.can_follow(booked, season.terms.pricing) {
      pass.wait_id is some(wait_id) and ahead.has(wait_id)
    }
  }
}

proof fn fuller_day_is_no_better(wait: Wait, terms: Pricing, quiet: Headcount) {
  claim every busy: Headcount {
    if quiet <= busy and wait.can_follow(busy, terms) { wait.can_follow(quiet, terms) }
  } by {
    pricing.quieter_day_never_costs_more(terms, quiet, busy, wait.size)
  }
}

// ## What the rules are proved from
//
// A change such as a move is too long for the prover to follow whole. So each of its steps claims
// `has_booked_fairly` and `adds_up`, which hold across two steps if they hold of both, and the
// rules in rules.stet follow from those. A new rule may need a fact added here.

pub spec fn State.has_booked_fairly(self, earlier: State, user_id: Text, now: Moment) -> Bool {
  @has_issued_fairly(earlier, user_id, now)
    and @has_settled_fairly(earlier, now)
    and @is_within_limits(earlier)
}

// Whether each new guest is named, is expected on an open day at their place's price, and is either
// the user's household's or from a party that was waiting.
spec fn State.has_issued_fairly(self, earlier: State, user_id: Text, now: Moment) -> Bool {
  every id: Text {
    if earlier.passes.row(id) is none {
      if @passes.row(id) is some(pass) {
        pass.status is :expected
          and @guest_names.row(id)?.owner == pass.household_id
          and is_open(self, pass.date, now)
          and costs_its_place(earlier, self, pass)
          and if pass.wait_id is some(wait_id) {
            earlier.waits.row(wait_id) is some(wait)
              and wait.is_waiting(now)
              and wait.household_id == pass.household_id
              and wait.date == pass.date
              and @waits.row(wait_id)?.status is some(:booked(_))
          } else {
            earlier.memberships.row(user_id) == pass.household_id
          }
      } else {
        @guest_names.row(id) == earlier.guest_names.row(id)
      }
    }
  }
}

// Whether each wait that has changed was booked within its ceiling, or had passed its noon.
spec fn State.has_settled_fairly(self, earlier: State, now: Moment) -> Bool {
  every id: Text {
    @waits.row(id) == earlier.waits.row(id)
      or (earlier.waits.row(id) is some(was)
        and @waits.row(id) is some(wait)
        and was.status is :waiting
        and wait == Wait { ..was, status: wait.status }
        and if now < was.ends_at {
          wait.status is :booked(cost) and cost <= was.ceiling
        } else {
          wait.status == :ended(:noon)
        })
  }
}

// Whether no day has gone past the daily limit, and no household past its allowance.
spec fn State.is_within_limits(self, earlier: State) -> Bool {
  (every day: time.DayNumber {
    (@headcounts.row(day) else 0)
      <= max(earlier.headcounts.row(day) else 0, @season?.terms.pricing.daily_limit else 0)
  })
    and every account: Account {
      @ceilings_of(account.0) <= earlier.ceilings_of(account.0)
        and is_covered(earlier, self, account)
    }
}

// Whether the three tables of totals have followed the rows.
pub spec fn State.adds_up(self, earlier: State) -> Bool {
  @has_counted_points(earlier) and @has_counted_guests(earlier) and @has_counted_ceilings(earlier)
}

spec fn State.has_counted_points(self, earlier: State) -> Bool {
  every account: Account {
    @passes.sum_change(
      earlier.passes,
      it => if (it.household_id, it.season) == account and it.status.counts() {
        Int(it.points)
      } else {
        0
      },
    ) == Int(@spent.row(account) else 0) - (earlier.spent.row(account) else 0)
  }
}

spec fn State.has_counted_guests(self, earlier: State) -> Bool {
  every day: time.DayNumber {
    @passes.sum_change(earlier.passes, it => if it.date.day_number() == day and it.status.counts() {
      1
    } else {
      0
    }) == Int(@headcounts.row(day) else 0) - (earlier.headcounts.row(day) else 0)
  }
}

spec fn State.has_counted_ceilings(self, earlier: State) -> Bool {
  every id: Text {
    @waits.sum_change(earlier.waits, it => if it.household_id == id and it.status is :waiting {
      Int(it.ceiling)
    } else {
      0
    }) == Int(@ceilings.row(id) else 0) - (earlier.ceilings.row(id) else 0)
  }
}

// The same, as rules.stet puts it. A proof can't carry this form from one step to the next.
pub spec fn State.has_kept_totals(self, earlier: State) -> Bool {
  points_add_up(earlier, self) and guests_add_up(earlier, self) and ceilings_add_up(earlier, self)
}

pub proof fn totals_are_kept(earlier: State, db: State) {
  require db.adds_up(earlier)
  claim db.has_kept_totals(earlier)

  points_are_kept(earlier, db)
  guests_are_kept(earlier, db)
  set_asides_are_kept(earlier, db)
}

// These are only proved one at a time.
proof fn points_are_kept(earlier: State, db: State) {
  require db.has_counted_points(earlier)
  claim points_add_up(earlier, db)
}

proof fn guests_are_kept(earlier: State, db: State) {
  require db.has_counted_guests(earlier)
  claim guests_add_up(earlier, db)
}

proof fn set_asides_are_kept(earlier: State, db: State) {
  require db.has_counted_ceilings(earlier)
  claim ceilings_add_up(earlier, db)
}
