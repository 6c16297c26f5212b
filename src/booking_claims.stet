// The words in which a step that books says what it does to the rows. A move takes several such
// steps, and is too long for the prover to follow whole, so its rules are proved from these. Each
// holds across two steps if it holds of both. None of this runs.
part of state

// ## Rows

pub spec fn State.has_booked_fairly(self, earlier: State, user_id: Text, now: Moment) -> Bool {
  @has_issued_fairly(earlier, user_id, now)
    and @has_settled_fairly(earlier, now)
    and @is_within_limits(earlier)
}

// Whether each new guest is named, is expected on an open day at their place's price, and is either
// the user's household's or from a party that was waiting.
spec fn State.has_issued_fairly(self, earlier: State, user_id: Text, now: Moment) -> Bool {
  every id: Text {
    if earlier.passes.row(id) is none {
      if @passes.row(id) is some(pass) {
        pass.status is :expected
          and @guest_names.row(id)?.owner == pass.household_id
          and is_open(self, pass.date, now)
          and costs_its_place(earlier, self, pass)
          and if pass.wait_id is some(wait_id) {
            earlier.waits.row(wait_id) is some(wait)
              and wait.is_waiting(now)
              and wait.household_id == pass.household_id
              and wait.date == pass.date
              and @waits.row(wait_id)?.status is some(:booked(_))
          } else {
            earlier.memberships.row(user_id) == pass.household_id
          }
      } else {
        @guest_names.row(id) == earlier.guest_names.row(id)
      }
    }
  }
}

// Whether each wait that has changed was booked within its ceiling, or had passed its noon.
spec fn State.has_settled_fairly(self, earlier: State, now: Moment) -> Bool {
  every id: Text {
    @waits.row(id) == earlier.waits.row(id)
      or (earlier.waits.row(id) is some(was)
        and @waits.row(id) is some(wait)
        and was.status is :waiting
        and wait == Wait { ..was, status: wait.status }
        and if now < was.ends_at {
          wait.status is :booked(cost) and cost <= was.ceiling
        } else {
          wait.status == :ended(:noon)
        })
  }
}

// Whether no day has gone past the daily limit, and no household past its allowance.
spec fn State.is_within_limits(self, earlier: State) -> Bool {
  (every day: time.DayNumber {
    (@headcounts.row(day) else 0)
      <= max(earlier.headcounts.row(day) else 0, @season?.terms.pricing.daily_limit else 0)
  })
    and every account: Account {
      @ceilings_of(account.0) <= earlier.ceilings_of(account.0)
        and is_covered(earlier, self, account)
    }
}

// ## Totals

// Whether the three tables of totals have followed the rows.
pub spec fn State.adds_up(self, earlier: State) -> Bool {
  @has_counted_points(earlier) and @has_counted_guests(earlier) and @has_counted_ceilings(earlier)
}

spec fn State.has_counted_points(self, earlier: State) -> Bool {
  every account: Account {
    @passes.sum_change(
      earlier.passes,
      it => if (it.household_id, it.season) == account and it.status.counts() {
        Int(it.points)
      } else {
        0
      },
    ) == Int(@spent.row(account) else 0) - (earlier.spent.row(account) else 0)
  }
}

spec fn State.has_counted_guests(self, earlier: State) -> Bool {
  every day: time.DayNumber {
    @passes.sum_change(earlier.passes, it => if it.date.day_number() == day and it.status.counts() {
      1
    } else {
      0
    }) == Int(@headcounts.row(day) else 0) - (earlier.headcounts.row(day) else 0)
  }
}

spec fn State.has_counted_ceilings(self, earlier: State) -> Bool {
  every id: Text {
    @waits.sum_change(earlier.waits, it => if it.household_id == id and it.status is :waiting {
      Int(it.ceiling)
    } else {
      0
    }) == Int(@ceilings.row(id) else 0) - (earlier.ceilings.row(id) else 0)
  }
}

// The same, as rules.stet puts it. A proof can't carry this form from one step to the next.
pub spec fn State.has_kept_totals(self, earlier: State) -> Bool {
  points_add_up(earlier, self) and guests_add_up(earlier, self) and ceilings_add_up(earlier, self)
}

pub proof fn totals_are_kept(earlier: State, db: State) {
  require db.adds_up(earlier)
  claim db.has_kept_totals(earlier)

  points_are_kept(earlier, db)
  guests_are_kept(earlier, db)
  set_asides_are_kept(earlier, db)
}

// These are only proved one at a time.
proof fn points_are_kept(earlier: State, db: State) {
  require db.has_counted_points(earlier)
  claim points_add_up(earlier, db)
}

proof fn guests_are_kept(earlier: State, db: State) {
  require db.has_counted_guests(earlier)
  claim guests_add_up(earlier, db)
}

proof fn set_asides_are_kept(earlier: State, db: State) {
  require db.has_counted_ceilings(earlier)
  claim ceilings_add_up(earlier, db)
}
