// What the server saves. ledger.stet and waits.stet move the points, rules.stet has the rules that
// every change has to follow, and access.stet says who may see what.
part claim_words
part ledger
part rule_checks
part rules
part wait_checks
part waits

import time { Date }
import tzdata
import zone { LocalTime, Zone }
import server/members
import server/private_rows { Private }
import server/saved_state { Tx }
import server/store
import ../share/pricing { GuestCount, Headcount, Price, Pricing, guest_by_guest }
import ../share/terms { Terms }
import ./roles { Role }
import ./spelling { is_readable, name_key, plain_form }
import ./waiting_mail

// A form shows the message that follows each `where`.
pub type Name = Text
  where not it.is_blank() and it.char_count() <= 100, "Enter a name of up to 100 characters."

pub type Reason = Text
  where not it.is_blank() and it.char_count() <= 60, "Give a reason of up to 60 characters."

pub type Points = Int where 0 <= it <= 100_000, "Enter from 0 to 100,000 points."

// Seasons are numbered from 1.
pub data Season { number: Int, terms: Terms }

fn Season.zone(self) -> Zone {
  tzdata.load(@terms.time_zone) else panic("a time zone is checked before it's saved")
}

// The date at the pool.
pub fn Season.today(self, now: Moment) -> Date { @zone().to_local(now).date }

// When this day's waiting list ends.
pub fn Season.noon(self, date: Date) -> Moment {
  midday = time.TimeOfDay { hour: 12, minute: 0, second: 0, ms: 0 }
  match @zone().to_moment(LocalTime { date, time: midday }) {
    :unique(moment) | :ambiguous(moment, _) | :skipped(moment, _) => moment
  }
}

pub fn Season.is_over(self, now: Moment) -> Bool { @terms.closes < @today(now) }

pub data Household { name: Name, allowance: Points }

pub data HouseholdIndexes { name: store.Index<Text>, order: store.Index<Text> }

pub HouseholdIndexes is store.Indexes<Text, Household> {
  fn add_keys(edit self, _id: Text, household: Household) {
    // A rule keeps new names apart. Earlier releases could save two that have the same key.
    @name.add(name_key(household.name))
    @order.add(plain_form(household.name))
  }
}

pub data MembershipIndexes { household: store.Index<Text> }

pub MembershipIndexes is store.Indexes<Text, Text> {
  fn add_keys(edit self, _account_id: Text, household_id: Text) { @household.add(household_id) }
}

// `by` is an account's id. A guest is `turned_away` when their day is closed.
pub type Status = expected | arrived(at: Moment) | canceled(by: Text) | turned_away(reason: Reason)

// Whether the guest takes up a place, and costs their points.
pub fn Status.counts(self) -> Bool { self is :expected | :arrived(_) }

// One guest's visit on one day. `place` was their number on that day when they were booked.
pub data Pass {
  household_id: Text,
  season: Int,
  date: Date,
  place: Int,
  points: Price,
  booked_by: Text,
  status: Status = :expected,
  wait_id: Text? = none,  // if they were booked from the waiting list
}

// A household has new points each season, so they're counted by its id and the season's number.
pub type Account = (Text, Int)

pub fn Pass.account(self) -> Account { (@household_id, @season) }

pub data PassIndexes { account: store.Index<Account>, date: store.Index<Date> }

pub PassIndexes is store.Indexes<Text, Pass> {
  fn add_keys(edit self, _id: Text, pass: Pass) {
    @account.add(pass.account())
    @date.add(pass.date)
  }
}

pub data Guest { name: Name }

// Why a party wasn't booked. One that its own household takes off the list is simply removed.
pub type Ending = taken_off | noon | day_closed(reason: Reason) | out_of_season

pub type WaitStatus = waiting | booked(cost: Int) | ended(Ending)

// One party's wait for one day. `ends_at` is that day's noon, and `joined_by` is an account's id.
pub data Wait {
  household_id: Text,
  date: Date,
  size: GuestCount,
  ceiling: Points,
  joined_by: Text,
  ends_at: Moment,
  status: WaitStatus = :waiting,
}

// A job saves each wait's ending at noon. That may run late, so nothing relies on it.
pub fn Wait.is_waiting(self, now: Moment) -> Bool { @status is :waiting and now < @ends_at }

// All but `household` have just the waits whose status is :waiting.
pub data WaitIndexes {
  household: store.Index<Text>,
  holder: store.Index<Text>,
  date: store.Index<Date>,
  ends: store.Due,
}

pub WaitIndexes is store.Indexes<Text, Wait> {
  fn add_keys(edit self, _id: Text, wait: Wait) {
    @household.add(wait.household_id)
    if wait.status is not :waiting { return }

    @holder.add(wait.household_id)
    @date.add(wait.date)
    @ends.add(wait.ends_at)
  }
}

pub type State {
  pub season: Season? = none,  // the latest one
  pub closures: store.Table<Date, Reason> = store.Table(),
  pub names: store.Table<Text, Name> = store.Table(),  // by account id
  pub households: store.Table<Text, Household, store.InMemory, HouseholdIndexes> = store.Table(),

  // By household id and day: an id that was made when its guests were last turned away. The passes
  // that it has booked since sort after that.
  pub last_closings: store.Table<(Text, Date), Text> = store.Table(),

  // The id of each person's household, by account id.
  pub memberships: store.Table<Text, Text, store.InMemory, MembershipIndexes> = store.Table(),

  // By pass id. Each is owned by its household, and only access.stet can look inside.
  pub guest_names: store.Table<Text, Private<Guest>> = store.Table(),

  pub readonly passes: store.Table<Text, Pass, store.InMemory, PassIndexes> = store.Table(),

  // By pass id and account id: when that person last took back that guest's tick.
  pub ticks_taken_back: store.Table<(Text, Text), Moment> = store.Table(),

  // These two total the passes that count, as the invariants in rules.stet say.
  pub readonly headcounts: store.Table<time.DayNumber, Headcount> = store.Table(),
  pub readonly spent: store.Table<Account, Points> = store.Table(),

  // By an id that sorts in order of joining.
  pub readonly waits: store.Table<Text, Wait, store.InMemory, WaitIndexes> = store.Table(),

  // By wait id. Each name is sealed by itself, so that it can be moved to `guest_names` unread.
  pub waiting_names: store.Table<Text, List<Private<Guest>>> = store.Table(),

  // By household id: the total of the ceilings of its waits whose status is :waiting.
  pub readonly ceilings: store.Table<Text, Points> = store.Table(),
}

pub State is store.Tables

// For claims. Code has to get a name from access.stet.
pub spec fn State.guest_name(self, id: Text) -> Name? {
  stored = try @guest_names.row(id)
  stored.read(private_rows.read_as(stored.owner))?.name
}

// For claims, as above.
pub spec fn State.is_waiting_name(self, id: Text, name: Name) -> Bool {
  @waiting_names.row(id) is some(party) and any stored in party {
    stored.read(private_rows.read_as(stored.owner))?.name == name
  }
}

// Whether one of the household's guests who wait for this day has this name.
pub spec fn State.has_waiting_guest(
  self,
  household_id: Text,
  date: Date,
  now: Moment,
  name: Name,
) -> Bool {
  any id: Text {
    @waits.row(id) is some(wait)
      and wait.household_id == household_id
      and wait.date == date
      and wait.is_waiting(now)
      and @is_waiting_name(id, name)
  }
}

// Whether a household has no members, and has never booked.
pub fn State.is_unused(self, household_id: Str) -> Bool {
  @memberships.count_by(it => it.household, household_id) == 0
    and @spent.count_under(household_id) == 0
}

pub const database = saved_state.Database<State>.new()

// Users sign in with an email address that they've shown is theirs. Their session is in a cookie.
pub const store_options: saved_state.Options = saved_state.Options {
  members: members.Options {
    token_transport: :cookie,
    names: :confirmed_emails,
    top_role: Role.manager.rank(),  // So a manager who leaves can be removed by another.
  },
}
