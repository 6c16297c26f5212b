// What the server saves. rules.stet has the rules that every change has to follow, and access.stet
// says who may see what.
part rules

import time { Date }
import tzdata
import unicode
import server/members
import server/saved_state { Tx }
import server/store
import ../share/terms { Terms }
import ./roles { Role }

// A form shows the message that follows each `where`.
pub type Name = Text
  where not it.is_blank() and it.char_count() <= 100, "Enter a name of up to 100 characters."

pub type Allowance = Int where 0 <= it <= 100_000, "Enter from 0 to 100,000 points."

// Seasons are numbered from 1.
pub data Season { number: Int, terms: Terms }

// The date at the pool.
pub fn Season.today(self, now: Moment) -> Date {
  zone = tzdata.load(@terms.time_zone) else panic("a time zone is checked before it's saved")
  zone.to_local(now).date
}

pub fn Season.is_over(self, now: Moment) -> Bool { @terms.closes < @today(now) }

pub data Household { name: Name, allowance: Allowance }

pub data HouseholdIndexes { name: store.Index<Text> }

pub HouseholdIndexes is store.Indexes<Text, Household> {
  fn add_keys(edit self, _id: Text, household: Household) {
    @name.add_unique(unicode.name_key(household.name))
  }
}

pub data MembershipIndexes { household: store.Index<Text> }

pub MembershipIndexes is store.Indexes<Text, Text> {
  fn add_keys(edit self, _account_id: Text, household_id: Text) { @household.add(household_id) }
}

pub type State {
  pub season: Season? = none,                          // the latest one
  pub names: store.Table<Text, Name> = store.Table(),  // by account id
  pub households: store.Table<Text, Household, store.InMemory, HouseholdIndexes> = store.Table(),

  // The id of each person's household, by account id.
  pub memberships: store.Table<Text, Text, store.InMemory, MembershipIndexes> = store.Table(),
}

pub State is store.Tables

pub const database = saved_state.Database<State>.new()

// Users sign in with an email address that they've shown is theirs. Their session is in a cookie.
pub const store_options: saved_state.Options = saved_state.Options {
  members: members.Options {
    token_transport: :cookie,
    names: :confirmed_emails,
    top_role: Role.manager.rank(),  // So a manager who leaves can be removed by another.
  },
}
