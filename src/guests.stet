// A household's points, and the guests that they were spent on.
import time { Date }
import server/backend { User }
import ./access { HouseholdKey, NamedPass }
import ./account
import ./state { Name, State }

pub data Guest { key id: Text, name: Name, date: Date, points: Int, booked_by: Text }

pub data Statement { household: Text, allowance: Int, points_left: Int, guests: List<Guest> }

export query ours(user: User, db: State) -> Statement {
  statement(db, access.own_household(db, user))
}

fn statement(db: State, key: HouseholdKey) -> Statement {
  household = access.household_of(db, key)
  Statement {
    household: household.name,
    allowance: household.allowance,
    points_left: household.allowance - db.spent_this_season(key.id),
    guests: access.guests_of(db, key).map(named => describe(db, named)),
  }
}

fn describe(db: State, named: NamedPass) -> Guest {
  NamedPass { id, name, pass } = named
  Guest {
    id,
    name,
    date: pass.date,
    points: pass.points,
    booked_by: account.name_of(db, pass.booked_by),
  }
}
