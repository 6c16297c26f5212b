// How full each day of the season is. This says how many guests a day has, but never whose.
import time { Date }
import server/backend { Now, User }
import ../share/pricing { Headcount, Pricing }
import ./access
import ./state { State }

pub data Day { key date: Date, booked: Headcount, closed_for: Text? }
pub data Calendar { today: Date, pricing: Pricing, days: List<Day> }

// It's none until the first season starts.
export query season(user: User, db: State, now: Now) -> Calendar? {
  current = try access.season_to_browse(db, user)
  dates = current.terms.opens.through(current.terms.closes)
  Calendar {
    today: current.today(now),
    pricing: current.terms.pricing,
    days: dates.map(date => Day {
      date,
      booked: db.headcount(date),
      closed_for: db.closures.get(date),
    }),
  }
}
