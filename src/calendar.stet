// How full each day of the season is. This says how many guests a day has and how many parties wait
// for it, but never whose.
import time { Date }
import server/backend { Now, User }
import ../share/pricing { Headcount, Pricing }
import ./access
import ./state { State }

pub data Day { key date: Date, booked: Headcount, waiting: Int, closed_for: Text? }
pub data Calendar { today: Date, is_past_noon: Bool, pricing: Pricing, days: List<Day> }

// It's none until the first season starts.
export query season(user: User, db: State, now: Now) -> Calendar? {
  current = try access.season_to_browse(db, user)
  dates = current.terms.opens.through(current.terms.closes)
  today = current.today(now)
  Calendar {
    today,
    is_past_noon: current.noon(today) <= now,
    pricing: current.terms.pricing,
    days: dates.map(date => Day {
      date,
      booked: db.headcount(date),
      waiting: db.waiting_on(date, now).size,
      closed_for: db.closures.get(date),
    }),
  }
}
