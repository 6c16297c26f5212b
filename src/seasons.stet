// The manager starts a season, and sets its dates, its daily limit and its steps.
import calls { Edit }
import tzdata
import server/backend { Now, Staff, Tx }
import ../share/terms { Terms }
import ../share/wording
import ./access
import ./state { Season, State }

pub data Current { number: Int, terms: Terms, is_over: Bool }

export query current(_manager: Staff, db: State, now: Now) -> Current? {
  season = try db.season
  Current { number: season.number, terms: season.terms, is_over: season.is_over(now) }
}

export query time_zones(_manager: Staff) -> List<Text> { tzdata.names() }

export mutation start(_manager: Staff, edit db: State, edit tx: Tx, terms: Terms) {
  if db.season is some(last) and not last.is_over(tx.now) {
    fail calls.invalid("There's already a season. The next can start once that's over.")
  }

  check_time_zone(terms)
  season = Season { number: (db.season?.number else 0) + 1, terms }
  if season.is_over(tx.now) { fail calls.invalid("That last day has already passed.") }
  check_new_days_are_empty(db, terms, none)
  db.season = season
}

export mutation change(_manager: Staff, edit db: State, edit tx: Tx, edited: Edit<Terms>) -> Terms {
  season = access.season(db)
  terms = edited.over(season.terms)
  check_time_zone(terms)

  changed = Season { number: season.number, terms }
  days = season.terms.opens.through(season.terms.closes)
  db.season = changed
  db.admit_waiting(edit tx, days)
  db.follow_season(changed, days, tx.now)
  proof state.totals_are_kept(old db, db)

  // These come last so as to cover the guests who have just got in. A refusal saves nothing.
  check_nobody_is_left_out(db, season, terms)
  check_new_days_are_empty(db, terms, season.terms)
  terms
}

fn check_nobody_is_left_out(db: State, season: Season, terms: Terms) {
  if db.day_left_out(season, terms) is some(date) {
    fail calls.invalid(
      "This season has guests on {wording.day(date)}, so it has to include that day."
    )
  }
}

fn check_new_days_are_empty(db: State, terms: Terms, had: Terms?) {
  if db.day_taken_over(terms, had) is some(date) {
    fail calls.invalid(
      "An earlier season had guests on {wording.day(date)}, so this one can't include that day."
    )
  }
}

fn check_time_zone(terms: Terms) {
  if tzdata.load(terms.time_zone) is none {
    fail calls.invalid("Choose a time zone from the list, such as America/Chicago.")
  }
}
