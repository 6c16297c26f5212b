// The day's names, and who has arrived.
import calls { Seen }
import time { Date }
import server/backend { Now, Tx, User }
import ./access
import ./roles { Role }
import ./state { State, Status }

pub data Entry { key id: Text, name: Text, household: Text, arrived_at: Moment? }

pub data Roster {
  date: Date,
  today: Date,
  time_zone: Text,
  closed_for: Text?,
  entries: List<Entry>,
}

// With no date, this is today's. It's none until the first season starts.
export query roster(user: User, db: State, now: Now, asked: Date?) -> Roster? {
  access.check_works_gate(user)
  season = try db.season
  today = season.today(now)
  date = asked else today
  entries = access.guests_on(db, user, date, today).map(guest => Entry {
    id: guest.id,
    name: guest.name,
    household: access.host_of(db, guest),
    arrived_at: if guest.pass.status is :arrived(at) { some(at) } else { none },
  })

  Roster {
    date,
    today,
    time_zone: season.terms.time_zone,
    closed_for: db.closures.get(date),
    entries,
  }
}

// Two attendants may tick off the same guest, and then the first one's time stands.
export mutation set_arrived(
  user: User,
  edit db: State,
  edit tx: Tx,
  id: Text,
  name: Seen<Text>,
  has_arrived: Bool,
) {
  claim succeeds
    == (user.role >= Role.attendant.rank()
      and (old db).passes.row(id) is some(pass)
      and pass.status is :expected | :arrived(_)
      and (old db).season?.today(old tx.now) == pass.date
      and (old db).guest_name(id) is some(saved)
      and saved == name.value
      and (has_arrived or not (old db).closures.has(pass.date)))

  claim if succeeds {
    (old db).passes.row(id) is some(pass)
      and db.has_changed_just(old db, [id], after_tick(pass.status, has_arrived, old tx.now))
      and db.has_added_nobody(old db)
      and identical(db.spent, (old db).spent)
  }

  guest = access.guest_at_gate(db, user, id, tx.now)
  name.check_unchanged(guest.name, message: "That guest's place has been given to {guest.name}.")
  if not has_arrived and db.closures.has(guest.pass.date) {
    fail calls.invalid("Today is closed. A manager has to reopen it before a tick is taken back.")
  }

  db.set_arrived(id, has_arrived, tx.user_id, tx.now)
}

spec fn after_tick(status: Status, has_arrived: Bool, now: Moment) -> Status {
  if not has_arrived { return :expected }
  if status is :arrived(first) { :arrived(first) } else { :arrived(now) }
}
