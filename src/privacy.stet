// Proves that no query tells a user another household's allowance, the name of a guest whom they
// may not see, booked or waiting, or of a tick that was taken back. Nothing calls this code. Add a
// function for each new query that isn't just for managers, and put it in the last ones too.
import time { Date }
import server/backend { Now, User }
import server/private_rows { Private }
import server/store
import ./account
import ./calendar
import ./gate
import ./guests
import ./moving
import ./roles { Role }
import ./state { Guest, Household, Name, Points, State }

pub type Hidden = name(pass_id: Text, name: Name) | allowance(household_id: Text, points: Points)

type Outcome<T, E> = replied(T) | refused(E)

inline fn outcome<T, E>(ask: fn() -> T fails E) -> Outcome<T, E> {
  :replied(ask() catch refusal { return :refused(refusal) })
}

// This doesn't call access.stet, or a mistake there would change the rule along with the code.
fn is_insider(db: State, user: User, household_id: Str) -> Bool {
  user.role >= Role.manager.rank() or db.memberships.get(user.id) == household_id
}

// Saves the secret, unless it's one that the user may see.
inline fn change_unseen(edit db: State, user: User, now: Now, secret: Hidden) {
  match secret {
    :name(id, name) => {
      pass = db.passes.get(id) else return
      is_at_gate = user.role >= Role.attendant.rank() and db.season?.today(now) == pass.date
      if is_at_gate or is_insider(db, user, pass.household_id) { return }
      db.guest_names.put(id, Private(pass.household_id, Guest { name }))
    }
    :allowance(id, allowance) => {
      household = db.households.get(id) else return
      if is_insider(db, user, id) { return }
      db.households.put(id, Household { ..household, allowance })
    }
  }
}

pub fn me_keeps_secrets(edit db: State, user: User, now: Now, secret: Hidden) -> ProofOnly<Bool>
    fails nothing {
  claim result

  before = outcome(() => account.me(user, db))
  change_unseen(edit db, user, now, secret)
  after = outcome(() => account.me(user, db))
  proof_only(identical(before, after))
}

pub fn calendar_keeps_secrets(
  edit db: State,
  user: User,
  now: Now,
  secret: Hidden,
) -> ProofOnly<Bool> fails nothing {
  claim result

  before = outcome(() => calendar.season(user, db, now))
  change_unseen(edit db, user, now, secret)
  after = outcome(() => calendar.season(user, db, now))
  proof_only(identical(before, after))
}

pub fn roster_keeps_secrets(
  edit db: State,
  user: User,
  now: Now,
  secret: Hidden,
  date: Date?,
) -> ProofOnly<Bool> fails nothing {
  claim result

  before = outcome(() => gate.roster(user, db, now, date))
  change_unseen(edit db, user, now, secret)
  after = outcome(() => gate.roster(user, db, now, date))
  proof_only(identical(before, after))
}

pub fn ours_keeps_secrets(edit db: State, user: User, now: Now, secret: Hidden) -> ProofOnly<Bool>
    fails nothing {
  claim result

  before = outcome(() => guests.ours(user, db, now))
  change_unseen(edit db, user, now, secret)
  after = outcome(() => guests.ours(user, db, now))
  proof_only(identical(before, after))
}

pub fn of_household_keeps_secrets(
  edit db: State,
  user: User,
  now: Now,
  secret: Hidden,
  id: Text,
) -> ProofOnly<Bool> fails nothing {
  claim result

  if user.role >= Role.manager.rank() { return proof_only(true) }  // Nothing is hidden from them.

  before = outcome(() => guests.of_household(user, db, now, id))
  change_unseen(edit db, user, now, secret)
  after = outcome(() => guests.of_household(user, db, now, id))
  proof_only(identical(before, after))
}

pub fn repeats_keep_secrets(
  edit db: State,
  user: User,
  now: Now,
  secret: Hidden,
  date: Date,
) -> ProofOnly<Bool> fails nothing {
  claim result

  before = outcome(() => moving.repeats(user, db, now, date))
  change_unseen(edit db, user, now, secret)
  after = outcome(() => moving.repeats(user, db, now, date))
  proof_only(identical(before, after))
}

// Anyone but a manager gets the same replies, whichever ticks have been taken back.
pub fn queries_hide_ticks_taken_back(
  edit db: State,
  user: User,
  now: Now,
  take others: store.Table<(Text, Text), Moment>,
  date: Date?,
) -> ProofOnly<Bool> fails nothing {
  claim result

  if user.role >= Role.manager.rank() { return proof_only(true) }

  me = outcome(() => account.me(user, db))
  season = outcome(() => calendar.season(user, db, now))
  roster = outcome(() => gate.roster(user, db, now, date))

  db.ticks_taken_back = others
  me_after = outcome(() => account.me(user, db))
  season_after = outcome(() => calendar.season(user, db, now))
  roster_after = outcome(() => gate.roster(user, db, now, date))
  proof_only(
    identical(me, me_after) and identical(season, season_after) and identical(roster, roster_after)
  )
}

// The same goes for the other two queries.
pub fn statements_hide_ticks_taken_back(
  edit db: State,
  user: User,
  now: Now,
  take others: store.Table<(Text, Text), Moment>,
  id: Text,
) -> ProofOnly<Bool> fails nothing {
  claim result

  if user.role >= Role.manager.rank() { return proof_only(true) }

  ours = outcome(() => guests.ours(user, db, now))
  of_household = outcome(() => guests.of_household(user, db, now, id))

  db.ticks_taken_back = others
  ours_after = outcome(() => guests.ours(user, db, now))
  of_household_after = outcome(() => guests.of_household(user, db, now, id))
  proof_only(identical(ours, ours_after) and identical(of_household, of_household_after))
}

// And for the one that the move sheet calls.
pub fn repeats_hide_ticks_taken_back(
  edit db: State,
  user: User,
  now: Now,
  take others: store.Table<(Text, Text), Moment>,
  date: Date,
) -> ProofOnly<Bool> fails nothing {
  claim result

  if user.role >= Role.manager.rank() { return proof_only(true) }

  before = outcome(() => moving.repeats(user, db, now, date))
  db.ticks_taken_back = others
  after = outcome(() => moving.repeats(user, db, now, date))
  proof_only(identical(before, after))
}

// These three give the same replies, whoever is on the waiting lists.
pub fn queries_hide_waiting_names(
  edit db: State,
  user: User,
  now: Now,
  take others: store.Table<Text, List<Private<Guest>>>,
  date: Date?,
) -> ProofOnly<Bool> fails nothing {
  claim result

  me = outcome(() => account.me(user, db))
  season = outcome(() => calendar.season(user, db, now))
  roster = outcome(() => gate.roster(user, db, now, date))

  db.waiting_names = others
  me_after = outcome(() => account.me(user, db))
  season_after = outcome(() => calendar.season(user, db, now))
  roster_after = outcome(() => gate.roster(user, db, now, date))
  proof_only(
    identical(me, me_after) and identical(season, season_after) and identical(roster, roster_after)
  )
}

pub fn ours_hides_waiting_names(
  edit db: State,
  user: User,
  now: Now,
  wait_id: Text,
  take party: List<Private<Guest>>,
) -> ProofOnly<Bool> fails nothing {
  claim result

  wait = db.waits.get(wait_id) else return proof_only(true)
  if is_insider(db, user, wait.household_id) { return proof_only(true) }

  before = outcome(() => guests.ours(user, db, now))
  db.waiting_names.put(wait_id, party)
  after = outcome(() => guests.ours(user, db, now))
  proof_only(identical(before, after))
}

pub fn of_household_hides_waiting_names(
  edit db: State,
  user: User,
  now: Now,
  wait_id: Text,
  take party: List<Private<Guest>>,
  id: Text,
) -> ProofOnly<Bool> fails nothing {
  claim result

  wait = db.waits.get(wait_id) else return proof_only(true)
  if is_insider(db, user, wait.household_id) { return proof_only(true) }

  before = outcome(() => guests.of_household(user, db, now, id))
  db.waiting_names.put(wait_id, party)
  after = outcome(() => guests.of_household(user, db, now, id))
  proof_only(identical(before, after))
}

pub fn repeats_hide_waiting_names(
  edit db: State,
  user: User,
  now: Now,
  wait_id: Text,
  take party: List<Private<Guest>>,
  date: Date,
) -> ProofOnly<Bool> fails nothing {
  claim result

  wait = db.waits.get(wait_id) else return proof_only(true)
  if is_insider(db, user, wait.household_id) { return proof_only(true) }

  before = outcome(() => moving.repeats(user, db, now, date))
  db.waiting_names.put(wait_id, party)
  after = outcome(() => moving.repeats(user, db, now, date))
  proof_only(identical(before, after))
}
