// Who may see and do what. Queries and mutations get their rows from these functions, and don't
// test the user themselves. Only a manager's request has a `Staff`.
import calls
import time { Date }
import server/backend { Staff, User }
import server/private_rows { Private }
import ./roles { Role }
import ./state { Guest, Household, Name, Pass, Season, State, Wait }

pub fn may_book(db: State, user: User) -> Bool { db.memberships.has(user.id) }
pub fn may_work_gate(user: User) -> Bool { user.role >= Role.attendant.rank() }
pub fn may_manage(user: User) -> Bool { user.role >= Role.manager.rank() }

// ## The season

pub fn season(db: State) -> Season {
  db.season else fail calls.invalid("The manager hasn't started a season yet.")
}

// For those who may see how full each day is.
pub fn season_to_browse(db: State, user: User) -> Season? {
  if not may_manage(user) { _ = own_household(db, user) }
  db.season
}

// ## Households

// The right to see one household's guests and points. Only this module can make one.
pub check HouseholdKey { pub readonly id: Text }

pub fn own_household(db: State, user: User) -> HouseholdKey {
  claim if succeeds { db.memberships.get(user.id) == result.id }

  id = db.memberships.get(user.id)
    else fail calls.forbidden("Ask the manager to put you in a household.")
  HouseholdKey { id }
}

pub fn household_key(db: State, user: User, id: Str) -> HouseholdKey {
  claim if succeeds {
    user.role >= Role.manager.rank() or db.memberships.get(user.id) == result.id
  }

  if not may_manage(user) and db.memberships.get(user.id) != id {
    fail calls.not_found("There's no such household.")
  }

  HouseholdKey { id }
}

pub fn key_for_manager(_manager: Staff, id: Str) -> HouseholdKey { HouseholdKey { id } }

pub fn household_of(db: State, key: HouseholdKey) -> Household {
  db.households.get(key.id) else fail calls.not_found("There's no such household.")
}

pub fn all_households(db: State, _manager: Staff) -> List<(Text, Household)> {
  db.households.all_by(it => it.order).to_list()
}

pub fn household(db: State, _manager: Staff, id: Str) -> Household {
  db.households.get(id) else fail calls.not_found("There's no such household.")
}

// ## Guests

pub data NamedPass { id: Text, name: Name, pass: Pass }

// The household's guests this season, in the order that they were booked.
pub fn guests_of(db: State, key: HouseholdKey) -> List<NamedPass> {
  claim before private_rows.read_as(owner) { owner == key.id }
  claim every guest in result { is_saved(db, guest) and is_hosted(db, guest.pass, key.id) }
  claim every id: Text {
    if db.passes.row(id) is some(pass) and is_hosted(db, pass, key.id) {
      any guest in result { guest.id == id }
    }
  }

  current = db.season else return []
  reader = private_rows.read_as(key.id)
  rows = db.passes.all_with_key(it => it.account, (key.id, current.number)).to_list()
  rows.map(((id, pass)) => with_name(db, reader, id, pass))
}

spec fn is_saved(db: State, guest: NamedPass) -> Bool {
  db.passes.row(guest.id) == guest.pass and db.guest_name(guest.id) == guest.name
}

spec fn is_hosted(db: State, pass: Pass, household_id: Text) -> Bool {
  pass.household_id == household_id and db.season?.number == pass.season
}

// The household's passes for `first` and later days, by id, whichever season they were booked in.
pub fn passes_from(db: State, key: HouseholdKey, first: Date) -> List<(Text, Pass)> {
  claim every it in result { db.passes.row(it.0) == it.1 and it.1.household_id == key.id }
  claim every id: Text {
    if db.passes.row(id) is some(pass) and pass.household_id == key.id and first <= pass.date {
      any it in result { it.0 == id }
    }
  }

  db.passes.all_by(it => it.account).under(key.id).to_list().filter(((_, it)) => first <= it.date)
}

// Returns a guest whom the user may rename or cancel.
pub fn guest_to_change(db: State, user: User, id: Str, now: Moment) -> NamedPass {
  claim before private_rows.read_as(owner) {
    user.role >= Role.manager.rank() or db.memberships.get(user.id) == owner
  }

  missing = calls.not_found("That guest isn't on your list.")
  pass = db.passes.get(id) else fail missing
  if not may_manage(user) and db.memberships.get(user.id) != pass.household_id { fail missing }

  current = season(db)
  if pass.season != current.number { fail missing }

  guest = with_name(db, private_rows.read_as(pass.household_id), id, pass)
  if why_not_change(user, pass, current.today(now)) is some(reason) {
    fail calls.invalid("{guest.name} {reason}.")
  }

  guest
}

// Returns a guest whom the user may move. A move books, so this asks more of a manager than
// canceling does.
pub fn guest_to_move(db: State, user: User, id: Str, now: Moment) -> NamedPass {
  guest = guest_to_change(db, user, id, now)
  if not may_move(db, user, guest.pass.household_id) {
    fail calls.forbidden("A move spends a household's points, so only its members can make one.")
  }

  if guest.pass.date < season(db).today(now) {
    fail calls.invalid("{guest.name} was booked for a day that has passed.")
  }

  guest
}

pub fn may_move(db: State, user: User, household_id: Str) -> Bool {
  db.memberships.get(user.id) == household_id
}

// A household's list asks this too, so the page offers only what the server would allow.
pub fn why_not_change(user: User, pass: Pass, today: Date) -> Str? {
  match pass.status {
    :expected if today <= pass.date or may_manage(user) => none
    :expected => "was booked for a day that has passed"
    :arrived(_) => "has already arrived"
    else => "has already been canceled"
  }
}

fn with_name(db: State, reader: private_rows.Reader, id: Str, pass: Pass) -> NamedPass {
  stored = db.guest_names.get(id) else panic("a pass is saved with its guest's name")
  guest = stored.read(reader) else panic("a name belongs to its pass's household")
  NamedPass { id, name: guest.name, pass }
}

// ## Waiting lists

// The names in one of the household's parties that is waiting.
pub fn names_in(db: State, key: HouseholdKey, wait_id: Str) -> List<Name> {
  unseal(key, db.waiting_names.get(wait_id) else panic("a wait has its names until it ends"))
}

pub fn unseal(key: HouseholdKey, party: [Private<Guest>]) -> List<Name> {
  claim before private_rows.read_as(owner) { owner == key.id }
  claim every name: Name {
    result.has(name) == any stored in party {
      stored.read(private_rows.read_as(stored.owner))?.name == name
    }
  }

  reader = private_rows.read_as(key.id)
  party.map(stored => stored.read(reader)?.name else panic("a name belongs to its household"))
}

pub data WaitingGuest { name: Name, date: Date }

// The household's guests who wait for this day, or with none, for any day.
pub fn waiting_guests(
  db: State,
  key: HouseholdKey,
  now: Moment,
  only_day: Date?,
) -> List<WaitingGuest> {
  claim every guest: WaitingGuest {
    result.has(guest)
      == ((only_day is none or only_day == guest.date)
        and db.has_waiting_guest(key.id, guest.date, now, guest.name))
  }

  parties = db.waiting_of(key.id, now).filter(((_, it)) => only_day is none or only_day == it.date)
  prove every guest: WaitingGuest {
    parties.any(((id, wait)) => wait.date == guest.date and db.is_waiting_name(id, guest.name))
      == ((only_day is none or only_day == guest.date)
        and db.has_waiting_guest(key.id, guest.date, now, guest.name))
  }

  // The proofs in privacy.stet can't follow this as one `flat_map`.
  parties.map(((id, wait)) => guests_in(db, key, id, wait.date)).flatten()
}

fn guests_in(db: State, key: HouseholdKey, wait_id: Text, date: Date) -> List<WaitingGuest> {
  claim every guest: WaitingGuest {
    result.has(guest) == (guest.date == date and db.is_waiting_name(wait_id, guest.name))
  }

  names_in(db, key, wait_id).map(name => WaitingGuest { name, date })
}

// The household's waits by id, in order of joining, including those that were booked or have ended.
pub fn all_waits_of(db: State, key: HouseholdKey) -> List<(Text, Wait)> {
  db.waits.all_with_key(it => it.household, key.id).to_list()
}

// The guests who got in from this wait and still have those places, in order. There are none if the
// person has left the party's household since their mail was queued.
pub fn guests_to_mail(db: State, account_id: Str, wait_id: Text) -> List<NamedPass> {
  claim every guest in result {
    is_saved(db, guest)
      and guest.pass.wait_id == wait_id
      and guest.pass.status is :expected | :arrived(_)
      and db.memberships.get(account_id) == guest.pass.household_id
  }

  claim every id: Text {
    if db.passes.row(id) is some(pass)
        and pass.wait_id == wait_id
        and pass.status is :expected | :arrived(_)
        and db.memberships.get(account_id) is some(household_id)
        and is_hosted(db, pass, household_id) {
      any guest in result { guest.id == id }
    }
  }

  id = db.memberships.get(account_id) else return []
  guests_of(db, HouseholdKey { id })
    .filter(guest => guest.pass.wait_id == wait_id and guest.pass.status.counts())
}

// Returns a wait that the user may end, whatever its status.
pub fn wait_to_end(db: State, user: User, id: Str) -> Wait {
  missing = calls.not_found("That party isn't on the waiting list.")
  wait = db.waits.get(id) else fail missing
  if not may_manage(user) and not is_own_wait(db, user, wait) { fail missing }
  wait
}

pub fn is_own_wait(db: State, user: User, wait: Wait) -> Bool {
  db.memberships.get(user.id) == wait.household_id
}

// ## The gate

pub fn check_works_gate(user: User) {
  if not may_work_gate(user) { fail calls.forbidden("Only the pool's staff work the gate.") }
}

// Everyone who is booked for a day, and hasn't been canceled.
pub fn guests_on(db: State, user: User, date: Date, today: Date) -> List<NamedPass> {
  claim before private_rows.read_as(_) {
    user.role >= Role.manager.rank() or (user.role >= Role.attendant.rank() and date == today)
  }

  check_works_gate(user)
  if date != today and not may_manage(user) {
    fail calls.forbidden("Only a manager can see another day's guests.")
  }

  db.passes_on(date)
    .map(((id, pass)) => with_name(db, private_rows.read_as(pass.household_id), id, pass))
}

// Whoever may see a guest may know whose guest they are.
pub fn host_of(db: State, guest: NamedPass) -> Name {
  db.households.get(guest.pass.household_id)?.name
    else panic("a household that has booked is never removed")
}

// Returns a guest whom the user may tick off.
pub fn guest_at_gate(db: State, user: User, id: Str, now: Moment) -> NamedPass {
  claim before private_rows.read_as(_) { user.role >= Role.attendant.rank() }

  check_works_gate(user)
  missing = calls.not_found("That guest isn't on today's list.")
  pass = db.passes.get(id) else fail missing
  if pass.date != season(db).today(now) { fail missing }

  guest = with_name(db, private_rows.read_as(pass.household_id), id, pass)
  if not pass.status.counts() { fail calls.invalid("{guest.name} has been canceled.") }
  guest
}

// ## Ticks that were taken back

// `by` is an account's id, and `at` is when they last took this guest's tick back.
pub data Untick { guest: NamedPass, by: Text, at: Moment }

// This includes guests who were canceled since, and those of earlier seasons.
pub fn unticks_on(db: State, _manager: Staff, date: Date) -> List<Untick> {
  var unticks = List<Untick>()
  for (id, pass) in db.passes.all_with_key(it => it.date, date).to_list() {
    for ((_, by), at) in db.ticks_taken_back.all().under(id).to_list() {
      guest = with_name(db, private_rows.read_as(pass.household_id), id, pass)
      unticks.push(Untick { guest, by, at })
    }
  }

  unticks
}

// Whether this guest's tick was ever taken back, and the user may know it.
pub fn sees_untick(db: State, user: User, guest: NamedPass) -> Bool {
  may_manage(user) and db.ticks_taken_back.count_under(guest.id) > 0
}
