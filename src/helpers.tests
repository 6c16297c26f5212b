// What the scenes share. They get their accounts from account.tests and people.tests, and older
// data from older_data.tests. In their pool, a day's places cost 1, 1, 1, 2, 2, 2, 5 and 5.
import calls { Edit, ExportCall, Seen }
import time { Date }
import server/scenarios { TestClient }
import ../share/pricing { small_pool }
import ../share/terms { Terms }
import ./account { signed_in }
import ./booking
import ./gate
import ./guests { Chosen }
import ./households { Details }
import ./moving { Moved }
import ./people { invited }
import ./seasons
import ./state { Name, Points }
import ./waiting

// ## Setting up

// A scene starts on Monday, March 1, 2027, just after 09:00 UTC, which is 03:00 at the pool.
pub fn march(day: Int) -> Date { Date.of(2027, 3, day) else panic("March has no such day") }

pub fn march_terms(last_day: Int = 14) -> Terms {
  Terms {
    opens: march(1),
    closes: march(last_day),
    time_zone: "America/Chicago",
    pricing: small_pool(),
  }
}

// Starts a season, and returns the manager.
pub fn open_pool(last_day: Int = 14) -> TestClient {
  manager = signed_in("admin")
  manager.send(Server.seasons.start(march_terms(last_day)))
  manager
}

pub fn change_terms(manager: TestClient, terms: Terms) {
  _ = manager.send(Server.seasons.change(Edit.of(saved_terms(manager), terms)))
}

// Returns someone who lives in this household, which is added if it's new.
pub fn resident(name: Str, household: Str, allowance: Points = 30) -> TestClient {
  if find_id(household) is none {
    signed_in("admin").send(Server.households.add(household, allowance))
  }

  invited(name, household_id: find_id(household)).0
}

// Returns the manager, Ann, who is a Rivera, and Bo, who is a Chen and has 11 points left.
pub fn full_saturday() -> (TestClient, TestClient, TestClient) {
  (manager, ann, bo) = (open_pool(last_day: 31), resident("ann", "Rivera"), resident("bo", "Chen"))
  _ = bo.send(party(6, "A B C D E F G H"))
  (manager, ann, bo)
}

// ## Calls to send

// A party whose guests are named by the words of `names`.
pub fn party(day: Int, names: Str, shown: Int = 100) -> ExportCall<Int> {
  Server.booking.book(march(day), named(names), shown)
}

fn named(names: Str) -> List<Name> {
  names.words().list().map(word => Name.of(word) else panic("that isn't a name"))
}

pub fn joining(names: Str, ceiling: Int, day: Int = 6) -> ExportCall<Text> {
  Server.waiting.join(march(day), named(names), ceiling)
}

pub fn canceling(host: TestClient, names: Str) -> ExportCall<Int> {
  Server.guests.cancel(Seen.of(chosen(host, names)))
}

pub fn renaming(host: TestClient, name: Name, new_name: Name) -> ExportCall<Name> {
  Server.guests.rename(find_guest(host, name).id, Edit.of(name, new_name))
}

pub fn moving_to(host: TestClient, names: Str, day: Int, shown: Int = 100) -> ExportCall<Moved> {
  Server.moving.move(Seen.of(chosen(host, names)), march(day), shown)
}

pub fn ticking(host: TestClient, name: Text, has_arrived: Bool = true) -> ExportCall<()> {
  Server.gate.set_arrived(find_guest(host, name).id, Seen.of(name), has_arrived)
}

// The household keeps its name unless it's given a new one.
pub fn changing(
  manager: TestClient,
  household: Str,
  allowance: Points,
  new_name: Name? = none,
) -> ExportCall<Details> {
  id = find_id(household) else panic("there's no such household")
  saved = manager.send(Server.households.one(id)).details
  Server.households.change(id, Edit.of(saved, Details {
    name: new_name else saved.name,
    allowance,
  }))
}

// ## Reading back

pub fn refusal<T: Owned>(client: TestClient, call: ExportCall<T>) -> Text {
  _ = client.send(call) catch error { return error.message }
  "It wasn't refused."
}

// What the member's household has left, and what it has set aside.
pub fn points(member: TestClient) -> (Int, Int) {
  ours = member.send(Server.guests.ours())
  (ours.points_left, ours.set_aside)
}

// The household's guests who weren't canceled, each with their day and what they cost, as in
// "Maya 6 2". One who is no longer expected also has what became of them, as in "Maya 6 2 arrived".
pub fn bookings(member: TestClient) -> List<Text> {
  member.send(Server.guests.ours()).guests.filter(it => it.visit is not :canceled).map(it => {
    fate: Text = if it.visit is :expected { "" } else { " {it.visit.name}" }
    "{it.name} {it.date.day} {it.points}{fate}"
  })
}

// The gate's list for a day.
pub fn guests_on(staff: TestClient, day: Int) -> List<gate.Entry> {
  staff.send(Server.gate.roster(march(day)))?.entries else panic("there's no season")
}

pub fn saved_terms(manager: TestClient) -> Terms {
  manager.send(Server.seasons.current())?.terms else panic("there's no season")
}

pub fn find_id(household: Str) -> Text? {
  signed_in("admin")
    .send(Server.households.list())
    .first_where(it => it.details.name == household)?.id
}

// The latest of the household's guests who has this name.
pub fn find_guest(host: TestClient, name: Str) -> Chosen {
  guest = host.send(Server.guests.ours()).guests.last_where(it => it.name == name)
  Chosen { id: guest?.id else panic("there's no such guest"), name }
}

pub fn chosen(host: TestClient, names: Str) -> List<Chosen> {
  names.words().list().map(name => find_guest(host, name))
}

// Chooses everyone on the gate's list, to cancel or move them.
pub fn everyone_on(staff: TestClient, day: Int) -> Seen<List<Chosen>> {
  Seen.of(guests_on(staff, day).map(it => Chosen { id: it.id, name: it.name }))
}
