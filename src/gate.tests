import tasks
import test_tabs { BrowserTab, css }
import server/scenarios { TestClient, becomes_true, kill, now, start, wait }
import ../share/terms { Terms }
import ./account { joined }
import ./closures
import ./guests
import ./helpers {
  canceling, change_terms, find_id, march, march_terms, open_pool, party, points, refusal, renaming,
  resident, ticking,
}
import ./households
import ./main { play }
import ./people { id_of, invited }
import ./seasons
import ./state { Name }

with scenarios

// Returns Ann, who has booked Al and Bea for today and Cal for tomorrow, and the attendant.
fn host_and_attendant() -> (TestClient, TestClient) {
  _ = open_pool()
  ann = resident("ann", "Rivera")
  _ = ann.send(party(1, "Al Bea"))
  _ = ann.send(party(2, "Cal"))
  (ann, invited("gus", :attendant).0)
}

test "the attendant sees today's guests, finds one, and ticks them off" with test_tabs {
  play(() => {
    ((ann, gus), bo) = (host_and_attendant(), resident("bo", "Chen"))
    _ = bo.send(party(1, "Zoë Eve"))
    _ = bo.send(canceling(bo, "Eve"))
    tab = gus.open_tab("/")
    expect tab.texts(css("h3")) == ["Chen", "Rivera"]
    expect tab.texts(css(".name")) == ["Zoë", "Al", "Bea"]

    tab.click("Bea")
    expect tab.texts(css(".stats dd")) == ["3", "1", "2"]
    expect tab.texts(css(".tally")) == ["0 of 1 in", "1 of 2 in"]
    expect tab.has_text(css(".badge"), "3:00")

    tab.type("Find a guest or a household", "zoe")
    expect tab.texts(css(".name")) == ["Zoë"]
    tab.type("Find a guest or a household", "riv")
    expect tab.texts(css(".name")) == ["Al", "Bea"]
    tab.click("Bea")
    expect tab.texts(css(".stats dd")) == ["3", "0", "3"]
  })
}

test "a household sees that a guest has arrived, and their points are used" with test_tabs {
  play(() => {
    (ann, gus) = host_and_attendant()
    gus.send(ticking(ann, "Al"))
    tab = ann.open_tab("/guests")
    expect tab.texts(css(".card .badge")) == ["Arrived"]
    expect tab.texts(css(".stats dd")) == ["27", "0", "2", "1", "30"]
    expect not tab.is_visible("Cancel Al") and not tab.is_visible("Cancel 2 guests")
  })
}

test "the gate's list follows new bookings, and turns over at midnight" with test_tabs {
  play(() => {
    (ann, gus) = host_and_attendant()
    wait(20h + 58m)
    tab = gus.open_tab("/gate")
    _ = ann.send(party(1, "Dee"))
    expect becomes_true(5s, () => tab.texts(css(".name")) == ["Al", "Bea", "Dee"])
    wait(2m)
    expect becomes_true(5s, () => tab.texts(css(".name")) == ["Cal"])
  })
}

test "a tick is stopped once if the name has just changed under it" with test_tabs {
  play(() => {
    (ann, gus) = host_and_attendant()
    tab = gus.open_tab("/gate")
    _ = ann.send(renaming(ann, "Al", "Dee"))
    wait(5s)
    tab.click("Dee")
    expect not tab.is_checked("Dee") and tab.has_text(css("body"), "has changed since")
    tab.click("Dee")
    expect tab.texts(css(".tally")) == ["1 of 2 in"]
  })
}

test "the first tick is saved once a new name has been on the list for ten seconds" with test_tabs {
  delay = each(10s, 10m)
  play(() => {
    (_, ann, (gus, _)) = (open_pool(), resident("ann", "Rivera"), invited("gus", :attendant))
    _ = ann.send(party(1, "Maya Theo"))
    tab = gus.open_tab("/gate")
    _ = ann.send(renaming(ann, "Theo", "Sam"))
    expect becomes_true(5s, () => tab.is_visible("Sam"))
    wait(delay)
    tab.click("Sam")
    expect tab.is_checked("Sam") and tab.texts(css(".tally")) == ["1 of 2 in"]
    expect refusal(ann, canceling(ann, "Sam")) == "Sam has already arrived."
    expect points(ann) == (28, 0)
  })
}

test "a tick that arrives just after its guest is renamed is refused" with test_tabs {
  play(() => {
    (_, ann, (gus, _)) = (open_pool(), resident("ann", "Rivera"), invited("gus", :attendant))
    _ = ann.send(party(1, "Maya Theo"))
    tab = gus.open_tab("/gate")
    wait(each(1s, 10m))
    tab.set_network(:late_request(2s))
    tab.click("Theo")
    _ = ann.send(renaming(ann, "Theo", "Sam"))
    expect becomes_true(10s, () => tab.has_text(css("body"), "place has been given to Sam."))
    expect becomes_true(10s, () => tab.is_visible("Sam") and not tab.is_checked("Sam"))
    expect ann.send(Server.guests.ours()).guests.all(guest => guest.visit is :expected)
  })
}

test "a tick shows at once, and goes back if it can't be saved" with test_tabs {
  play(() => {
    tab = host_and_attendant().1.open_tab("/gate")
    tab.set_network(:offline)
    tab.click("Al")
    expect tab.is_checked("Al")
    wait(1m)
    expect not tab.is_checked("Al") and tab.has_text(css("body"), "The server can't be reached")
  })
}

test "the gate refuses a guest who was canceled or swapped, or has another day" {
  play(() => {
    (ann, gus) = host_and_attendant()
    stale = ticking(ann, "Bea")
    _ = ann.send(canceling(ann, "Al"))
    _ = ann.send(renaming(ann, "Bea", "Dee"))
    expect refusal(gus, ticking(ann, "Al")) == "Al has been canceled."
    expect refusal(gus, stale) == "That guest's place has been given to Dee."
    expect refusal(gus, ticking(ann, "Cal")) == "That guest isn't on today's list."
  })
}

test "a guest who has arrived can't be canceled or renamed, and keeps their first time" {
  play(() => {
    (ann, gus) = host_and_attendant()
    gus.send(ticking(ann, "Al"))
    first = gus.send(Server.gate.roster(none))
    wait(1h)
    gus.send(ticking(ann, "Al"))
    expect gus.send(Server.gate.roster(none)) == first
    expect refusal(ann, canceling(ann, "Bea Al")) == "Al has already arrived."
    expect refusal(ann, renaming(ann, "Al", "Dee")) == "Al has already arrived."
    expect points(ann) == (27, 0)
  })
}

test "if a tick and a cancellation race, just one of them is saved" {
  play(() => {
    (ann, gus) = host_and_attendant()
    (tick, cancellation) = (ticking(ann, "Al"), canceling(ann, "Al"))
    replies = simulate(only: [], () => {
      tasks.map_index(2, i => if i == 0 {
        gus.post_call(tick)
      } else {
        ann.post_call(cancellation)
      })
    })

    expect replies.count(reply => reply.status() == 200) == 1
    expect points(ann) == (if replies[0].status() == 200 { 27 } else { 28 }, 0)
  })
}

test "only staff work the gate, and an attendant sees only today" {
  play(() => {
    (ann, gus) = host_and_attendant()
    expect gus.send(Server.gate.roster(march(2))) fails e and e.kind is :forbidden
    for outsider in [copy ann, joined("mal")] {
      expect outsider.send(Server.gate.roster(none)) fails e and e.kind is :forbidden
      expect outsider.send(ticking(ann, "Al")) fails e and e.kind is :forbidden
    }
  })
}

// ## A list that's open all day

type Seat = Int where 0 <= it <= 1
type Pause = moment | ten_seconds | ten_minutes
type GateStep = rename(Seat) | tap(Seat) | tap_elsewhere(Seat) | book_another | pause(Pause)
type GateSteps = List<GateStep> where it.size <= 12

// `since` is when the list first showed this name, in milliseconds.
data Shown { name: Name, since: Int, has_arrived: Bool = false }

// Only a tap on a name that has just appeared may be stopped, and then the attendant is told.
fn tap(tab: BrowserTab, host: TestClient, edit guest: Shown) {
  is_settled = now() - guest.since >= 10_000
  tab.click(guest.name)
  saved = host.send(Server.guests.ours()).guests.first_where(it => it.name == guest.name)
  has_arrived = saved?.visit == :arrived
  expect tab.is_checked(guest.name) == has_arrived
  if has_arrived == guest.has_arrived {
    expect not is_settled and tab.has_text(css("body"), "has changed since")
  }

  guest.has_arrived = has_arrived
}

test "a tap on a name that has been shown for ten seconds is saved, whatever came before" (
  steps: GateSteps,
) with test_tabs {
  set_time_limit(5m)
  play(() => {
    (manager, ann) = (open_pool(), resident("ann", "Rivera"))
    _ = ann.send(party(1, "Maya Theo"))
    tab = invited("gus", :attendant).0.open_tab("/gate")
    var shown = [Shown { name: "Maya", since: 0 }, Shown { name: "Theo", since: 0 }]
    for i, step in steps + [:pause(:ten_seconds), :tap(0), :tap(1)] {
      name: Name = "Guest{i}"
      match step {
        :rename(seat) => {
          if shown[seat].has_arrived { continue }
          _ = ann.send(renaming(ann, shown[seat].name, name))
          expect becomes_true(5s, () => tab.is_visible(name))
          shown[seat] = Shown { name, since: now() }
        }
        :tap(seat) => tap(tab, ann, edit shown[seat])
        :tap_elsewhere(seat) => {
          edit guest = shown[seat]
          guest.has_arrived = not guest.has_arrived
          manager.send(ticking(ann, guest.name, guest.has_arrived))
          expect becomes_true(5s, () => tab.is_checked(guest.name) == guest.has_arrived)
        }
        :book_another => if i < 6 { _ = ann.send(party(1, name)) }
        :pause(:moment) => wait(3s)
        :pause(:ten_seconds) => wait(10s)
        :pause(:ten_minutes) => wait(10m)
      }
    }
  })
}

// ## Ticks that are taken back

// Returns the manager, Ann, who is an attendant and a Rivera, and Bo, who is a Chen. It's then
// 10:00 at the pool.
fn manager_ann_and_bo() -> (TestClient, TestClient, TestClient) {
  (manager, bo) = (open_pool(last_day: 31), resident("bo", "Chen"))
  manager.send(Server.households.add("Rivera", 30))
  (ann, _) = invited("ann", :attendant, household_id: find_id("Rivera"))
  wait(7h)
  (manager, ann, bo)
}

fn tick_and_take_back(staff: TestClient, host: TestClient, name: Text) {
  for has_arrived in [true, false] { staff.send(ticking(host, name, has_arrived)) }
}

// The lines on the manager's page for March 1.
fn lines_shown(manager: TestClient) -> List<Text> {
  tab = manager.open_tab("/days/2027-03-01")
  cells = tab.texts(css("tbody td"))
  expect tab.is_visible("Monday, March 1")
  expect tab.has_text(css("main"), "Ticks taken back") == (cells.size > 0)
  tab.close()
  List.filled_by(cells.size / 6, i => cells[6 * i..6 * i + 6].join(", ").replace("\u{202f}", " "))
}

// Whether the manager's page for a household marks this guest.
fn is_marked(manager: TestClient, household: Str, name: Str) -> Bool {
  tab = manager.open_tab("/households/{find_id(household) else panic("there's no such household")}")
  rows = tab.texts(css("tbody tr, .card li")).filter(row => row.starts_with(name))
  tab.close()
  expect rows.size == 1
  rows[0].contains("Tick taken back")
}

test "the manager sees that an attendant unticked and canceled her own guest" with test_tabs {
  play(() => {
    (manager, ann, _) = manager_ann_and_bo()
    expect ann.send(party(1, "Maya Theo")) == 2
    ann.send(ticking(ann, "Maya"))
    wait(6h)
    ann.send(ticking(ann, "Maya", false))
    expect ann.send(canceling(ann, "Maya")) == 1 and points(ann) == (29, 0)
    gate = ann.open_tab("/gate")
    expect gate.texts(css(".name")) == ["Theo"]
    gate.close()
    expect lines_shown(manager) == ["Maya, Rivera, ann, ann@example.com, 4:00 PM, Canceled"]
    expect is_marked(manager, "Rivera", "Maya") and not is_marked(manager, "Rivera", "Theo")

    manager.send(Server.people.set_disabled(id_of(manager, "ann"), true))
    wait(12h)
    kill()
    start([])
    expect lines_shown(manager) == ["Maya, Rivera, ann, ann@example.com, 4:00 PM, Canceled"]
    expect is_marked(manager, "Rivera", "Maya") and not is_marked(manager, "Rivera", "Theo")
  })
}

test "each person who took a tick back has one line, which only managers see" with test_tabs {
  play(() => {
    (manager, ann, bo) = manager_ann_and_bo()
    _ = bo.send(party(1, "Zoe"))
    for staff in [copy ann, copy ann, copy manager] {
      tick_and_take_back(staff, bo, "Zoe")
      wait(5m)
    }

    ann.send(ticking(bo, "Zoe"))
    expect lines_shown(manager) == [
      "Zoe, Chen, Pool manager, admin@example.com, 10:10 AM, Arrived",
      "Zoe, Chen, ann, ann@example.com, 10:05 AM, Arrived",
    ]
    expect is_marked(manager, "Chen", "Zoe")

    for (outsider, address) in [(ann, "/gate"), (bo, "/guests")] {
      expect outsider.send(Server.guests.ticks_taken_back(march(1))) fails e
        and e.kind is :forbidden
      tab = outsider.open_tab(address)
      expect tab.screen().contains("Zoe") and not tab.screen().contains("taken back")
      tab.visit("/days/2027-03-01")
      expect not tab.received_text().contains("Pool manager")
      expect not tab.received_text().contains("admin@example.com")
    }
  })
}

test "taking back a tick that isn't there, or being refused, adds no line" with test_tabs {
  play(() => {
    (manager, ann, bo) = manager_ann_and_bo()
    _ = bo.send(party(1, "Zoe Eli"))
    ann.send(ticking(bo, "Eli", false))
    ann.send(ticking(bo, "Zoe"))
    manager.send(Server.closures.close(march(1), Seen.of(1), "Rain"))
    expect refusal(ann, ticking(bo, "Zoe", false)).starts_with("Today is closed.")
    expect lines_shown(manager).is_empty()
  })
}

test "a line follows its guest through a new name and a closing, and outlasts the season"
    with test_tabs {
  play(() => {
    (manager, ann, bo) = manager_ann_and_bo()
    _ = bo.send(party(1, "Zoe"))
    tick_and_take_back(ann, bo, "Zoe")
    _ = bo.send(renaming(bo, "Zoe", "Noor"))
    expect lines_shown(manager) == ["Noor, Chen, ann, ann@example.com, 10:00 AM, Expected"]

    manager.send(Server.closures.close(march(1), Seen.of(1), "Rain"))
    expect manager.post_call(Server.people.withdraw(id_of(manager, "ann"))).status() == 409
    wait(24h)
    change_terms(manager, march_terms(last_day: 1))
    manager.send(Server.seasons.start(Terms { ..march_terms(), opens: march(2) }))
    expect lines_shown(manager) == ["Noor, Chen, ann, ann@example.com, 10:00 AM, Day closed"]
  })
}

test "if two people take a tick back at once, just one of them has a line" {
  play(() => {
    (manager, ann, bo) = manager_ann_and_bo()
    _ = bo.send(party(1, "Zoe"))
    ann.send(ticking(bo, "Zoe"))
    (staff, call) = ([copy manager, ann], ticking(bo, "Zoe", false))
    replies = simulate(only: [], () => tasks.map_index(2, i => staff[i].post_call(call)))
    expect replies.all(reply => reply.status() == 200)
    expect manager.send(Server.guests.ticks_taken_back(march(1))).size == 1
  })
}
