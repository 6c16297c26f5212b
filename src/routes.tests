// Plays generated steps on the server and on a plain list of guests, which is written from NOTES.md
// and shares no code with the server. Unlike a proof, this notices a call that panics, and a guest
// who is saved or listed wrongly. The last tests are of other rules that span several routes.
import calls { Edit, ExportCall, Seen }
import test_tabs { css }
import server/scenarios { TestClient, wait }
import ./booking { party, refusal }
import ./guests { Chosen, Visit, renaming }
import ./households { Details, find_id, resident }
import ./main { play }
import ./people { invited }
import ./seasons { march, open_pool }
import ./state { Name }

with scenarios

const prices = [1, 1, 1, 2, 2, 2, 5, 5]
const allowance = 12
const first_names: List<Name> = ["Al", "Bea", "Cal", "Dee", "Eve", "Flo"]

// There are few of each, so that steps often meet.
type Host = Int where 0 <= it <= 1
type DayOfMarch = Int where 1 <= it <= 2
type NameIndex = Int where 0 <= it <= 5
type PartySize = Int where 1 <= it <= 4

table Gatekeeper | shown_as: Str {
  manager        | "Pool manager admin@example.com"
  attendant      | "gus gus@example.com"
}

// A u8 picks one of the guests so far.
type Step =
  | book(Host, DayOfMarch, NameIndex, PartySize, is_price_stale: Bool)
  | cancel(Host, u8, u8?)
  | rename(Host, u8, NameIndex)
  | tick(u8, has_arrived: Bool)
  | stray_tap(u8, Gatekeeper)
  | close(DayOfMarch)
  | reopen(DayOfMarch)
  | sleep

type Steps = List<Step> where it.size <= 30

data Row { id: Text = "", host: Int, day: Int, name: Name, points: Int, visit: Visit = :expected }

fn Row.has_place(self) -> Bool { @visit is :expected | :arrived | :no_show }

type Pool {
  manager: TestClient,
  attendant: TestClient,
  hosts: List<TestClient>,
  today: Int = 1,
  closed: Set<Int> = Set(),
  rows: List<Row> = [],
  notices: Set<(Int, Int)> = Set(),          // by host and day
  taken_back: List<(Int, Gatekeeper)> = [],  // by row, with the latest first
}

fn Pool.left(self, host: Int) -> Int {
  allowance - @rows.filter(row => row.host == host and row.has_place()).sum(row => row.points)
}

fn Pool.on(self, day: Int) -> List<Row> { @rows.filter(row => row.day == day and row.has_place()) }

// Returns none if the call is refused. Any other failure, such as a panic, fails the test.
fn attempt<T: Owned>(client: TestClient, call: ExportCall<T>) -> T? {
  some(client.send(call) catch refusal {
    expect refusal.kind is :invalid | :not_found
    return none
  })
}

fn Pool.book(edit self, host: Host, day: Int, names: List<Name>, is_price_stale: Bool) {
  others = @on(day)
  fits = others.size + names.size <= prices.size
  cost = if fits { prices[others.size..others.size + names.size].sum() } else { 100 }
  is_repeat = others.any(row => row.host == host and names.has(row.name))
  is_open = day >= @today and not @closed.has(day)
  is_allowed = is_open and fits and cost <= @left(host) and not is_repeat and not is_price_stale

  shown = if is_price_stale { cost - 1 } else { cost }
  charged = attempt(@hosts[host], Server.booking.book(march(day), names, shown))
  expect charged == if is_allowed { some(cost) } else { none }
  if not is_allowed { return }

  _ = @notices.swap_remove((host, day))
  saved = @hosts[host].send(Server.guests.ours()).guests
  for i, name in names {
    id = saved[saved.size - names.size + i].id
    @rows.push(Row { id, host, day, name, points: prices[others.size + i] })
  }
}

fn Pool.cancel(edit self, host: Host, picked: [Int]) {
  is_allowed = Set.of(picked).size == picked.size
    and picked.all(i => @rows[i].host == host and @rows[i].visit is :expected)

  chosen = picked.map(i => Chosen { id: @rows[i].id, name: @rows[i].name })
  returned = attempt(@hosts[host], Server.guests.cancel(Seen.of(chosen)))
  expect returned == if is_allowed { some(picked.sum(i => @rows[i].points)) } else { none }
  if not is_allowed { return }
  for i in picked { @rows[i].visit = :canceled }
}

fn Pool.rename(edit self, host: Host, i: Int, name: Name) {
  row = copy @rows[i]
  is_repeat = @on(row.day).any(it => it.host == host and it.name == name and it.id != row.id)
  is_allowed = row.host == host and row.visit is :expected and not is_repeat
  saved = attempt(@hosts[host], Server.guests.rename(row.id, Edit.of(row.name, name)))
  expect (saved is not none) == is_allowed
  if is_allowed { @rows[i].name = name }
}

fn Pool.tick(edit self, i: Int, has_arrived: Bool, by: Gatekeeper) {
  row = copy @rows[i]
  is_allowed = row.day == @today and row.has_place() and (has_arrived or not @closed.has(row.day))
  staff = if by is :manager { @manager } else { @attendant }
  saved = attempt(staff, Server.gate.set_arrived(row.id, Seen.of(Text(row.name)), has_arrived))
  expect (saved is not none) == is_allowed
  if not is_allowed { return }

  @rows[i].visit = if has_arrived { :arrived } else { :expected }
  if row.visit is :arrived and not has_arrived {
    @taken_back.retain(line => line != (i, by))
    @taken_back.insert(0, (i, by))
  }
}

fn Pool.close(edit self, day: Int) {
  is_allowed = day >= @today and not @closed.has(day)
  count = @on(day).count(row => row.visit is :expected)
  saved = attempt(@manager, Server.closures.close(march(day), Seen.of(count), "Rain"))
  expect (saved is not none) == is_allowed
  if not is_allowed { return }

  @closed.add(day)
  for edit row in @rows {
    if row.day == day and row.visit is :expected {
      row.visit = :turned_away
      @notices.add((row.host, day))
    }
  }
}

fn Pool.take_step(edit self, step: Step) {
  count = @rows.size
  match step {
    :book(host, day, first, size, is_price_stale) => {
      names = List.filled_by(size, i => first_names[(first + i) % first_names.size])
      @book(host, day, names, is_price_stale)
    }
    :cancel(host, one, none) => @cancel(host, [one % count])
    :cancel(host, one, some(other)) => @cancel(host, [one % count, other % count])
    :rename(host, pick, name) => @rename(host, pick % count, first_names[name])
    :tick(pick, has_arrived) => @tick(pick % count, has_arrived, :manager)
    :stray_tap(pick, by) => {
      for has_arrived in [true, false] { @tick(pick % count, has_arrived, by) }
    }
    :close(day) => @close(day)
    :reopen(day) => {
      @manager.send(Server.closures.reopen(march(day), Seen.of("Rain")))
      _ = @closed.swap_remove(day)
    }
    :sleep => {
      wait(24h)
      @today += 1
      for edit row in @rows {
        if row.day < @today and row.visit is :expected { row.visit = :no_show }
      }
    }
  }
}

fn Pool.expect_same_lists(self) {
  for host, member in @hosts {
    ours = member.send(Server.guests.ours())
    expect ours.points_left == @left(host)
    expect @rows.filter(row => row.host == host) == ours.guests.map(it => {
      Row { id: it.id, host, day: it.date.day, name: it.name, points: it.points, visit: it.visit }
    })

    expect not ours.guests.any(it => it.shows_tick_taken_back)
  }

  season = @manager.send(Server.calendar.season()) else panic("the season has started")
  for day in 1..=2 {
    expect season.days[day - 1].booked == @on(day).size
    expect (season.days[day - 1].closed_for is not none) == @closed.has(day)
    roster = @manager.send(Server.gate.roster(march(day))) else panic("the season has started")
    expect roster.entries.map(it => "{it.name} {it.household} {it.arrived_at is not none}")
      == @on(day).map(row => "{row.name} House {row.host} {row.visit is :arrived}")

    lines = @manager.send(Server.guests.ticks_taken_back(march(day)))
    expect lines.map(it => "{it.name} {it.household} {it.by} {it.by_email} {it.visit.name}")
      == @taken_back.filter(((i, _)) => @rows[i].day == day).map(((i, by)) => {
        "{@rows[i].name} House {@rows[i].host} {by.shown_as} {@rows[i].visit.name}"
      })
  }
}

// Each run begins with guests of both households, one of whom has arrived.
const opening: List<Step> = [
  :book(0, 1, 0, 2, false), :book(1, 1, 0, 2, false), :book(0, 2, 0, 1, false), :tick(0, true),
]

fn Pool.new() -> Pool {
  Pool {
    manager: open_pool(),
    attendant: invited("gus", :attendant).0,
    hosts: [resident("ann", "House 0", allowance), resident("bo", "House 1", allowance)],
  }
}

fn compare(steps: List<Step>) {
  play(() => {
    var pool = Pool()
    for step in opening + steps {
      pool.take_step(step)
      pool.expect_same_lists()
    }
  })
}

test "the server agrees with a plain list of guests" (steps: Steps) {
  set_time_limit(5m)
  compare(steps)
}

test "it agrees on a day that fills, closes and reopens" {
  compare([
    :book(1, 1, 2, 4, false), :book(1, 1, 2, 3, false), :book(0, 1, 2, 2, false),
    :book(0, 1, 2, 1, false), :cancel(1, 2, 7), :rename(1, 3, 0), :close(1), :tick(0, false),
    :tick(0, true), :reopen(1), :tick(0, false), :book(0, 1, 1, 4, false), :sleep, :cancel(0, 4, 0),
    :tick(4, true),
  ])
}

test "it agrees on ticks that are taken back, whatever becomes of the guests" {
  compare([
    :stray_tap(0, :attendant), :stray_tap(1, :manager), :stray_tap(0, :manager),
    :stray_tap(0, :attendant), :stray_tap(2, :attendant), :stray_tap(4, :attendant),
    :cancel(0, 1, none), :rename(0, 0, 5), :tick(2, true), :sleep,
  ])
}

// ## The notices about closed days

fn Pool.expect_same_notices(self) {
  for host, member in @hosts {
    tab = member.open_tab("/guests")
    for day in 1..=2 {
      expect tab.texts(css(".alert")).any(notice => notice.contains("March {day} (Rain)"))
        == (day >= @today and @notices.has((host, day)))
    }

    tab.close()
  }
}

// Today closes and reopens. One household's first guest was in by then, and the other's last.
const storm: List<Step> = [:tick(3, true), :close(1), :reopen(1)]

type FewSteps = List<Step> where it.size <= 8

test "a household is told of a closing until it books that day again" (host: Host, steps: FewSteps)
    with test_tabs {
  set_time_limit(5m)
  play(() => {
    var pool = Pool()
    for step in opening + storm { pool.take_step(step) }
    pool.book(host, 1, ["Eve"], false)
    for step in steps {
      before = (copy pool.rows, copy pool.closed, pool.today)
      pool.take_step(step)

      // Opening the pages is slow, and many steps are refused.
      if (pool.rows, pool.closed, pool.today) != before { pool.expect_same_notices() }
    }
  })
}

// ## Names that read the same

// The ways in which a keyboard or a contact list may give one name.
const gaps: [Str] = [" ", "  ", "\t", "\u{a0}", "\u{3000}", " \u{200b} "]
const apostrophes: [Str] = ["'", "’", "‘", "ʼ"]
const edges: [Str] = ["", " ", "\u{200e}", "\u{202c} ", "\u{feff}"]
const zoes: [Str] = ["Zoë", "ZOË", "Zoe\u{308}", "Zo\u{ad}ë"]

data Spelling { start: u8, zoe: u8, gap: u8, apostrophe: u8, end: u8 }

fn pick(choices: [Str], number: u8) -> Text { choices[number % choices.size] }

fn Spelling.name(self) -> Name {
  first = "{pick(edges, @start)}{pick(zoes, @zoe)}"
  last = "O{pick(apostrophes, @apostrophe)}Neil{pick(edges, @end)}"
  "{first}{pick(gaps, @gap)}{last}"
}

// The proofs about repeated names use the code's own idea of when two are the same.
test "no route takes a name twice, however it's typed" (first: Spelling, second: Spelling) {
  set_time_limit(5m)
  play(() => {
    (manager, ann) = (open_pool(), resident("ann", "Rivera"))
    (taken, again) = (first.name(), second.name())
    expect ann.send(Server.booking.book(march(6), [copy taken, "Zoe O'Neil", "Zoë ONeil"], 3)) == 3
    expect refusal(ann, Server.booking.book(march(6), [copy again], 9)).contains("twice")
    expect refusal(ann, Server.booking.book(march(7), [copy taken, copy again], 9))
      .contains("twice")
    expect refusal(ann, renaming(ann, "Zoë ONeil", again)).contains("twice")

    manager.send(Server.households.add(taken, 30))
    id = find_id("Rivera") else panic("Ann lives there")
    edited =
      Edit.of(Details { name: "Rivera", allowance: 30 }, Details { name: again, allowance: 30 })
    expect refusal(manager, Server.households.add(again, 30)).contains("both be called")
    expect refusal(manager, Server.households.change(id, edited)).contains("both be called")
  })
}

// ## Names that can't be read

test "no guest is renamed to a name that can't be read, and no household gets one" {
  play(() => {
    (manager, bo) = (open_pool(), resident("bo", "Chen"))
    _ = bo.send(party(1, "Zoe"))
    chen = copy manager.send(Server.households.list())[0]
    for (name, why) in [("\u{2800}", "be seen"), ("\u{3164}", "be seen"), ("A\nB", "line break")] {
      edited = Edit.of(chen.details, Details { name, allowance: 30 })
      expect refusal(bo, renaming(bo, "Zoe", name)).contains(why)
      expect refusal(manager, Server.households.change(chen.id, edited)).contains(why)
    }

    for name in ["\u{2800}", "A\u{0}B", "A\rB"] {
      expect refusal(manager, Server.households.add("Okafor\n\n{name}", 30))
        .starts_with("The name on line 3")
    }

    expect manager.send(Server.households.list()) == [chen]
  })
}
