// A plain list of guests and waiting parties, which is written from NOTES.md and shares no code
// with the server. Each action is sent to the server too, and has to get the answer that's worked
// out here. Unlike a proof, this notices a call that panics, and a guest who is saved or listed
// wrongly.
import calls { Edit, ExportCall, Seen }
import test_tabs { css }
import server/scenarios { TestClient, wait }
import ../share/pricing { GuestCount, Price, Pricing }
import ../share/terms { Terms }
import ../share/wording
import ./booking
import ./calendar
import ./closures
import ./gate
import ./guests { Chosen, Visit }
import ./helpers { change_terms, march, march_terms, open_pool, resident }
import ./moving { Moved }
import ./people { invited }
import ./state { Name, Points }
import ./waiting
import ./waiting_mail { news }

pub table Gatekeeper | shown_as: Str {
  manager            | "Pool manager admin@example.com"
  attendant          | "gus gus@example.com"
}

pub data Row {
  id: Text = "",
  host: Int,
  day: Int,
  name: Name,
  points: Int,
  visit: Visit = :expected,
}

fn Row.has_place(self) -> Bool { @visit is :expected | :arrived | :no_show }

pub data Waiter { id: Text, host: Int, day: Int, names: List<Name>, ceiling: Int }

pub data Pool {
  manager: TestClient,
  attendant: TestClient,
  hosts: List<TestClient>,
  allowance: Int,
  prices: List<Int> = [1, 1, 1, 2, 2, 2, 5, 5],
  today: Int = 1,
  is_afternoon: Bool = false,
  line: List<Waiter> = [],
  ended: List<Waiter> = [],  // other than by their own households
  closed: Set<Int> = Set(),
  rows: List<Row> = [],
  notices: Set<(Int, Int)> = Set(),          // by host and day
  taken_back: List<(Int, Gatekeeper)> = [],  // by row, with the latest first
  admitted: List<List<Int>> = [],            // the rows of each party that got in
}

pub fn Pool.new(host_count: Int = 2, allowance: Points = 12) -> Pool {
  Pool {
    manager: open_pool(),
    attendant: invited("gus", :attendant).0,
    hosts: List.filled_by(host_count, i => resident("host{i}", "House {i}", allowance)),
    allowance,
  }
}

// ## What it knows

fn Pool.left(self, host: Int) -> Int {
  spent = @rows.filter(row => row.host == host and row.has_place()).sum(row => row.points)
  @allowance - spent - @set_aside(host)
}

fn Pool.set_aside(self, host: Int) -> Int {
  @line.filter(it => it.host == host).sum(it => it.ceiling)
}

// The household's names on this day, booked or waiting.
fn Pool.names_taken(self, host: Int, day: Int) -> List<Name> {
  @on(day).filter(row => row.host == host).map(row => row.name)
    + @line.filter(it => it.host == host and it.day == day).flat_map(it => it.names)
}

// The model's names are all in ASCII, and have single spaces.
fn is_same(one: Str, other: Str) -> Bool {
  one.replace(" ", "").equals_no_case_ascii(other.replace(" ", ""))
}

// It's none if the party doesn't fit.
fn Pool.cost(self, day: Int, size: Int) -> Int? {
  taken = @on(day).size
  if taken + size <= @prices.size { @prices[taken..taken + size].sum() } else { none }
}

fn Pool.on(self, day: Int) -> List<Row> { @rows.filter(row => row.day == day and row.has_place()) }

// ## What it does, on the server and here

// Returns none if the call is refused. Any other failure, such as a panic, fails the test.
fn attempt<T: Owned>(client: TestClient, call: ExportCall<T>) -> T? {
  some(client.send(call) catch refusal {
    expect refusal.kind is :invalid | :not_found
    return none
  })
}

pub fn Pool.book(edit self, host: Int, day: Int, names: List<Name>, is_price_stale: Bool) {
  fits = @cost(day, names.size) is not none
  cost = @cost(day, names.size) else 100
  is_repeat = @is_repeat(host, day, names)
  is_open = day >= @today and not @closed.has(day)
  is_allowed = is_open and fits and cost <= @left(host) and not is_repeat and not is_price_stale

  shown = if is_price_stale { cost - 1 } else { cost }
  charged = attempt(@hosts[host], Server.booking.book(march(day), names, shown))
  expect charged == if is_allowed { some(cost) } else { none }
  if is_allowed { @add_rows(host, day, names) }
}

fn Pool.is_repeat(self, host: Int, day: Int, names: [Name]) -> Bool {
  @names_taken(host, day).any(listed => names.any(name => is_same(name, listed)))
}

// Only the ids come from the server.
fn Pool.add_rows(edit self, host: Int, day: Int, names: [Name]) {
  _ = @notices.swap_remove((host, day))
  saved = @hosts[host].send(Server.guests.ours()).guests.filter(it => it.date.day == day)
  for name in names {
    id = saved[@rows.count(row => row.host == host and row.day == day)].id
    points = @prices[@on(day).size]
    @rows.push(Row { id, host, day, name, points })
  }
}

pub fn Pool.join(edit self, host: Int, day: Int, names: List<Name>, ceiling: Int) {
  is_allowed = (day > @today or (day == @today and not @is_afternoon))
    and not @closed.has(day)
    and @cost(day, names.size) is none
    and names.size <= ceiling <= @left(host)
    and not @line.any(it => it.host == host and it.day == day)
    and not @is_repeat(host, day, names)

  saved = attempt(@hosts[host], Server.waiting.join(march(day), names, ceiling))
  expect (saved is not none) == is_allowed
  if saved is some(id) { @line.push(Waiter { id, host, day, names, ceiling }) }
}

// With no host, the manager does it.
pub fn Pool.leave(edit self, host: Int?, i: Int) {
  client = if host is some(member) { @hosts[member] } else { @manager }
  is_allowed = host is none or host == @line[i].host
  expect (attempt(client, Server.waiting.leave(@line[i].id)) is not none) == is_allowed
  if not is_allowed { return }

  waiter = @line.remove(i)
  if host is none { @ended.push(waiter) }
}

fn Pool.end_list(edit self, day: Int) {
  @ended.append(@line.filter(it => it.day == day))
  @line.retain(it => it.day != day)
}

// Unlike the server, this starts again from the front each time, and runs after every step.
pub fn Pool.let_in(edit self) {
  loop {
    i = @line.find_where(it => (@cost(it.day, it.names.size) else 1_000) <= it.ceiling) else return
    waiter = @line.remove(i)
    @admitted.push(List.filled_by(waiter.names.size, place => @rows.size + place))
    @add_rows(waiter.host, waiter.day, waiter.names)
  }
}

pub fn Pool.reprice(edit self, limit: GuestCount, top: Price) {
  steps = [pricing.Step { after: 3, points: 2 }, pricing.Step { after: 6, points: top }]
  change_terms(@manager, Terms { ..march_terms(), pricing: Pricing { daily_limit: limit, steps } })
  @prices = List.filled_by(limit, i => if i < 3 { 1 } else if i < 6 { 2 } else { Int(top) })
}

pub fn Pool.cancel(edit self, host: Int, picked: [Int]) {
  is_allowed = Set.of(picked).size == picked.size
    and picked.all(i => @rows[i].host == host and @rows[i].visit is :expected)

  chosen = picked.map(i => Chosen { id: @rows[i].id, name: @rows[i].name })
  returned = attempt(@hosts[host], Server.guests.cancel(Seen.of(chosen)))
  expect returned == if is_allowed { some(picked.sum(i => @rows[i].points)) } else { none }
  if not is_allowed { return }
  for i in picked { @rows[i].visit = :canceled }
}

// With no host, the manager tries it, and is in no household.
pub fn Pool.move(edit self, host: Int?, picked: [Int], day: Int, is_price_stale: Bool) {
  Row { host: owner, day: old_day, .. } = copy @rows[picked[0]]
  names = picked.sorted().map(i => @rows[i].name)
  (returned, cost) = (picked.sum(i => @rows[i].points), @cost(day, picked.size) else 1_000)
  is_allowed = Set.of(picked).size == picked.size
    and picked.all(i => host == @rows[i].host and @rows[i].day == old_day)
    and picked.all(i => @rows[i].visit is :expected)
    and day != old_day
    and day >= @today
    and not @closed.has(day)
    and not @is_repeat(owner, day, names)
    and cost <= @left(owner) + returned
    and not is_price_stale

  chosen = picked.map(i => Chosen { id: @rows[i].id, name: @rows[i].name })
  shown = if is_price_stale { cost - 1 } else { cost }
  call = Server.moving.move(Seen.of(chosen), march(day), shown)
  member = host else {
    could_cancel = @rows[picked[0]].visit is :expected | :no_show
    expect @manager.send(call) fails e
      and e.kind == if could_cancel { :forbidden } else { :invalid }
    return
  }

  moved = attempt(@hosts[member], call)
  expect moved == if is_allowed { some(Moved { returned, charged: cost }) } else { none }
  if not is_allowed { return }

  for i in picked { @rows[i].visit = :canceled }
  @add_rows(owner, day, names)
}

pub fn Pool.rename(edit self, host: Int, i: Int, name: Name) {
  row = copy @rows[i]
  is_repeat = if is_same(name, row.name) {
    not name.equals_no_case_ascii(row.name)
      and @names_taken(host, row.day).any(listed => listed.equals_no_case_ascii(name))
  } else {
    @is_repeat(host, row.day, [name])
  }

  is_allowed = row.host == host and row.visit is :expected and not is_repeat
  saved = attempt(@hosts[host], Server.guests.rename(row.id, Edit.of(row.name, name)))
  expect (saved is not none) == is_allowed
  if is_allowed { @rows[i].name = name }
}

pub fn Pool.tick(edit self, i: Int, has_arrived: Bool, by: Gatekeeper) {
  row = copy @rows[i]
  is_allowed = row.day == @today and row.has_place() and (has_arrived or not @closed.has(row.day))
  staff = if by is :manager { @manager } else { @attendant }
  saved = attempt(staff, Server.gate.set_arrived(row.id, Seen.of(Text(row.name)), has_arrived))
  expect (saved is not none) == is_allowed
  if not is_allowed { return }

  @rows[i].visit = if has_arrived { :arrived } else { :expected }
  if row.visit is :arrived and not has_arrived {
    @taken_back.retain(line => line != (i, by))
    @taken_back.insert(0, (i, by))
  }
}

pub fn Pool.close(edit self, day: Int) {
  is_allowed = day >= @today and not @closed.has(day)
  count = @on(day).count(row => row.visit is :expected)
  saved = attempt(@manager, Server.closures.close(march(day), Seen.of(count), "Rain"))
  expect (saved is not none) == is_allowed
  if not is_allowed { return }

  @closed.add(day)
  @end_list(day)
  for edit row in @rows {
    if row.day == day and row.visit is :expected {
      row.visit = :turned_away
      @notices.add((row.host, day))
    }
  }
}

pub fn Pool.reopen(edit self, day: Int) {
  @manager.send(Server.closures.reopen(march(day), Seen.of("Rain")))
  _ = @closed.swap_remove(day)
}

// Goes on to the next morning.
pub fn Pool.sleep(edit self) {
  wait(if @is_afternoon { 15h } else { 24h })
  @end_list(@today)
  @today += 1
  @is_afternoon = false
  for edit row in @rows {
    if row.day < @today and row.visit is :expected { row.visit = :no_show }
  }
}

// Goes on to noon.
pub fn Pool.nap(edit self) {
  if not @is_afternoon { wait(9h) }
  @is_afternoon = true
  @end_list(@today)
}

// ## Comparing

fn describe(it: waiting.WaitingParty) -> Text {
  "{it.household} {it.date.day} {it.names.join(" ")} {it.ceiling} {it.turn}/{it.out_of}"
}

fn Pool.describe(self, it: Waiter) -> Text {
  ids = @line.filter(other => other.day == it.day).map(other => other.id)
  turn = 1 + (ids.find(it.id) else panic("it's in the line"))
  "House {it.host} {it.day} {it.names.join(" ")} {it.ceiling} {turn}/{ids.size}"
}

pub fn Pool.expect_same_lists(self) {
  for host, member in @hosts {
    ours = member.send(Server.guests.ours())
    expect ours.points_left == @left(host) and ours.set_aside == @set_aside(host)
    expect ours.waiting.map(describe)
      == @line.filter(it => it.host == host).map(it => @describe(it))
    expect ours.ended_waits.map(it => it.id)
      == @ended.filter(it => it.host == host and it.day >= @today).map(it => it.id).sorted()

    // One change may book on both days, in either order.
    expect @rows.filter(row => row.host == host).sorted_by(row => row.day)
      == ours.guests.sorted_by(it => it.date).map(it => {
        Row { id: it.id, host, day: it.date.day, name: it.name, points: it.points, visit: it.visit }
      })

    expect not ours.guests.any(it => it.shows_tick_taken_back)
  }

  season = @manager.send(Server.calendar.season()) else panic("the season has started")
  for day in 1..=3 {
    expect season.days[day - 1].booked == @on(day).size
    expect (season.days[day - 1].closed_for is not none) == @closed.has(day)
    line = @line.filter(it => it.day == day).map(it => @describe(it))
    expect season.days[day - 1].waiting == line.size
    expect @manager.send(Server.waiting.on_day(march(day))).map(describe) == line

    roster = @manager.send(Server.gate.roster(march(day))) else panic("the season has started")
    expect roster.entries.map(it => "{it.name} {it.household} {it.arrived_at is not none}")
      == @on(day).map(row => "{row.name} House {row.host} {row.visit is :arrived}")

    lines = @manager.send(Server.guests.ticks_taken_back(march(day)))
    expect lines.map(it => "{it.name} {it.household} {it.by} {it.by_email} {it.visit.name}")
      == @taken_back.filter(((i, _)) => @rows[i].day == day).map(((i, by)) => {
        "{@rows[i].name} House {@rows[i].host} {by.shown_as} {@rows[i].visit.name}"
      })
  }
}

pub fn Pool.expect_same_notices(self) {
  for host, member in @hosts {
    tab = member.open_tab("/guests")
    for day in 1..=2 {
      expect tab.texts(css(".alert")).any(notice => notice.contains("March {day} (Rain)"))
        == (day >= @today and @notices.has((host, day)))
    }

    tab.close()
  }
}

// What the host would be told of each of their parties that got in, if its mail went now.
pub fn Pool.mail_for(self, host: Int) -> List<Text> {
  @admitted.filter_map(party => {
    placed = party.map(i => @rows[i]).filter(row => row.has_place())
    first = try placed.first()
    if first.host != host or first.day < @today { return none }
    cost = wording.points(placed.sum(row => row.points))
    some(news(wording.day(march(first.day)), cost, placed.map(row => Text(row.name))))
  })
}
