// Plays generated steps on the server and on a plain list of guests, which is written from NOTES.md
// and shares no code with the server. Unlike a proof, this notices a call that panics, and a guest
// who is saved or listed wrongly. The last tests are of other rules that span several routes.
import calls { Edit, ExportCall, Seen }
import test_tabs { css }
import server/scenarios { TestClient, checkpoint, set_peer, wait }
import ../share/pricing { Pricing }
import ../share/terms { Terms }
import ../share/wording
import ./account { signed_in }
import ./booking
import ./guests { Chosen, Visit }
import ./helpers { change_terms, find_id, joining, march, march_terms, moving_to, open_pool, party, refusal, renaming, resident }
import ./households { Details }
import ./main { play }
import ./moving { Moved }
import ./older_data { busy_twins, play_on_older_data }
import ./people { invited }
import ./state { Name }
import ./waiting
import ./waiting_mail { news, news_to }

with scenarios

const first_names: List<Name> = ["Al", "Bea", "Cal", "Dee", "Eve", "Flo"]

// There are few of each, so that steps often meet.
type Host = Int where 0 <= it <= 1
type DayOfMarch = Int where 1 <= it <= 2
type NewDay = Int where 1 <= it <= 3  // Only a move takes guests to the third.
type NameIndex = Int where 0 <= it <= 5
type PartySize = Int where 1 <= it <= 4
type Ceiling = Int where 1 <= it <= 14
type Limit = Int where 7 <= it <= 10
type TopPrice = Int where 3 <= it <= 6

table Gatekeeper | shown_as: Str {
  manager        | "Pool manager admin@example.com"
  attendant      | "gus gus@example.com"
}

// A u8 picks one of the guests so far.
type Step =
  | book(Host, DayOfMarch, NameIndex, PartySize, is_price_stale: Bool)
  | cancel(Host, u8, u8?)
  | move(Host?, u8, u8?, NewDay, is_price_stale: Bool)
  | rename(Host, u8, NameIndex)
  | tick(u8, has_arrived: Bool)
  | stray_tap(u8, Gatekeeper)
  | close(DayOfMarch)
  | reopen(DayOfMarch)
  | sleep
  | join(Host, DayOfMarch, NameIndex, PartySize, Ceiling)
  | leave(Host?, u8)
  | reprice(Limit, TopPrice)
  | nap

type Steps = List<Step> where it.size <= 30

data Row { id: Text = "", host: Int, day: Int, name: Name, points: Int, visit: Visit = :expected }

fn Row.has_place(self) -> Bool { @visit is :expected | :arrived | :no_show }

data Waiter { id: Text, host: Int, day: Int, names: List<Name>, ceiling: Int }

type Pool {
  manager: TestClient,
  attendant: TestClient,
  hosts: List<TestClient>,
  allowance: Int,
  prices: List<Int> = [1, 1, 1, 2, 2, 2, 5, 5],
  today: Int = 1,
  is_afternoon: Bool = false,
  line: List<Waiter> = [],
  ended: List<Waiter> = [],  // other than by their own households
  closed: Set<Int> = Set(),
  rows: List<Row> = [],
  notices: Set<(Int, Int)> = Set(),          // by host and day
  taken_back: List<(Int, Gatekeeper)> = [],  // by row, with the latest first
  admitted: List<List<Int>> = [],            // the rows of each party that got in
}

fn Pool.left(self, host: Int) -> Int {
  spent = @rows.filter(row => row.host == host and row.has_place()).sum(row => row.points)
  @allowance - spent - @set_aside(host)
}

fn Pool.set_aside(self, host: Int) -> Int {
  @line.filter(it => it.host == host).sum(it => it.ceiling)
}

// The household's names on this day, booked or waiting.
fn Pool.names_on(self, host: Int, day: Int) -> List<Name> {
  @on(day).filter(row => row.host == host).map(row => row.name)
    + @line.filter(it => it.host == host and it.day == day).flat_map(it => it.names)
}

// The model's names are all in ASCII, and have single spaces.
fn is_same(one: Str, other: Str) -> Bool {
  one.replace(" ", "").equals_no_case_ascii(other.replace(" ", ""))
}

// It's none if the party doesn't fit.
fn Pool.cost(self, day: Int, size: Int) -> Int? {
  taken = @on(day).size
  if taken + size <= @prices.size { @prices[taken..taken + size].sum() } else { none }
}

fn Pool.on(self, day: Int) -> List<Row> { @rows.filter(row => row.day == day and row.has_place()) }

// Returns none if the call is refused. Any other failure, such as a panic, fails the test.
fn attempt<T: Owned>(client: TestClient, call: ExportCall<T>) -> T? {
  some(client.send(call) catch refusal {
    expect refusal.kind is :invalid | :not_found
    return none
  })
}

fn Pool.book(edit self, host: Int, day: Int, names: List<Name>, is_price_stale: Bool) {
  fits = @cost(day, names.size) is not none
  cost = @cost(day, names.size) else 100
  is_repeat = @is_repeat(host, day, names)
  is_open = day >= @today and not @closed.has(day)
  is_allowed = is_open and fits and cost <= @left(host) and not is_repeat and not is_price_stale

  shown = if is_price_stale { cost - 1 } else { cost }
  charged = attempt(@hosts[host], Server.booking.book(march(day), names, shown))
  expect charged == if is_allowed { some(cost) } else { none }
  if is_allowed { @add_rows(host, day, names) }
}

fn Pool.is_repeat(self, host: Int, day: Int, names: [Name]) -> Bool {
  @names_on(host, day).any(listed => names.any(name => is_same(name, listed)))
}

// Only the ids come from the server.
fn Pool.add_rows(edit self, host: Int, day: Int, names: [Name]) {
  _ = @notices.swap_remove((host, day))
  saved = @hosts[host].send(Server.guests.ours()).guests.filter(it => it.date.day == day)
  for name in names {
    id = saved[@rows.count(row => row.host == host and row.day == day)].id
    points = @prices[@on(day).size]
    @rows.push(Row { id, host, day, name, points })
  }
}

fn Pool.join(edit self, host: Int, day: Int, names: List<Name>, ceiling: Int) {
  is_allowed = (day > @today or (day == @today and not @is_afternoon))
    and not @closed.has(day)
    and @cost(day, names.size) is none
    and names.size <= ceiling <= @left(host)
    and not @line.any(it => it.host == host and it.day == day)
    and not @is_repeat(host, day, names)

  saved = attempt(@hosts[host], Server.waiting.join(march(day), names, ceiling))
  expect (saved is not none) == is_allowed
  if saved is some(id) { @line.push(Waiter { id, host, day, names, ceiling }) }
}

// With no host, the manager does it.
fn Pool.leave(edit self, host: Int?, i: Int) {
  client = if host is some(member) { @hosts[member] } else { @manager }
  is_allowed = host is none or host == @line[i].host
  expect (attempt(client, Server.waiting.leave(@line[i].id)) is not none) == is_allowed
  if not is_allowed { return }

  waiter = @line.remove(i)
  if host is none { @ended.push(waiter) }
}

fn Pool.end_list(edit self, day: Int) {
  @ended.append(@line.filter(it => it.day == day))
  @line.retain(it => it.day != day)
}

// Unlike the server, this starts again from the front each time, and runs after every step.
fn Pool.let_in(edit self) {
  loop {
    i = @line.find_where(it => (@cost(it.day, it.names.size) else 1_000) <= it.ceiling) else return
    waiter = @line.remove(i)
    @admitted.push(List.filled_by(waiter.names.size, place => @rows.size + place))
    @add_rows(waiter.host, waiter.day, waiter.names)
  }
}

fn Pool.reprice(edit self, limit: Limit, top: TopPrice) {
  steps = [pricing.Step { after: 3, points: 2 }, pricing.Step { after: 6, points: top }]
  change_terms(@manager, Terms { ..march_terms(), pricing: Pricing { daily_limit: limit, steps } })
  @prices = List.filled_by(limit, i => if i < 3 { 1 } else if i < 6 { 2 } else { Int(top) })
}

fn Pool.cancel(edit self, host: Int, picked: [Int]) {
  is_allowed = Set.of(picked).size == picked.size
    and picked.all(i => @rows[i].host == host and @rows[i].visit is :expected)

  chosen = picked.map(i => Chosen { id: @rows[i].id, name: @rows[i].name })
  returned = attempt(@hosts[host], Server.guests.cancel(Seen.of(chosen)))
  expect returned == if is_allowed { some(picked.sum(i => @rows[i].points)) } else { none }
  if not is_allowed { return }
  for i in picked { @rows[i].visit = :canceled }
}

// With no host, the manager tries it, and is in no household.
fn Pool.move(edit self, host: Int?, picked: [Int], day: Int, is_price_stale: Bool) {
  Row { host: owner, day: old_day, .. } = copy @rows[picked[0]]
  names = picked.sorted().map(i => @rows[i].name)
  (returned, cost) = (picked.sum(i => @rows[i].points), @cost(day, picked.size) else 1_000)
  is_allowed = Set.of(picked).size == picked.size
    and picked.all(i => host == @rows[i].host and @rows[i].day == old_day)
    and picked.all(i => @rows[i].visit is :expected)
    and day != old_day
    and day >= @today
    and not @closed.has(day)
    and not @is_repeat(owner, day, names)
    and cost <= @left(owner) + returned
    and not is_price_stale

  chosen = picked.map(i => Chosen { id: @rows[i].id, name: @rows[i].name })
  shown = if is_price_stale { cost - 1 } else { cost }
  call = Server.moving.move(Seen.of(chosen), march(day), shown)
  member = host else {
    could_cancel = @rows[picked[0]].visit is :expected | :no_show
    expect @manager.send(call) fails e
      and e.kind == if could_cancel { :forbidden } else { :invalid }
    return
  }

  moved = attempt(@hosts[member], call)
  expect moved == if is_allowed { some(Moved { returned, charged: cost }) } else { none }
  if not is_allowed { return }

  for i in picked { @rows[i].visit = :canceled }
  @add_rows(owner, day, names)
}

fn Pool.rename(edit self, host: Int, i: Int, name: Name) {
  row = copy @rows[i]
  is_repeat = if is_same(name, row.name) {
    not name.equals_no_case_ascii(row.name)
      and @names_on(host, row.day).any(listed => listed.equals_no_case_ascii(name))
  } else {
    @is_repeat(host, row.day, [name])
  }

  is_allowed = row.host == host and row.visit is :expected and not is_repeat
  saved = attempt(@hosts[host], Server.guests.rename(row.id, Edit.of(row.name, name)))
  expect (saved is not none) == is_allowed
  if is_allowed { @rows[i].name = name }
}

fn Pool.tick(edit self, i: Int, has_arrived: Bool, by: Gatekeeper) {
  row = copy @rows[i]
  is_allowed = row.day == @today and row.has_place() and (has_arrived or not @closed.has(row.day))
  staff = if by is :manager { @manager } else { @attendant }
  saved = attempt(staff, Server.gate.set_arrived(row.id, Seen.of(Text(row.name)), has_arrived))
  expect (saved is not none) == is_allowed
  if not is_allowed { return }

  @rows[i].visit = if has_arrived { :arrived } else { :expected }
  if row.visit is :arrived and not has_arrived {
    @taken_back.retain(line => line != (i, by))
    @taken_back.insert(0, (i, by))
  }
}

fn Pool.close(edit self, day: Int) {
  is_allowed = day >= @today and not @closed.has(day)
  count = @on(day).count(row => row.visit is :expected)
  saved = attempt(@manager, Server.closures.close(march(day), Seen.of(count), "Rain"))
  expect (saved is not none) == is_allowed
  if not is_allowed { return }

  @closed.add(day)
  @end_list(day)
  for edit row in @rows {
    if row.day == day and row.visit is :expected {
      row.visit = :turned_away
      @notices.add((row.host, day))
    }
  }
}

fn names_from(first: NameIndex, size: PartySize) -> List<Name> {
  List.filled_by(size, i => first_names[(first + i) % first_names.size])
}

fn Pool.take_step(edit self, step: Step) {
  count = @rows.size
  match step {
    :book(host, day, first, size, is_price_stale) =>
      @book(host, day, names_from(first, size), is_price_stale)
    :cancel(host, one, none) => @cancel(host, [one % count])
    :cancel(host, one, some(other)) => @cancel(host, [one % count, other % count])
    :move(host, one, none, day, is_price_stale) => @move(host, [one % count], day, is_price_stale)
    :move(host, one, some(other), day, is_price_stale) =>
      @move(host, [one % count, other % count], day, is_price_stale)
    :rename(host, pick, name) => @rename(host, pick % count, first_names[name])
    :tick(pick, has_arrived) => @tick(pick % count, has_arrived, :manager)
    :stray_tap(pick, by) => {
      for has_arrived in [true, false] { @tick(pick % count, has_arrived, by) }
    }
    :close(day) => @close(day)
    :reopen(day) => {
      @manager.send(Server.closures.reopen(march(day), Seen.of("Rain")))
      _ = @closed.swap_remove(day)
    }
    :sleep => {
      wait(if @is_afternoon { 15h } else { 24h })
      @end_list(@today)
      @today += 1
      @is_afternoon = false
      for edit row in @rows {
        if row.day < @today and row.visit is :expected { row.visit = :no_show }
      }
    }
    :join(host, day, first, size, ceiling) => @join(host, day, names_from(first, size), ceiling)
    :leave(host, pick) => if not @line.is_empty() { @leave(host, pick % @line.size) }
    :reprice(limit, top) => @reprice(limit, top)
    :nap => {
      if not @is_afternoon { wait(9h) }
      @is_afternoon = true
      @end_list(@today)
    }
  }

  @let_in()
}

fn describe(it: waiting.WaitingParty) -> Text {
  "{it.household} {it.date.day} {it.names.join(" ")} {it.ceiling} {it.turn}/{it.out_of}"
}

fn Pool.describe(self, it: Waiter) -> Text {
  ids = @line.filter(other => other.day == it.day).map(other => other.id)
  turn = 1 + (ids.find(it.id) else panic("it's in the line"))
  "House {it.host} {it.day} {it.names.join(" ")} {it.ceiling} {turn}/{ids.size}"
}

fn Pool.expect_same_lists(self) {
  for host, member in @hosts {
    ours = member.send(Server.guests.ours())
    expect ours.points_left == @left(host) and ours.set_aside == @set_aside(host)
    expect ours.waiting.map(describe)
      == @line.filter(it => it.host == host).map(it => @describe(it))
    expect ours.ended_waits.map(it => it.id)
      == @ended.filter(it => it.host == host and it.day >= @today).map(it => it.id).sorted()

    // One change may book on both days, in either order.
    expect @rows.filter(row => row.host == host).sorted_by(row => row.day)
      == ours.guests.sorted_by(it => it.date).map(it => {
        Row { id: it.id, host, day: it.date.day, name: it.name, points: it.points, visit: it.visit }
      })

    expect not ours.guests.any(it => it.shows_tick_taken_back)
  }

  season = @manager.send(Server.calendar.season()) else panic("the season has started")
  for day in 1..=3 {
    expect season.days[day - 1].booked == @on(day).size
    expect (season.days[day - 1].closed_for is not none) == @closed.has(day)
    line = @line.filter(it => it.day == day).map(it => @describe(it))
    expect season.days[day - 1].waiting == line.size
    expect @manager.send(Server.waiting.on_day(march(day))).map(describe) == line

    roster = @manager.send(Server.gate.roster(march(day))) else panic("the season has started")
    expect roster.entries.map(it => "{it.name} {it.household} {it.arrived_at is not none}")
      == @on(day).map(row => "{row.name} House {row.host} {row.visit is :arrived}")

    lines = @manager.send(Server.guests.ticks_taken_back(march(day)))
    expect lines.map(it => "{it.name} {it.household} {it.by} {it.by_email} {it.visit.name}")
      == @taken_back.filter(((i, _)) => @rows[i].day == day).map(((i, by)) => {
        "{@rows[i].name} House {@rows[i].host} {by.shown_as} {@rows[i].visit.name}"
      })
  }
}

// Each run begins with guests of both households, one of whom has arrived.
const opening: List<Step> = [
  :book(0, 1, 0, 2, false), :book(1, 1, 0, 2, false), :book(0, 2, 0, 1, false), :tick(0, true),
]

fn Pool.new(host_count: Int = 2, allowance: state.Points = 12) -> Pool {
  Pool {
    manager: open_pool(),
    attendant: invited("gus", :attendant).0,
    hosts: List.filled_by(host_count, i => resident("host{i}", "House {i}", allowance)),
    allowance,
  }
}

fn compare(steps: List<Step>) {
  play(() => {
    var pool = Pool()
    for step in opening + steps {
      pool.take_step(step)
      pool.expect_same_lists()
    }
  })
}

test "the server agrees with a plain list of guests" (steps: Steps) {
  set_time_limit(5m)
  compare(steps)
}

test "it agrees on a day that fills, closes and reopens" {
  compare([
    :book(1, 1, 2, 4, false), :book(1, 1, 2, 3, false), :book(0, 1, 2, 2, false),
    :book(0, 1, 2, 1, false), :cancel(1, 2, 7), :rename(1, 3, 0), :close(1), :tick(0, false),
    :tick(0, true), :reopen(1), :tick(0, false), :book(0, 1, 1, 4, false), :sleep, :cancel(0, 4, 0),
    :tick(4, true),
  ])
}

test "it agrees on ticks that are taken back, whatever becomes of the guests" {
  compare([
    :stray_tap(0, :attendant), :stray_tap(1, :manager), :stray_tap(0, :manager),
    :stray_tap(0, :attendant), :stray_tap(2, :attendant), :stray_tap(4, :attendant),
    :cancel(0, 1, none), :rename(0, 0, 5), :tick(2, true), :sleep,
  ])
}

// ## Busy waiting lists

// Few of those steps fill a day. These begin with both days full, and mostly free places or wait.
type Neighbor = Int where 0 <= it <= 3

type BusyStep =
  | free(u8, PartySize)
  | shift(u8, PartySize, NewDay)
  | wait(Neighbor, DayOfMarch, NameIndex, PartySize, Ceiling)
  | other(Step)

type BusySteps = List<BusyStep> where it.size <= 20

fn Pool.expected(self) -> List<Int> {
  List.filled_by(@rows.size, i => i).filter(i => @rows[i].visit is :expected)
}

// Moves several of one household's guests from one day, and lists the latest first.
fn Pool.shift(edit self, pick: u8, count: PartySize, new_day: NewDay) {
  expected = @expected()
  if expected.is_empty() { return }
  rest = expected[pick % expected.size..]
  Row { host, day, .. } = copy @rows[rest[0]]
  own = rest.filter(i => @rows[i].host == host and @rows[i].day == day)
  @move(host, own[..min(count, own.size)].reversed(), new_day, false)
  @let_in()
}

// Cancels several of one household's guests together, who may be on different days.
fn Pool.free(edit self, pick: u8, count: PartySize) {
  expected = @expected()
  if expected.is_empty() { return }
  rest = expected[pick % expected.size..]
  host = @rows[rest[0]].host
  own = rest.filter(i => @rows[i].host == host)
  @cancel(host, own[..min(count, own.size)])
  @let_in()
}

fn busy_pool(first: List<(PartySize, Ceiling)>) -> Pool {
  var pool = Pool(host_count: 4, allowance: 45)
  for name in ["Gil", "Hal", "Ida", "Jo", "Kit", "Lou", "Max", "Ned"] {
    for day in 1..=2 { pool.book(0, day, [name], false) }
  }

  for i, (size, ceiling) in first {
    pool.join(i % 3 + 1, i / 3 + 1, names_from(0, size), ceiling)
  }

  pool
}

fn Pool.take_busy_step(edit self, step: BusyStep) {
  match step {
    :free(pick, count) => @free(pick, count)
    :shift(pick, count, day) => @shift(pick, count, day)
    :wait(host, day, name, size, ceiling) => @join(host, day, names_from(name, size), ceiling)
    :other(plain) => @take_step(plain)
  }
}

fn compare_when_busy(first: List<(PartySize, Ceiling)>, steps: List<BusyStep>) {
  play(() => {
    var pool = busy_pool(first)
    for step in steps {
      pool.take_busy_step(step)
      pool.expect_same_lists()
    }
  })
}

test "it agrees when days are full and parties wait" (
  first: [(PartySize, Ceiling); 6],
  steps: BusySteps,
) {
  set_time_limit(5m)
  compare_when_busy(first, steps)
}

test "it agrees on parties that are passed over, get in together, or run out of time" {
  compare_when_busy(
    [(3, 12), (1, 5), (1, 2), (2, 4), (4, 14), (1, 5)],
    [
      :free(0, 2), :free(0, 4), :other(:reprice(10, 3)), :wait(2, 1, 3, 3, 9), :other(:nap),
      :free(0, 4), :other(:reprice(7, 6)), :free(0, 4), :other(:leave(none, 0)), :other(:close(2)),
      :other(:sleep),
    ],
  )
}

test "it agrees on moves that let parties in, are refused, or come back" {
  compare_when_busy(
    [(3, 12), (1, 5), (1, 2), (2, 4), (4, 14), (1, 5)],
    [
      :shift(0, 2, 2), :shift(0, 4, 3), :shift(0, 4, 3), :free(0, 4), :shift(9, 3, 3),
      :other(:reprice(10, 3)), :shift(4, 2, 1), :other(:close(2)), :shift(0, 1, 2), :other(:sleep),
      :other(:reopen(2)), :other(:move(none, 0, none, 2, false)),
      :other(:move(none, 17, none, 2, false)), :shift(0, 4, 2),
    ],
  )
}

// ## Mail that comes late

// What the host would be told of each of their parties that got in, if its mail went now.
fn Pool.mail_for(self, host: Int) -> List<Text> {
  @admitted.filter_map(party => {
    placed = party.map(i => @rows[i]).filter(row => row.has_place())
    first = try placed.first()
    if first.host != host or first.day < @today { return none }
    cost = wording.points(placed.sum(row => row.points))
    some(news(wording.day(march(first.day)), cost, placed.map(row => Text(row.name))))
  })
}

// `one` picks a guest who got in from a list, and their own household does it.
type LateStep =
  | drop(one: u8)
  | swap(one: u8, NameIndex)
  | defer(one: u8, NewDay)
  | arrive(one: u8)
  | busy(BusyStep)

type LateSteps = List<LateStep> where it.size <= 8

fn Pool.take_late_step(edit self, step: LateStep) {
  rows = @admitted.flat_map(party => party)
  guests = rows.map(i => (@rows[i].host, i))
  match step {
    :drop(one) => {
      (host, i) = guests[one % guests.size]
      @cancel(host, [i])
    }
    :swap(one, name) => {
      (host, i) = guests[one % guests.size]
      @rename(host, i, first_names[name])
    }
    :defer(one, day) => {
      (host, i) = guests[one % guests.size]
      @move(host, [i], day, false)
    }
    :arrive(one) => @tick(rows[one % rows.size], true, :attendant)
    :busy(other) => @take_busy_step(other)
  }

  @let_in()
}

test "a mail tells of the guests who have their places when it's sent, whatever came before" (
  steps: LateSteps,
) {
  set_time_limit(5m)
  play(() => {
    var pool = busy_pool([(3, 12), (1, 5), (2, 10), (2, 7), (1, 5), (2, 10)])
    since = checkpoint()
    set_peer("smtp", :down)
    for _ in 0..2 { pool.free(0, 4) }
    for step in steps { pool.take_late_step(step) }

    set_peer("smtp", :ok)
    wait(30m)
    for host in 0..4 {
      expect news_to("host{host}", since).sorted() == pool.mail_for(host).sorted()
    }
  })
}

// ## Names that an earlier release told apart

fn saved_pool() -> Pool {
  hosts = List.filled_by(4, i => signed_in("host{i}"))
  var pool = Pool { manager: signed_in("admin"), attendant: signed_in("gus"), hosts, allowance: 45 }
  for host, member in hosts {
    ours = member.send(Server.guests.ours())
    for it in ours.guests {
      pool.rows.push(Row { id: it.id, host, day: it.date.day, name: it.name, points: it.points })
    }

    for it in ours.waiting {
      pool.line.push(Waiter {
        id: it.id,
        host,
        day: it.date.day,
        names: it.names,
        ceiling: it.ceiling,
      })
    }
  }

  pool.rows.sort_by(row => row.id)
  expect pool.rows.size == 11 and pool.line.size == 2
  pool
}

type Respelling = as_it_is | in_capitals | closed_up | spread_out
type TwinStep = move_together(u8, PartySize, NewDay) | respell(u8, Respelling) | busy(BusyStep)
type TwinSteps = List<TwinStep> where it.size <= 12

fn Pool.respell(edit self, i: Int, how: Respelling) {
  Row { host, name, .. } = copy @rows[i]
  letters = name.replace(" ", "")
  @rename(host, i, match how {
    :as_it_is => name
    :in_capitals => name.upper_ascii()
    :closed_up => letters
    :spread_out => "{letters[..1]} {letters[1..]}"
  })
}

test "it agrees on saved guests and parties whose names now count as the same" (steps: TwinSteps) {
  set_time_limit(5m)
  play_on_older_data(busy_twins, () => {
    var pool = saved_pool()
    for step in steps {
      match step {
        :move_together(pick, count, day) => pool.shift(pick, count, day)
        :respell(pick, how) => pool.respell(pick % pool.rows.size, how)
        :busy(other) => pool.take_busy_step(other)
      }

      pool.expect_same_lists()
    }
  })
}

// ## The notices about closed days

fn Pool.expect_same_notices(self) {
  for host, member in @hosts {
    tab = member.open_tab("/guests")
    for day in 1..=2 {
      expect tab.texts(css(".alert")).any(notice => notice.contains("March {day} (Rain)"))
        == (day >= @today and @notices.has((host, day)))
    }

    tab.close()
  }
}

// Today closes and reopens. One household's first guest was in by then, and the other's last.
const storm: List<Step> = [:tick(3, true), :close(1), :reopen(1)]

type FewSteps = List<Step> where it.size <= 8

test "a household is told of a closing until it books that day again" (host: Host, steps: FewSteps)
    with test_tabs {
  set_time_limit(5m)
  play(() => {
    var pool = Pool()
    for step in opening + storm { pool.take_step(step) }
    pool.book(host, 1, ["Eve"], false)
    for step in steps {
      before = (copy pool.rows, copy pool.closed, pool.today)
      pool.take_step(step)

      // Opening the pages is slow, and many steps are refused.
      if (pool.rows, pool.closed, pool.today) != before { pool.expect_same_notices() }
    }
  })
}

// ## Names that read the same

// The ways in which a keyboard or a contact list may give one name.
const gaps: [Str] = ["", " ", "  ", "\t", "\u{a0}", "\u{3000}", " \u{200b} "]
const apostrophes: [Str] = ["'", "’", "‘", "ʼ", "´", "`", "＇"]
const edges: [Str] = ["", " ", "\u{200e}", "\u{202c} ", "\u{feff}"]
const neils: [Str] = ["Neil", "NEIL", "NEİL", "Neıl", "Ne il"]
const zoes: [Str] = ["Zoë", "ZOË", "Zoe\u{308}", "Zo\u{ad}ë"]

data Spelling { start: u8, zoe: u8, gap: u8, apostrophe: u8, neil: u8, end: u8 }

fn pick(choices: [Str], number: u8) -> Text { choices[number % choices.size] }

fn Spelling.name(self) -> Name {
  first = "{pick(edges, @start)}{pick(zoes, @zoe)}"
  last = "O{pick(apostrophes, @apostrophe)}{pick(neils, @neil)}{pick(edges, @end)}"
  "{first}{pick(gaps, @gap)}{last}"
}

// The proofs about repeated names use the code's own idea of when two are the same.
test "no route takes a name twice, however it's typed" (first: Spelling, second: Spelling) {
  set_time_limit(5m)
  play(() => {
    (manager, ann) = (open_pool(), resident("ann", "Rivera"))
    (taken, again) = (first.name(), second.name())
    expect ann.send(Server.booking.book(march(6), [copy taken, "Zoe O'Neil", "Zoë ONeil"], 3)) == 3
    expect refusal(ann, Server.booking.book(march(6), [copy again], 9)).contains("twice")
    expect refusal(ann, Server.booking.book(march(7), [copy taken, copy again], 9))
      .contains("twice")
    expect refusal(ann, renaming(ann, "Zoë ONeil", again)).contains("twice")

    manager.send(Server.households.add(taken, 30))
    id = find_id("Rivera") else panic("Ann lives there")
    edited =
      Edit.of(Details { name: "Rivera", allowance: 30 }, Details { name: again, allowance: 30 })
    expect refusal(manager, Server.households.add(again, 30)).contains("both be called")
    expect refusal(manager, Server.households.change(id, edited)).contains("both be called")
  })
}

test "a name that differs only in spacing is refused by every route that takes one" {
  play(() => {
    (manager, ann, bo) = (open_pool(), resident("ann", "Rivera"), resident("bo", "Chen"))
    _ = ann.send(Server.booking.book(march(9), ["Mary Ann", "Theo"], 2))
    _ = ann.send(party(10, "MaryAnn"))
    twice = "MaryAnn would be on your list twice for Tuesday, March 9."
    expect refusal(ann, renaming(ann, "Theo", "MaryAnn")) == twice
    expect refusal(ann, moving_to(ann, "MaryAnn", 9)) == twice
    expect ann.send(Server.moving.repeats(march(10))).map(it => it.dates) == [[march(9)]]
    _ = bo.send(party(9, "A B C D E F"))
    expect refusal(ann, joining("MaryAnn", 5, day: 9)) == twice

    manager.send(Server.households.add("De Luca", 30))
    expect refusal(manager, Server.households.add("DeLuca", 30))
      == "Two households can't both be called DeLuca."
  })
}

// ## Names that can't be read

test "no guest is renamed to a name that can't be read, and no household gets one" {
  play(() => {
    (manager, bo) = (open_pool(), resident("bo", "Chen"))
    _ = bo.send(party(1, "Zoe"))
    chen = copy manager.send(Server.households.list())[0]
    for (name, why) in [("\u{2800}", "be seen"), ("\u{3164}", "be seen"), ("A\nB", "line break")] {
      edited = Edit.of(chen.details, Details { name, allowance: 30 })
      expect refusal(bo, renaming(bo, "Zoe", name)).contains(why)
      expect refusal(manager, Server.households.change(chen.id, edited)).contains(why)
    }

    for name in ["\u{2800}", "A\u{0}B", "A\rB"] {
      expect refusal(manager, Server.households.add("Okafor\n\n{name}", 30))
        .starts_with("The name on line 3")
    }

    expect manager.send(Server.households.list()) == [chen]
  })
}
