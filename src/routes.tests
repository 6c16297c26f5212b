// Plays generated steps on the server and on the plain model, and compares them.
import test_tabs
import server/scenarios { checkpoint, set_peer, wait }
import ./main { play }
import ./older_data { busy_twins, play_on_older_data }
import ./plain_model { Gatekeeper, Pool, Row, saved_pool }
import ./state { Name }
import ./waiting_mail { news_to }

with scenarios

const first_names: List<Name> = ["Al", "Bea", "Cal", "Dee", "Eve", "Flo"]

// There are few of each, so that steps often meet.
type Host = Int where 0 <= it <= 1
type DayOfMarch = Int where 1 <= it <= 2
type NewDay = Int where 1 <= it <= 3  // Only a move takes guests to the third.
type NameIndex = Int where 0 <= it <= 5
type PartySize = Int where 1 <= it <= 4
type Ceiling = Int where 1 <= it <= 14
type Limit = Int where 7 <= it <= 10
type TopPrice = Int where 3 <= it <= 6

// A u8 picks one of the guests so far.
type Step =
  | book(Host, DayOfMarch, NameIndex, PartySize, is_price_stale: Bool)
  | cancel(Host, u8, u8?)
  | move(Host?, u8, u8?, NewDay, is_price_stale: Bool)
  | rename(Host, u8, NameIndex)
  | tick(u8, has_arrived: Bool)
  | stray_tap(u8, Gatekeeper)
  | close(DayOfMarch)
  | reopen(DayOfMarch)
  | sleep
  | join(Host, DayOfMarch, NameIndex, PartySize, Ceiling)
  | leave(Host?, u8)
  | reprice(Limit, TopPrice)
  | nap

type Steps = List<Step> where it.size <= 30

fn names_from(first: NameIndex, size: PartySize) -> List<Name> {
  List.filled_by(size, i => first_names[(first + i) % first_names.size])
}

fn take_step(edit pool: Pool, step: Step) {
  count = pool.rows.size
  match step {
    :book(host, day, first, size, is_price_stale) =>
      pool.book(host, day, names_from(first, size), is_price_stale)
    :cancel(host, one, none) => pool.cancel(host, [one % count])
    :cancel(host, one, some(other)) => pool.cancel(host, [one % count, other % count])
    :move(host, one, none, day, is_price_stale) =>
      pool.move(host, [one % count], day, is_price_stale)
    :move(host, one, some(other), day, is_price_stale) =>
      pool.move(host, [one % count, other % count], day, is_price_stale)
    :rename(host, pick, name) => pool.rename(host, pick % count, first_names[name])
    :tick(pick, has_arrived) => pool.tick(pick % count, has_arrived, :manager)
    :stray_tap(pick, by) => {
      for has_arrived in [true, false] { pool.tick(pick % count, has_arrived, by) }
    }
    :close(day) => pool.close(day)
    :reopen(day) => pool.reopen(day)
    :sleep => pool.sleep()
    :join(host, day, first, size, ceiling) => pool.join(host, day, names_from(first, size), ceiling)
    :leave(host, pick) => if not pool.line.is_empty() { pool.leave(host, pick % pool.line.size) }
    :reprice(limit, top) => pool.reprice(limit, top)
    :nap => pool.nap()
  }

  pool.let_in()
}

// Each run begins with guests of both households, one of whom has arrived.
const opening: List<Step> = [
  :book(0, 1, 0, 2, false), :book(1, 1, 0, 2, false), :book(0, 2, 0, 1, false), :tick(0, true),
]

fn compare(steps: List<Step>) {
  play(() => {
    var pool = Pool()
    for step in opening + steps {
      take_step(edit pool, step)
      pool.expect_same_lists()
    }
  })
}

test "the server agrees with a plain list of guests" (steps: Steps) {
  set_time_limit(5m)
  compare(steps)
}

test "it agrees on a day that fills, closes and reopens" {
  compare([
    :book(1, 1, 2, 4, false), :book(1, 1, 2, 3, false), :book(0, 1, 2, 2, false),
    :book(0, 1, 2, 1, false), :cancel(1, 2, 7), :rename(1, 3, 0), :close(1), :tick(0, false),
    :tick(0, true), :reopen(1), :tick(0, false), :book(0, 1, 1, 4, false), :sleep, :cancel(0, 4, 0),
    :tick(4, true),
  ])
}

test "it agrees on ticks that are taken back, whatever becomes of the guests" {
  compare([
    :stray_tap(0, :attendant), :stray_tap(1, :manager), :stray_tap(0, :manager),
    :stray_tap(0, :attendant), :stray_tap(2, :attendant), :stray_tap(4, :attendant),
    :cancel(0, 1, none), :rename(0, 0, 5), :tick(2, true), :sleep,
  ])
}

// ## Busy waiting lists

// Few of those steps fill a day. These begin with both days full, and mostly free places or wait.
type Neighbor = Int where 0 <= it <= 3

type BusyStep =
  | free(u8, PartySize)
  | shift(u8, PartySize, NewDay)
  | wait(Neighbor, DayOfMarch, NameIndex, PartySize, Ceiling)
  | other(Step)

type BusySteps = List<BusyStep> where it.size <= 20

fn expected_rows(pool: Pool) -> List<Int> {
  List.filled_by(pool.rows.size, i => i).filter(i => pool.rows[i].visit is :expected)
}

// Moves several of one household's guests from one day, and lists the latest first.
fn shift(edit pool: Pool, pick: u8, count: PartySize, new_day: NewDay) {
  expected = expected_rows(pool)
  if expected.is_empty() { return }
  rest = expected[pick % expected.size..]
  Row { host, day, .. } = copy pool.rows[rest[0]]
  own = rest.filter(i => pool.rows[i].host == host and pool.rows[i].day == day)
  pool.move(host, own[..min(count, own.size)].reversed(), new_day, false)
  pool.let_in()
}

// Cancels several of one household's guests together, who may be on different days.
fn free(edit pool: Pool, pick: u8, count: PartySize) {
  expected = expected_rows(pool)
  if expected.is_empty() { return }
  rest = expected[pick % expected.size..]
  host = pool.rows[rest[0]].host
  own = rest.filter(i => pool.rows[i].host == host)
  pool.cancel(host, own[..min(count, own.size)])
  pool.let_in()
}

fn busy_pool(first: List<(PartySize, Ceiling)>) -> Pool {
  var pool = Pool(host_count: 4, allowance: 45)
  for name in ["Gil", "Hal", "Ida", "Jo", "Kit", "Lou", "Max", "Ned"] {
    for day in 1..=2 { pool.book(0, day, [name], false) }
  }

  for i, (size, ceiling) in first {
    pool.join(i % 3 + 1, i / 3 + 1, names_from(0, size), ceiling)
  }

  pool
}

fn take_busy_step(edit pool: Pool, step: BusyStep) {
  match step {
    :free(pick, count) => free(edit pool, pick, count)
    :shift(pick, count, day) => shift(edit pool, pick, count, day)
    :wait(host, day, name, size, ceiling) => pool.join(host, day, names_from(name, size), ceiling)
    :other(plain) => take_step(edit pool, plain)
  }
}

fn compare_when_busy(first: List<(PartySize, Ceiling)>, steps: List<BusyStep>) {
  play(() => {
    var pool = busy_pool(first)
    for step in steps {
      take_busy_step(edit pool, step)
      pool.expect_same_lists()
    }
  })
}

test "it agrees when days are full and parties wait" (
  first: [(PartySize, Ceiling); 6],
  steps: BusySteps,
) {
  set_time_limit(5m)
  compare_when_busy(first, steps)
}

test "it agrees on parties that are passed over, get in together, or run out of time" {
  compare_when_busy(
    [(3, 12), (1, 5), (1, 2), (2, 4), (4, 14), (1, 5)],
    [
      :free(0, 2), :free(0, 4), :other(:reprice(10, 3)), :wait(2, 1, 3, 3, 9), :other(:nap),
      :free(0, 4), :other(:reprice(7, 6)), :free(0, 4), :other(:leave(none, 0)), :other(:close(2)),
      :other(:sleep),
    ],
  )
}

test "it agrees on moves that let parties in, are refused, or come back" {
  compare_when_busy(
    [(3, 12), (1, 5), (1, 2), (2, 4), (4, 14), (1, 5)],
    [
      :shift(0, 2, 2), :shift(0, 4, 3), :shift(0, 4, 3), :free(0, 4), :shift(9, 3, 3),
      :other(:reprice(10, 3)), :shift(4, 2, 1), :other(:close(2)), :shift(0, 1, 2), :other(:sleep),
      :other(:reopen(2)), :other(:move(none, 0, none, 2, false)),
      :other(:move(none, 17, none, 2, false)), :shift(0, 4, 2),
    ],
  )
}

// ## Mail that comes late

// `one` picks a guest who got in from a list, and their own household does it.
type LateStep =
  | drop(one: u8)
  | swap(one: u8, NameIndex)
  | defer(one: u8, NewDay)
  | arrive(one: u8)
  | busy(BusyStep)

type LateSteps = List<LateStep> where it.size <= 8

fn take_late_step(edit pool: Pool, step: LateStep) {
  rows = pool.admitted.flat_map(party => party)
  guests = rows.map(i => (pool.rows[i].host, i))
  match step {
    :drop(one) => {
      (host, i) = guests[one % guests.size]
      pool.cancel(host, [i])
    }
    :swap(one, name) => {
      (host, i) = guests[one % guests.size]
      pool.rename(host, i, first_names[name])
    }
    :defer(one, day) => {
      (host, i) = guests[one % guests.size]
      pool.move(host, [i], day, false)
    }
    :arrive(one) => pool.tick(rows[one % rows.size], true, :attendant)
    :busy(other) => take_busy_step(edit pool, other)
  }

  pool.let_in()
}

test "a mail tells of the guests who have their places when it's sent, whatever came before" (
  steps: LateSteps,
) {
  set_time_limit(5m)
  play(() => {
    var pool = busy_pool([(3, 12), (1, 5), (2, 10), (2, 7), (1, 5), (2, 10)])
    since = checkpoint()
    set_peer("smtp", :down)
    for _ in 0..2 { free(edit pool, 0, 4) }
    for step in steps { take_late_step(edit pool, step) }

    set_peer("smtp", :ok)
    wait(30m)
    for host in 0..4 {
      expect news_to("host{host}", since).sorted() == pool.mail_for(host).sorted()
    }
  })
}

// ## Names that an earlier release told apart

type Respelling = as_it_is | in_capitals | closed_up | spread_out
type TwinStep = move_together(u8, PartySize, NewDay) | respell(u8, Respelling) | busy(BusyStep)
type TwinSteps = List<TwinStep> where it.size <= 12

fn respell(edit pool: Pool, i: Int, how: Respelling) {
  Row { host, name, .. } = copy pool.rows[i]
  letters = name.replace(" ", "")
  pool.rename(host, i, match how {
    :as_it_is => name
    :in_capitals => name.upper_ascii()
    :closed_up => letters
    :spread_out => "{letters[..1]} {letters[1..]}"
  })
}

test "it agrees on saved guests and parties whose names now count as the same" (steps: TwinSteps) {
  set_time_limit(5m)
  play_on_older_data(busy_twins, () => {
    var pool = saved_pool()
    for step in steps {
      match step {
        :move_together(pick, count, day) => shift(edit pool, pick, count, day)
        :respell(pick, how) => respell(edit pool, pick % pool.rows.size, how)
        :busy(other) => take_busy_step(edit pool, other)
      }

      pool.expect_same_lists()
    }
  })
}

// ## The notices about closed days

// Today closes and reopens. One household's first guest was in by then, and the other's last.
const storm: List<Step> = [:tick(3, true), :close(1), :reopen(1)]

type FewSteps = List<Step> where it.size <= 8

test "a household is told of a closing until it books that day again" (host: Host, steps: FewSteps)
    with test_tabs {
  set_time_limit(5m)
  play(() => {
    var pool = Pool()
    for step in opening + storm { take_step(edit pool, step) }
    pool.book(host, 1, ["Eve"], false)
    for step in steps {
      before = (copy pool.rows, copy pool.closed, pool.today)
      take_step(edit pool, step)

      // Opening the pages is slow, and many steps are refused.
      if (pool.rows, pool.closed, pool.today) != before { pool.expect_same_notices() }
    }
  })
}
