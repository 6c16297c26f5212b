// The steps that are played on the plain model, and how a generated run draws them.
import ./plain_model { Gatekeeper, Pool, Row }
import ./state { Name }

const first_names: List<Name> = ["Al", "Bea", "Cal", "Dee", "Eve", "Flo"]

// There are few of each, so that steps often meet.
pub type Host = Int where 0 <= it <= 1
type Neighbor = Int where 0 <= it <= 3  // A busy pool has four households.
type DayOfMarch = Int where 1 <= it <= 2
type NewDay = Int where 1 <= it <= 3  // Only a move takes guests to the third.
type NameIndex = Int where 0 <= it <= 5
pub type PartySize = Int where 1 <= it <= 4
pub type Ceiling = Int where 1 <= it <= 14
type Limit = Int where 7 <= it <= 10
type TopPrice = Int where 3 <= it <= 6

// Whom a step is about. A u8 picks one of those that there are.
pub type Guests =
  | one(u8)
  | two(u8, u8)
  | expected(u8, PartySize)           // up to this many of one household's, on any days
  | expected_together(u8, PartySize)  // the same on one day, with the latest first
  | admitted(u8)                      // one who got in from a list

pub type Member = host(Neighbor) | their_host
pub type Respelling = as_it_is | in_capitals | closed_up | spread_out
pub type NewName = other(NameIndex) | same(Respelling)

// The manager takes a step whose member or host is none.
pub type Step =
  | book(Host, DayOfMarch, NameIndex, PartySize, is_price_stale: Bool)
  | cancel(Member, Guests)
  | move(Member?, Guests, NewDay, is_price_stale: Bool)
  | rename(Member, Guests, NewName)
  | tick(Gatekeeper, Guests, has_arrived: Bool)
  | stray_tap(Gatekeeper, Guests)
  | close(DayOfMarch)
  | reopen(DayOfMarch)
  | sleep
  | join(Neighbor, DayOfMarch, NameIndex, PartySize, Ceiling)
  | leave(Host?, u8)
  | reprice(Limit, TopPrice)
  | nap

// ## Taking a step

pub fn take_step(edit pool: Pool, step: Step) {
  match step {
    :book(host, day, first, size, is_price_stale) =>
      pool.book(host, day, names_from(first, size), is_price_stale)
    :cancel(member, guests) => {
      rows = rows_of(pool, guests) else return
      pool.cancel(host_of(pool, member, rows), rows)
    }
    :move(member, guests, day, is_price_stale) => {
      rows = rows_of(pool, guests) else return
      host = member.map(it => host_of(pool, it, rows))
      pool.move(host, rows, day, is_price_stale)
    }
    :rename(member, guests, new_name) => {
      rows = rows_of(pool, guests) else return
      for i in rows {
        pool.rename(host_of(pool, member, rows), i, new_name.after(pool.rows[i].name))
      }
    }
    :tick(by, guests, has_arrived) => {
      for i in rows_of(pool, guests) else return { pool.tick(i, has_arrived, by) }
    }
    :stray_tap(by, guests) => {
      for has_arrived in [true, false] { take_step(edit pool, :tick(by, guests, has_arrived)) }
    }
    :close(day) => pool.close(day)
    :reopen(day) => pool.reopen(day)
    :sleep => pool.sleep()
    :join(host, day, first, size, ceiling) => pool.join(host, day, names_from(first, size), ceiling)
    :leave(host, pick) => if not pool.line.is_empty() { pool.leave(host, pick % pool.line.size) }
    :reprice(limit, top) => pool.reprice(limit, top)
    :nap => pool.nap()
  }

  pool.let_in()
}

pub fn compare(take pool: Pool, steps: [Step]) {
  for step in steps {
    take_step(edit pool, step)
    pool.expect_same_lists()
  }
}

// It's none if there's no such guest.
fn rows_of(pool: Pool, guests: Guests) -> List<Int>? {
  count = pool.rows.size
  match guests {
    :one(pick) => [pick % count]
    :two(pick, other) => [pick % count, other % count]
    :expected(pick, most) => expected_rows(pool, pick, most, on_one_day: false)
    :expected_together(pick, most) =>
      (try expected_rows(pool, pick, most, on_one_day: true)).reversed()
    :admitted(pick) => {
      rows = pool.admitted.flatten()
      [rows[pick % rows.size]]
    }
  }
}

fn expected_rows(pool: Pool, pick: u8, most: PartySize, on_one_day: Bool = false) -> List<Int>? {
  expected = List.filled_by(pool.rows.size, i => i).filter(i => pool.rows[i].visit is :expected)
  if expected.is_empty() { return none }

  rest = expected[pick % expected.size..]
  Row { host, day, .. } = pool.rows[rest[0]]
  own = rest.filter(i => pool.rows[i].host == host and (pool.rows[i].day == day or not on_one_day))
  own[..min(most, own.size)].list()
}

fn host_of(pool: Pool, member: Member, rows: [Int]) -> Int {
  if member is :host(host) { host } else { pool.rows[rows[0]].host }
}

fn names_from(first: NameIndex, size: PartySize) -> List<Name> {
  List.filled_by(size, i => first_names[(first + i) % first_names.size])
}

fn NewName.after(self, name: Name) -> Name {
  letters = name.replace(" ", "")
  match self {
    :other(i) => first_names[i]
    :same(:as_it_is) => name
    :same(:in_capitals) => name.upper_ascii()
    :same(:closed_up) => letters
    :same(:spread_out) => "{letters[..1]} {letters[1..]}"
  }
}

// ## How a run begins

// These give both households guests, one of whom has arrived.
pub const opening: List<Step> = [
  :book(0, 1, 0, 2, false), :book(1, 1, 0, 2, false), :book(0, 2, 0, 1, false),
  :tick(:manager, :one(0), true),
]

// One household has filled both days, and the other three try to put these parties on their lists.
pub fn busy_pool(parties: [(PartySize, Ceiling)]) -> Pool {
  var pool = Pool(host_count: 4, allowance: 45)
  for name in ["Gil", "Hal", "Ida", "Jo", "Kit", "Lou", "Max", "Ned"] {
    for day in 1..=2 { pool.book(0, day, [name], false) }
  }

  for i, (size, ceiling) in parties {
    pool.join(i % 3 + 1, i / 3 + 1, names_from(0, size), ceiling)
  }

  pool
}

// ## Drawing steps
//
// If each run took all steps alike, few would fill a day or meet a guest who got in. So a run
// generates all that a step may need, and makes the step with the method that suits it.

// These set each method's odds. They're cases, since generated numbers lean toward the small ones.
type Kind =
  | book
  | cancel
  | move
  | rename
  | tick
  | stray_tap
  | close
  | reopen
  | sleep
  | join
  | leave
  | reprice
  | nap

type KindOnLists = cancel | move | join | other
type KindOnAdmitted = cancel | rename | move | tick | other
type KindOnNames = move | rename | other

pub data Draw {
  kind: Kind,
  on_lists: KindOnLists,
  on_admitted: KindOnAdmitted,
  on_names: KindOnNames,
  host: Host,
  host_or_manager: Host?,
  neighbor: Neighbor,
  staff: Gatekeeper,
  pick: u8,
  second_pick: u8?,
  day: DayOfMarch,
  new_day: NewDay,
  name: NameIndex,
  respelling: Respelling,
  size: PartySize,
  ceiling: Ceiling,
  limit: Limit,
  top_price: TopPrice,
  is_price_stale: Bool,
  has_arrived: Bool,
}

// Anyone tries these on any guest, so many are refused.
pub fn Draw.any_step(self) -> Step {
  one = Guests.one(@pick)
  guests = if @second_pick is some(other) { Guests.two(@pick, other) } else { one }
  match @kind {
    :book => :book(@host, @day, @name, @size, @is_price_stale)
    :cancel => :cancel(:host(@host), guests)
    :move =>
      :move(@host_or_manager.map(host => Member.host(host)), guests, @new_day, @is_price_stale)
    :rename => :rename(:host(@host), one, :other(@name))
    :tick => :tick(:manager, one, @has_arrived)
    :stray_tap => :stray_tap(@staff, one)
    :close => :close(@day)
    :reopen => :reopen(@day)
    :sleep => :sleep
    :join => :join(@host, @day, @name, @size, @ceiling)
    :leave => :leave(@host_or_manager, @pick)
    :reprice => :reprice(@limit, @top_price)
    :nap => :nap
  }
}

// These mostly free places or wait for them.
pub fn Draw.step_on_lists(self) -> Step {
  match @on_lists {
    :cancel => :cancel(:their_host, :expected(@pick, @size))
    :move => :move(some(:their_host), :expected_together(@pick, @size), @new_day, false)
    :join => :join(@neighbor, @day, @name, @size, @ceiling)
    :other => @any_step()
  }
}

// These mostly change a guest who got in from a list.
pub fn Draw.step_on_admitted(self) -> Step {
  guest = Guests.admitted(@pick)
  match @on_admitted {
    :cancel => :cancel(:their_host, guest)
    :rename => :rename(:their_host, guest, :other(@name))
    :move => :move(some(:their_host), guest, @new_day, false)
    :tick => :tick(:attendant, guest, true)
    :other => @step_on_lists()
  }
}

// These mostly move guests together, or respell a name.
pub fn Draw.step_on_names(self) -> Step {
  match @on_names {
    :move => :move(some(:their_host), :expected_together(@pick, @size), @new_day, false)
    :rename => :rename(:their_host, :one(@pick), :same(@respelling))
    :other => @step_on_lists()
  }
}
