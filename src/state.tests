// These tests break each rule on purpose. The mutations never do, so nothing else would notice if
// one were weakened.
import ./helpers { march, march_terms }

// It's March 5. Ann is a Rivera and Bo is a Chen. The Riveras have seven guests on March 6, who
// have cost 14 of their 15 points. The Chens had one yesterday, and have two today, of whom the
// second has arrived. They have canceled one on March 8.
fn sample_state() -> State {
  var sample = State { season: Season { number: 1, terms: march_terms() } }
  sample.households.insert("rivera", Household { name: "Rivera", allowance: 15 })
  sample.households.insert("chen", Household { name: "Chen", allowance: 50 })
  sample.closures.insert(march(9), "Swim meet")
  sample.memberships.insert("ann", "rivera")
  sample.memberships.insert("bo", "chen")
  for points in [1, 1, 1, 2, 2, 2, 5] { force_pass(edit sample, "rivera", 6, points) }
  for day in [4, 5, 5, 8] { force_pass(edit sample, "chen", day, 1) }
  sample.set_arrived("5/2", true, "gus", Moment.epoch())
  force_cancel(edit sample, "8/1")
  sample
}

// Issues a pass with none of the checks that `book` makes. Its id is like "6/1", for the first
// place on March 6.
fn force_pass(edit db: State, household_id: Str, day: Int, points: Int) {
  place = db.headcount(march(day)) + 1
  pass = Pass { household_id, season: 1, date: march(day), place, points, booked_by: "" }
  db.issue("{day}/{place}", pass, Private(household_id, Guest { name: "A guest" }))
}

fn noon() -> Moment { march(5).start_of_day() + 18h }

// Returns the name of the rule that this edit breaks, or "" if it's allowed.
fn broken_rule(
  user_id: Str,
  role: Role = :member,
  before: State = sample_state(),
  make_edit: fn(edit State),
) -> Text {
  var after = copy before
  var tx = saved_state.fake_tx(user_id, noon(), role.rank())
  make_edit(edit after)
  saved_state.run_rules(before, after, edit tx)
  tx.broken_rule.map(rule => "{rule.text()}") else ""
}

test "only a manager names someone else" {
  expect broken_rule("ann", db => db.names.put("ann", "Ann")) == ""
  expect broken_rule("mo", :manager, db => db.names.put("ann", "Ann")) == ""
  expect broken_rule("bo", :attendant, db => db.names.put("ann", "Ann"))
    == "only a manager names someone else"
}

test "only a manager runs the pool" {
  role = each(Role.member, Role.attendant, Role.manager)
  expected = if role is :manager { "" } else { "only a manager runs the pool" }
  richer = Household { name: "Rivera", allowance: 99 }
  expect broken_rule("ann", role, db => db.households.put("rivera", richer)) == expected
  expect broken_rule("ann", role, db => db.closures.remove(march(9))) == expected
  expect broken_rule("ann", role, db => db.last_closings.put(("chen", march(9)), "")) == expected
  expect broken_rule("ann", role, db => db.memberships.put("cy", "rivera")) == expected
  expect broken_rule("ann", role, db => db.season = Season { number: 1, terms: march_terms(20) })
    == expected
}

test "no two households have the same name, though an earlier release's pair can be changed" {
  twin = Household { name: "CHEN", allowance: 5 }
  expect broken_rule("mo", :manager, db => db.households.put("twin", twin))
    == "no two households have the same name"

  var older = sample_state()
  older.households.put("twin", Household { ..twin, allowance: 9 })
  expect broken_rule("mo", :manager, before: older, db => db.households.put("twin", twin)) == ""
}

test "only a household's members spend its points" {
  expect broken_rule("bo", db => force_pass(edit db, "chen", 7, 1)) == ""
  expect broken_rule(each("ann", "mo"), :manager, db => force_pass(edit db, "chen", 7, 1))
    == "only a household's members spend its points"
}

test "a guest costs the price of their place" {
  rule = "a guest costs the price of their place"
  expect broken_rule("bo", db => force_pass(edit db, "chen", 6, 5)) == ""
  expect broken_rule("bo", db => force_pass(edit db, "chen", 6, each(2, 6))) == rule

  jumper = Pass {
    household_id: "chen",
    season: 1,
    date: march(6),
    place: 1,
    points: 1,
    booked_by: "",
  }

  expect broken_rule("bo", db => db.issue("jumper", jumper, Private("chen", Guest {
    name: "A guest",
  }))) == rule
}

test "guests are only booked for an open day" {
  expect broken_rule("bo", db => force_pass(edit db, "chen", each(5, 14), 1)) == ""
  expect broken_rule("bo", db => force_pass(edit db, "chen", each(4, 9, 15), 1))
    == "guests are only booked for an open day"
}

test "nobody is expected on a closed day" {
  rule = "nobody is expected on a closed day"
  expect broken_rule("mo", :manager, db => db.closures.put(march(each(7, 8)), "Rain")) == ""
  expect broken_rule("mo", :manager, db => db.closures.put(march(each(5, 6)), "Rain")) == rule
  expect broken_rule("mo", :manager, close_today) == ""

  var closed = sample_state()
  close_today(edit closed)
  expect broken_rule(
    "gus",
    :attendant,
    before: closed,
    db => db.set_arrived("5/2", false, "gus", noon()),
  ) == rule
}

// This leaves the guest who has arrived.
fn close_today(edit db: State) {
  _ = db.refund("5/1", :turned_away("Rain"))
  db.closures.put(march(5), "Rain")
}

test "a guest whom an earlier release left on a closed day can still be refunded" {
  var stranded = sample_state()
  stranded.closures.put(march(5), "Rain")
  expect broken_rule("bo", before: stranded, db => force_cancel(edit db, "5/1")) == ""
  expect broken_rule("mo", :manager, before: stranded, db => db.closures.remove(march(5))) == ""
}

test "nobody is booked past the daily limit" {
  expect broken_rule("bo", db => {
    for _ in 0..2 { force_pass(edit db, "chen", 6, 5) }
  }) == "nobody is booked past the daily limit"
}

test "no household spends and sets aside more than its allowance" {
  expect broken_rule("ann", db => force_pass(edit db, "rivera", 7, 1)) == ""
  expect broken_rule("ann", db => {
    for _ in 0..2 { force_pass(edit db, "rivera", 7, 1) }
  }) == "no household spends and sets aside more than its allowance"
}

test "a household's list can't grow without end" {
  canceled = each(1_142, 1_143)  // The Riveras have 7 more, and 15 points allow 1,150.
  var fickle = sample_state()
  pass = fickle.passes.get("8/1") else panic("the Chens have canceled this guest")
  for i in 0..canceled {
    fickle.passes.insert("{i}", Pass { ..pass, household_id: "rivera" })
  }

  expect broken_rule("ann", before: fickle, db => force_cancel(edit db, "6/1")) == ""
  expected = if canceled == 1_142 { "" } else { "a household's list can't grow without end" }
  expect broken_rule("ann", before: fickle, db => force_pass(edit db, "rivera", 7, 1)) == expected
  expect broken_rule("ann", before: fickle, db => force_wait(edit db, "w1", "rivera", 1, 1))
    == expected
}

test "the totals follow the passes" {
  expect broken_rule("ann", db => db.spent.put(("rivera", 1), 13))
    == "a household has spent what its guests cost"
  expect broken_rule("ann", db => db.headcounts.put(march(6).day_number(), 6))
    == "a day's headcount is its number of guests"
}

test "what a guest cost never changes" {
  expect broken_rule("ann", db => {
    _ = db.passes.update("6/7", pass => { pass.points = 1 })
    db.spent.put(("rivera", 1), 10)
  }) == "what a guest cost never changes"
}

test "canceling returns no more and no less than the guest cost" {
  expect broken_rule("ann", db => {
    force_cancel(edit db, "6/7")
    db.spent.put(("rivera", 1), each(8, 10))
  }) == "a household has spent what its guests cost"
}

fn force_cancel(edit db: State, id: Str) { _ = db.refund(id, :canceled("")) }

const canceling_rule =
  "only an expected guest is canceled, by a manager or by their household in time"

test "a guest is canceled by a manager, or by their household in time" {
  expect broken_rule("bo", db => force_cancel(edit db, "5/1")) == ""
  expect broken_rule("mo", :manager, db => force_cancel(edit db, "4/1")) == ""
  expect broken_rule("bo", :attendant, db => force_cancel(edit db, each("4/1", "6/1")))
    == canceling_rule
}

test "only a manager or their household names a guest" {
  rule = "only a manager or their household names a guest"
  (renamed, given_away) =
    (Private("rivera", Guest { name: "Al" }), Private("chen", Guest { name: "Al" }))
  expect broken_rule("ann", db => db.guest_names.put("6/1", renamed)) == ""
  expect broken_rule("bo", db => db.guest_names.put("6/1", each(renamed, given_away))) == rule
}

test "a guest who has arrived or was canceled keeps their name" {
  rule = "a guest who has arrived or was canceled keeps their name"
  renamed = Private("chen", Guest { name: "Al" })
  expect broken_rule("mo", :manager, db => db.guest_names.put("5/1", renamed)) == ""
  expect broken_rule("mo", :manager, db => db.guest_names.put(each("5/2", "8/1"), renamed)) == rule
  for (id, has_arrived) in [("5/1", true), ("5/2", false)] {
    expect broken_rule("mo", :manager, db => {
      db.guest_names.put(id, renamed)
      db.set_arrived(id, has_arrived, "mo", noon())
    }) == rule
  }
}

test "a new name can be read, and a saved one needn't be" {
  name: Name = each("\u{2800}", "A\nB")
  (guest, household) = (Private("chen", Guest { name }), Household { name, allowance: 50 })
  expect broken_rule("bo", db => db.guest_names.put("5/1", guest))
    == "a guest's new name can be read"
  expect broken_rule("mo", :manager, db => db.households.put(each("chen", "new"), household))
    == "a household's new name can be read"

  var older = sample_state()
  older.households.put("chen", Household { name, allowance: 40 })
  expect broken_rule("mo", :manager, before: older, db => db.households.put("chen", household))
    == ""
}

test "a name that can't be read is only booked in the change that cancels its guest" {
  blank = Private("chen", Guest { name: "\u{2800}" })
  var older = sample_state()
  for id in ["5/1", "8/1"] { older.guest_names.put(id, blank) }
  older.guest_names.put("6/1", Private("rivera", Guest { name: "\u{2800}" }))
  (canceled, copies) = (each("5/1", "4/1", "6/1"), each(1, 2))
  expect broken_rule("bo", :manager, older, db => {
    force_cancel(edit db, canceled)
    for place in 1..=copies {
      force_pass(edit db, "chen", 7, 1)
      db.guest_names.put("7/{place}", blank)
    }
  }) == if canceled == "5/1" and copies == 1 { "" } else { "a guest's new name can be read" }

  expect broken_rule("bo", :manager, older, db => {
    force_cancel(edit db, "5/1")
    db.guest_names.put("4/1", blank)
  }) == "a guest's new name can be read"
}

test "every guest has a name" {
  expect broken_rule("bo", db => {
    force_pass(edit db, "chen", 7, 1)
    db.guest_names.remove("7/1")
  }) == "every guest has a name"

  expect broken_rule("mo", :manager, db => db.guest_names.remove("5/1"))
    == "only a manager or their household names a guest"
}

test "a guest who has arrived isn't canceled" {
  expect broken_rule("mo", :manager, db => {
    db.set_arrived("5/2", false, "mo", noon())
    force_cancel(edit db, "5/2")
  }) == canceling_rule
}

test "a canceled guest stays canceled" {
  expect broken_rule("bo", :manager, db => {
    _ = db.passes.update("8/1", pass => { pass.status = :expected })
    db.headcounts.put(march(8).day_number(), 1)
    db.spent.put(("chen", 1), 4)
  }) == "a canceled guest stays canceled"
}

test "only staff tick off a guest, on the guest's own day" {
  (rule, now) = ("only staff tick off a guest, on the guest's own day", noon())
  expect broken_rule("gus", :attendant, db => db.set_arrived("5/1", true, "gus", now)) == ""
  expect broken_rule("gus", :attendant, db => db.set_arrived(each("4/1", "6/1"), true, "gus", now))
    == rule
  expect broken_rule("bo", db => db.set_arrived("5/1", true, "bo", now)) == rule
  expect broken_rule("bo", db => db.set_arrived("5/2", false, "bo", now)) == rule
}

test "a tick that's taken back is recorded, with who did it and when" {
  rule = "a tick that's taken back is recorded"
  (by, at) = (each("gus", "mo"), each(noon(), noon() - 1h))
  expect broken_rule("gus", :attendant, db => db.set_arrived("5/2", false, by, at))
    == if by == "gus" and at == noon() { "" } else { rule }

  expect broken_rule("gus", :attendant, db => {
    _ = db.passes.update("5/2", pass => { pass.status = :expected })
  }) == rule
}

test "a record of a tick taken back is never erased or made up" {
  rule = "a record of a tick taken back is never erased or made up"
  user_id = each("gus", "mo")
  key: (Text, Text) = ("5/1", "gus")
  var marked = sample_state()
  marked.ticks_taken_back.put(key, noon() - 1h)
  expect broken_rule(user_id, :manager, before: marked, db => db.ticks_taken_back.remove(key))
    == rule
  for before in [marked, sample_state()] {
    expect broken_rule(user_id, :manager, before, db => db.ticks_taken_back.put(key, noon()))
      == rule
  }
}

test "an allowance that's in use isn't taken away" {
  rule = "an allowance that's in use isn't taken away"
  allowance = each(13, 14)
  expect broken_rule("mo", :manager, db => db.households.put("rivera", Household {
    name: "Rivera",
    allowance,
  })) == if allowance == 14 { "" } else { rule }

  expect broken_rule("mo", :manager, db => db.households.remove("rivera")) == rule
}

fn force_season(edit db: State, number: Int, opens: Int, closes: Int) {
  db.season = Season { number, terms: Terms { ..march_terms(closes), opens: march(opens) } }
}

test "the season includes every guest who is booked" {
  rule = "the season includes every guest who is booked"
  expect broken_rule("mo", :manager, db => force_season(edit db, 1, 4, 6)) == ""
  expect broken_rule("mo", :manager, db => force_season(edit db, 1, 5, 6)) == rule
  expect broken_rule("mo", :manager, db => force_season(edit db, 1, 4, 5)) == rule
  expect broken_rule("bo", :manager, db => {
    force_pass(edit db, "chen", 7, 1)
    force_season(edit db, 1, 4, 6)
  }) == rule
}

test "the next season only starts once this one is over" {
  rule = "the next season only starts once this one is over"
  last_day = each(4, 5)
  var ending = State {}
  force_season(edit ending, 2, 1, last_day)
  expect broken_rule("mo", :manager, before: ending, db => force_season(edit db, 3, 8, 9))
    == if last_day == 4 { "" } else { rule }
  expect broken_rule("mo", :manager, before: ending, db => force_season(edit db, 1, 8, 9)) == rule
  expect broken_rule("mo", :manager, before: ending, db => db.season = none) == rule
}

test "a season doesn't take in an earlier one's guests" {
  var ended = State {}
  force_pass(edit ended, "chen", 2, 1)
  opens = each(2, 3)
  expected = if opens == 3 { "" } else { "a season doesn't take in an earlier one's guests" }
  for (number, opened) in [(1, 1), (2, 4)] {
    force_season(edit ended, number, opened, 4)
    expect broken_rule("mo", :manager, before: ended, db => force_season(edit db, 2, opens, 9))
      == expected
  }
}

// ## Waiting lists

// March 6 is full. The Chens wait there as "w1" with one guest at 5, and the Diazes as "w2" with
// one at 6. Dee is a Diaz, and they have 10 points.
fn waiting_state() -> State {
  var sample = sample_state()
  sample.households.insert("diaz", Household { name: "Diaz", allowance: 10 })
  sample.memberships.insert("dee", "diaz")
  force_pass(edit sample, "chen", 6, 5)
  force_wait(edit sample, "w1", "chen", 1, 5)
  force_wait(edit sample, "w2", "diaz", 1, 6)
  sample
}

fn force_wait(edit db: State, id: Str, household_id: Str, size: Int, ceiling: Int, day: Int = 6) {
  ends_at = noon() + 24h * (day - 5)
  db.waits.insert(id, Wait {
    household_id,
    date: march(day),
    size,
    ceiling,
    joined_by: "",
    ends_at,
  })

  db.waiting_names.insert(id, List.filled(size, Private(household_id, Guest { name: "Maya" })))
  db.ceilings.put(household_id, db.ceilings_of(household_id) + ceiling)
}

fn saved_wait(db: State, id: Str) -> Wait { db.waits.get(id) else panic("there's no such wait") }

// Books a party of one into the day's last place.
fn force_in(edit db: State, wait_id: Text, cost: Int = 5, name: Name = "Maya") {
  household_id = saved_wait(db, wait_id).household_id
  pass = Pass {
    household_id,
    season: 1,
    date: march(6),
    place: 8,
    points: 5,
    booked_by: "",
    wait_id,
  }

  if db.waits.get(wait_id)?.status == :waiting { db.settle(wait_id, :booked(cost)) }

  db.issue("admitted", pass, Private(household_id, Guest { name }))
}

// As `broken_rule`, where Ann first cancels a guest on March 6.
fn broken_by_canceling(before: State = waiting_state(), serve: fn(edit State)) -> Text {
  broken_rule("ann", before: before, db => {
    force_cancel(edit db, "6/1")
    serve(edit db)
  })
}

const vain_rule = "a party only waits for an open day, and while it can't be booked"

test "no party is left waiting while it could be booked, or gets in ahead of one that could have" {
  expect broken_by_canceling(db => force_in(edit db, "w1")) == ""
  expect broken_by_canceling(_ => {}) == vain_rule
  expect broken_by_canceling(db => force_in(edit db, "w2"))
    == "no party gets in ahead of one that could have"
  expect broken_rule(
    "dee",
    before: waiting_state(),
    db => force_wait(edit db, "w3", "diaz", 1, 1, day: 7),
  ) == vain_rule

  roomier = Terms { ..march_terms(), pricing: Pricing { daily_limit: 9, steps: [] } }
  expect broken_rule("mo", :manager, before: waiting_state(), db => {
    db.season = Season { number: 1, terms: roomier }
  }) == vain_rule
}

test "no party waits for a day that's closed or out of season" {
  var before = sample_state()
  force_wait(edit before, "w1", "chen", 8, 8, day: 7)
  expect broken_rule("mo", :manager, before, db => db.closures.put(march(7), "Rain")) == vain_rule
  expect broken_rule("mo", :manager, before, db => force_season(edit db, 1, 1, 6)) == vain_rule
}

test "a party is booked whole, under its own names, and within its ceiling" {
  rule = "a party gets in whole, at the cost it's told"
  expect broken_by_canceling(db => force_in(edit db, "w1", cost: 4)) == rule
  expect broken_by_canceling(db => force_in(edit db, "w1", name: "Mal")) == rule
  expect broken_by_canceling(db => db.settle("w1", :booked(0))) == rule

  var before = waiting_state()
  force_wait(edit before, "pair", "chen", 2, 4)
  expect broken_by_canceling(before: before, db => force_in(edit db, "pair", cost: 4)) == rule
  expect broken_by_canceling(before: before, db => force_in(edit db, "pair"))
    == "a party is booked before noon, and within its ceiling"
}

test "a wait that's over books nobody, and never resumes" {
  var before = waiting_state()
  match each("booked", "ended", "overdue") {
    "booked" => before.settle("w1", :booked(5))
    "ended" => before.end_wait("w1", :taken_off)
    else => {
      _ = before.waits.update("w1", wait => { wait.ends_at = noon() })
    }
  }

  expect broken_by_canceling(before: before, db => force_in(edit db, "w1"))
    == "only a household's members spend its points"
  expect broken_rule("mo", :manager, before, db => {
    _ = db.waits.update("w1", wait => {
      wait = Wait { ..wait, ends_at: noon() + 1h, status: :waiting }
    })

    db.ceilings.put("chen", 5)
  }) == "a wait keeps its party and its ceiling, and never resumes"
}

test "a wait keeps its ceiling and its names" {
  before = waiting_state()
  expect broken_rule("bo", :manager, before, db => {
    _ = db.waits.update("w1", wait => { wait.ceiling = 9 })
    db.ceilings.put("chen", 9)
  }) == "a wait keeps its party and its ceiling, and never resumes"

  rule = "a waiting party keeps its names"
  expect broken_rule("bo", :manager, before, db => db.waiting_names.put("w1", [])) == rule
  expect broken_rule("bo", :manager, before, db => db.waiting_names.remove("w1")) == rule
}

test "only its members put a household on a list, and they or a manager take it off" {
  (before, rule) = (waiting_state(), "only a manager or its household ends a wait before noon")
  for user_id in ["ann", "mo"] {
    expect broken_rule(user_id, :manager, before, db => force_wait(edit db, "w3", "rivera", 1, 1))
      == if user_id == "ann" { "" } else { "only its members put a household on a list" }
  }

  expect broken_rule("bo", before: before, db => db.leave_list("w1")) == ""
  expect broken_rule("mo", :manager, before, db => db.end_wait("w1", :taken_off)) == ""
  expect broken_rule("dee", :attendant, before, db => db.leave_list("w1")) == rule
  expect broken_rule("dee", :attendant, before, db => db.end_wait("w1", :noon)) == rule
}

test "what's set aside is within the allowance, and is the total of the ceilings" {
  (before, rule) = (waiting_state(), "no household spends and sets aside more than its allowance")
  points = each(4, 5)
  expect broken_rule("dee", before: before, db => force_wait(edit db, "w3", "diaz", 1, points))
    == if points == 4 { "" } else { rule }
  expect broken_rule("dee", before: before, db => {
    for price in [1, 1, 1, 2][..points - 1] { force_pass(edit db, "diaz", 7, price) }
  }) == if points == 4 { "" } else { rule }

  expect broken_rule("mo", :manager, before, db => {
    db.households.put("diaz", Household { name: "Diaz", allowance: points + 1 })
  }) == if points == 5 { "" } else { "an allowance that's in use isn't taken away" }

  expect broken_rule("mo", :manager, before, db => {
    db.memberships.remove("dee")
    db.households.remove("diaz")
  }) == "an allowance that's in use isn't taken away"

  expect broken_rule("dee", before: before, db => db.ceilings.put("diaz", 5))
    == "a household has set aside its parties' ceilings"
}

fn today_in(time_zone: Text, moment: Str) -> Text {
  season = Season { number: 1, terms: Terms { ..march_terms(), time_zone } }
  "{season.today(time.parse(moment) else panic("that isn't a moment"))}"
}

// The proofs about days all rest on this. Chicago's clocks go forward on March 14.
test today_in {
  "America/Chicago", "2027-03-14T05:59:59Z"    => "2027-03-13"
  "America/Chicago", "2027-03-14T06:00:00Z"    => "2027-03-14"
  "America/Chicago", "2027-03-15T04:59:59Z"    => "2027-03-14"
  "America/Chicago", "2027-03-15T05:00:00Z"    => "2027-03-15"
  "America/Chicago", "2100-07-01T05:00:00Z"    => "2100-07-01"
  "Pacific/Kiritimati", "2027-12-31T10:00:00Z" => "2028-01-01"
}

fn noon_in(time_zone: Text, day: Int) -> Text {
  "{Season { number: 1, terms: Terms { ..march_terms(), time_zone } }.noon(march(day))}"
}

test noon_in {
  "America/Chicago", 13   => "2027-03-13T18:00:00.000Z"
  "America/Chicago", 14   => "2027-03-14T17:00:00.000Z"
  "Pacific/Kiritimati", 6 => "2027-03-05T22:00:00.000Z"
}
