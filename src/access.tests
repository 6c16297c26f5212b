import calls { Edit }
import server/access_test { Customer }
import server/scenarios { TestClient, anonymous }
import server/two_worlds
import ../share/pricing { Pricing }
import ../share/terms { Terms }
import ./account { joined, signed_in }
import ./guests
import ./helpers {
  canceling, change_terms, find_id, full_saturday, joining, march_terms, moving_to, open_pool,
  party, renaming, resident, ticking,
}
import ./main { play }
import ./people { Standing, invited, newcomer }
import ./waiting

// This fails if a user can see or change what's another's, or use what's only for staff. It finds
// each export by itself.
test "each route keeps users apart" with scenarios {
  set_time_limit(5m)
  access_test.run(play_with_full_day, set_up_users, [
    :shared("/_calls/account/join"),
    :shared("/_calls/reset/*"),
    :shared_reply("/_calls/calendar/season"),  // Every household sees how full each day is.
  ])
}

// That test finds no id that worked for a leaver, so this one tries each route that takes one.
test "a household's ids stop working for someone who moves, is demoted or is disabled"
    with scenarios {
  how = each("moves out", "moves next door", "is demoted", "is disabled")
  play_with_full_day(() => {
    (manager, ann, _) = (signed_in("admin"), resident("ann", "Rivera"), resident("bo", "Chen"))
    rivera = find_id("Rivera") else panic("Ann lives there")
    was = if how == "is demoted" {
      Standing { ..newcomer, role: :manager }
    } else {
      Standing { ..newcomer, household_id: rivera }
    }

    (leaver, id) = invited("lee", was.role, household_id: was.household_id)
    _ = ann.send(party(1, "Al Bea"))
    expect leaver.send(Server.guests.of_household(rivera)).guests.size == 2
    expect leaver.send(canceling(ann, "Al")) == 1
    expect leaver.send(renaming(ann, "Bea", "Cal")) == "Cal"

    expect leaver.post_call(Server.waiting.leave(ann.send(joining("Eve", 5, day: full_day))))
        .status()
      == 200
    wait_id = ann.send(joining("Eve", 5, day: full_day))

    next = Standing {
      ..newcomer,
      household_id: if how == "moves next door" { find_id("Chen") } else { none },
    }

    if how == "is disabled" {
      manager.send(Server.people.set_disabled(id, true))
    } else {
      _ = manager.send(Server.people.set_standing(id, Edit.of(was, next)))
    }

    replies = [
      leaver.post_call(Server.waiting.leave(wait_id)),
      leaver.post_call(Server.guests.of_household(rivera)),
      leaver.post_call(canceling(ann, "Cal")),
      leaver.post_call(renaming(ann, "Cal", "Dee")),
      leaver.post_call(moving_to(ann, "Cal", 2)),
      leaver.post_call(ticking(ann, "Cal")),
    ]

    expect replies.map(reply => "{reply.status()}").join(" ")
      == if how == "is disabled" { "401 401 401 401 401 401" } else { "404 404 404 404 404 403" }
  })
}

// Each of these plays a scene twice, changing only a secret, and fails if any route then sends an
// outsider something different.
test "only a manager can tell what a member's email address is" with scenarios {
  set_time_limit(5m)
  two_worlds.run(play_in_season, worlds => {
    (admin, (bo, _)) = (signed_in("admin"), invited("bo"))
    _ = worlds.secretly_either(
      owner: admin,
      outsiders: [bo, anonymous()],
      () => admin.post_call(Server.people.invite("Ann", "ann@example.com", newcomer)),
      () => admin.post_call(Server.people.invite("Ann", "amy@example.com", newcomer)),
    )
  })
}

test "other households and the attendant can't tell who is coming on a later day" with scenarios {
  set_time_limit(5m)
  two_worlds.run(play_in_season, worlds => {
    (ann, bo, (gus, _)) =
      (resident("ann", "Rivera"), resident("bo", "Chen"), invited("gus", :attendant))
    _ = worlds.secretly_either(
      owner: ann,
      outsiders: [copy bo, gus, anonymous()],
      () => ann.post_call(party(6, "Maya")),
      () => ann.post_call(party(6, "Theo")),
    )

    _ = bo.post_call(party(6, "Maya"))
    wait_for_a_while(bo)
  })
}

test "other households and the attendant can't tell what a household has spent" with scenarios {
  set_time_limit(5m)
  two_worlds.run(play_in_season, worlds => {
    (ann, cy) = (resident("ann", "Rivera"), resident("cy", "Okafor"))
    (bo, (gus, _)) = (resident("bo", "Chen"), invited("gus", :attendant))
    _ = worlds.secretly_either(
      owner: signed_in("admin"),
      outsiders: [copy bo, gus],
      () => ann.post_call(party(6, "Maya")),
      () => cy.post_call(party(6, "Maya")),
    )

    _ = ann.post_call(party(1, "Al"))  // This puts the Riveras on the attendant's list.
    _ = bo.post_call(party(6, "Maya"))
    wait_for_a_while(bo)
  })
}

test "other households and the attendant can't tell who waits, with whom or for how much"
    with scenarios {
  set_time_limit(5m)
  two_worlds.run(
    scene => play(scene),
    worlds => {
      ((manager, ann, bo), (gus, _)) = (full_saturday(), invited("gus", :attendant))
      (cy, dee) = (resident("cy", "Okafor"), resident("dee", "Diaz"))
      _ = worlds.secretly_either(
        owner: manager,
        outsiders: [copy bo, copy cy, gus],
        () => ann.post_call(joining("Maya Theo", 10)),
        () => dee.post_call(joining("Noor Owen", 13)),
      )

      _ = cy.post_call(joining("Maya", 5))
      _ = bo.post_call(joining("Theo", 5))
      _ = bo.post_call(renaming(bo, "A", "Maya"))
      _ = bo.post_call(canceling(bo, "G H"))
      _ = bo.post_call(moving_to(bo, "E F", 9))
    },
  )
}

test "someone who is waiting for a household can't tell that anyone has booked" with scenarios {
  set_time_limit(5m)
  two_worlds.run(play_in_season, worlds => {
    (ann, mal) = (resident("ann", "Rivera"), joined("mal"))
    _ = worlds.secretly(owner: ann, outsiders: [mal], () => ann.post_call(party(1, "Maya")))
    wait_for_a_while(ann)
  })
}

// The test repeats each booking many times, so its pool needs room for them all.
fn play_in_season(scene: fn()) {
  play(() => {
    change_terms(open_pool(), with_limit(1_000))
    scene()
  })
}

// No day fills at that limit, and two_worlds needs to see someone join a list.
fn wait_for_a_while(member: TestClient) {
  manager = signed_in("admin")
  _ = member.send(party(full_day, "Al"))
  change_terms(manager, with_limit(1))
  member.send(Server.waiting.leave(member.send(joining("Maya", 5, day: full_day))))
  _ = member.post_call(joining("Maya", 5, day: full_day))
  change_terms(manager, with_limit(1_000))
}

fn with_limit(daily_limit: pricing.GuestCount) -> Terms {
  Terms { ..march_terms(), pricing: Pricing { daily_limit, steps: [] } }
}

const full_day = 13

fn play_with_full_day(scene: fn()) {
  play_in_season(() => {
    crowd = List.filled_by(1_000, i => "Guest{i}").join(" ")
    _ = resident("crowd", "Crowd", allowance: 1_000).send(party(full_day, crowd, shown: 1_000))
    scene()
  })
}

// What an attendant may use comes after `except`, so a route that's added later is refused too.
const not_for_attendants = """
  /_calls/* except /_calls/gate/* /_calls/account/* /_calls/reset/* /_calls/session /_calls/sign_out
  """

// This is called for each of two users, on one server.
fn set_up_users(name: Str) -> Customer {
  (user, signed_out, manager) =
    (resident(name, "{name} house", allowance: 1_000), joined("old-{name}"), signed_in("admin"))
  expect signed_out.post("/_calls/sign_out", "").status() == 204
  home = Standing { role: :member, household_id: find_id("{name} house") }
  (attendant, _) = invited("gate-{name}", :attendant)
  (leaver, leaver_id) = invited("left-{name}", :manager, household_id: home.household_id)
  (mover, mover_id) = invited("moved-{name}", household_id: home.household_id)
  moving_out = Server.people.set_standing(mover_id, Edit.of(home, newcomer))
  _ = user.send(party(9, "{name}friend {name}cousin"))
  _ = user.send(party(1, "{name}neighbor"))
  for has_arrived in [true, false, true] {
    attendant.send(ticking(user, "{name}neighbor", has_arrived))
  }

  _ = user.send(canceling(user, "{name}cousin"))
  _ = user.send(moving_to(user, "{name}friend", 10))
  user.send(Server.waiting.leave(user.send(joining("{name}aunt", 5, day: full_day))))
  _ = user.send(joining("{name}uncle", 5, day: full_day))
  Customer {
    people: [user],
    staff: [copy manager, copy attendant],
    staff_only: [
      "/_calls/closures/*", "/_calls/gate/*", "/_calls/people/*", "/_calls/households/*",
      "/_calls/seasons/*", "/_calls/guests/ticks_taken_back", "/_calls/waiting/on_day",
    ],
    refused: [(signed_out, "/_calls/account/me"), (attendant, not_for_attendants)],
    leavers: [
      (mover, manager.new_call(moving_out)),
      (leaver, manager.new_call(Server.people.set_disabled(leaver_id, true))),
    ],
  }
}
