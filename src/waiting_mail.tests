import calls { Edit, Seen }
import server/scenarios { Checkpoint, checkpoint, kill, now, set_peer, start, wait }
import ./closures
import ./helpers {
  bookings, canceling, find_id, full_saturday, joining, march, moving_to, party, points, renaming,
  resident,
}
import ./main { play }
import ./people { Standing, id_of, newcomer }
import ./steps { Draw, busy_pool, take_step }

with scenarios

// The mails about a party that this person has had.
fn mails_to(name: Str, since: Checkpoint) -> List<Text> {
  since.outgoing_calls("MAIL {name}@example.com")
    .map(it => it.body)
    .filter(it => it.contains("waiting list"))
}

// What each of those mails says, before it tells how to cancel.
fn news_to(name: Str, since: Checkpoint) -> List<Text> {
  mails_to(name, since).map(it => it.cut_text("To cancel").0.trim().lines().join("|"))
}

pub fn news(day: Str, cost: Str, names: [Text]) -> Text {
  "Your party got in from the waiting list for {day}, for {cost}:||{names.join("|")}"
}

test "when a party gets in, each member who can sign in gets one mail" {
  play(() => {
    ((manager, ann, bo), _, _) =
      (full_saturday(), resident("al", "Rivera"), resident("gone", "Rivera"))
    manager.send(Server.people.set_disabled(id_of(manager, "gone"), true))
    at_home = Standing { ..newcomer, household_id: find_id("Rivera") }
    manager.send(Server.people.invite("new", "new@example.com", at_home))

    since = checkpoint()
    _ = ann.send(joining("Maya Theo", 10))
    _ = bo.send(canceling(bo, "A"))
    wait(1m)
    expect points(ann) == (20, 10) and mails_to("ann", since).is_empty()
    _ = bo.send(canceling(bo, "B"))
    expect bookings(ann) == ["Maya 6 5", "Theo 6 5"]
      and points(ann) == (20, 0)
      and points(bo) == (13, 0)

    wait(1h)
    for name in ["ann", "al"] {
      expect mails_to(name, since).map(it => it.trim().lines().join("|")) == [
        "Your party got in from the waiting list for Saturday, March 6, for 10 points:||Maya|Theo||"
          + `To cancel a guest and get their points back, choose Cancel under "Our guests" before that day ends:|`
          + "https://app.example/guests",
      ]
    }

    for name in ["bo", "gone", "new", "admin"] { expect mails_to(name, since).is_empty() }
    expect ann.send(canceling(ann, "Maya")) == 5
  })
}

test "with the relay down, a party is booked at once, and its mail comes later" {
  hours = each(1, 100)
  play(() => {
    (_, ann, bo) = full_saturday()
    _ = ann.send(joining("Maya Theo", 10))
    (since, freeing) = (checkpoint(), canceling(bo, "G H"))
    set_peer("smtp", :down)
    started = now()
    expect bo.post_call(freeing).body == "10" and now() - started < 1_000
    expect bookings(ann) == ["Maya 6 5", "Theo 6 5"]

    kill()
    start([])
    wait(1h * hours)
    expect mails_to("ann", since).is_empty()
    set_peer("smtp", :ok)
    wait(30m)
    expect mails_to("ann", since).size == 1
  })
}

test "a relay that never confirms delays nothing, and each try has the same id" {
  play(() => {
    (_, ann, bo) = full_saturday()
    _ = ann.send(joining("Maya", 5))
    (since, freeing) = (checkpoint(), canceling(bo, "H"))
    set_peer("smtp", :stall)
    started = now()
    expect bo.send(freeing) == 5 and now() - started < 1_000 and bookings(ann) == ["Maya 6 5"]
    wait(30m)  // A try waits ten minutes for the relay to confirm.
    ids = since.outgoing_calls("MAIL ann@example.com").map(it => it.header("message-id"))
    expect ids.size > 1 and ids.all(id => id == ids[0] and not id.is_empty())
  })
}

test "a late mail isn't sent to someone who has moved or been disabled, or once the day has passed" {
  what = each("moves", "is disabled", "day passes")
  play(() => {
    ((manager, ann, bo), _) = (full_saturday(), resident("al", "Rivera"))
    _ = ann.send(joining("Maya", 5))
    (since, id) = (checkpoint(), id_of(manager, "ann"))
    set_peer("smtp", :down)
    _ = bo.send(canceling(bo, "H"))
    moving = Edit.of(
      Standing { ..newcomer, household_id: find_id("Rivera") },
      Standing { ..newcomer, household_id: find_id("Chen") },
    )

    match what {
      "moves" => { _ = manager.send(Server.people.set_standing(id, moving)) }
      "is disabled" => manager.send(Server.people.set_disabled(id, true))
      else => wait(141h)
    }

    set_peer("smtp", :ok)
    wait(30m)
    expect mails_to("ann", since).is_empty()
    expect mails_to("al", since).size == if what == "day passes" { 0 } else { 1 }
  })
}

test "a late mail names just those who still have their places, as they're now called" {
  what = each("nothing", "one is left", "closed", "moved", "moved back", "canceled", "booked again")
  play(() => {
    ((manager, ann, bo), _) = (full_saturday(), resident("al", "Rivera"))
    _ = ann.send(joining("Maya Theo", 10))
    since = checkpoint()
    set_peer("smtp", :down)
    _ = bo.send(canceling(bo, "G H"))
    wait(1m)
    expect bookings(ann) == ["Maya 6 5", "Theo 6 5"]

    match what {
      "one is left" => {
        _ = ann.send(canceling(ann, "Theo"))
        _ = ann.send(renaming(ann, "Maya", "Sam"))
      }
      "closed" => manager.send(Server.closures.close(march(6), Seen.of(8), "Rain"))
      "moved" | "moved back" => { _ = ann.send(moving_to(ann, "Maya Theo", 9)) }
      "canceled" | "booked again" => { _ = ann.send(canceling(ann, "Maya Theo")) }
      else => {}
    }

    if what == "moved back" { _ = ann.send(moving_to(ann, "Maya Theo", 6)) }
    if what == "booked again" { _ = ann.send(party(6, "Maya Theo")) }

    set_peer("smtp", :ok)
    wait(30m)
    expected: List<Text> = match what {
      "nothing" => [news("Saturday, March 6", "10 points", ["Maya", "Theo"])]
      "one is left" => [news("Saturday, March 6", "5 points", ["Sam"])]
      else => []
    }

    expect news_to("ann", since) == expected and news_to("al", since) == expected

    // A mail that has gone isn't corrected.
    if what == "nothing" { _ = ann.send(canceling(ann, "Theo")) }
    wait(30m)
    expect news_to("ann", since) == expected
  })
}

type Draws = List<Draw> where it.size <= 8

test "a mail tells of the guests who have their places when it's sent, whatever came before" (
  draws: Draws,
) {
  set_time_limit(5m)
  steps = draws.map(draw => draw.step_on_admitted())
  play(() => {
    var pool = busy_pool([(3, 12), (1, 5), (2, 10), (2, 7), (1, 5), (2, 10)])
    since = checkpoint()
    set_peer("smtp", :down)
    for _ in 0..2 { take_step(edit pool, :cancel(:their_host, :expected(0, 4))) }
    for step in steps { take_step(edit pool, step) }

    set_peer("smtp", :ok)
    wait(30m)
    for host in 0..4 {
      expect news_to("host{host}", since).sorted() == pool.mail_for(host).sorted()
    }
  })
}
