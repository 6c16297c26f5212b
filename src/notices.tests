// What a household is told when a closing cancels its guests. closures.stet finds the notices.
import calls { Seen }
import test_tabs { css }
import time { Date }
import server/scenarios { TestClient, kill, start, wait }
import ../share/terms { Terms }
import ../share/wording
import ./closures
import ./guests
import ./helpers {
  canceling, change_terms, everyone_on, full_saturday, guests_on, joining, march, march_terms,
  moving_to, open_pool, party, points, resident, ticking,
}
import ./main { play }
import ./plain_model { Pool }
import ./seasons
import ./steps { Draw, Host, Step, opening, take_step }

with scenarios

fn notices_on(member: TestClient, address: Str) -> List<Text> {
  tab = member.open_tab(address)
  shown = tab.texts(css(".alert.warning"))
  tab.close()
  shown
}

// "Book" and "Our guests" have to agree.
fn notices(member: TestClient) -> List<Text> {
  shown = notices_on(member, "/guests")
  expect notices_on(member, "/book") == shown
  shown
}

fn notice(day: Str, reason: Str) -> Text {
  "The manager canceled your guests on {day} ({reason}). You have their points back."
}

fn day_in_2027(month: Int, day: Int) -> Date {
  Date.of(2027, month, day) else panic("there's no such day")
}

test "a closed day's notice goes once the day has passed" with test_tabs {
  play(() => {
    (manager, ann) = (open_pool(), resident("ann", "Rivera"))
    _ = ann.send(party(1, "Al"))
    manager.send(Server.closures.close(march(1), Seen.of(1), "Rain"))
    wait(24h)
    tab = ann.open_tab("/guests")
    expect tab.count(css(".alert")) == 0
    expect tab.texts(css("tbody td"))
      == ["Al", "Mar 1, 2027", "Day closed", "Rain", "1 returned", ""]
  })
}

test "a closed day's notice doesn't come back when a rebooked guest arrives" with test_tabs {
  play(() => {
    (manager, ann) = (open_pool(), resident("ann", "Rivera"))
    _ = ann.send(party(1, "Al"))
    manager.send(Server.closures.close(march(1), Seen.of(1), "Rain"))
    manager.send(Server.closures.reopen(march(1), Seen.of("Rain")))
    _ = ann.send(party(1, "Al"))
    manager.send(ticking(ann, "Al"))
    expect ann.open_tab("/guests").texts(css(".alert")) == []
  })
}

// On March 3, the manager turns away Ann's guests for March 6 and starts the next season. Returns
// the manager, Ann and Al, who are Riveras, and Bo, who is a Chen.
fn pump_breaks(next_opens: Date) -> (TestClient, TestClient, TestClient, TestClient) {
  (manager, bo) = (open_pool(last_day: 31), resident("bo", "Chen"))
  (ann, al) = (resident("ann", "Rivera"), resident("al", "Rivera"))
  _ = ann.send(party(6, "Maya Theo"))
  wait(48h)
  manager.send(Server.closures.close(march(6), Seen.of(2), "Pump broke"))
  change_terms(manager, march_terms(last_day: 2))
  next = Terms { ..march_terms(), opens: next_opens, closes: day_in_2027(8, 31) }
  manager.send(Server.seasons.start(next))
  (manager, ann, al, bo)
}

test "a notice stays in the next season until its day has passed" with test_tabs {
  play(() => {
    (_, ann, al, bo) = pump_breaks(day_in_2027(5, 1))
    told = [notice("Saturday, March 6", "Pump broke")]
    expect notices(ann) == told and notices(al) == told and notices(bo).is_empty()
    expect points(ann) == (30, 0)

    kill()
    start([])
    expect notices(ann) == told
    wait(3 * 24h + 20h + 55m)
    expect notices(ann) == told and notices(al) == told and notices(bo).is_empty()
    wait(5m)
    expect notices(ann).is_empty() and notices(al).is_empty()
  })
}

test "a notice from the last season goes when its day is booked in this one" with test_tabs {
  play(() => {
    (manager, ann, al, _) = pump_breaks(march(3))
    told = [notice("Saturday, March 6", "Pump broke")]
    expect notices(ann) == told
    manager.send(Server.closures.reopen(march(6), Seen.of("Pump broke")))
    expect notices(ann) == told
    _ = al.send(party(6, "Noor"))
    expect notices(ann).is_empty() and points(ann) == (29, 0)
  })
}

test "a notice goes when a guest is moved to its day, and stays gone if they cancel"
    with test_tabs {
  play(() => {
    (manager, ann) = (open_pool(last_day: 31), resident("ann", "Rivera"))
    _ = ann.send(party(6, "Maya"))
    _ = ann.send(party(9, "Theo"))
    manager.send(Server.closures.close(march(6), Seen.of(1), "Rain"))
    manager.send(Server.closures.reopen(march(6), Seen.of("Rain")))
    expect notices(ann) == [notice("Saturday, March 6", "Rain")]
    _ = ann.send(moving_to(ann, "Theo", 6))
    expect notices(ann).is_empty()
    _ = ann.send(canceling(ann, "Theo"))
    expect notices(ann).is_empty() and points(ann) == (30, 0)
  })
}

test "a party that only waited is told so in the next season, until its day ends" with test_tabs {
  play(() => {
    (manager, ann, _) = full_saturday()
    _ = ann.send(joining("Maya Theo", 10))
    wait(48h)
    manager.send(Server.closures.close(march(6), Seen.of(8), "Pump broke"))
    change_terms(manager, march_terms(last_day: 2))
    manager.send(Server.seasons.start(Terms { ..march_terms(31), opens: march(20) }))
    told: List<Text> = [
      "Your party of 2 didn't get in on Saturday, March 6, since the day was closed (Pump broke). Its points are no longer set aside.",
    ]

    expect notices(ann) == told
    wait(3 * 24h + 20h)
    expect notices(ann) == told
    wait(1h)
    expect notices(ann).is_empty() and points(ann) == (30, 0)
  })
}

// ## Generated runs within a season

// Today closes and reopens. One household's first guest was in by then, and the other's last.
const storm: List<Step> = [:tick(:manager, :one(3), true), :close(1), :reopen(1)]

type Draws = List<Draw> where it.size <= 8

// This adds all else that happens within a season: guests who had arrived, and days that are booked
// again by a move or from a waiting list.
test "a household is told of a closing until it books that day again" (host: Host, draws: Draws)
    with test_tabs {
  set_time_limit(5m)
  steps = draws.map(draw => draw.any_step())
  play(() => {
    var pool = Pool()
    for step in opening + storm { take_step(edit pool, step) }
    pool.book(host, 1, ["Eve"], false)
    for step in steps {
      before = (copy pool.rows, copy pool.closed, pool.today)
      take_step(edit pool, step)

      // Opening the pages is slow, and many steps are refused.
      if (pool.rows, pool.closed, pool.today) != before { pool.expect_same_notices() }
    }
  })
}

// ## Generated runs across seasons

type DayOfMarch = Int where 2 <= it <= 3

type Event =
  | book(Host, DayOfMarch)
  | cancel_all(DayOfMarch)
  | close(DayOfMarch)
  | reopen(DayOfMarch)
  | next_season(is_in_march: Bool)
  | sleep

type Events = List<Event> where it.size <= 8

// This adds new seasons and each notice's reason, of which the plain model has neither. What a
// household has to be told depends on closings, its bookings and the date, and nothing else.
test "a household is told of a closing in any season, until its day passes or is booked again" (
  events: Events,
) with test_tabs {
  set_time_limit(5m)
  play(() => {
    (manager, hosts) = (open_pool(), [0, 1].map(i => resident("host{i}", "House {i}")))
    var today = 1, closed = Map<Int, Text>(), due = Map<(Int, Int), Text>()
    first_events: List<Event> = [:book(0, 2), :book(0, 3), :book(1, 3), :close(3)]
    for i, event in first_events + events {
      match event {
        :book(host, day) => {
          if hosts[host].post_call(party(day, "Guest{i}")).status() != 200 { continue }
          _ = due.swap_remove((host, day))
        }
        :cancel_all(day) => {
          _ = manager.send(Server.guests.cancel(everyone_on(manager, day)))
        }
        :close(day) => {
          if day < today or closed.has(day) { continue }
          (expected, reason) = (guests_on(manager, day), "Storm {i}")
          manager.send(Server.closures.close(march(day), Seen.of(expected.size), reason))
          closed[day] = reason
          for host in 0..2 {
            if expected.any(it => it.household == "House {host}") { due[(host, day)] = reason }
          }
        }
        :reopen(day) => {
          reason = closed.swap_remove(day) else continue
          manager.send(Server.closures.reopen(march(day), Seen.of(reason)))
        }
        :next_season(is_in_march) => {
          for day in 2..=3 {
            _ = manager.send(Server.guests.cancel(everyone_on(manager, day)))
          }

          (past, last) = (day_in_2027(2, 1), day_in_2027(8, 31))
          change_terms(manager, Terms { ..march_terms(), opens: past, closes: past })
          opens = if is_in_march { march(1) } else { day_in_2027(5, 1) }
          manager.send(Server.seasons.start(Terms { ..march_terms(), opens, closes: last }))
        }
        :sleep => {
          wait(24h)
          today += 1
        }
      }

      if i < first_events.size { continue }
      for host, member in hosts {
        expect notices_on(member, "/guests") == [2, 3].filter_map(day => {
          if day < today { return none }
          some(notice(wording.day(march(day)), try due.get((host, day))))
        })
      }
    }
  })
}
