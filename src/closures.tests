import tasks
import test_tabs { css }
import server/scenarios { TestClient, becomes_true, kill, start, wait }
import ../share/terms { Terms }
import ../share/wording
import ./booking
import ./gate
import ./guests { Chosen }
import ./helpers { canceling, change_terms, everyone_on, full_saturday, guests_on, joining, march, march_terms, moving_to, open_pool, party, points, refusal, resident, ticking }
import ./main { play }
import ./people { invited }
import ./seasons

with scenarios

test "closing a day refunds those who haven't arrived, and tells their households" with test_tabs {
  play(() => {
    (manager, ann, bo) = (open_pool(last_day: 2), resident("ann", "Rivera"), resident("bo", "Chen"))
    _ = ann.send(party(1, "Al Bea Cal"))
    _ = bo.send(party(1, "Dee Eve"))
    _ = bo.send(party(2, "Flo"))
    _ = ann.send(canceling(ann, "Cal"))
    manager.send(ticking(ann, "Al"))

    office = manager.open_tab("/days/2027-03-01")
    office.click("Close to guests")
    expect office.has_text(css("dialog"), "This cancels 3 guests")
    office.type("Reason", "Thunderstorm")
    office.click("Close the day")
    expect office.is_visible("Closed to guests: Thunderstorm")
      and office.texts(css(".name")) == ["Al"]
    expect points(ann) == (29, 0) and points(bo) == (29, 0)
    expect refusal(bo, party(1, "Dee")) == "Monday, March 1 is closed to guests: Thunderstorm"

    tab = bo.open_tab("/book")
    expect tab.texts(css(".tile strong")) == ["Closed", "2"]
      and tab.texts(css(".own")) == ["1 yours"]
    expect tab.has_text(css(".alert"), "canceled your guests on Monday, March 1 (Thunderstorm).")

    office.click("Reopen")
    expect bo.send(party(1, "Dee")) == 1 and points(bo) == (28, 0)
    expect becomes_true(5s, () => tab.count(css(".alert")) == 0)

    // Ann hasn't booked again, so her notice stays until the day is over.
    expect ann.open_tab("/guests").count(css(".alert")) == 1
  })
}

test "a closed day's notice goes once the day has passed" with test_tabs {
  play(() => {
    (manager, ann) = (open_pool(), resident("ann", "Rivera"))
    _ = ann.send(party(1, "Al"))
    manager.send(Server.closures.close(march(1), Seen.of(1), "Rain"))
    wait(24h)
    tab = ann.open_tab("/guests")
    expect tab.count(css(".alert")) == 0
    expect tab.texts(css("tbody td"))
      == ["Al", "Mar 1, 2027", "Day closed", "Rain", "1 returned", ""]
  })
}

test "a closed day's notice doesn't come back when a rebooked guest arrives" with test_tabs {
  play(() => {
    (manager, ann) = (open_pool(), resident("ann", "Rivera"))
    _ = ann.send(party(1, "Al"))
    manager.send(Server.closures.close(march(1), Seen.of(1), "Rain"))
    manager.send(Server.closures.reopen(march(1), Seen.of("Rain")))
    _ = ann.send(party(1, "Al"))
    manager.send(ticking(ann, "Al"))
    expect ann.open_tab("/guests").texts(css(".alert")) == []
  })
}

test "a day isn't closed if it has passed, or has guests that the manager hasn't seen" {
  play(() => {
    (manager, ann) = (open_pool(), resident("ann", "Rivera"))
    _ = ann.send(party(1, "Al"))
    expect manager.send(Server.closures.close(march(1), Seen.of(0), "Rain")) fails e
      and e.code == "changed_elsewhere"

    closing = Server.closures.close(march(1), Seen.of(1), "Rain")
    expect ann.send(closing) fails e and e.kind is :forbidden
    wait(24h)
    expect refusal(manager, closing) == "That day has already passed."
    expect points(ann) == (29, 0)
  })
}

test "a tick isn't taken back on a closed day, until that's reopened" with test_tabs {
  play(() => {
    (manager, ann, (gus, _)) = (open_pool(), resident("ann", "Rivera"), invited("gus", :attendant))
    _ = ann.send(party(1, "Al"))
    gus.send(ticking(ann, "Al"))
    manager.send(Server.closures.close(march(1), Seen.of(0), "Rain"))
    tab = gus.open_tab("/gate")
    tab.click("Al")
    expect tab.is_checked("Al") and tab.has_text(css("body"), "A manager has to reopen it")
    expect ann.send(Server.guests.ours()).guests[0].visit is :arrived

    manager.send(Server.closures.reopen(march(1), Seen.of("Rain")))
    tab.click("Al")
    manager.send(Server.closures.close(march(1), Seen.of(1), "Rain"))
    expect points(ann) == (30, 0)
  })
}

test "if closing a day races a booking or a tick that's taken back, just one of them is saved" {
  is_booking = each(true, false)
  play(() => {
    (manager, ann) = (open_pool(), resident("ann", "Rivera"))
    _ = ann.send(party(1, "Al"))
    manager.send(ticking(ann, "Al"))
    unticking = ticking(ann, "Al", has_arrived: false)
    replies = simulate(only: [], () => tasks.map_index(2, i => {
      if i == 0 {
        return manager.post_call(Server.closures.close(march(1), Seen.of(0), "Rain"))
      }

      if is_booking { ann.post_call(party(1, "Bea")) } else { manager.post_call(unticking) }
    }))

    expect replies.count(reply => reply.status() == 200) == 1
    expected = ann.send(Server.guests.ours()).guests.count(guest => guest.visit is :expected)
    expect expected == if replies[0].status() == 200 { 0 } else { 1 }
  })
}

// ## Notices that outlast their season

fn notices_on(member: TestClient, address: Str) -> List<Text> {
  tab = member.open_tab(address)
  shown = tab.texts(css(".alert.warning"))
  tab.close()
  shown
}

// "Book" and "Our guests" have to agree.
fn notices(member: TestClient) -> List<Text> {
  shown = notices_on(member, "/guests")
  expect notices_on(member, "/book") == shown
  shown
}

fn notice(day: Str, reason: Str) -> Text {
  "The manager canceled your guests on {day} ({reason}). You have their points back."
}

fn day_in_2027(month: Int, day: Int) -> Date {
  Date.of(2027, month, day) else panic("there's no such day")
}

// On March 3, the manager turns away Ann's guests for March 6 and starts the next season. Returns
// the manager, Ann and Al, who are Riveras, and Bo, who is a Chen.
fn pump_breaks(next_opens: Date) -> (TestClient, TestClient, TestClient, TestClient) {
  (manager, bo) = (open_pool(last_day: 31), resident("bo", "Chen"))
  (ann, al) = (resident("ann", "Rivera"), resident("al", "Rivera"))
  _ = ann.send(party(6, "Maya Theo"))
  wait(48h)
  manager.send(Server.closures.close(march(6), Seen.of(2), "Pump broke"))
  change_terms(manager, march_terms(last_day: 2))
  next = Terms { ..march_terms(), opens: next_opens, closes: day_in_2027(8, 31) }
  manager.send(Server.seasons.start(next))
  (manager, ann, al, bo)
}

test "a notice stays in the next season until its day has passed" with test_tabs {
  play(() => {
    (_, ann, al, bo) = pump_breaks(day_in_2027(5, 1))
    told = [notice("Saturday, March 6", "Pump broke")]
    expect notices(ann) == told and notices(al) == told and notices(bo).is_empty()
    expect points(ann) == (30, 0)

    kill()
    start([])
    expect notices(ann) == told
    wait(3 * 24h + 20h + 55m)
    expect notices(ann) == told and notices(al) == told and notices(bo).is_empty()
    wait(5m)
    expect notices(ann).is_empty() and notices(al).is_empty()
  })
}

test "a notice from the last season goes when its day is booked in this one" with test_tabs {
  play(() => {
    (manager, ann, al, _) = pump_breaks(march(3))
    told = [notice("Saturday, March 6", "Pump broke")]
    expect notices(ann) == told
    manager.send(Server.closures.reopen(march(6), Seen.of("Pump broke")))
    expect notices(ann) == told
    _ = al.send(party(6, "Noor"))
    expect notices(ann).is_empty() and points(ann) == (29, 0)
  })
}

test "a notice goes when a guest is moved to its day, and stays gone if they cancel"
    with test_tabs {
  play(() => {
    (manager, ann) = (open_pool(last_day: 31), resident("ann", "Rivera"))
    _ = ann.send(party(6, "Maya"))
    _ = ann.send(party(9, "Theo"))
    manager.send(Server.closures.close(march(6), Seen.of(1), "Rain"))
    manager.send(Server.closures.reopen(march(6), Seen.of("Rain")))
    expect notices(ann) == [notice("Saturday, March 6", "Rain")]
    _ = ann.send(moving_to(ann, "Theo", 6))
    expect notices(ann).is_empty()
    _ = ann.send(canceling(ann, "Theo"))
    expect notices(ann).is_empty() and points(ann) == (30, 0)
  })
}

test "a party that only waited is told so in the next season, until its day ends" with test_tabs {
  play(() => {
    (manager, ann, _) = full_saturday()
    _ = ann.send(joining("Maya Theo", 10))
    wait(48h)
    manager.send(Server.closures.close(march(6), Seen.of(8), "Pump broke"))
    change_terms(manager, march_terms(last_day: 2))
    manager.send(Server.seasons.start(Terms { ..march_terms(31), opens: march(20) }))
    told: List<Text> = [
      "Your party of 2 didn't get in on Saturday, March 6, since the day was closed (Pump broke). Its points are no longer set aside.",
    ]

    expect notices(ann) == told
    wait(3 * 24h + 20h)
    expect notices(ann) == told
    wait(1h)
    expect notices(ann).is_empty() and points(ann) == (30, 0)
  })
}

type Host = Int where 0 <= it <= 1
type DayOfMarch = Int where 2 <= it <= 3

type Step =
  | book(Host, DayOfMarch)
  | cancel_all(DayOfMarch)
  | close(DayOfMarch)
  | reopen(DayOfMarch)
  | next_season(is_in_march: Bool)
  | sleep

type Steps = List<Step> where it.size <= 8

// What a household has to be told depends on closings, its bookings and the date, and nothing else.
test "a household is told of a closing in any season, until its day passes or is booked again" (
  steps: Steps,
) with test_tabs {
  set_time_limit(5m)
  play(() => {
    (manager, hosts) = (open_pool(), [0, 1].map(i => resident("host{i}", "House {i}")))
    var today = 1, closed = Map<Int, Text>(), due = Map<(Int, Int), Text>()
    opening: List<Step> = [:book(0, 2), :book(0, 3), :book(1, 3), :close(3)]
    for i, step in opening + steps {
      match step {
        :book(host, day) => {
          if hosts[host].post_call(party(day, "Guest{i}")).status() != 200 { continue }
          _ = due.swap_remove((host, day))
        }
        :cancel_all(day) => {
          _ = manager.send(Server.guests.cancel(everyone_on(manager, day)))
        }
        :close(day) => {
          if day < today or closed.has(day) { continue }
          (expected, reason) = (guests_on(manager, day), "Storm {i}")
          manager.send(Server.closures.close(march(day), Seen.of(expected.size), reason))
          closed[day] = reason
          for host in 0..2 {
            if expected.any(it => it.household == "House {host}") { due[(host, day)] = reason }
          }
        }
        :reopen(day) => {
          reason = closed.swap_remove(day) else continue
          manager.send(Server.closures.reopen(march(day), Seen.of(reason)))
        }
        :next_season(is_in_march) => {
          for day in 2..=3 {
            _ = manager.send(Server.guests.cancel(everyone_on(manager, day)))
          }

          (past, last) = (day_in_2027(2, 1), day_in_2027(8, 31))
          change_terms(manager, Terms { ..march_terms(), opens: past, closes: past })
          opens = if is_in_march { march(1) } else { day_in_2027(5, 1) }
          manager.send(Server.seasons.start(Terms { ..march_terms(), opens, closes: last }))
        }
        :sleep => {
          wait(24h)
          today += 1
        }
      }

      if i < opening.size { continue }
      for host, member in hosts {
        expect notices_on(member, "/guests") == [2, 3].filter_map(day => {
          if day < today { return none }
          some(notice(wording.day(march(day)), try due.get((host, day))))
        })
      }
    }
  })
}
