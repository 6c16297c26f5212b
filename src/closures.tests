import tasks
import test_tabs { css }
import server/scenarios { becomes_true, wait }
import ./guests
import ./helpers { canceling, march, open_pool, party, points, refusal, resident, ticking }
import ./main { play }
import ./people { invited }

with scenarios

test "closing a day refunds those who haven't arrived, and tells their households" with test_tabs {
  play(() => {
    (manager, ann, bo) = (open_pool(last_day: 2), resident("ann", "Rivera"), resident("bo", "Chen"))
    _ = ann.send(party(1, "Al Bea Cal"))
    _ = bo.send(party(1, "Dee Eve"))
    _ = bo.send(party(2, "Flo"))
    _ = ann.send(canceling(ann, "Cal"))
    manager.send(ticking(ann, "Al"))

    office = manager.open_tab("/days/2027-03-01")
    office.click("Close to guests")
    expect office.has_text(css("dialog"), "This cancels 3 guests")
    office.type("Reason", "Thunderstorm")
    office.click("Close the day")
    expect office.is_visible("Closed to guests: Thunderstorm")
      and office.texts(css(".name")) == ["Al"]
    expect points(ann) == (29, 0) and points(bo) == (29, 0)
    expect refusal(bo, party(1, "Dee")) == "Monday, March 1 is closed to guests: Thunderstorm"

    tab = bo.open_tab("/book")
    expect tab.texts(css(".tile strong")) == ["Closed", "2"]
      and tab.texts(css(".own")) == ["1 yours"]
    expect tab.has_text(css(".alert"), "canceled your guests on Monday, March 1 (Thunderstorm).")

    office.click("Reopen")
    expect bo.send(party(1, "Dee")) == 1 and points(bo) == (28, 0)
    expect becomes_true(5s, () => tab.count(css(".alert")) == 0)

    // Ann hasn't booked again, so her notice stays until the day is over.
    expect ann.open_tab("/guests").count(css(".alert")) == 1
  })
}

test "a day isn't closed if it has passed, or has guests that the manager hasn't seen" {
  play(() => {
    (manager, ann) = (open_pool(), resident("ann", "Rivera"))
    _ = ann.send(party(1, "Al"))
    expect manager.send(Server.closures.close(march(1), Seen.of(0), "Rain")) fails e
      and e.code == "changed_elsewhere"

    closing = Server.closures.close(march(1), Seen.of(1), "Rain")
    expect ann.send(closing) fails e and e.kind is :forbidden
    wait(24h)
    expect refusal(manager, closing) == "That day has already passed."
    expect points(ann) == (29, 0)
  })
}

test "a tick isn't taken back on a closed day, until that's reopened" with test_tabs {
  play(() => {
    (manager, ann, (gus, _)) = (open_pool(), resident("ann", "Rivera"), invited("gus", :attendant))
    _ = ann.send(party(1, "Al"))
    gus.send(ticking(ann, "Al"))
    manager.send(Server.closures.close(march(1), Seen.of(0), "Rain"))
    tab = gus.open_tab("/gate")
    tab.click("Al")
    expect tab.is_checked("Al") and tab.has_text(css("body"), "A manager has to reopen it")
    expect ann.send(Server.guests.ours()).guests[0].visit is :arrived

    manager.send(Server.closures.reopen(march(1), Seen.of("Rain")))
    tab.click("Al")
    manager.send(Server.closures.close(march(1), Seen.of(1), "Rain"))
    expect points(ann) == (30, 0)
  })
}

test "if closing a day races a booking or a tick that's taken back, just one of them is saved" {
  is_booking = each(true, false)
  play(() => {
    (manager, ann) = (open_pool(), resident("ann", "Rivera"))
    _ = ann.send(party(1, "Al"))
    manager.send(ticking(ann, "Al"))
    unticking = ticking(ann, "Al", has_arrived: false)
    replies = simulate(only: [], () => tasks.map_index(2, i => {
      if i == 0 {
        return manager.post_call(Server.closures.close(march(1), Seen.of(0), "Rain"))
      }

      if is_booking { ann.post_call(party(1, "Bea")) } else { manager.post_call(unticking) }
    }))

    expect replies.count(reply => reply.status() == 200) == 1
    expected = ann.send(Server.guests.ours()).guests.count(guest => guest.visit is :expected)
    expect expected == if replies[0].status() == 200 { 0 } else { 1 }
  })
}
