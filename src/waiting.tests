// In these scenes, a day's places cost 1, 1, 1, 2, 2, 2, 5 and 5, and Bo has filled March 6.
import calls { Edit, Seen }
import tasks
import test_tabs { BrowserTab, css }
import server/scenarios { TestClient, becomes_true, kill, move_clock, start, stored_rows, wait }
import ../share/pricing { Pricing, Step }
import ../share/terms { Terms }
import ./account { joined }
import ./closures
import ./guests
import ./helpers {
  bookings, canceling, change_terms, changing, everyone_on, find_id, full_saturday, guests_on,
  joining, march, march_terms, open_pool, party, points, refusal, renaming, resident,
}
import ./households { Details }
import ./main { play }
import ./people { Standing, id_of, invited, newcomer }
import ./seasons

with scenarios

fn turns(member: TestClient) -> List<Text> {
  member.send(Server.guests.ours()).waiting.map(it => "{it.turn} of {it.out_of}")
}

fn endings(member: TestClient) -> List<Text> {
  member.send(Server.guests.ours()).ended_waits.map(it => it.why)
}

fn rivera_id() -> Text { find_id("Rivera") else panic("Ann lives there") }

// ## Joining and leaving

test "a ceiling is set aside, so nothing else spends it and no cut takes it" {
  play(() => {
    ((manager, ann, _), al) = (full_saturday(), resident("al", "Rivera"))
    id = ann.send(joining("A B C D E F G H", 19))
    expect points(ann) == (11, 19)
    expect al.send(party(9, "A B C D E F")) == 9
    expect refusal(al, party(10, "A B C"))
      == "This party costs 3 points, and your household has 2 left, with 19 set aside."
    expect refusal(manager, changing(manager, "Rivera", 27))
      == "They've already spent 9 points, with 19 set aside, so their allowance can't be less."
    _ = manager.send(changing(manager, "Rivera", 28))
    al.send(Server.waiting.leave(id))
    expect points(ann) == (19, 0) and endings(ann).is_empty()
    expect stored_rows("waits").is_empty() and stored_rows("waiting_names").is_empty()
  })
}

test "joining is refused, with the reason" {
  play(() => {
    (manager, ann, bo) = full_saturday()
    manager.send(Server.closures.close(march(7), Seen.of(0), "Rain"))
    for (call, reason) in [
      (
        joining("A B", 10, day: 9),
        "Tuesday, March 9 has room for this party now, so book it as usual.",
      ),
      (joining("A B C D E F G H I", 30), "A day takes only 8 guests, so this party can't fit."),
      (
        joining("A B", 1),
        "Each guest costs at least 1 point, so the ceiling has to be at least 2.",
      ),
      (
        joining("A B", 31),
        "The ceiling can't be above the 30 points that your household has left.",
      ),
      (joining("\u{2800}", 5), "Guest 1's name needs a letter or a digit that can be seen."),
      (joining("", 5), "Name at least one guest."),
      (joining("Al AL", 10), "AL would be on your list twice for Saturday, March 6."),
      (joining("A", 5, day: 7), "Sunday, March 7 is closed to guests: Rain"),
    ] {
      expect refusal(ann, call) == reason
    }

    expect refusal(bo, joining("a", 5)) == "a would be on your list twice for Saturday, March 6."
    for outsider in [manager, joined("mal"), invited("gus", :attendant).0] {
      expect outsider.send(joining("Al", 5)) fails e and e.kind is :forbidden
    }

    expect points(ann) == (30, 0)
    _ = ann.send(joining("A B", each(2, 30)))
  })
}

test "a household waits once for a day, and doesn't book a waiting name" {
  play(() => {
    ((_, ann, bo), al) = (full_saturday(), resident("al", "Rivera"))
    _ = ann.send(joining("Maya Theo", 10))
    expect refusal(al, joining("Noor", 5))
      == "Your household already has a party waiting for Saturday, March 6."
    _ = bo.send(canceling(bo, "H"))
    expect refusal(al, party(6, "maya"))
      == "maya is already on your waiting list for Saturday, March 6."
    expect al.send(party(6, "Noor")) == 5
    expect refusal(al, renaming(al, "Noor", "Theo"))
      == "Theo is already on your waiting list for Saturday, March 6."
    expect points(ann) == (15, 10)
    expect al.send(party(7, "Maya")) == 1 and bo.send(renaming(bo, "A", "Maya")) == "Maya"
  })
}

test "a refusal names a booked guest before a repeat, and a repeat before a waiting guest" {
  play(() => {
    (_, bo) = (open_pool(last_day: 31), resident("bo", "Chen"))
    (ann, al) = (resident("ann", "Rivera"), resident("al", "Rivera"))
    _ = ann.send(party(9, "Maya"))
    expect refusal(al, party(9, "Theo theo maya"))
      == "maya would be on your list twice for Tuesday, March 9."
    _ = bo.send(party(6, "A B C D E F"))
    _ = ann.send(joining("Kit Lou Max", 12))
    expect refusal(al, party(6, "kit KIT"))
      == "KIT would be on your list twice for Saturday, March 6."
    expect points(ann) == (17, 12)
  })
}

test "waiting guests count toward the limit on bookings" {
  set_time_limit(2m)
  play(() => {
    (manager, ann, bo) = (open_pool(), resident("ann", "Rivera", 100), resident("bo", "Chen", 100))
    change_terms(manager, Terms {
      ..march_terms(),
      pricing: Pricing { daily_limit: 99, steps: [] },
    })

    crowd = List.filled_by(99, i => "Guest{i}")
    for _ in 0..20 {
      _ = ann.send(party(7, crowd.join(" ")))
      _ = ann.send(Server.guests.cancel(everyone_on(manager, 7)))
    }

    // Ann has booked 1,980 of her 2,000.
    _ = bo.send(party(6, crowd.join(" ")))
    too_many = "Your household has canceled too many guests"
    expect refusal(ann, joining(crowd[..21].join(" "), 21)).starts_with(too_many)
    id = ann.send(joining(crowd[..20].join(" "), 20))
    expect refusal(ann, party(7, "Al")).starts_with(too_many)
    ann.send(Server.waiting.leave(id))
    expect ann.send(party(7, "Al")) == 1

    // A cut lowers the limit, but these guests have been counted.
    _ = ann.send(joining("Maya", 1))
    _ = manager.send(changing(manager, "Rivera", 2))
    expect bo.send(canceling(bo, "Guest0")) == 1 and bookings(ann) == ["Al 7 1", "Maya 6 1"]
  })
}

test "parties keep their order through a restart, and one that joins again goes to the back" {
  play(() => {
    ((manager, ann, bo), cy) = (full_saturday(), resident("cy", "Okafor"))
    id = ann.send(joining("Maya Theo", 10))
    _ = cy.send(joining("Noor", 5))
    kill()
    start([])
    expect turns(ann) == ["1 of 2"] and turns(cy) == ["2 of 2"] and turns(bo).is_empty()
    listing = Server.waiting.on_day(march(6))
    expect manager.send(listing)
        .map(it => "{it.turn} {it.household} {it.names.join(" ")} {it.ceiling}")
      == ["1 Rivera Maya Theo 10", "2 Okafor Noor 5"]
    expect ann.send(listing) fails e and e.kind is :forbidden
    expect guests_on(manager, 6).size == 8

    ann.send(Server.waiting.leave(id))
    _ = ann.send(joining("Maya", 5))
    expect turns(ann) == ["2 of 2"] and turns(cy) == ["1 of 2"]
  })
}

test "if two members join at once, just one party waits" {
  play(() => {
    members = [full_saturday().1, resident("al", "Rivera")]
    replies = simulate(
      only: [],
      () => tasks.map_index(2, i => members[i].post_call(joining("Guest{i}", 5))),
    )
    expect replies.count(reply => reply.status() == 200) == 1 and points(members[0]) == (25, 5)
  })
}

test "only its household or a manager takes a party off the list, or can tell that it's there" {
  play(() => {
    (manager, ann, bo) = full_saturday()
    leaving = Server.waiting.leave(ann.send(joining("Maya", 5)))
    for outsider in [bo, joined("mal"), invited("gus", :attendant).0] {
      expect outsider.send(leaving) fails e and e.kind is :not_found
    }

    manager.send(leaving)
    expect refusal(ann, leaving)
      == "That party is no longer waiting, since a manager took it off the list."
    expect points(ann) == (30, 0) and endings(ann) == ["a manager took it off the list"]
  })
}

test "a household can't be removed while it waits" {
  play(() => {
    (manager, ann, _) = full_saturday()
    id = ann.send(joining("Maya", 5))
    moving_out = Edit.of(Standing { ..newcomer, household_id: rivera_id() }, newcomer)
    _ = manager.send(Server.people.set_standing(id_of(manager, "ann"), moving_out))
    removing =
      Server.households.remove(rivera_id(), Seen.of(Details { name: "Rivera", allowance: 30 }))
    expect refusal(manager, removing)
      == "A household can't be removed while it's on a waiting list."
    expect not manager.send(Server.households.one(rivera_id())).may_remove

    manager.send(Server.waiting.leave(id))
    expect stored_rows("waits").size == 1
    manager.send(removing)
    expect stored_rows("waits").is_empty() and stored_rows("ceilings").is_empty()
  })
}

// ## Getting in

test "a party is passed over until it fits, and guests who are canceled together all leave first" {
  play(() => {
    (_, ann, bo) = full_saturday()
    (cy, dee) = (resident("cy", "Okafor"), resident("dee", "Diaz"))
    stale = Server.waiting.leave(ann.send(joining("Maya Theo Noor", 12)))
    _ = cy.send(joining("Kit", 5))
    _ = dee.send(joining("Lou", 5))
    _ = bo.send(canceling(bo, "H"))
    expect bookings(cy) == ["Kit 6 5"] and turns(ann) == ["1 of 2"] and turns(dee) == ["2 of 2"]

    expect bo.send(canceling(bo, "E F G")) == 9
    expect bookings(ann) == ["Maya 6 2", "Theo 6 5", "Noor 6 5"] and turns(dee) == ["1 of 1"]
    expect points(bo) == (25, 0) and points(ann) == (18, 0)
    expect refusal(ann, stale)
      .starts_with("That party has just been booked, so nothing was canceled.")
    expect bookings(ann) == ["Maya 6 2", "Theo 6 5", "Noor 6 5"] and endings(ann).is_empty()
  })
}

test "places that cost more than a party's ceiling are open to anyone" {
  play(() => {
    ((_, ann, bo), cy) = (full_saturday(), resident("cy", "Okafor"))
    _ = ann.send(joining("Maya Theo", 4))
    _ = bo.send(canceling(bo, "G H"))
    expect turns(ann) == ["1 of 1"] and cy.send(party(6, "Kit")) == 5
    _ = bo.send(canceling(bo, "A B C D E F"))
    expect bookings(ann) == ["Maya 6 1", "Theo 6 1"] and points(ann) == (28, 0)
    expect bookings(cy) == ["Kit 6 5"]
  })
}

fn ten_places(last_step: pricing.Price) -> Terms {
  steps: List<Step> = [Step { after: 3, points: 2 }, Step { after: 6, points: last_step }]
  Terms { ..march_terms(31), pricing: Pricing { daily_limit: 10, steps } }
}

test "a new limit and new steps are judged together" {
  play(() => {
    ((manager, ann, _), cy) = (full_saturday(), resident("cy", "Okafor"))
    _ = ann.send(joining("Maya Theo", 10))
    _ = cy.send(joining("Kit", 5))
    change_terms(manager, ten_places(last_step: 6))
    expect bookings(ann).is_empty() and bookings(cy).is_empty()
    change_terms(manager, ten_places(last_step: 5))
    expect bookings(ann) == ["Maya 6 5", "Theo 6 5"] and turns(cy) == ["1 of 1"]
  })
}

test "one change serves each day that it touches, even for the household that cancels" {
  is_canceling = each(true, false)
  play(() => {
    ((manager, ann, bo), cy) = (full_saturday(), resident("cy", "Okafor"))
    _ = cy.send(party(7, "A B C D E F"))
    _ = bo.send(party(7, "Y"))
    _ = ann.send(joining("Maya Theo", 10, day: 7))
    _ = bo.send(joining("Zoe", 5))
    if is_canceling {
      expect manager.send(canceling(bo, "Y H")) == 10
    } else {
      change_terms(manager, ten_places(last_step: 5))
    }

    expect bookings(ann) == ["Maya 7 5", "Theo 7 5"] and bookings(bo).last() == "Zoe 6 5"
  })
}

test "a party gets in until noon, and not from then on" {
  (is_noon, has_job_run) = (each(false, true), each(false, true))
  play(() => {
    (_, ann, bo) = full_saturday()
    _ = ann.send(joining("Maya", 5))
    (call, time) = (canceling(bo, "H"), until_saturday_noon - if is_noon { 0m } else { 1m })
    if has_job_run { wait(time) } else { move_clock(time) }
    _ = bo.send(call)
    expect bookings(ann).join("") == if is_noon { "" } else { "Maya 6 5" }
    expect points(ann) == if is_noon { (30, 0) } else { (25, 0) }
  })
}

test "if a cancellation races a party's leaving and a booking, the place goes to just one" {
  play(() => {
    ((_, ann, bo), cy) = (full_saturday(), resident("cy", "Okafor"))
    (leaving, freeing) = (Server.waiting.leave(ann.send(joining("Maya", 5))), canceling(bo, "H"))
    replies = simulate(only: [], () => tasks.map_index(3, i => match i {
      0 => ann.post_call(leaving)
      1 => bo.post_call(freeing)
      else => cy.post_call(party(6, "Kit"))
    }))

    has_left = replies[0].status() == 200
    expect replies[1].status() == 200 and (has_left or replies[2].status() == 400)
    expect points(ann) == if has_left { (30, 0) } else { (25, 0) }
    expect bookings(ann).join("") == if has_left { "" } else { "Maya 6 5" }
  })
}

test "a party gets in once, even if the server crashes or its disk fails" {
  play(() => {
    (_, ann, bo) = full_saturday()
    _ = ann.send(joining("Maya", 5))
    (same_call, freeing) = (bo.with_header("idempotency-key", "freeing"), canceling(bo, "G H"))
    _ = simulate(() => same_call.post_call(freeing))
    expect same_call.send(freeing) == 10
    expect bookings(ann) == ["Maya 6 5"] and points(ann) == (25, 0)
  })
}

// ## Ending

// Scenes start just after 03:00 on March 1 at the pool.
pub const until_saturday_noon = 129h

test "a list ends at noon, and doesn't resume if the clock is set back" {
  play(() => {
    (_, ann, _) = full_saturday()
    _ = ann.send(joining("Maya", 5))
    wait(until_saturday_noon - 1m)
    expect points(ann) == (25, 5)
    wait(1m)
    expect points(ann) == (30, 0) and endings(ann) == ["the list ended at noon"]
    expect refusal(ann, joining("Maya", 5))
      == "The waiting list for Saturday, March 6 ended at noon."

    move_clock(-1h)
    expect points(ann) == (30, 0) and turns(ann).is_empty()
    wait(12h + 59m)
    expect endings(ann).size == 1
    wait(1m)
    expect endings(ann).is_empty()
  })
}

test "a ceiling can be spent from noon, even if the job hasn't run yet" {
  play(() => {
    (manager, ann, bo) = full_saturday()
    _ = bo.send(party(7, "A"))
    _ = ann.send(joining("Maya", 30))
    (cutting, use) = (changing(manager, "Rivera", 0), each("book", "join", "cut"))
    move_clock(until_saturday_noon)
    expect points(ann) == (30, 0)
    match use {
      "book" => {
        expect ann.send(party(7, "Maya")) == 1 and points(ann) == (29, 0)
      }
      "join" => {
        _ = ann.send(joining("A B C D E F G H", 30, day: 7))
        expect points(ann) == (0, 30)
      }
      else => { expect manager.send(cutting).allowance == 0 }
    }
  })
}

test "closing a day ends its list, and reopening it books nobody" {
  play(() => {
    (manager, ann, bo) = full_saturday()
    _ = ann.send(joining("Maya", 5))
    wait(24h)
    manager.send(Server.closures.close(march(6), Seen.of(8), "Rain"))
    expect points(ann) == (30, 0) and points(bo) == (30, 0)
    manager.send(Server.closures.reopen(march(6), Seen.of("Rain")))
    expect points(ann) == (30, 0) and endings(ann) == ["the day was closed (Rain)"]
    expect turns(ann).is_empty() and ann.send(Server.guests.ours()).guests.is_empty()
  })
}

test "leaving a day out of the season ends its list for good, and books nobody" {
  play(() => {
    (manager, ann, bo) = full_saturday()
    _ = ann.send(joining("A B C D E F G H", 8))
    _ = bo.send(canceling(bo, "A B C D E F G H"))
    cheap = Terms { ..march_terms(31), pricing: Pricing { daily_limit: 8, steps: [] } }
    change_terms(
      manager,
      each(Terms { ..cheap, closes: march(5) }, Terms { ..cheap, opens: march(7) }),
    )
    change_terms(manager, cheap)
    expect points(ann) == (30, 0) and endings(ann) == ["the day was left out of the season"]
  })
}

test "a new time zone moves noon, but resumes no wait" {
  zone = each("America/New_York", "America/Denver")
  is_past_noon = each(false, true)
  play(() => {
    (manager, ann, _) = full_saturday()
    _ = ann.send(joining("Maya", 5))
    moving = Edit.of(march_terms(31), Terms { ..march_terms(31), time_zone: zone })
    move_clock(until_saturday_noon - if is_past_noon { 0m } else { 30m })
    _ = manager.send(Server.seasons.change(moving))
    for _ in 0..2 {
      expect (points(ann) == (25, 5)) == (zone == "America/Denver" and not is_past_noon)
      wait(45m)
    }

    expect points(ann) == (30, 0) and endings(ann) == ["the list ended at noon"]
  })
}

// ## Through the page

test "a household sees its waiting parties and what's set aside, and takes one off" with test_tabs {
  play(() => {
    ((_, ann, bo), cy) = (full_saturday(), resident("cy", "Okafor"))
    _ = bo.send(party(4, "A"))
    _ = ann.send(party(9, "Al Bea"))
    _ = cy.send(joining("Kit", 5))
    _ = ann.send(joining("Maya Theo", 10))
    _ = ann.send(joining("A B C D E F G H", 9, day: 4))
    tab = ann.open_tab("/book")
    expect tab.texts(css(".balance")) == ["9 of 30 points left, with 19 set aside"]
    tab.click("Wednesday, March 10: 2 points")
    expect tab.has_text(css(".outcome"), "That leaves you 7 points, with 19 set aside.")

    tab.visit("/guests")
    expect tab.texts(css(".stats dd")) == ["9", "19", "2", "0", "30"]
    expect tab.texts(css(".waiting-list h3")) == ["Thursday, March 4", "Saturday, March 6"]
    expect tab.texts(css(".waiting-list p"))
      == ["1st of 1 · Ceiling of 9 points", "2nd of 2 · Ceiling of 10 points"]
    expect tab.texts(css(".waiting-list li"))[8..] == ["Maya", "Theo"]

    tab.click("Take off the list: Saturday, March 6")
    tab.click("Yes, take off")
    expect tab.texts(css(".stats dd")) == ["19", "9", "2", "0", "30"]
    expect tab.count(css(".waiting-list .card")) == 1 and tab.count(css("main .alert")) == 0
  })
}

test "a party that gets in while it's being taken off stays booked, and says so" with test_tabs {
  play(() => {
    (_, ann, bo) = full_saturday()
    _ = ann.send(joining("Maya", 5))
    tab = ann.open_tab("/guests")
    tab.click("Take off the list: Saturday, March 6")
    _ = bo.send(canceling(bo, "H"))
    expect becomes_true(5s, () => tab.count(css(".waiting-list")) == 0)
    tab.click("Yes, take off")
    expect tab.has_text(css("body"), "That party has just been booked, so nothing was canceled.")
    expect tab.texts(css(".card li > div")) == ["Maya 5 points · Booked from the waiting list"]
  })
}

test "the manager sees a day's list in order, and its households see why it ends" with test_tabs {
  play(() => {
    ((manager, ann, _), cy) = (full_saturday(), resident("cy", "Okafor"))
    _ = ann.send(joining("Maya Theo", 10))
    _ = cy.send(joining("Kit", 5))
    office = manager.open_tab("/households")
    expect office.texts(css("tbody td"))[12..] == ["Rivera", "ann", "30", "0", "10", "20"]
    office.visit("/days/2027-03-06")
    expect office.texts(css(".waiting-list :is(h3, p, li)")) == [
      "Rivera", "1st of 2 · Ceiling of 10 points", "Maya", "Theo",
      "Okafor", "2nd of 2 · Ceiling of 5 points", "Kit",
    ]

    office.click("Take off the list: Okafor")
    office.click("Yes, take off")
    office.click("Close to guests")
    expect office.has_text(css("dialog"), "It ends the wait of 1 party for good.")
    office.type("Reason", "Rain")
    office.click("Close the day")
    expect office.count(css(".waiting-list")) == 0
    expect cy.open_tab("/guests").texts(css(".alert")) == [
      "Your party of 1 didn't get in on Saturday, March 6, since a manager took it off the list. Its points are no longer set aside.",
    ]
    expect ann.open_tab("/book").has_text(css(".alert"), "since the day was closed (Rain).")
  })
}

// Opens the sheet for March 6, which the calendar has to label so, and names two guests.
fn open_saturday(member: TestClient, label: Str = "Full") -> BrowserTab {
  tab = member.open_tab("/book")
  tab.click("Saturday, March 6: {label}")
  tab.type("Guest 1", "Maya")
  tab.type("Guest 2", "Theo")
  tab
}

test "the sheet suggests what the last places cost, and joins the list" with test_tabs {
  play(() => {
    (_, ann, _) = full_saturday()
    tab = open_saturday(ann)
    tab.click(css("dialog [aria-label='One more guest']"))
    expect tab.value("Ceiling") == "12"
    tab.click(css("dialog [aria-label='One fewer guest']"))
    expect tab.value("Ceiling") == "10"
    expect tab.is_visible("The day's last 2 places would cost 10 points.")
    expect tab.has_text(css(".outcome"), "That leaves you 20 points, with 10 set aside.")

    tab.set_network(each(:ok, :lost_reply(1)))
    tab.click("Join the waiting list")
    expect becomes_true(30s, () => tab.count(css("dialog")) == 0)
    expect tab.is_visible(
      "You're on the waiting list for Saturday, March 6, with 10 points set aside."
    )
    expect tab.texts(css(".balance")) == ["20 of 30 points left, with 10 set aside"]
    expect ann.send(Server.guests.ours()).waiting.map(it => it.names.join(" ")) == ["Maya Theo"]

    tab.click(css(".days li:nth-child(6) .tile"))
    expect tab.has_text(css("dialog"), "party of 2 is 1st of 1 on the waiting list.")
    expect not tab.is_visible("Join the waiting list")
  })
}

test "a ceiling can be lowered, and one that won't do is explained" with test_tabs {
  play(() => {
    (_, ann, _) = full_saturday()
    tab = open_saturday(ann)
    tab.type("Ceiling", "31")
    expect tab.is_disabled("Join the waiting list")
    expect tab.is_visible("Your household has only 30 points left.")
    for (typed, reason) in [
      ("", "a whole number"),
      ("1", "has to be at least 2"),
      ("4", "4 points set aside"),
    ] {
      tab.type("Ceiling", typed)
      tab.click("Join the waiting list")
      expect tab.has_text(css("body"), reason)
    }

    expect points(ann) == (26, 4)

    ann.send(Server.waiting.leave(ann.send(Server.guests.ours()).waiting[0].id))
    tab.click(css(".days li:nth-child(6) .tile"))
    expect becomes_true(5s, () => tab.is_visible("Join the waiting list"))
    expect tab.value("Ceiling") == "10"
  })
}

test "a day that fills under an open sheet asks before it takes a ceiling" with test_tabs {
  play(() => {
    (_, ann, bo) = (open_pool(), resident("ann", "Rivera"), resident("bo", "Chen"))
    tab = open_saturday(ann, "2 points")
    _ = bo.send(party(6, "A B C D E F G H"))
    expect becomes_true(5s, () => tab.is_visible("The day has filled while you were looking."))
    wait(1s)
    tab.press_in("Guest 2", "enter")
    expect points(ann) == (30, 0)
    tab.click("Wait for places")
    tab.click("Join the waiting list")
    expect points(ann) == (20, 10)
  })
}

test "places that open under the sheet aren't booked above its ceiling unasked" with test_tabs {
  play(() => {
    (_, ann, bo) = full_saturday()
    tab = open_saturday(ann)
    tab.type("Ceiling", "4")
    _ = bo.send(canceling(bo, "G H"))
    expect becomes_true(
      5s,
      () => tab.has_text(css("dialog"), "they cost 10 points, which is above"),
    )
    wait(1s)
    tab.press_in("Guest 2", "enter")
    expect points(ann) == (30, 0)
    tab.click("Accept new price")
    tab.click("Book 2 guests for 10 points")
    expect points(ann) == (20, 0)
  })
}

test "new steps don't raise the ceiling that an open sheet shows" with test_tabs {
  play(() => {
    (manager, ann, _) = full_saturday()
    tab = open_saturday(ann)
    pricing = Pricing { daily_limit: 8, steps: [Step { after: 1, points: 9 }] }
    change_terms(manager, Terms { ..march_terms(31), pricing })
    expect becomes_true(5s, () => tab.is_visible("The day's last 2 places would cost 18 points."))
    tab.click("Join the waiting list")
    expect points(ann) == (20, 10)
  })
}

test "no list is offered from noon, or to a party that could never fit" with test_tabs {
  play(() => {
    (_, ann, _) = full_saturday()
    wait(until_saturday_noon - 1m)
    tab = open_saturday(ann)
    tab.type(css("dialog [aria-label='Guests in your party']"), "9")
    expect tab.is_visible("A day takes only 8 guests.")
    tab.type(css("dialog [aria-label='Guests in your party']"), "8")
    expect tab.is_visible("Join the waiting list")
    wait(1m)
    expect becomes_true(5s, () => tab.is_visible("Its waiting list ended at noon."))
    expect not tab.is_visible("Join the waiting list")
    tab.click("Close")
    expect tab.is_disabled("Saturday, March 6: Full")
  })
}
