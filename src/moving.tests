// In these scenes, a day's places cost 1, 1, 1, 2, 2, 2, 5 and 5.
import tasks
import test_tabs { BrowserTab, css }
import server/scenarios { TestClient, becomes_true, wait }
import ../share/pricing { Pricing, Step }
import ../share/terms { Terms }
import ./account { joined }
import ./calendar { expect_legible_days }
import ./closures
import ./gate
import ./guests
import ./helpers {
  bookings, canceling, change_terms, changing, chosen, everyone_on, find_id, full_saturday,
  guests_on, joining, march, march_terms, moving_to, open_pool, party, points, refusal, renaming,
  resident, ticking,
}
import ./main { play }
import ./people { invited }

with scenarios

// Returns the manager, Ann, who is a Rivera and has 18 points left, and Bo, who is a Chen.
fn busy_saturday() -> (TestClient, TestClient, TestClient) {
  (manager, ann, bo) = (open_pool(last_day: 31), resident("ann", "Rivera"), resident("bo", "Chen"))
  _ = bo.send(party(6, "A B C D E"))
  _ = ann.send(party(6, all_three))
  (manager, ann, bo)
}

const all_three = "Maya Theo Noor"
const unmoved: List<Text> = ["Maya 6 2", "Theo 6 5", "Noor 6 5"]

// ## Calling the server directly, as anyone could

test "a move returns what the guests cost, and pays the new day's prices" {
  play(() => {
    (manager, ann, _) = busy_saturday()
    expect ann.send(moving_to(ann, all_three, 9, shown: 3)) == Moved { returned: 12, charged: 3 }
    expect points(ann) == (27, 0)
    expect [6, 9].map(day => guests_on(manager, day).map(it => it.name).join(" "))
      == ["A B C D E", all_three]
    expect ann.send(canceling(ann, "Theo")) == 1
  })
}

test "those who stay behind cost what they did" {
  play(() => {
    ((_, ann, bo), al) = (busy_saturday(), resident("al", "Rivera"))
    _ = bo.send(party(13, "A B C D E F"))
    expect al.send(moving_to(al, "Maya", 13)) == Moved { returned: 2, charged: 5 }
    expect points(ann) == (15, 0) and bookings(ann) == ["Theo 6 5", "Noor 6 5", "Maya 13 5"]
  })
}

test "the points that come back count toward the new cost" {
  play(() => {
    (manager, ann, bo) = busy_saturday()
    _ = manager.send(changing(manager, "Rivera", 12))
    _ = bo.send(party(13, "A B C D E F"))
    expect refusal(ann, moving_to(ann, "Maya Theo", 13))
      == "That would cost 10 points, but only 7 would come back, and your household has 0 left."
    expect bookings(ann) == unmoved

    _ = bo.send(canceling(bo, "F"))
    expect ann.send(moving_to(ann, all_three, 13)) == Moved { returned: 12, charged: 12 }
    expect points(ann) == (0, 0) and bookings(ann) == ["Maya 13 2", "Theo 13 5", "Noor 13 5"]
  })
}

test "guests are priced in the order that they were booked, whatever their places or the request" {
  play(() => {
    (_, ann, bo) = busy_saturday()
    _ = bo.send(canceling(bo, "A B C D E"))
    expect ann.send(party(6, "Abe")) == 2
    _ = bo.send(party(13, "A B C D E"))
    _ = ann.send(moving_to(ann, "Abe Noor Theo", 13))
    expect bookings(ann) == ["Maya 6 2", "Theo 13 2", "Noor 13 5", "Abe 13 5"]
  })
}

test "a move is refused if its price has risen, and costs less if that has fallen" {
  has_fallen = each(false, true)
  play(() => {
    (_, ann, bo) = busy_saturday()
    _ = bo.send(party(9, "Y Z"))
    expect refusal(ann, moving_to(ann, all_three, 9, shown: each(3, 4)))
      == "Nobody was moved, since the new cost is now 5 points."
    expect bookings(ann) == unmoved

    if has_fallen { _ = bo.send(canceling(bo, "Y Z")) }
    _ = ann.send(moving_to(ann, all_three, 9, shown: 5))
    expect points(ann) == (if has_fallen { 27 } else { 25 }, 0)
  })
}

test "a move is refused, with the reason, and everyone keeps their place" {
  play(() => {
    ((manager, ann, bo), al) = (busy_saturday(), resident("al", "Rivera"))
    wait(24h)
    manager.send(Server.closures.close(march(7), Seen.of(0), "Rain"))
    _ = bo.send(party(13, "A B C D E F"))
    _ = al.send(party(9, "maya"))
    april = Date.of(2027, 4, 1) else panic("that's a real date")
    for (call, reason) in [
      (moving_to(ann, "", 10), "Choose at least one guest to move."),
      (moving_to(ann, all_three, 6), "They're already booked for Saturday, March 6."),
      (moving_to(ann, all_three, 1), "Monday, March 1 has already passed."),
      (moving_to(ann, all_three, 7), "Sunday, March 7 is closed to guests: Rain"),
      (
        Server.moving.move(Seen.of(chosen(ann, all_three)), april, 100),
        "Thursday, April 1 is outside the season.",
      ),
      (moving_to(ann, all_three, 13), "Saturday, March 13 has only 2 places left."),
      (moving_to(ann, all_three, 9), "Maya would be on your list twice for Tuesday, March 9."),
      (moving_to(ann, "Theo Theo", 9), "Theo would be on your list twice for Tuesday, March 9."),
      (moving_to(ann, "Theo maya", 10), "Move one day's guests at a time."),
    ] {
      expect refusal(ann, call) == reason
      expect bookings(ann) == unmoved + ["maya 9 1"] and points(ann) == (17, 0)
    }
  })
}

test "nobody is moved if one of them has been canceled or renamed since they were shown" {
  play(() => {
    ((_, ann, _), al) = (busy_saturday(), resident("al", "Rivera"))
    stale = moving_to(ann, all_three, 9)
    if each(true, false) {
      _ = al.send(canceling(al, "Theo"))
      expect refusal(ann, stale) == "Theo has already been canceled."
      expect bookings(ann) == ["Maya 6 2", "Noor 6 5"]
    } else {
      _ = al.send(renaming(al, "Noor", "Sam"))
      expect refusal(ann, stale).starts_with("Nobody was moved, since one of those guests has been")
      expect bookings(ann) == ["Maya 6 2", "Theo 6 5", "Sam 6 5"]
    }
  })
}

test "of two moves of the same guests at once, exactly one goes through" {
  play(() => {
    members = [busy_saturday().1, resident("al", "Rivera")]
    moves = [9, 10].map(day => moving_to(members[0], all_three, day))
    replies = simulate(only: [], () => tasks.map_index(2, i => members[i].post_call(moves[i])))
    expect replies.count(reply => reply.status() == 200) == 1 and points(members[0]) == (27, 0)
    day = if replies[0].status() == 200 { 9 } else { 10 }
    expect bookings(members[0]) == ["Maya {day} 1", "Theo {day} 1", "Noor {day} 1"]
  })
}

test "a move is made whole and once, even if the server crashes or its disk fails" {
  play(() => {
    (_, ann, _) = busy_saturday()
    (same_call, call) = (ann.with_header("idempotency-key", "move"), moving_to(ann, all_three, 9))
    moved: List<Text> = ["Maya 9 1", "Theo 9 1", "Noor 9 1"]
    _ = simulate(() => same_call.post_call(call))
    expect [unmoved, moved].has(bookings(ann))
    expect same_call.send(call) == Moved { returned: 12, charged: 3 }
    expect bookings(ann) == moved and points(ann) == (27, 0)
  })
}

test "a guest who has arrived stays, and the others can still go" {
  play(() => {
    ((_, ann, _), (gus, _)) = (busy_saturday(), invited("gus", :attendant))
    wait(5 * 24h)
    gus.send(ticking(ann, "Maya"))
    expect refusal(ann, moving_to(ann, all_three, 9)) == "Maya has already arrived."
    _ = ann.send(moving_to(ann, "Theo Noor", 9))
    expect points(ann) == (26, 0)
      and guests_on(gus, 6).map(it => it.name).join(" ") == "A B C D E Maya"
  })
}

test "once their day has passed, not even a manager in their household can move them" {
  play(() => {
    (_, ann, _) = busy_saturday()
    (mo, _) = invited("mo", :manager, household_id: find_id("Rivera"))
    wait(5 * 24h + 20h)
    _ = mo.send(moving_to(ann, "Noor", 9))
    wait(1h)
    for member in [ann, mo] {
      expect refusal(member, moving_to(member, "Maya Theo", 9))
        == "Maya was booked for a day that has passed."
    }
  })
}

test "nobody outside a household moves its guests, since that would spend its points" {
  play(() => {
    (manager, ann, bo) = busy_saturday()
    call = moving_to(ann, all_three, 9)
    for outsider in [bo, joined("mal"), invited("gus", :attendant).0] {
      expect outsider.send(call) fails e and e.kind is :not_found
    }

    for outsider in [manager, invited("mo", :manager, household_id: find_id("Chen")).0] {
      expect refusal(outsider, call)
        == "A move spends a household's points, so only its members can make one."
    }

    expect bookings(ann) == unmoved
  })
}

// ## With waiting lists

test "the old places go to the waiting list, once everyone has left and only if they do" {
  play(() => {
    ((_, ann, _), cy, dee) = (busy_saturday(), resident("cy", "Okafor"), resident("dee", "Diaz"))
    _ = cy.send(joining("Kit Lou Max", 12))
    _ = dee.send(joining("Ned", 5))
    expect refusal(ann, moving_to(ann, all_three, 9, shown: 2)).starts_with("Nobody was moved")
    expect bookings(cy).is_empty() and bookings(dee).is_empty()

    _ = ann.send(moving_to(ann, all_three, 9))
    expect bookings(cy) == ["Kit 6 2", "Lou 6 5", "Max 6 5"] and points(dee) == (25, 5)
    _ = cy.send(moving_to(cy, "Lou", 9))
    expect bookings(cy) == ["Kit 6 2", "Max 6 5", "Lou 9 2"] and bookings(dee) == ["Ned 6 5"]
  })
}

test "a guest who got in from the list is noted as canceled and booked by whoever moves them" {
  play(() => {
    ((_, ann, bo), al) = (full_saturday(), resident("al", "Rivera"))
    _ = ann.send(joining("Maya Theo", 10))
    _ = bo.send(canceling(bo, "G H"))
    expect al.send(moving_to(al, "Theo", 9)) == Moved { returned: 5, charged: 1 }
    expect points(ann) == (24, 0)
    expect ann.send(Server.guests.ours()).guests.map(it => "{it.name} {it.date.day}: {it.note}")
      == ["Maya 6: Booked from the waiting list", "Theo 6: Canceled by al", "Theo 9: Booked by al"]
  })
}

test "the sheet is told of the days that have a guest's name: booked ones first, then waiting" {
  play(() => {
    (manager, ann, bo) = busy_saturday()
    for day in [12, 1, 2, 9, 10] { _ = ann.send(party(day, "maya")) }
    _ = ann.send(canceling(ann, "maya"))
    _ = bo.send(party(11, "Maya Noor"))
    _ = ann.send(joining("MAYA Theo C D E F G", 7, day: 11))
    first = copy guests_on(manager, 1)[0]
    manager.send(Server.gate.set_arrived(first.id, Seen.of(first.name), true))
    wait(48h)

    // She came on March 1, didn't on March 2, and was canceled for March 10.
    repeats = ann.send(Server.moving.repeats(march(6)))
    expect repeats.map(it => it.id) == chosen(ann, all_three).map(it => it.id)
    expect repeats.map(it => it.dates.map(date => Int(date.day))) == [[12, 1, 9, 11], [11], []]
    for day in [1, 2, 10, 11] {
      expect ann.send(Server.moving.repeats(march(day))).is_empty()
    }
  })
}

test "a move takes no waiting name, and no points that are set aside" {
  play(() => {
    (_, ann, bo) = busy_saturday()
    _ = bo.send(party(13, "A B C D E F G"))
    _ = ann.send(joining("theo Zoe", 10, day: 13))
    _ = ann.send(joining("Yan", 8))
    expect refusal(ann, moving_to(ann, "Theo", 13))
      == "Theo is already on your waiting list for Saturday, March 13."
    expect refusal(ann, moving_to(ann, "Maya", 13))
      == "That would cost 5 points, but only 2 would come back, and your household has 0 left, with 18 set aside."

    // The household's own party takes the place, and its ceiling had 3 points to spare.
    expect ann.send(moving_to(ann, "Noor", 13)) == Moved { returned: 5, charged: 5 }
    expect bookings(ann) == ["Maya 6 2", "Theo 6 5", "Noor 13 5", "Yan 6 5"]
    expect points(ann) == (3, 10)
  })
}

test "a guest who is moved counts toward the limit on bookings" {
  set_time_limit(2m)
  play(() => {
    (manager, ann) = (open_pool(), resident("ann", "Rivera", allowance: 100))
    pricing = Pricing { daily_limit: 100, steps: [] }
    change_terms(manager, Terms { ..march_terms(), pricing })
    _ = ann.send(party(6, List.filled_by(100, i => "Guest{i}").join(" ")))
    for round in 1..20 {
      everyone = everyone_on(manager, 7 - round % 2)
      _ = ann.send(Server.moving.move(everyone, march(6 + round % 2), 100))
    }

    expect refusal(ann, moving_to(ann, "Guest0", 9))
      .starts_with("Your household has canceled too many guests")
    expect bookings(ann) == List.filled_by(100, i => "Guest{i} 7 1")
  })
}

// ## Through the page

const move_saturday = "Move guests from Saturday, March 6"

// Opens the sheet for March 6 and picks March 9, which has to show 3 points.
fn pick_tuesday(member: TestClient) -> BrowserTab {
  tab = member.open_tab("/guests")
  tab.click(move_saturday)
  tab.click("Tuesday, March 9: 3 points")
  tab
}

// The points that come back, the new cost and the points that will be left.
fn figures(tab: BrowserTab) -> Text { tab.texts(css("dialog dd")).join(" ") }

fn is_told(tab: BrowserTab, text: Str) -> Bool {
  becomes_true(10s, () => tab.has_text(css("dialog"), text))
}

test "the sheet shows what a move does to the points, and then the list shows both days"
    with test_tabs {
  play(() => {
    (_, ann, _) = busy_saturday()
    tab = pick_tuesday(ann)
    expect ["Maya", "Theo", "Noor"].all(name => tab.is_checked(name))
    expect tab.texts(css("dialog dt")) == ["Points back", "New cost", "Left after"]
    expect figures(tab) == "12 3 27"
    tab.click("Move 3 guests for 3 points")
    expect tab.is_visible("Moved 3 guests to Tuesday, March 9 for 3 points, with 12 returned.")
    expect tab.count(css("dialog")) == 0
    expect tab.texts(css(".stats dd")) == ["27", "0", "3", "0", "30"]
    expect tab.texts(css("h3")) == ["Tuesday, March 9"]
    expect tab.texts(css(".card li > div"))[0] == "Maya 1 point · Booked by ann"
    expect tab.texts(css("tbody td"))[..5]
      == ["Maya", "Mar 6, 2027", "Canceled", "Canceled by ann", "2 returned"]
  })
}

test "the calendar prices the guests who are chosen, on each day that can take them"
    with test_tabs {
  play(() => {
    (manager, ann, bo) = busy_saturday()
    wait(24h)
    manager.send(Server.closures.close(march(7), Seen.of(0), "Rain"))
    _ = bo.send(party(3, "A B"))
    _ = bo.send(party(4, "A B C D E F"))
    tab = pick_tuesday(ann)
    expect tab.texts(css(".tile strong"))[..7]
      == ["3", "5", "Only 2 left", "3", "From", "Closed", "3"]
    expect tab.is_disabled("Saturday, March 6: their day")
    for (day, reason) in [
      ("Sunday, March 7: Closed", "Sunday, March 7 is closed to guests: Rain"),
      ("Thursday, March 4: Only 2 left", "There isn't room for 3 guests on Thursday, March 4."),
    ] {
      tab.click(day)
      expect tab.is_visible(reason) and tab.count(css(".confirm")) == 0
    }

    for name in ["Maya", "Theo", "Noor"] { tab.click(name) }
    expect tab.is_visible("Choose at least one guest to move.") and tab.count(css(".confirm")) == 0
    tab.click("Maya")
    expect tab.texts(css(".tile strong"))[..4] == ["1", "1", "5", "1"] and figures(tab) == "2 5 15"
    tab.click("Move 1 guest for 5 points")
    expect bookings(ann) == ["Theo 6 5", "Noor 6 5", "Maya 4 5"]

    tab.click(move_saturday)
    expect tab.is_checked("Theo") and tab.is_checked("Noor") and tab.count(css("dialog dd")) == 0
  })
}

test "a day on which the household has a chosen name, booked or waiting, gets no price"
    with test_tabs {
  play(() => {
    ((_, ann, bo), al) = (busy_saturday(), resident("al", "Rivera"))
    _ = bo.send(party(3, "Maya"))
    _ = al.send(joining("THEO B C D E F G H", 8, day: 3))
    _ = bo.send(party(4, "Noor"))
    _ = al.send(party(5, "Noor"))
    _ = al.send(canceling(al, "Noor"))
    tab = pick_tuesday(ann)
    _ = al.send(party(9, "maya"))
    expect is_told(tab, "Your household already has Maya booked or waiting for Tuesday, March 9.")
    expect tab.count(css(".confirm")) == 0
    expect tab.texts(css(".tile strong"))[2..9]
      == ["Same name", "4", "3", "From", "3", "3", "Same name"]

    for name in ["Maya", "Theo"] { tab.click(name) }
    expect tab.is_visible("Wednesday, March 3: 1 point")
    tab.click("Move 1 guest for 1 point")
    expect bookings(ann).last() == "Noor 9 1"
  })
}

test "the sheet counts the points that come back, and says when they aren't enough" with test_tabs {
  play(() => {
    (manager, ann, bo) = busy_saturday()
    _ = manager.send(changing(manager, "Rivera", 12))
    _ = bo.send(party(13, "A B C D E"))
    _ = bo.send(party(14, "A B C D E F"))
    tab = pick_tuesday(ann)
    tab.click("Noor")
    expect tab.texts(css(".tile .detail"))[12..14] == ["", "Too few points"]
    tab.click("Sunday, March 14: 10 points")
    expect tab.is_disabled("Move 2 guests for 10 points") and tab.is_visible("Short by")
    expect figures(tab) == "7 10 3" and is_told(tab, "only 7 would come back")

    tab.click("Noor")
    tab.click("Saturday, March 13: 12 points")
    expect figures(tab) == "12 12 0"
    tab.click("Move 3 guests for 12 points")
    expect bookings(ann) == ["Maya 13 2", "Theo 13 5", "Noor 13 5"]
  })
}

test "a price that rises in the sheet or on the way asks again, and one that falls is charged"
    with test_tabs {
  (is_on_the_way, does_fall) = (each(false, true), each(false, true))
  play(() => {
    (_, ann, bo) = busy_saturday()
    tab = pick_tuesday(ann)
    if is_on_the_way {
      tab.set_network(:late_request(2s))
      tab.click("Move 3 guests for 3 points")
    }

    _ = bo.send(party(9, "Y Z"))
    expect is_told(tab, "The price has gone up from 3 to 5 points.")
    if is_on_the_way { expect is_told(tab, "Nobody was moved") }
    wait(1s)
    tab.press_in("Maya", "enter")
    expect bookings(ann) == unmoved and tab.is_disabled("Move 3 guests for 5 points")

    tab.click("Accept new price")
    expect figures(tab) == "12 5 25"
    tab.set_network(:late_request(2s))
    tab.click("Move 3 guests for 5 points")
    if does_fall { _ = bo.send(canceling(bo, "Y Z")) }
    charged = if does_fall { 3 } else { 5 }
    expect becomes_true(10s, () => tab.has_text(css("body"), "March 9 for {charged} points"))
    expect points(ann) == (30 - charged, 0)
  })
}

test "new steps that raise the price under the sheet have to be accepted" with test_tabs {
  play(() => {
    (manager, ann, _) = busy_saturday()
    tab = pick_tuesday(ann)
    steps: List<Step> = [Step { after: 1, points: 2 }, Step { after: 6, points: 5 }]
    change_terms(manager, Terms { ..march_terms(31), pricing: Pricing { daily_limit: 8, steps } })
    expect is_told(tab, "The price has gone up from 3 to 5 points.") and points(ann) == (18, 0)
    wait(1s)
    tab.click("Accept new price")
    tab.click("Move 3 guests for 5 points")
    expect points(ann) == (25, 0)
  })
}

test "a price that fell, or rose while the day was full, asks again from the lowest that was shown"
    with test_tabs {
  play(() => {
    (_, ann, bo) = busy_saturday()
    _ = bo.send(party(10, "A B"))
    tab = pick_tuesday(ann)
    tab.click("Wednesday, March 10: 5 points")
    _ = bo.send(canceling(bo, "A B"))
    expect is_told(tab, "Move 3 guests for 3 points")
    _ = bo.send(party(10, "A B C D E F"))
    expect is_told(tab, "There isn't room for 3 guests")
    _ = bo.send(canceling(bo, "E F"))
    expect is_told(tab, "from 3 to 9 points") and tab.is_disabled("Move 3 guests for 9 points")
  })
}

test "a price that falls while a name is repeated counts as shown, and a rise isn't asked about then"
    with test_tabs {
  play(() => {
    (_, ann, bo) = busy_saturday()
    _ = bo.send(party(10, "A B"))
    tab = pick_tuesday(ann)
    tab.click("Wednesday, March 10: 5 points")
    _ = ann.send(party(10, "maya"))
    expect is_told(tab, "Your household already has Maya")
    wait(5s)
    expect not tab.is_visible("Accept new price")

    _ = bo.send(canceling(bo, "A B"))
    wait(5s)
    _ = bo.send(party(10, "A B"))
    _ = ann.send(canceling(ann, "maya"))
    expect is_told(tab, "The price has gone up from 4 to 5 points.")
  })
}

test "a guest who changes under the sheet stops the move until the list is updated" with test_tabs {
  (what, after) = each(
    ("has been canceled.", "7 2 28"),
    ("has been renamed Sam.", "12 3 27"),
    ("has arrived.", "7 2 23"),
  )

  play(() => {
    ((manager, ann, _), al) = (busy_saturday(), resident("al", "Rivera"))
    wait(5 * 24h)
    tab = pick_tuesday(ann)
    match what {
      "has arrived." => manager.send(ticking(al, "Noor"))
      "has been canceled." => { _ = al.send(canceling(al, "Noor")) }
      else => { _ = al.send(renaming(al, "Noor", "Sam")) }
    }

    expect is_told(tab, "Noor {what}")
    wait(1s)
    tab.press_in("Maya", "enter")
    expect bookings(ann)[..2] == unmoved[..2] and tab.count(css(".confirm")) == 0

    tab.click("Update the list")
    expect tab.texts(css("dialog .name")).join(" ")
      == if what.contains("Sam") { "Maya Theo Sam" } else { "Maya Theo" }
    expect figures(tab) == after
    tab.click(css(".confirm"))
    expect bookings(ann).count(it => it.ends_with(" 9 1"))
      == if what.contains("Sam") { 3 } else { 2 }
  })
}

test "a sheet whose guests have all been moved says so, and takes in no new guest" with test_tabs {
  play(() => {
    ((_, ann, _), al) = (busy_saturday(), resident("al", "Rivera"))
    tab = pick_tuesday(ann)
    _ = al.send(moving_to(al, all_three, 10))
    _ = al.send(party(6, "Zoe"))
    expect is_told(tab, "Maya has been canceled.")
    wait(1s)
    tab.click("Update the list")
    expect tab.count(css("dialog")) == 0 and points(ann) == (25, 0)
  })
}

test "guests are moved once, whatever the network does" with test_tabs {
  play(() => {
    (_, ann, _) = busy_saturday()
    tab = pick_tuesday(ann)
    tab.set_network(
      each(:lost_request(1), :lost_reply(1), :lost_reply(3), :late_reply(5s), :repeat(5s))
    )
    tab.click("Move 3 guests for 3 points")
    for _ in 0..90 {
      expect tab.count(css("dialog .alert")) == 0
      wait(500ms)
    }

    expect points(ann) == (27, 0) and tab.count(css("dialog")) == 0
  })
}

test "a card offers a move to its household's members, of the guests who haven't arrived"
    with test_tabs {
  play(() => {
    (manager, ann, _) = busy_saturday()
    rivera = find_id("Rivera") else panic("Ann lives there")
    (mo, _) = invited("mo", :manager, household_id: rivera)
    wait(5 * 24h)
    manager.send(ticking(ann, "Maya"))
    office = manager.open_tab("/households/{rivera}")
    expect office.is_visible("Cancel 2 guests") and not office.is_visible(move_saturday)

    tab = mo.open_tab("/households/{rivera}")
    tab.click(move_saturday)
    expect tab.texts(css("dialog .name")) == ["Theo", "Noor"]
    tab.click("Tuesday, March 9: 2 points")
    tab.click("Move 2 guests for 2 points")
    expect points(ann) == (26, 0) and tab.texts(css("h3")) == ["Today", "Tuesday, March 9"]
    expect not tab.is_visible(move_saturday)
  })
}

test "the sheet is legible on a phone, with its points and its button in sight" with test_tabs {
  set_time_limit(2m)
  play(() => {
    (manager, ann, bo) = busy_saturday()
    manager.send(Server.closures.close(march(7), Seen.of(0), "Swim meet"))
    _ = bo.send(party(13, "A B C D E F"))
    _ = ann.send(party(17, "Maya"))
    _ = ann.send(renaming(ann, "Noor", "W".repeat(100)))
    tab = pick_tuesday(ann)
    for width in [320, 390, 769, 1280] {
      expect_legible_days(tab, width)
      tab.resize(width, 568)
      expect not tab.overflows_horizontally(css("dialog, .choices, .verdict, dialog dd"))
      button = tab.bounding_box(css(".confirm"))
      expect button.y + button.height <= 568.0 and tab.bounding_box(css(".choices")).height >= 284.0
    }
  })
}
