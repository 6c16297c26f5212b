// In these scenes, a day's places cost 1, 1, 1, 2, 2, 2, 5 and 5.
import calls { ExportCall }
import tasks
import server/scenarios { TestClient, wait }
import ../share/pricing { Pricing }
import ../share/terms { Terms }
import ./account { joined }
import ./booking { party, points_left, refusal }
import ./closures
import ./gate { ticking }
import ./guests { canceling, find_guest, renaming }
import ./households { find_id, resident }
import ./main { play }
import ./people { invited }
import ./seasons { change_terms, march, march_terms, open_pool }
import ./waiting { allowing, booked, joining, points }

with scenarios

pub fn moving_to(host: TestClient, names: Str, day: Int, shown: Int = 100) -> ExportCall<Moved> {
  Server.moving.move(Seen.of(chosen(host, names)), march(day), shown)
}

fn chosen(host: TestClient, names: Str) -> List<Chosen> {
  names.words().list().map(name => find_guest(host, name))
}

// Returns the manager, Ann, who is a Rivera and has 18 points left, and Bo, who is a Chen.
fn busy_saturday() -> (TestClient, TestClient, TestClient) {
  (manager, ann, bo) = (open_pool(last_day: 31), resident("ann", "Rivera"), resident("bo", "Chen"))
  _ = bo.send(party(6, "A B C D E"))
  _ = ann.send(party(6, all_three))
  (manager, ann, bo)
}

const all_three = "Maya Theo Noor"
const unmoved: List<Text> = ["Maya 6 2", "Theo 6 5", "Noor 6 5"]

// The household's guests who have a place, each with their day and what they cost.
fn places(member: TestClient) -> List<Text> {
  member.send(Server.guests.ours()).guests
    .filter(it => it.visit is not :canceled)
    .map(it => "{it.name} {it.date.day} {it.points}")
}

fn names_on(staff: TestClient, day: Int) -> Text {
  roster = staff.send(Server.gate.roster(march(day))) else panic("the season has started")
  roster.entries.map(it => it.name).join(" ")
}

// ## Calling the server directly, as anyone could

test "a move returns what the guests cost, and pays the new day's prices" {
  play(() => {
    (manager, ann, _) = busy_saturday()
    expect ann.send(moving_to(ann, all_three, 9, shown: 3)) == Moved { returned: 12, charged: 3 }
    expect points_left(ann) == 27
    expect names_on(manager, 6) == "A B C D E" and names_on(manager, 9) == all_three
    expect ann.send(canceling(ann, "Theo")) == 1
  })
}

test "those who stay behind cost what they did" {
  play(() => {
    ((_, ann, bo), al) = (busy_saturday(), resident("al", "Rivera"))
    _ = bo.send(party(13, "A B C D E F"))
    expect al.send(moving_to(al, "Maya", 13)) == Moved { returned: 2, charged: 5 }
    expect points_left(ann) == 15 and places(ann) == ["Theo 6 5", "Noor 6 5", "Maya 13 5"]
  })
}

test "the points that come back count toward the new cost" {
  play(() => {
    (manager, ann, bo) = busy_saturday()
    _ = manager.send(allowing(manager, 12))
    _ = bo.send(party(13, "A B C D E F"))
    expect refusal(ann, moving_to(ann, "Maya Theo", 13))
      == "That would cost 10 points, but only 7 would come back, and your household has 0 left."
    expect places(ann) == unmoved

    _ = bo.send(canceling(bo, "F"))
    expect ann.send(moving_to(ann, all_three, 13)) == Moved { returned: 12, charged: 12 }
    expect points_left(ann) == 0 and places(ann) == ["Maya 13 2", "Theo 13 5", "Noor 13 5"]
  })
}

test "guests are priced in the order that they were booked, whatever their places or the request" {
  play(() => {
    (_, ann, bo) = busy_saturday()
    _ = bo.send(canceling(bo, "A B C D E"))
    expect ann.send(party(6, "Abe")) == 2
    _ = bo.send(party(13, "A B C D E"))
    _ = ann.send(moving_to(ann, "Abe Noor Theo", 13))
    expect places(ann) == ["Maya 6 2", "Theo 13 2", "Noor 13 5", "Abe 13 5"]
  })
}

test "a move is refused if its price has risen, and costs less if that has fallen" {
  has_fallen = each(false, true)
  play(() => {
    (_, ann, bo) = busy_saturday()
    _ = bo.send(party(9, "Y Z"))
    expect refusal(ann, moving_to(ann, all_three, 9, shown: each(3, 4)))
      == "Nobody was moved, since the new cost is now 5 points."
    expect places(ann) == unmoved

    if has_fallen { _ = bo.send(canceling(bo, "Y Z")) }
    _ = ann.send(moving_to(ann, all_three, 9, shown: 5))
    expect points_left(ann) == if has_fallen { 27 } else { 25 }
  })
}

test "a move is refused, with the reason, and everyone keeps their place" {
  play(() => {
    ((manager, ann, bo), al) = (busy_saturday(), resident("al", "Rivera"))
    wait(24h)
    manager.send(Server.closures.close(march(7), Seen.of(0), "Rain"))
    _ = bo.send(party(13, "A B C D E F"))
    _ = al.send(party(9, "maya"))
    april = Date.of(2027, 4, 1) else panic("that's a real date")
    for (call, reason) in [
      (moving_to(ann, "", 10), "Choose at least one guest to move."),
      (moving_to(ann, all_three, 6), "They're already booked for Saturday, March 6."),
      (moving_to(ann, all_three, 1), "Monday, March 1 has already passed."),
      (moving_to(ann, all_three, 7), "Sunday, March 7 is closed to guests: Rain"),
      (
        Server.moving.move(Seen.of(chosen(ann, all_three)), april, 100),
        "Thursday, April 1 is outside the season.",
      ),
      (moving_to(ann, all_three, 13), "Saturday, March 13 has only 2 places left."),
      (moving_to(ann, all_three, 9), "Maya would be on your list twice for Tuesday, March 9."),
      (moving_to(ann, "Theo Theo", 9), "Theo would be on your list twice for Tuesday, March 9."),
      (moving_to(ann, "Theo maya", 10), "Move one day's guests at a time."),
    ] {
      expect refusal(ann, call) == reason
      expect places(ann) == unmoved + ["maya 9 1"] and points_left(ann) == 17
    }
  })
}

test "nobody is moved if one of them has been canceled or renamed since they were shown" {
  play(() => {
    ((_, ann, _), al) = (busy_saturday(), resident("al", "Rivera"))
    stale = moving_to(ann, all_three, 9)
    if each(true, false) {
      _ = al.send(canceling(al, "Theo"))
      expect refusal(ann, stale) == "Theo has already been canceled."
      expect places(ann) == ["Maya 6 2", "Noor 6 5"]
    } else {
      _ = al.send(renaming(al, "Noor", "Sam"))
      expect refusal(ann, stale).starts_with("Nobody was moved, since one of those guests has been")
      expect places(ann) == ["Maya 6 2", "Theo 6 5", "Sam 6 5"]
    }
  })
}

test "of two moves of the same guests at once, exactly one goes through" {
  play(() => {
    members = [busy_saturday().1, resident("al", "Rivera")]
    moves = [9, 10].map(day => moving_to(members[0], all_three, day))
    replies = simulate(only: [], () => tasks.map_index(2, i => members[i].post_call(moves[i])))
    expect replies.count(reply => reply.status() == 200) == 1 and points_left(members[0]) == 27
    day = if replies[0].status() == 200 { 9 } else { 10 }
    expect places(members[0]) == ["Maya {day} 1", "Theo {day} 1", "Noor {day} 1"]
  })
}

test "a move is made whole and once, even if the server crashes or its disk fails" {
  play(() => {
    (_, ann, _) = busy_saturday()
    (same_call, call) = (ann.with_header("idempotency-key", "move"), moving_to(ann, all_three, 9))
    moved: List<Text> = ["Maya 9 1", "Theo 9 1", "Noor 9 1"]
    _ = simulate(() => same_call.post_call(call))
    expect [unmoved, moved].has(places(ann))
    expect same_call.send(call) == Moved { returned: 12, charged: 3 }
    expect places(ann) == moved and points_left(ann) == 27
  })
}

test "a guest who has arrived stays, and the others can still go" {
  play(() => {
    ((_, ann, _), (gus, _)) = (busy_saturday(), invited("gus", :attendant))
    wait(5 * 24h)
    gus.send(ticking(ann, "Maya"))
    expect refusal(ann, moving_to(ann, all_three, 9)) == "Maya has already arrived."
    _ = ann.send(moving_to(ann, "Theo Noor", 9))
    expect points_left(ann) == 26 and names_on(gus, 6) == "A B C D E Maya"
  })
}

test "once their day has passed, not even a manager in their household can move them" {
  play(() => {
    (_, ann, _) = busy_saturday()
    (mo, _) = invited("mo", :manager, household_id: find_id("Rivera"))
    wait(5 * 24h + 20h)
    _ = mo.send(moving_to(ann, "Noor", 9))
    wait(1h)
    for member in [ann, mo] {
      expect refusal(member, moving_to(member, "Maya Theo", 9))
        == "Maya was booked for a day that has passed."
    }
  })
}

test "nobody outside a household moves its guests, since that would spend its points" {
  play(() => {
    (manager, ann, bo) = busy_saturday()
    call = moving_to(ann, all_three, 9)
    for outsider in [bo, joined("mal"), invited("gus", :attendant).0] {
      expect outsider.send(call) fails e and e.kind is :not_found
    }

    for outsider in [manager, invited("mo", :manager, household_id: find_id("Chen")).0] {
      expect refusal(outsider, call)
        == "A move spends a household's points, so only its members can make one."
    }

    expect places(ann) == unmoved
  })
}

// ## With waiting lists

test "the old places go to the waiting list, once everyone has left and only if they do" {
  play(() => {
    ((_, ann, _), cy, dee) = (busy_saturday(), resident("cy", "Okafor"), resident("dee", "Diaz"))
    _ = cy.send(joining("Kit Lou Max", 12))
    _ = dee.send(joining("Ned", 5))
    expect refusal(ann, moving_to(ann, all_three, 9, shown: 2)).starts_with("Nobody was moved")
    expect booked(cy).is_empty() and booked(dee).is_empty()

    _ = ann.send(moving_to(ann, all_three, 9))
    expect booked(cy) == ["Kit 2", "Lou 5", "Max 5"] and points(dee) == (25, 5)
    _ = cy.send(moving_to(cy, "Lou", 9))
    expect places(cy) == ["Kit 6 2", "Max 6 5", "Lou 9 2"] and booked(dee) == ["Ned 5"]
  })
}

test "a move takes no waiting name, and no points that are set aside" {
  play(() => {
    (_, ann, bo) = busy_saturday()
    _ = bo.send(party(13, "A B C D E F G"))
    _ = ann.send(joining("theo Zoe", 10, day: 13))
    _ = ann.send(joining("Yan", 8))
    expect refusal(ann, moving_to(ann, "Theo", 13))
      == "Theo is already on your waiting list for Saturday, March 13."
    expect refusal(ann, moving_to(ann, "Maya", 13))
      == "That would cost 5 points, but only 2 would come back, and your household has 0 left, with 18 set aside."

    // The household's own party takes the place, and its ceiling had 3 points to spare.
    expect ann.send(moving_to(ann, "Noor", 13)) == Moved { returned: 5, charged: 5 }
    expect places(ann) == ["Maya 6 2", "Theo 6 5", "Noor 13 5", "Yan 6 5"]
    expect points(ann) == (3, 10)
  })
}

test "a guest who is moved counts toward the limit on bookings" {
  set_time_limit(2m)
  play(() => {
    (manager, ann) = (open_pool(), resident("ann", "Rivera", allowance: 100))
    pricing = Pricing { daily_limit: 100, steps: [] }
    change_terms(manager, Terms { ..march_terms(), pricing })
    _ = ann.send(party(6, List.filled_by(100, i => "Guest{i}").join(" ")))
    for round in 1..20 {
      roster = manager.send(Server.gate.roster(march(7 - round % 2))) else panic("it has started")
      everyone = roster.entries.map(it => Chosen { id: it.id, name: it.name })
      _ = ann.send(Server.moving.move(Seen.of(everyone), march(6 + round % 2), 100))
    }

    expect refusal(ann, moving_to(ann, "Guest0", 9))
      .starts_with("Your household has canceled too many guests")
    expect booked(ann).size == 100
  })
}
