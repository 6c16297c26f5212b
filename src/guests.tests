// In these scenes, a day's places cost 1, 1, 1, 2, 2, 2, 5 and 5.
import tasks
import test_tabs { css }
import server/scenarios { kill, start, wait }
import ../share/pricing { Pricing }
import ../share/terms { Terms }
import ./account { joined }
import ./helpers {
  canceling, change_terms, everyone_on, find_guest, march_terms, open_pool, party, points, refusal,
  renaming, resident, ticking,
}
import ./main { play }
import ./people { invited }

with scenarios

test "canceling returns what those guests cost, after new steps and a restart" {
  play(() => {
    (manager, ann) = (open_pool(), resident("ann", "Rivera"))
    expect ann.send(party(6, "A B C D E F G")) == 14
    change_terms(manager, Terms { ..march_terms(), pricing: Pricing { daily_limit: 2, steps: [] } })
    kill()
    start([])
    expect ann.send(canceling(ann, "A")) == 1
    expect ann.send(canceling(ann, "D G")) == 7
    expect points(ann) == (24, 0)
    expect refusal(ann, party(6, "H")) == "Saturday, March 6 is full."
  })
}

test "a canceled place lowers the next guest's price, and nobody else's" {
  play(() => {
    _ = open_pool()
    (ann, bo) = (resident("ann", "Rivera"), resident("bo", "Chen"))
    _ = ann.send(party(6, "A B C"))
    expect bo.send(party(6, "D")) == 2
    _ = ann.send(canceling(ann, "A B"))
    expect ann.send(party(6, "A", shown: 2)) == 1
    expect points(bo) == (28, 0)
  })
}

test "a guest who is listed twice isn't refunded twice" {
  play(() => {
    _ = open_pool()
    ann = resident("ann", "Rivera")
    _ = ann.send(party(6, "Al Bea"))
    expect refusal(ann, canceling(ann, "Bea Al Al")) == "Al has already been canceled."
    expect points(ann) == (28, 0)
  })
}

test "a household can change its mind many times, but not without end" {
  set_time_limit(2m)
  play(() => {
    (manager, ann) = (open_pool(), resident("ann", "Rivera", allowance: 100))
    change_terms(manager, Terms {
      ..march_terms(),
      pricing: Pricing { daily_limit: 100, steps: [] },
    })

    everyone = party(6, List.filled_by(100, i => "Guest{i}").join(" "))
    for _ in 0..20 {
      _ = ann.send(everyone)
      expect ann.send(Server.guests.cancel(everyone_on(manager, 6))) == 100
    }

    expect refusal(ann, party(6, "Al")).starts_with("Your household has canceled too many guests")
    expect resident("bo", "Chen").send(party(6, "Al")) == 1
  })
}

test "three people cancel one guest at once, and the points come back once" {
  play(() => {
    people = [open_pool(), resident("ann", "Rivera"), resident("raul", "Rivera")]
    _ = people[1].send(party(6, "Al Bea Cal"))
    call = canceling(people[1], "Al")
    replies = simulate(only: [], () => tasks.map_index(people.size, i => people[i].post_call(call)))
    expect replies.count(reply => reply.status() == 200) == 1
    expect points(people[2]) == (28, 0)
  })
}

test "once the day has passed, only a manager can cancel" {
  play(() => {
    (manager, ann) = (open_pool(), resident("ann", "Rivera"))
    _ = ann.send(party(1, "Al Bea"))
    wait(20h)
    expect ann.send(canceling(ann, "Al")) == 1
    wait(1h)
    expect refusal(ann, canceling(ann, "Bea")) == "Bea was booked for a day that has passed."
    expect refusal(ann, renaming(ann, "Bea", "Cal")) == "Bea was booked for a day that has passed."
    expect manager.send(canceling(ann, "Bea")) == 1
    expect points(ann) == (30, 0)
  })
}

test "nobody else can cancel or rename a household's guest, or tell that they exist" {
  play(() => {
    _ = open_pool()
    ann = resident("ann", "Rivera")
    _ = ann.send(party(1, "Al"))
    for outsider in [resident("bo", "Chen"), joined("mal"), invited("gus", :attendant).0] {
      expect outsider.send(canceling(ann, "Al")) fails e and e.kind is :not_found
      expect outsider.send(renaming(ann, "Al", "Mal")) fails e and e.kind is :not_found
    }
  })
}

test "an old screen can't cancel a guest who has been swapped for another" {
  play(() => {
    _ = open_pool()
    ann = resident("ann", "Rivera")
    _ = ann.send(party(6, "Al"))
    stale = canceling(ann, "Al")
    _ = ann.send(renaming(ann, "Al", "Grandma"))
    expect ann.send(stale) fails e and e.code == "changed_elsewhere"
    expect points(ann) == (29, 0)
  })
}

test "a guest can take the name of one who was canceled, but not of one who has arrived" {
  play(() => {
    (manager, ann) = (open_pool(last_day: 31), resident("ann", "Rivera"))
    _ = ann.send(party(1, "Maya Theo Noor"))
    manager.send(ticking(ann, "Maya"))
    _ = ann.send(canceling(ann, "Noor"))
    expect refusal(ann, renaming(ann, "Theo", "maya"))
      == "maya would be on your list twice for Monday, March 1."
    expect ann.send(renaming(ann, "Theo", "Noor")) == "Noor" and points(ann) == (28, 0)
  })
}

test "a manager cancels two households' guests together, and each gets its own points back" {
  play(() => {
    (manager, ann, bo) =
      (open_pool(last_day: 31), resident("ann", "Rivera"), resident("bo", "Chen"))
    _ = bo.send(party(6, "A B C D E"))
    _ = ann.send(party(6, "Maya Theo Noor"))
    both = [find_guest(bo, "A"), find_guest(ann, "Noor")]
    expect manager.send(Server.guests.cancel(Seen.of(both))) == 6
    expect points(bo) == (24, 0) and points(ann) == (23, 0)
  })
}

// ## Through the page

test "a household sees where its points went, and cancels a guest and then a party" with test_tabs {
  play(() => {
    _ = open_pool()
    (ann, raul) = (resident("ann", "Rivera"), resident("raul", "Rivera"))
    for (day, names) in [(6, "Al Bea Cal Dee"), (1, "Eve"), (2, "Flo Gil")] {
      _ = raul.send(party(day, names))
    }

    wait(24h)
    tab = ann.open_tab("/guests")
    expect tab.texts(css(".stats dd")) == ["22", "0", "7", "1", "30"]
    expect tab.texts(css("h3")) == ["Today", "Saturday, March 6"]
    expect tab.texts(css(".card hgroup p")) == ["2 guests for 2 points", "4 guests for 5 points"]
    expect tab.texts(css(".card li > div")).last() == "Dee 2 points · Booked by raul"

    tab.click("Cancel Dee")
    expect tab.has_text(css("dialog"), "gets back 2 points for Dee.")
    tab.click("Yes, cancel")
    expect tab.is_visible("2 points returned.")
    cells = tab.texts(css("tbody td"))
    expect cells[..6] == ["Dee", "Mar 6, 2027", "Canceled", "Canceled by ann", "2 returned", ""]
    expect cells[6..] == ["Eve", "Mar 1, 2027", "Didn't come", "Booked by raul", "1", ""]

    tab.click("Cancel 2 guests")
    tab.click("Keep")
    tab.click("Cancel 3 guests")
    tab.click("Yes, cancel")
    expect tab.texts(css(".stats dd")) == ["27", "0", "2", "1", "30"]
  })
}

test "a guest is swapped at the same price, but not for one who is already coming" with test_tabs {
  play(() => {
    _ = open_pool()
    ann = resident("ann", "Rivera")
    _ = ann.send(party(6, "Al Bea Cal Dee"))
    tab = ann.open_tab("/guests")
    tab.click("Rename Al")
    tab.type("Guest's name", "bea")
    tab.click("Save")
    expect tab.is_visible("bea would be on your list twice for Saturday, March 6.")
    tab.type("Guest's name", "Grandma")
    tab.click("Save")
    expect tab.texts(css(".card li > div"))[0] == "Grandma 1 point · Booked by ann"
  })
}
