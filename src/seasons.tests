import test_tabs { css }
import server/scenarios { wait }
import ./account { signed_in }
import ./guests
import ./helpers {
  canceling, change_terms, march, march_terms, open_pool, party, points, refusal, resident,
  saved_terms,
}
import ./main { play }

with scenarios

test "a manager starts a season with steps of their own" with test_tabs {
  play(() => {
    manager = signed_in("admin")
    tab = manager.open_tab("/season")
    tab.type("First day", "2027-03-01")
    tab.type("Last day", "2027-03-14")
    tab.type("The pool's time zone", "chica")
    tab.click("America/Chicago")
    tab.type("Daily guest limit", "8")
    tab.type("After guest, step 1", "3")
    tab.click("Remove step 2")
    tab.click("Add a step")
    tab.type("After guest, step 2", "6")
    tab.type("Points each, step 2", "5")
    expect tab.texts(css(".lanes span")) == ["Guests 1–3", "Guests 4–6", "Guests 7–8"]
    expect tab.texts(css(".lanes strong")) == ["1 point", "2 points", "5 points"]
    tab.click("Start the season")
    expect saved_terms(manager) == march_terms()
  })
}

test "terms that make no sense are explained, and aren't saved" with test_tabs {
  play(() => {
    manager = open_pool()
    tab = manager.open_tab("/season")
    mistakes = [
      ("Last day", "2027-02-28", "The season can't end before it starts."),
      ("Last day", "9999-12-31", "A season can last for up to a year."),
      ("Daily guest limit", "6", "Each step has to come before the daily limit."),
      ("Points each, step 1", "1", "A step has to cost more than the first guests' 1 point."),
      ("Points each, step 2", "2", "Each step has to come later, and cost more"),
      ("The pool's time zone", "Atlantis", "Choose a time zone from the list"),
    ]

    for (field, mistake, message) in mistakes {
      right = tab.value(field)
      tab.type(field, mistake)
      tab.click("Save")
      expect tab.has_text(css("form"), message)
      tab.type(field, right)
    }

    expect saved_terms(manager) == march_terms()
  })
}

test "a manager's old screen doesn't overwrite another's change" {
  play(() => {
    manager = open_pool()
    change_terms(manager, march_terms(20))
    stale = Server.seasons.change(Edit.of(march_terms(), march_terms(10)))
    expect manager.send(stale) fails e and e.code == "changed_elsewhere"
  })
}

test "the next season can't start until the last day has ended at the pool" {
  play(() => {
    manager = open_pool(last_day: 1)
    starting = Server.seasons.start(Terms { ..march_terms(), opens: march(5) })
    wait(20h)  // It's March 2 in UTC, but 23:00 on March 1 at the pool.
    expect manager.send(starting) fails e and e.message.starts_with("There's already a season.")
    wait(1h)
    expect manager.send(Server.seasons.start(march_terms(1))) fails e
      and e.message == "That last day has already passed."
    manager.send(starting)
  })
}

test "a season can't be cut so as to leave out a guest" {
  play(() => {
    (manager, ann) = (open_pool(), resident("ann", "Rivera"))
    _ = ann.send(party(10, "Al"))
    shorter = each(march_terms(9), Terms { ..march_terms(), opens: march(11) })
    cutting = Server.seasons.change(Edit.of(march_terms(), shorter))
    expect refusal(manager, cutting)
      == "This season has guests on Wednesday, March 10, so it has to include that day."
    _ = ann.send(canceling(ann, "Al"))
    _ = manager.send(cutting)
  })
}

test "a season can't start on, or grow to include, a day that had the last one's guests" {
  play(() => {
    (manager, ann) = (open_pool(last_day: 2), resident("ann", "Rivera"))
    _ = ann.send(party(1, "Al"))
    wait(48h)
    reason = "An earlier season had guests on Monday, March 1, so this one can't include that day."
    expect refusal(manager, Server.seasons.start(march_terms())) == reason

    next = Terms { ..march_terms(), opens: march(2) }
    manager.send(Server.seasons.start(next))
    expect refusal(manager, Server.seasons.change(Edit.of(next, march_terms()))) == reason

    _ = ann.send(party(6, "Al"))
    change_terms(manager, Terms { ..next, closes: march(20) })
  })
}

test "the next season keeps the steps, and gives each household its whole allowance"
    with test_tabs {
  play(() => {
    (manager, ann) = (open_pool(last_day: 1), resident("ann", "Rivera"))
    _ = ann.send(party(1, "Al Bea"))
    late_refund = canceling(ann, "Al")
    wait(24h)
    expect ann.open_tab("/book").has_text(css(".alert"), "This season is over.")
    tab = manager.open_tab("/season")
    tab.click("Set up the next season")
    tab.type("First day", "2027-03-05")
    tab.type("Last day", "2027-03-14")
    tab.click("Start the season")
    expect saved_terms(manager) == Terms { ..march_terms(), opens: march(5) }

    expect points(ann) == (30, 0) and ann.send(Server.guests.ours()).guests.is_empty()
    expect manager.send(late_refund) fails e and e.kind is :not_found
    expect ann.send(party(5, "Al")) == 1 and points(ann) == (29, 0)
  })
}
