// In these scenes, a day's places cost 1, 1, 1, 2, 2, 2, 5 and 5.
import calls { ExportCall, Seen }
import tasks
import test_tabs { BrowserTab, css, role }
import server/scenarios { TestClient, anonymous, becomes_true, wait }
import ../share/pricing { Pricing, Step }
import ../share/terms { Terms }
import ./account { joined }
import ./closures
import ./guests
import ./helpers {
  canceling, change_terms, march, march_terms, open_pool, party, points, refusal, resident,
}
import ./main { play }
import ./people { invited }

with scenarios

// ## Calling the server directly, as anyone could

test "a party is charged guest by guest, and never more than was shown" {
  play(() => {
    _ = open_pool()
    (ann, bo) = (resident("ann", "Rivera"), resident("bo", "Chen"))
    expect ann.send(party(6, "Al Bea", shown: 2)) == 2
    expect refusal(bo, party(6, "Cal Dee", shown: 2))
      == "Nothing was booked, since this party now costs 3 points."
    expect bo.send(party(6, "Cal Dee", shown: 3)) == 3
    expect bo.send(party(7, "Cal Dee", shown: 3)) == 2
  })
}

test "a party has to fit the day and the household's allowance" {
  play(() => {
    _ = open_pool()
    (ann, bo) = (resident("ann", "Rivera", allowance: 10), resident("bo", "Chen"))
    expect ann.send(party(6, "A B C D E F")) == 9
    expect refusal(bo, party(6, "G H I")) == "Saturday, March 6 has only 2 places left."
    expect bo.send(party(6, "G H")) == 10
    expect refusal(bo, party(6, "I")) == "Saturday, March 6 is full."
    expect refusal(ann, party(7, "A B"))
      == "This party costs 2 points, and your household has 1 left."
    expect ann.send(party(7, "A")) == 1
  })
}

test "a day in the season can be booked until it ends at the pool" {
  play(() => {
    ann = resident("ann", "Rivera")
    expect refusal(ann, party(1, "Al")) == "Monday, March 1 is outside the season."
    _ = open_pool()
    expect ann.send(party(14, "Al")) == 1
    expect refusal(ann, party(15, "Al")) == "Monday, March 15 is outside the season."
    wait(20h)
    expect ann.send(party(1, "Al")) == 1
    wait(1h)
    expect refusal(ann, party(1, "Bea")) == "Monday, March 1 has already passed."
  })
}

test "a household can't book nobody, or the same guest twice in a day" {
  play(() => {
    _ = open_pool()
    (ann, raul, bo) =
      (resident("ann", "Rivera"), resident("raul", "Rivera"), resident("bo", "Chen"))
    expect refusal(ann, party(6, "")) == "Name at least one guest."
    expect refusal(ann, party(6, "Al Al"))
      == "Al would be on your list twice for Saturday, March 6."
    _ = ann.send(party(6, "Grandma"))
    expect refusal(raul, party(6, "GRANDMA")).contains("twice")
    expect bo.send(party(6, "Grandma")) == 1
  })
}

test "a guest isn't booked twice because a phone curls the apostrophe" {
  play(() => {
    _ = open_pool()
    (ann, raul) = (resident("ann", "Rivera"), resident("raul", "Rivera"))
    _ = ann.send(party(6, "D'Arcy"))
    expect refusal(raul, party(6, "D’Arcy"))
      == "D’Arcy would be on your list twice for Saturday, March 6."
  })
}

const same_names: List<(Name, Name)> = [
  ("Mary Ann", "MaryAnn"),
  ("J. R. Smith", "J.R. Smith"),
  ("王 伟", "王伟"),
  ("O'Neil", "O´Neil"),
  ("O'Neil", "O`Neil"),
  ("O'Neil", "O＇Neil"),
  ("Işık", "IŞIK"),
  ("İpek", "ipek"),
]

const different_names: List<(Name, Name)> = [
  ("José", "Jose"),
  ("Mary Ann", "Mary Anne"),
  ("Mary-Ann", "Mary Ann"),
  ("O'Neil", "ONeil"),
  ("Ian", "Lan"),
]

test "spaces, an apostrophe's shape and an I's dot don't make another guest, but other marks do" {
  (first, second) = each(same_names + different_names)
  play(() => {
    (_, ann, al) = (open_pool(), resident("ann", "Rivera"), resident("al", "Rivera"))
    _ = ann.send(Server.booking.book(march(9), [copy first], 1))
    again = Server.booking.book(march(9), [copy second], 1)
    if same_names.has((first, second)) {
      expect refusal(al, again) == "{second} would be on your list twice for Tuesday, March 9."
      expect points(al) == (29, 0)
    } else {
      expect al.send(again) == 1 and points(al) == (28, 0)
    }
  })
}

test "a party with a name that can't be read is refused whole, and any script is welcome" {
  play(() => {
    _ = open_pool()
    bo = resident("bo", "Chen")
    for blank in ["\u{2800}", "\u{3164}", "\u{200b}\u{ad} \u{2060}"] {
      expect refusal(bo, Server.booking.book(march(1), ["Zoe", blank], 9))
        == "Guest 2's name needs a letter or a digit that can be seen."
    }

    for broken in ["A\nB", "A\u{0}B"] {
      expect refusal(bo, Server.booking.book(march(1), ["Zoe", broken], 9))
        == "Guest 2's name can't hold a line break or another control character."
    }

    expect points(bo) == (30, 0)
    expect bo.send(party(1, "李 D’Arcy علی\u{200c}رضا")) == 3
  })
}

test "only someone in a household can book" {
  play(() => {
    for outsider in [open_pool(), joined("mal"), invited("gus", :attendant).0] {
      expect outsider.send(party(6, "Al")) fails e and e.kind is :forbidden
    }

    expect anonymous().send(party(6, "Al")) fails e and e.kind is :signed_out
  })
}

// Has three households book at once, and returns how many succeeded.
fn winners(call: ExportCall<Int>) -> Int {
  _ = open_pool()
  rivals = ["ann", "bo", "cy"].map(name => resident(name, name))
  replies = simulate(only: [], () => tasks.map_index(rivals.size, i => rivals[i].post_call(call)))
  replies.count(reply => reply.status() == 200)
}

test "of three households that race for the cheap places, one gets them" {
  play(() => { expect winners(party(6, "A B C", shown: 3)) == 1 })
}

test "of three parties that race to fill a day, only those that fit get in" {
  play(() => { expect winners(party(6, "A B C")) == 2 })
}

test "a party is charged once, even if the server crashes or its disk fails" {
  play(() => {
    _ = open_pool()
    ann = resident("ann", "Rivera", allowance: 6)
    same_call = ann.with_header("idempotency-key", "first-party")
    _ = simulate(() => same_call.post_call(party(6, "A B C D")))
    expect same_call.send(party(6, "A B C D")) == 5
    expect refusal(ann, party(6, "E"))
      == "This party costs 2 points, and your household has 1 left."
  })
}

// ## Through the page

// Opens the sheet for March 6, which has to show this price, and names two guests.
fn fill_in_saturday(member: TestClient, price: Int) -> BrowserTab {
  tab = member.open_tab("/book")
  tab.click("Saturday, March 6: {price} points")
  tab.type("Guest 1", "Maya")
  tab.type("Guest 2", "Theo")
  tab
}

test "the sheet prices a party guest by guest, and books it" with test_tabs {
  play(() => {
    _ = open_pool()
    (ann, bo) = (resident("ann", "Rivera"), resident("bo", "Chen"))
    _ = bo.send(party(6, "A B"))
    tab = fill_in_saturday(ann, 3)
    tab.click(css("dialog [aria-label='One more guest']"))
    expect tab.is_visible("2 booked, 6 places left")
    expect tab.texts(css(".guest-fields .badge")) == ["1 point", "2 points", "2 points"]
    expect tab.is_visible(role(:img, "2 of 3 taken, 1 for your party"))
      and tab.is_visible(role(:img, "0 of 3 taken, 2 for your party"))
    expect tab.attribute(css("dialog li:nth-child(2) .joining"), "style")
        ?.starts_with("width: 66.6")
      == true
    expect tab.has_text(css(".outcome"), "That leaves you 25 points.")

    tab.click("Book 3 guests for 5 points")
    expect tab.is_visible("Give guest 3 a name of up to 100 characters.")
    tab.type("Guest 3", " Noor ")
    tab.click("Book 3 guests for 5 points")
    expect tab.is_visible("Booked 3 guests on Saturday, March 6 for 5 points.")
    expect tab.texts(css(".balance")) == ["25 of 30 points left"]
    expect ann.send(Server.guests.ours()).guests.map(it => "{it.name} {it.points}")
      == ["Maya 1", "Theo 2", "Noor 2"]
  })
}

test "a party that takes the day's last places closes the sheet too" with test_tabs {
  play(() => {
    _ = open_pool()
    _ = resident("bo", "Chen").send(party(6, "A B C D E F"))
    tab = fill_in_saturday(resident("ann", "Rivera"), 10)
    tab.click("Book 2 guests for 10 points")
    expect tab.is_visible("Booked 2 guests on Saturday, March 6 for 10 points.")
    expect tab.count(css("dialog")) == 0
  })
}

test "a price that rises while the sheet is open has to be accepted" with test_tabs {
  play(() => {
    _ = open_pool()
    (ann, bo) = (resident("ann", "Rivera"), resident("bo", "Chen"))
    tab = fill_in_saturday(ann, 2)
    _ = bo.send(party(6, "A"))
    expect becomes_true(5s, () => tab.is_visible("1 booked, 7 places left"))
    expect tab.is_enabled("Book 2 guests for 2 points")

    _ = bo.send(party(6, "B C"))
    expect becomes_true(5s, () => tab.has_text(css("dialog"), "from 2 to 4 points"))
    expect tab.is_disabled("Book 2 guests for 4 points")
    tab.press_in("Guest 2", "enter")
    expect points(ann) == (30, 0)

    wait(1s)
    tab.click("Accept new price")
    tab.click("Book 2 guests for 4 points")
    expect points(ann) == (26, 0)
  })
}

test "a price that falls needs no answer, but asks again if it goes back up" with test_tabs {
  play(() => {
    _ = open_pool()
    (ann, bo) = (resident("ann", "Rivera"), resident("bo", "Chen"))
    _ = bo.send(party(6, "A B C"))
    tab = fill_in_saturday(ann, 4)
    _ = bo.send(canceling(bo, "B C"))
    expect becomes_true(5s, () => tab.is_enabled("Book 2 guests for 2 points"))
    _ = bo.send(party(6, "B"))
    expect becomes_true(5s, () => tab.has_text(css("dialog"), "from 2 to 3 points"))
  })
}

// Ann's sheet has to ask about this rise, and book nothing until she has accepted it.
fn expect_to_be_asked(ann: TestClient, tab: BrowserTab, shown: Int, cost: Int) {
  expect becomes_true(5s, () => tab.is_visible("Book 2 guests for {cost} points"))
  wait(1s)
  tab.press_in("Guest 2", "enter")
  expect points(ann) == (30, 0)
  expect tab.has_text(css("dialog"), "from {shown} to {cost} points")

  tab.click("Accept new price")
  tab.click("Book 2 guests for {cost} points")
  expect points(ann) == (30 - cost, 0)
}

// The first guest costs 1 point, and the others 9.
fn steep_terms() -> Terms {
  Terms {
    ..march_terms(),
    pricing: Pricing { daily_limit: 8, steps: [Step { after: 1, points: 9 }] },
  }
}

test "a price that rose while the party didn't fit has to be accepted" with test_tabs {
  play(() => {
    _ = open_pool()
    (ann, bo) = (resident("ann", "Rivera"), resident("bo", "Chen"))
    tab = fill_in_saturday(ann, 2)
    _ = bo.send(party(6, "A B C D E F G"))
    expect becomes_true(5s, () => tab.is_visible("There isn't room for 2 guests on this day."))
    _ = bo.send(canceling(bo, "G"))
    expect_to_be_asked(ann, tab, shown: 2, cost: 10)
  })
}

test "a price that rose while the day was closed has to be accepted" with test_tabs {
  play(() => {
    (manager, ann) = (open_pool(), resident("ann", "Rivera"))
    _ = resident("bo", "Chen").send(party(6, "A B C"))
    tab = fill_in_saturday(ann, 4)
    manager.send(Server.closures.close(march(6), Seen.of(3), "Rain"))
    expect becomes_true(5s, () => tab.is_visible("Closed to guests: Rain"))
    change_terms(manager, steep_terms())
    manager.send(Server.closures.reopen(march(6), Seen.of("Rain")))
    expect_to_be_asked(ann, tab, shown: 4, cost: 10)
  })
}

test "a price that rose while the day was out of season has to be accepted" with test_tabs {
  play(() => {
    (manager, ann) = (open_pool(), resident("ann", "Rivera"))
    tab = fill_in_saturday(ann, 2)
    change_terms(manager, march_terms(last_day: 5))
    expect becomes_true(5s, () => tab.count(css("dialog")) == 0)
    change_terms(manager, steep_terms())
    expect_to_be_asked(ann, tab, shown: 2, cost: 10)
  })
}

test "a party that shrinks to fit a day that has filled is asked too" with test_tabs {
  play(() => {
    _ = open_pool()
    tab = fill_in_saturday(resident("ann", "Rivera"), 2)
    _ = resident("bo", "Chen").send(party(6, "A B C D E F G"))
    expect becomes_true(5s, () => tab.is_visible("There isn't room for 2 guests on this day."))
    tab.click(css("dialog [aria-label='One fewer guest']"))
    expect tab.has_text(css("dialog"), "from 1 to 5 points")
    expect tab.is_disabled("Book 1 guest for 5 points")
  })
}

test "a booking that's overtaken on its way asks again" with test_tabs {
  play(() => {
    _ = open_pool()
    (ann, bo) = (resident("ann", "Rivera"), resident("bo", "Chen"))
    tab = fill_in_saturday(ann, 2)
    tab.set_network(:late_request(2s))
    tab.click("Book 2 guests for 2 points")
    _ = bo.send(party(6, "A B"))
    expect becomes_true(
      5s,
      () => tab.is_visible("Nothing was booked, since this party now costs 3 points."),
    )
    expect points(ann) == (30, 0) and tab.value("Guest 2") == "Theo"

    wait(1s)
    tab.click("Accept new price")
    tab.click("Book 2 guests for 3 points")
    expect points(ann) == (27, 0)
  })
}

test "a party that can't afford a busy day is steered to a quiet one" with test_tabs {
  play(() => {
    _ = open_pool()
    (ann, bo) = (resident("ann", "Rivera", allowance: 3), resident("bo", "Chen"))
    for day in [4, 5, 6] { _ = bo.send(party(day, "A B C")) }
    tab = fill_in_saturday(ann, 4)
    expect tab.is_disabled("Book 2 guests for 4 points")
    expect tab.is_visible("Your household has only 3 points left.")
    expect tab.is_visible("Sunday, March 7 is quieter, and would cost 2 points.")
    tab.click("Switch day")
    expect not tab.is_visible("Switch day")
    tab.click("Book 2 guests for 2 points")
    expect tab.is_visible("Booked 2 guests on Sunday, March 7 for 2 points.")
  })
}

test "a party is booked once, whatever the network does" with test_tabs {
  play(() => {
    _ = open_pool()
    ann = resident("ann", "Rivera")
    tab = fill_in_saturday(ann, 2)
    tab.set_network(each(:lost_request(1), :lost_reply(1), :repeat(5s)))
    tab.click("Book 2 guests for 2 points")
    wait(45s)
    expect points(ann) == (28, 0) and tab.count(css("dialog")) == 0
  })
}

test "a slow booking doesn't wipe out the names for the next" with test_tabs {
  play(() => {
    _ = open_pool()
    tab = fill_in_saturday(resident("ann", "Rivera"), 2)
    tab.set_network(:lost_reply(3))
    tab.click("Book 2 guests for 2 points")
    tab.click("Close")
    tab.click("Sunday, March 7: 2 points")
    tab.type("Guest 1", "Noor")
    expect becomes_true(
      30s,
      () => tab.is_visible("Booked 2 guests on Saturday, March 6 for 2 points."),
    )
    expect tab.count(css("dialog")) == 1 and tab.value("Guest 1") == "Noor"
  })
}

// The other dialogs can't be left while they're saving.
const detours: List<List<Text>> = [
  [],
  ["Switch day"],
  ["Close", "Saturday, March 6: 4 points"],
  ["Close", "Sunday, March 7: 2 points"],
]

test "a slow booking clears the sheet only if it still has the names that were sent"
    with test_tabs {
  (detour, has_typed) = (each(detours), each(true, false))
  play(() => {
    _ = open_pool()
    _ = resident("bo", "Chen").send(party(6, "A B C"))
    tab = fill_in_saturday(resident("ann", "Rivera"), 4)
    tab.set_network(:lost_request(3))
    tab.click("Book 2 guests for 4 points")
    for button in detour { tab.click(button) }
    if has_typed { tab.type("Guest 2", "Noor") }
    expect becomes_true(30s, () => tab.has_text(css("body"), "Booked 2 guests on Saturday"))
    expect (tab.count(css("dialog")) == 1) == has_typed

    if not has_typed { tab.click("Monday, March 8: 2 points") }
    expect "{tab.value("Guest 1")},{tab.value("Guest 2")}"
      == if has_typed { "Maya,Noor" } else { "," }
  })
}

test "an earlier guest is suggested" with test_tabs {
  play(() => {
    _ = open_pool()
    ann = resident("ann", "Rivera")
    for day in [2, 3] { _ = ann.send(party(day, "Maya Marcus Owen")) }
    tab = fill_in_saturday(ann, 2)
    tab.type("Guest 2", "ma")
    expect tab.texts(css("[role=option]")) == ["Marcus"]
  })
}
