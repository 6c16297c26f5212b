// In these scenes, a day's places cost 1, 1, 1, 2, 2, 2, 5 and 5.
import calls { Seen }
import test_tabs { BoundingBox, BrowserTab, css }
import server/scenarios { becomes_true, wait }
import ../share/pricing { Step }
import ../share/terms { Terms }
import ./account { joined, signed_in }
import ./closures
import ./helpers {
  canceling, change_terms, full_saturday, joining, march, march_terms, open_pool, party, resident,
}
import ./main { play }
import ./people { invited }

with scenarios

test "the calendar prices a party on each day, and draws how full it is" with test_tabs {
  play(() => {
    _ = open_pool(last_day: 7)
    (ann, bo) = (resident("ann", "Rivera", allowance: 12), resident("bo", "Chen", allowance: 99))
    _ = ann.send(party(1, "A"))
    for (day, names) in [
      (1, "B"), (3, "A B C D E F G H"), (4, "A B C D E F G"), (6, "A B C D E"), (7, "A B C"),
    ] {
      _ = bo.send(party(day, names))
    }

    tab = ann.open_tab("/")
    expect tab.texts(css(".balance")) == ["11 of 12 points left"]
    expect tab.texts(css(".tile strong")) == ["3", "2", "Full", "Only 1 left", "2", "7", "4"]
    expect tab.texts(css(".deal span")) == ["Tuesday, March 2", "Sunday, March 7"]
    expect tab.texts(css(".deal strong")) == ["2 points", "4 points"]
    expect tab.texts(css(".today .own")) == ["1 yours"] and tab.count(css(".own")) == 1
    expect tab.has_text(css(".today"), "2 of 8 booked")
    expect tab.attribute(css(".today .water"), "style") == "height: 25%;"
    expect tab.attribute(css(".today"), "style") == "grid-column-start: 2;"

    expect tab.texts(css(".dearer strong")) == ["3", "7", "4"]
    expect tab.attribute(css(".lanes li:last-child .lane > :first-child"), "style") == "width: 75%;"
    expect tab.attribute(css(".lanes li:last-child .taken"), "style") == "width: 25%;"

    tab.click("One more guest")
    expect tab.texts(css(".tile strong")) == ["5", "3", "Full", "Only 1 left", "3", "12", "6"]
    expect tab.has_text("Saturday, March 6: 12 points", "Too few points")
  })
}

test "of days that cost the same, the quietest weekday and weekend day are best" with test_tabs {
  play(() => {
    _ = open_pool(last_day: 7)
    ann = resident("ann", "Rivera")
    for day in [1, 2, 7] { _ = ann.send(party(day, "A")) }
    expect ann.open_tab("/book").texts(css(".deal span"))
      == ["Wednesday, March 3", "Saturday, March 6"]
  })
}

test "a party that doesn't fit is offered another day, if there's one within a week"
    with test_tabs {
  play(() => {
    _ = open_pool(last_day: 9)
    ann = resident("ann", "Rivera", allowance: 99)
    for day in 1..=8 { _ = ann.send(party(day, "A")) }
    tab = ann.open_tab("/book?party=8")
    tab.click("Monday, March 1: Only 7 left")
    expect tab.is_visible("There isn't room for 8 guests on this day.")
      and not tab.is_visible("Switch day")
    tab.click("Close")
    tab.click("Tuesday, March 2: Only 7 left")
    expect tab.is_visible("Tuesday, March 9 is quieter, and would cost 19 points.")
  })
}

test "a closed day doesn't call a busier one quieter" with test_tabs {
  play(() => {
    (manager, ann) = (open_pool(last_day: 2), resident("ann", "Rivera"))
    manager.send(Server.closures.close(march(1), Seen.of(0), "Rain"))
    _ = ann.send(party(2, "A B C D E F"))
    tab = ann.open_tab("/book")
    tab.click("Monday, March 1: closed")
    expect tab.texts(css(".tip p")) == ["Tuesday, March 2 has room, and would cost 10 points."]
  })
}

test "a suggested day is called quieter exactly if it has fewer guests" with test_tabs {
  (here, there, is_closed) = (each(3, 7), each(1, 3, 6), each(true, false))
  play(() => {
    (manager, ann) = (open_pool(last_day: 2), resident("ann", "Rivera"))
    for (day, size) in [(1, here), (2, there)] {
      _ = ann.send(party(day, List.filled_by(size, i => "Guest{i}").join(" ")))
    }

    if is_closed {
      manager.send(Server.closures.close(march(1), Seen.of(here), "Rain"))
    }

    tab = ann.open_tab("/book")
    tab.click(css(".today .tile"))
    expect tab.has_text(css("dialog"), "is quieter") == (not is_closed and there < here)
    expect tab.is_visible("Switch day") == (is_closed or there < here)
  })
}

test "an open calendar follows other people's bookings, and the end of a day" with test_tabs {
  play(() => {
    _ = open_pool(last_day: 2)
    (ann, bo) = (resident("ann", "Rivera"), resident("bo", "Chen"))
    wait(20h + 55m)
    tab = ann.open_tab("/book")
    _ = bo.send(party(2, "A B C"))
    expect becomes_true(5s, () => tab.texts(css(".tile strong")) == ["2", "4"])
    wait(5m)
    expect becomes_true(5s, () => tab.texts(css(".tile strong")) == ["4"])
  })
}

test "each month of the season has a tab" with test_tabs {
  play(() => {
    tab = resident("ann", "Rivera").open_tab("/book")
    expect tab.is_visible("The manager hasn't started the season yet.")

    var terms = march_terms()
    terms.closes = Date { year: 2027, month: 4, day: 2 }
    change_terms(open_pool(), terms)
    tab.reload()
    expect tab.count(css(".tile")) == 31
    tab.click("April")
    expect tab.count(css(".tile")) == 2 and tab.texts(css(".deal span")) == ["Thursday, April 1"]
  })
}

test "a season that spans two years gives each tab its year" with test_tabs {
  play(() => {
    (manager, ann) = (open_pool(), resident("ann", "Rivera"))
    closes = Date { year: 2028, month: 3, day: 10 }
    change_terms(manager, Terms { ..march_terms(), opens: march(15), closes })
    for tab in [ann.open_tab("/book"), manager.open_tab("/days")] {
      tab.resize(320, 900)
      labels = tab.texts(css("[role=tab]"))
      expect labels.size == 13 and labels[0] == "March 2027" and labels[12] == "March 2028"
      expect not tab.overflows_horizontally(css("html"))

      last = tab.bounding_box("March 2028")
      expect 0.0 <= last.x and last.x + last.width <= 320.0
      tab.click("March 2028")
      expect tab.count(css(".tile")) == 10
    }
  })
}

// These end the season on March 1, December 31, January 1 and February 29.
test "the tabs name every month in order, with years exactly if the season has two" with test_tabs {
  days_later = each(0, 305, 306, 365)
  play(() => {
    (manager, ann) = (open_pool(), resident("ann", "Rivera"))
    closes = march(1).plus_days(days_later) else panic("that's a real date")
    change_terms(manager, Terms { ..march_terms(), closes })

    firsts = march(1).through(closes).filter(date => date.day == 1)
    expected = firsts.map(date => {
      year: Text = if closes.year == 2027 { "" } else { " {date.year}" }
      "{time.month_names[date.month - 1]}{year}"
    })

    for tab in [ann.open_tab("/book"), manager.open_tab("/days")] {
      expect tab.texts(css("[role=tab]")) == expected
    }
  })
}

test "only households and managers see how full the days are" {
  play(() => {
    expect open_pool().send(Server.calendar.season()) is not none
    for outsider in [joined("mal"), invited("gus", :attendant).0] {
      expect outsider.send(Server.calendar.season()) fails e and e.kind is :forbidden
    }
  })
}

test "the manager sees each day's numbers, and then its names" with test_tabs {
  play(() => {
    (manager, ann) = (open_pool(last_day: 9), resident("ann", "Rivera", allowance: 99))
    for (day, names) in [(1, "A"), (2, "A B"), (8, "Al Bea Cal Dee"), (9, "A B C D E F G H")] {
      _ = ann.send(party(day, names))
    }

    wait(24h)
    tab = manager.open_tab("/")
    expect tab.texts(css(".stats dd")) == ["2", "6", "15", "1"] and tab.count(css(".alert")) == 0
    expect tab.texts(css(".tile strong")) == ["1", "2", "0", "0", "0", "0", "0", "4", "8"]
    tab.click("Monday, March 8: 4 guests")
    expect tab.texts(css(".name")) == ["Al", "Bea", "Cal", "Dee"] and tab.is_disabled("Al")
  })
}

test "the calendar offers a full day's list, counts its parties and marks your own" with test_tabs {
  play(() => {
    ((manager, ann, bo), cy) = (full_saturday(), resident("cy", "Okafor"))
    _ = ann.send(joining("Maya Theo", 4))
    _ = cy.send(joining("Kit Lou", 4))
    (waiter, other) = (cy.open_tab("/book"), bo.open_tab("/book"))
    expect waiter.texts(css(".waiting, .join")) == ["2 waiting", "Yours 2nd"]
    expect waiter.is_enabled("Saturday, March 6: Full, 2 parties waiting, yours 2nd")
    expect other.texts(css(".waiting, .join")) == ["2 waiting", "Join waiting list"]
    expect manager.open_tab("/days")
      .has_text("Saturday, March 6: 8 guests, 2 parties waiting", "2 waiting")

    _ = bo.send(canceling(bo, "G H"))
    expect becomes_true(
      5s,
      () => other.is_visible("Saturday, March 6: 10 points, 2 parties waiting"),
    )
    expect other.texts(css(".waiting, .join")) == ["2 waiting"]
  })
}

test "a new pool tells its manager what to do first" with test_tabs {
  play(() => {
    _ = joined("ann")
    expect signed_in("admin").open_tab("/").texts(css(".alert a"))
      == ["start a season", "add the households", "1 person is waiting for a household."]
  })
}

// ## Layout

fn is_inside(inner: BoundingBox, outer: BoundingBox) -> Bool {
  outer.x <= inner.x
    and inner.x + inner.width <= outer.x + outer.width
    and outer.y <= inner.y
    and inner.y + inner.height <= outer.y + outer.height
}

// Each text is whole, stays inside its day, and is clear of the water and the other texts.
pub fn expect_legible_days(tab: BrowserTab, width: Int) {
  tab.resize(width, 900)
  texts = css(".days :is(.date, .own, strong, small):not(:empty)")
  expect not tab.overflows_horizontally(texts) and not tab.overflows_horizontally(css("html"))

  (days, waters) = (tab.bounding_boxes(css(".days li")), tab.bounding_boxes(css(".days .water")))
  boxes = tab.bounding_boxes(texts)
  for text in boxes {
    expect boxes.count(other => other.overlaps(text)) == 1
    expect days.any(day => is_inside(text, day))
    expect not waters.any(water => water.overlaps(text))
  }
}

test "no day's text is cut short, or has the water's edge through it" with test_tabs {
  set_time_limit(2m)
  play(() => {
    _ = open_pool(last_day: 31)
    (ann, bo) = (resident("ann", "Rivera"), resident("bo", "Chen"))
    _ = bo.send(party(17, "A B"))
    _ = bo.send(party(20, "A B C D E"))
    tab = ann.open_tab("/book")
    expect tab.texts(css(".tile strong"))[15..20] == ["2", "3", "2", "2", "7"]
    for width in [320, 390, 1280] { expect_legible_days(tab, width) }
  })
}

test "a day's waiting parties are legible, on a phone too" with test_tabs {
  set_time_limit(2m)
  play(() => {
    ((manager, ann, bo), cy) = (full_saturday(), resident("cy", "Okafor"))
    _ = ann.send(joining("Maya Theo", 10))
    _ = bo.send(joining("Zoe", 5))
    _ = cy.send(party(9, "A B C D E F G"))
    _ = cy.send(joining("Kit Lou", 10, day: 9))
    for tab in [bo.open_tab("/book"), manager.open_tab("/days")] {
      for width in [320, 390, 769, 1024, 1280] {
        expect_legible_days(tab, width)
        expect tab.bounding_boxes(css(".waiting")).count(box => box.height >= 12.0) >= 2
      }
    }
  })
}

// The widths are the narrowest of each layout.
test "every kind of day is legible on both calendars, with the largest figures" with test_tabs {
  set_time_limit(5m)
  play(() => {
    manager = open_pool()
    pricing = Pricing { daily_limit: 1_000, steps: [Step { after: 1, points: 100 }] }
    change_terms(manager, Terms { ..march_terms(), pricing })
    (ann, bo) = (resident("ann", "Rivera", 100_000), resident("bo", "Chen", 100_000))
    for (is_ours, day, size) in [(true, 1, 1), (true, 3, 1), (false, 4, 500), (true, 10, 1_000)] {
      host = if is_ours { ann } else { bo }
      _ = host.send(party(day, List.filled_by(size, i => "Guest{i}").join(" "), shown: 100_000))
    }

    manager.send(
      Server.closures.close(march(5), Seen.of(0), "Thunderstorms, and then the championships")
    )
    manager.send(Server.closures.close(march(14), Seen.of(0), "W".repeat(60)))
    wait(24h)

    addresses = ["/book?party=1", "/book?party=10", "/book?party=100", "/book?party=1000", "/days"]
    for address in addresses {
      tab = (if address == "/days" { manager } else { ann }).open_tab(address)
      for width in [320, 769, 1024, 1280] { expect_legible_days(tab, width) }
      tab.close()
    }
  })
}
