// Starts the server on data that earlier releases saved, with names that it would now refuse.
import calls { Edit, ExportCall, Seen }
import test_tabs
import server/scenarios { TestClient }
import ./account { signed_in }
import ./booking
import ./guests
import ./helpers {
  bookings, canceling, changing, find_guest, find_id, march, moving_to, party, points, refusal,
  renaming, ticking,
}
import ./households { Details }
import ./main { play_with_files }
import ./moving { Moved }
import ./plain_model { Pool, Row, Waiter }
import ./state { Name }
import ./steps { Draw, compare }

with scenarios

// A scene saved this before names had to be readable. Bo is a Chen, and has a guest today who is
// named U+2800 and cost 1 point. One other household is named U+3164, and one has a line break.
const blank_names: [u8] = embed "../test/older_data/state.0"

// The first release saved Bo's "O'Neil" and "O’Neil" for March 13. A later one saved the Riveras'
// "Mary Ann" and "MaryAnn" for March 6, and "MARYANN" for March 10. Each cost 1 point.
const booked_twins: [u8] = embed "../test/older_data/booked_twins.0"

// The Riveras' "Mary Ann" and "MaryAnn" wait for March 6, with a ceiling of 10. There are also
// households named "De Luca" and "DeLuca".
const waiting_twins: [u8] = embed "../test/older_data/waiting_twins.0"

// Two of four households have filled March 1, with "Al" and "A l", "Bea" and "B ea", and "Cal",
// "C al", "Ca l" and "Dee". "Flo" and "F lo" wait for that day, and so does "D ee". On March 2 are
// "B EA", and "Eve" and "E ve".
const busy_twins: [u8] = embed "../test/older_data/busy_twins.0"

// Each data folder has one of those logs, and these two files.
const spare_log: [u8] = embed "../test/older_data/state.1"
const repeats: [u8] = embed "../test/older_data/state.repeats"

fn play_on_older_data(log: [u8], scene: fn()) {
  files: [(Str, [u8])] = [
    ("data/state.0", log),
    ("data/state.1", spare_log),
    ("data/state.repeats", repeats),
  ]

  play_with_files(files, scene)
}

// ## Names that can't be read

test "a guest who was saved with a blank name can be ticked off, renamed or canceled" {
  new_name: Name = each("\u{2800}", "Noor")
  play_on_older_data(blank_names, () => {
    (manager, bo) = (signed_in("admin"), signed_in("bo"))
    expect bo.send(party(1, "Zoe")) == 1
    manager.send(ticking(bo, "\u{2800}"))
    expect bo.send(Server.guests.ours()).guests[0].visit is :arrived
    manager.send(ticking(bo, "\u{2800}", false))
    expect bo.send(renaming(bo, "\u{2800}", new_name)) == new_name
    expect bo.send(canceling(bo, new_name)) == 1 and points(bo) == (29, 0)
  })
}

test "such a guest can be moved too, and keeps that name" {
  play_on_older_data(blank_names, () => {
    bo = signed_in("bo")
    expect bo.send(moving_to(bo, "\u{2800}", 2)).charged == 1
    expect bo.send(Server.guests.ours()).guests.map(it => "{it.name} {it.date.day} {it.visit.name}")
      == ["\u{2800} 1 canceled", "\u{2800} 2 expected"]
  })
}

test "a household that was saved with such a name keeps it when its allowance changes"
    with test_tabs {
  play_on_older_data(blank_names, () => {
    manager = signed_in("admin")
    for name in ["\u{3164}", "Rivera\nElm St"] {
      id = find_id(name) else panic("the older data has this household")
      tab = manager.open_tab("/households/{id}")
      tab.click("Edit household")
      tab.type("Points for the season", "45")
      tab.click("Save")
      saved = manager.send(Server.households.one(id)).details
      expect saved.name == name and saved.allowance == 45
    }
  })
}

// ## Names that now count as the same

fn moving_pair(host: TestClient, day: Int) -> ExportCall<Moved> {
  pair = ["Mary Ann", "MaryAnn"].map(name => find_guest(host, name))
  Server.moving.move(Seen.of(pair), march(day), 100)
}

test "guests who were saved on one day move together, though their names now count as the same" {
  play_on_older_data(booked_twins, () => {
    (ann, al, bo) = (signed_in("ann"), signed_in("al"), signed_in("bo"))
    expect bookings(ann) == ["Mary Ann 6 1", "MaryAnn 6 1", "MARYANN 10 1"]
    expect refusal(ann, moving_pair(ann, 10))
      == "Mary Ann would be on your list twice for Wednesday, March 10."
    expect ann.send(moving_pair(ann, 9)) == Moved { returned: 2, charged: 2 }
    expect points(ann) == (27, 0)
    expect refusal(al, Server.booking.book(march(9), ["mary ann"], 1)).contains("twice")
    expect ann.send(canceling(ann, "MaryAnn")) == 1
    expect bookings(ann) == ["MARYANN 10 1", "Mary Ann 9 1"]

    expect bo.send(moving_to(bo, "O'Neil O’Neil", 14)) == Moved { returned: 2, charged: 2 }
    expect bookings(bo) == ["O'Neil 14 1", "O’Neil 14 1"]
  })
}

test "the sheet moves such a pair, but not to a day that has their name" with test_tabs {
  play_on_older_data(booked_twins, () => {
    ann = signed_in("ann")
    tab = ann.open_tab("/guests")
    tab.click("Move guests from Saturday, March 6")
    expect tab.is_visible("Wednesday, March 10: Same name")
    tab.click("Tuesday, March 9: 2 points")
    tab.click("Move 2 guests for 2 points")
    expect bookings(ann) == ["MARYANN 10 1", "Mary Ann 9 1", "MaryAnn 9 1"]
  })
}

test "one of such a pair can keep their name or have it mended, but not take the other's" {
  play_on_older_data(booked_twins, () => {
    (ann, bo) = (signed_in("ann"), signed_in("bo"))
    expect ann.send(renaming(ann, "Mary Ann", "Mary Ann")) == "Mary Ann"
    expect ann.send(renaming(ann, "MaryAnn", "Maryann")) == "Maryann"
    expect refusal(ann, renaming(ann, "Mary Ann", "maryann")).contains("twice")
    expect ann.send(renaming(ann, "Maryann", "Noor")) == "Noor"
    expect refusal(ann, renaming(ann, "Noor", "Maryann")).contains("twice")
    expect bo.send(renaming(bo, "O’Neil", "O’Neil")) == "O’Neil"
  })
}

test "a saved party gets in, though two of its names now count as the same" {
  play_on_older_data(waiting_twins, () => {
    (ann, bo) = (signed_in("ann"), signed_in("bo"))
    expect points(ann) == (20, 10)
    _ = bo.send(canceling(bo, "G H"))
    expect bookings(ann) == ["Mary Ann 6 5", "MaryAnn 6 5"] and points(ann) == (20, 0)
  })
}

test "two such households can be changed as before, but neither takes the other's name" {
  play_on_older_data(waiting_twins, () => {
    manager = signed_in("admin")
    for (name, new_name) in [("De Luca", "De Luca"), ("DeLuca", "DeLuca"), ("DeLuca", "Deluca")] {
      details = Details { name: new_name, allowance: 45 }
      expect manager.send(changing(manager, name, 45, new_name: details.name)) == details
    }

    for name in ["De Luca", "Chen"] {
      expect refusal(manager, changing(manager, name, 45, new_name: "Deluca"))
        == "Two households can't both be called Deluca."
    }

    expect manager.send(Server.households.list()).map(it => it.details.name)
      == ["Chen", "De Luca", "Deluca", "Rivera"]
  })
}

// The plain model, with the guests and parties that are in busy_twins.
fn saved_pool() -> Pool {
  hosts = List.filled_by(4, i => signed_in("host{i}"))
  var pool = Pool { manager: signed_in("admin"), attendant: signed_in("gus"), hosts, allowance: 45 }
  for host, member in hosts {
    ours = member.send(Server.guests.ours())
    for it in ours.guests {
      pool.rows.push(Row { id: it.id, host, day: it.date.day, name: it.name, points: it.points })
    }

    for it in ours.waiting {
      pool.line.push(Waiter {
        id: it.id,
        host,
        day: it.date.day,
        names: it.names,
        ceiling: it.ceiling,
      })
    }
  }

  pool.rows.sort_by(row => row.id)
  expect pool.rows.size == 11 and pool.line.size == 2
  pool
}

type Draws = List<Draw> where it.size <= 12

test "it agrees on saved guests and parties whose names now count as the same" (draws: Draws) {
  set_time_limit(5m)
  steps = draws.map(draw => draw.step_on_names())
  play_on_older_data(busy_twins, () => compare(saved_pool(), steps))
}
