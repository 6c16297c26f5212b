import test_tabs { css }
import server/scenarios
import ./account { signed_in }
import ./guests
import ./helpers { canceling, find_id, open_pool, party, points, refusal, resident }
import ./main { play }
import ./people { Standing, id_of, newcomer }

test "a manager pastes in several households, and a repeated name adds none"
    with scenarios, test_tabs {
  play(() => {
    tab = signed_in("admin").open_tab("/households")
    expect tab.is_visible("There are no households yet.")
    tab.click("Add households")
    tab.type("Names, one on each line", "Rivera\nChen\n rivera ")
    tab.type("Points for each", "25")
    tab.click("Add")
    expect tab.is_visible("Two households can't both be called rivera.")

    tab.type("Names, one on each line", "Rivera\n\n Chen ")
    tab.click("Add")
    expect tab.texts(css("tbody td"))
      == ["Chen", "", "25", "0", "0", "25", "Rivera", "", "25", "0", "0", "25"]
  })
}

test "households are listed word by word, whatever their capitals" with scenarios {
  play(() => {
    manager = signed_in("admin")
    manager.send(Server.households.add("Vance\nDean\nvan Dyke\nDe Luca", 30))
    expect manager.send(Server.households.list()).map(it => it.details.name)
      == ["De Luca", "Dean", "van Dyke", "Vance"]
  })
}

test "a manager forgives a guest who didn't come, and changes an allowance"
    with scenarios, test_tabs {
  play(() => {
    (manager, ann, _) = (open_pool(), resident("ann", "Rivera"), resident("raul", "Rivera"))
    _ = ann.send(party(1, "Al Bea Cal Dee"))
    scenarios.wait(24h)
    tab = manager.open_tab("/households")
    expect tab.texts(css("tbody td")) == ["Rivera", "ann, raul", "30", "5", "0", "25"]
    tab.click("Rivera")
    tab.click("Cancel Dee")
    tab.click("Yes, cancel")
    expect tab.texts(css(".stats dd")) == ["27", "0", "0", "3", "30"]
      and not tab.is_visible("Remove")

    tab.click("Edit household")
    expect tab.has_text(css("dialog"), "This allowance stands from season to season")
    tab.type("Points for the season", "2")
    tab.click("Save")
    expect tab.is_visible("They've already spent 3 points, so their allowance can't be less.")
    tab.type("Points for the season", "3")
    tab.click("Save")
    expect points(ann) == (0, 0)
  })
}

test "a household that was added by mistake can be removed" with scenarios, test_tabs {
  play(() => {
    manager = signed_in("admin")
    manager.send(Server.households.add("Typo", 5))
    tab = manager.open_tab("/households")
    tab.click("Typo")
    tab.click("Remove")
    tab.click("Yes, remove")
    expect tab.is_visible("There are no households yet.")
  })
}

test "guests stay with a household when the person who booked them leaves" with scenarios {
  play(() => {
    (manager, ann) = (open_pool(), resident("ann", "Rivera"))
    id = find_id("Rivera") else panic("it has just been added")
    removing = Server.households.remove(id, Seen.of(Details { name: "Rivera", allowance: 30 }))
    expect refusal(manager, removing).starts_with("A household can't be removed")

    _ = ann.send(party(6, "Al"))
    late_cancel = canceling(ann, "Al")
    leaving = Edit.of(Standing { ..newcomer, household_id: id }, newcomer)
    _ = manager.send(Server.people.set_standing(id_of(manager, "ann"), leaving))
    expect ann.send(Server.guests.of_household(id)) fails e and e.kind is :not_found
    expect ann.send(late_cancel) fails e and e.kind is :not_found
    expect refusal(manager, removing).starts_with("A household can't be removed")
    expect points(resident("raul", "Rivera")) == (29, 0)
  })
}
