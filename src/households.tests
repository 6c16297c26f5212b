import test_tabs { css }
import server/scenarios
import ./account { signed_in }
import ./main { play }
import ./people { invited }

// Returns someone who lives in this household, which is added if it's new.
pub fn resident(name: Str, household: Str, allowance: Points = 30) -> scenarios.TestClient {
  if find_id(household) is none {
    signed_in("admin").send(Server.households.add(household, allowance))
  }

  invited(name, household_id: find_id(household)).0
}

pub fn find_id(household: Str) -> Text? {
  signed_in("admin").send(Server.households.list()).first_where(it => it.name == household)?.id
}

test "a manager pastes in several households, and a repeated name adds none"
    with scenarios, test_tabs {
  play(() => {
    tab = signed_in("admin").open_tab("/households")
    expect tab.is_visible("There are no households yet.")
    tab.click("Add households")
    tab.type("Names, one on each line", "Rivera\nChen\n rivera ")
    tab.type("Points for each", "25")
    tab.click("Add")
    expect tab.is_visible("Two households can't both be called rivera.")

    tab.type("Names, one on each line", "Rivera\n\n Chen ")
    tab.click("Add")
    expect tab.texts(css("tbody td")) == ["Chen", "25", "Rivera", "25"]
  })
}
