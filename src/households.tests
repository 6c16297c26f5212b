import test_tabs { css }
import server/scenarios
import ./account { signed_in }
import ./main { play }

test "a manager pastes in several households, and a repeated name adds none"
    with scenarios, test_tabs {
  play(() => {
    tab = signed_in("admin").open_tab("/households")
    expect tab.is_visible("There are no households yet.")
    tab.click("Add households")
    tab.type("Names, one on each line", "Rivera\nChen\n rivera ")
    tab.type("Points for each", "25")
    tab.click("Add")
    expect tab.is_visible("Two households can't both be called rivera.")

    tab.type("Names, one on each line", "Rivera\n\n Chen ")
    tab.click("Add")
    expect tab.texts(css("tbody td")) == ["Chen", "25", "Rivera", "25"]
  })
}
