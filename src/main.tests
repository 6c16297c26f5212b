// Scenes run the real main on a simulated network, disk and clock.
import test_tabs { css, open_tab }
import server/scenarios

// `joined` and `signed_in` are for stet eval.
import ./account { joined, sign_in_by_form, signed_in }

// Starts the server and runs a scene. `stet eval` runs its lines in this, which it only finds if
// the scene is the one parameter.
pub fn play(scene: fn()) { play_with_files([], scene) }

pub fn play_with_files(files: [(Str, [u8])], scene: fn()) {
  settings: [Str] = [
    "ADMIN_EMAIL=admin@example.com",
    "ADMIN_PASSWORD=a-password",
    "SMTP={scenarios.mail_relay_address("smtp")}",
    "MAIL_FROM=app@example.com",
    "SITE_URL=https://app.example",
  ]

  scenarios.run(main, settings: settings, files: files, scene)
}

test "the example in README.md runs as it's written" with scenarios, test_tabs {
  play(() => {
    tab = open_tab("/")
    sign_in_by_form(tab, "admin", "a-password")
    tab.click("Season")
    for (field, text) in [
      ("First day", "2027-03-01"), ("Last day", "2027-03-31"), ("Daily guest limit", "8"),
      ("After guest, step 1", "3"), ("Points each, step 1", "2"),
      ("After guest, step 2", "6"), ("Points each, step 2", "5"),
    ] {
      tab.type(field, text)
    }

    tab.click("Start the season")
    tab.click("Households")
    tab.click("Add households")
    tab.type("Names, one on each line", "Rivera")
    tab.type("Points for each", "30")
    tab.click("Add")
    tab.click("People")
    tab.click("Change admin@example.com")
    tab.click("Household and role")
    tab.type("Their household", "Rivera")
    tab.click("Save")

    tab.click("Book")
    expect tab.texts(css(".balance")) == ["30 of 30 points left"]
    tab.type("Guests in your party", "4")
    tab.click("Saturday, March 6: 5 points")
    for i, name in ["Maya", "Theo", "Noor", "Kit"] { tab.type("Guest {i + 1}", name) }
    expect tab.texts(css(".guest-fields .badge")) == ["1 point", "1 point", "1 point", "2 points"]
    tab.click("Book 4 guests for 5 points")
    expect tab.texts(css(".balance")) == ["25 of 30 points left"]

    tab.click("Our guests")
    tab.click("Cancel Kit")
    tab.click("Yes, cancel")
    expect tab.is_visible("2 points returned.") and tab.texts(css(".stats dd"))[0] == "27"
  })
}
