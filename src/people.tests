import tasks
import test_tabs { css, open_tab }
import server/scenarios { TestClient, anonymous, checkpoint }
import ./account { join_by_form, mailed_code, signed_in }
import ./helpers { find_id, refusal }
import ./households
import ./main { play }
import ./people
import ./reset
import ./roles { Role }

// Returns someone whom the manager has invited, and their account's id.
pub fn invited(name: Str, role: Role = :member, household_id: Text? = none) -> (TestClient, Text) {
  (admin, since) = (signed_in("admin"), checkpoint())
  admin.send(Server.people.invite(name, "{name}@example.com", Standing { role, household_id }))
  anonymous().send(Server.reset.set_password(mailed_code(name, since), "a-password"))
  (signed_in(name), id_of(admin, name))
}

pub const newcomer = Standing { role: :member, household_id: none }

pub fn id_of(staff: TestClient, name: Str) -> Text {
  everyone = staff.send(Server.people.list())
  copy (everyone.first_where(it => it.email == "{name}@example.com") else panic("not listed")).id
}

test "a manager invites another, demotes them, and disables them" with scenarios, test_tabs {
  play(() => {
    (office, since) = (signed_in("admin").open_tab("/account"), checkpoint())
    office.click("People")
    office.click("Invite someone")
    office.type("Their name", "ann")
    office.type("Their email", "ann@example.com")
    office.type("Their role", "manager")
    office.click("Invite")
    anonymous().send(Server.reset.set_password(mailed_code("ann", since), "a-password"))

    ann = signed_in("ann")
    expect ann.send(Server.people.list()).size == 2
    office.click("Change ann@example.com")
    office.click("Household and role")
    office.type("Their role", "member")
    office.click("Save")
    expect ann.send(Server.people.list()) fails e and e.kind is :forbidden
    office.click("Change ann@example.com")
    office.click("Disable")
    expect ann.send(Server.people.list()) fails e and e.kind is :signed_out
  })
}

test "an attendant can't list people, invite them, give a role or disable anyone" with scenarios {
  play(() => {
    ((gus, gus_id), (_, bo_id)) = (invited("gus", :attendant), invited("bo"))
    inviting = Server.people.invite("cy", "cy@example.com", newcomer)
    promotion = Edit.of(newcomer, Standing { ..newcomer, role: :manager })
    expect gus.send(inviting) fails e and e.kind is :forbidden
    expect gus.send(Server.people.list()) fails e and e.kind is :forbidden
    for id in [gus_id, bo_id, id_of(signed_in("admin"), "admin")] {
      expect gus.send(Server.people.set_standing(id, promotion)) fails e and e.kind is :forbidden
      expect gus.send(Server.people.set_disabled(id, true)) fails e and e.kind is :forbidden
    }
  })
}

test "a manager can disable another, even the first, but not themselves" with scenarios {
  play(() => {
    ((ann, ann_id), first) = (invited("ann", :manager), signed_in("admin"))
    ann.send(Server.people.set_disabled(id_of(ann, "admin"), true))
    expect first.send(Server.people.list()) fails e and e.kind is :signed_out
    expect ann.send(Server.people.set_disabled(ann_id, true)) fails e and e.kind is :forbidden
  })
}

test "a newcomer waits until the manager puts them in a household" with scenarios, test_tabs {
  play(() => {
    (manager, tab) = (signed_in("admin"), open_tab("/"))
    manager.send(Server.households.add("Chen\nRivera", 20))
    join_by_form(tab, "ann")
    expect tab.has_text(css("main"), "Ask the pool manager to put you in your household.")

    office = manager.open_tab("/people")
    expect office.texts(css("tbody td"))[..5]
      == ["ann", "ann@example.com", "Choose a household", "Member", "Waiting"]
    office.click("Choose a household for ann@example.com")
    office.type("Their household", "Rivera")
    office.click("Save")
    expect office.texts(css("tbody td"))[..5]
      == ["ann", "ann@example.com", "Rivera", "Member", "Active"]
    expect scenarios.becomes_true(5s, () => tab.address() == "/book")
  })
}

test "a manager can join a household that exists, but can't change their own role" with scenarios {
  play(() => {
    manager = signed_in("admin")
    manager.send(Server.households.add("Chen", 20))
    (id, saved) = (id_of(manager, "admin"), Standing { role: :manager, household_id: none })
    expect manager.send(Server.people.set_standing(id, Edit.of(saved, newcomer))) fails e
      and e.kind is :forbidden

    nowhere = Edit.of(saved, Standing { ..saved, household_id: "nowhere" })
    expect manager.send(Server.people.set_standing(id, nowhere)) fails e and e.kind is :not_found

    chen = Standing { ..saved, household_id: manager.send(Server.households.list())[0].id }
    _ = manager.send(Server.people.set_standing(id, Edit.of(saved, chen)))
    expect manager.send(Server.people.list())[0].household == "Chen"
  })
}

// ## Second invitations

// Invites Gus to the Chen household, and returns the manager.
fn invite_gus(role: Role = :attendant) -> TestClient {
  (manager, since) = (signed_in("admin"), checkpoint())
  manager.send(Server.households.add("Chen", 30))
  standing = Standing { role, household_id: find_id("Chen") }
  manager.send(Server.people.invite("Gus", "gus@example.com", standing))
  _ = mailed_code("gus", since)
  manager
}

fn gus_as_listed(manager: TestClient) -> Text {
  everyone = manager.send(Server.people.list())
  gus = everyone.first_where(it => it.email == "gus@example.com") else return "not listed"
  "{gus.name}, {gus.household}, {gus.standing.role.name}, {gus.status.name}"
}

test "inviting someone a second time leaves their household and role" with scenarios, test_tabs {
  play(() => {
    manager = invite_gus()
    office = manager.open_tab("/people")
    office.click("Invite someone")
    office.type("Their name", "Gus")
    office.type("Their email", "GUS@example.com")
    office.click("Invite")
    expect gus_as_listed(manager) == "Gus, Chen, attendant, invited"
    expect office.has_text(css("dialog"), "already invited. Choose “Send the invitation again”")
  })
}

test "sending an invitation again mails a new link, and changes nothing else"
    with scenarios, test_tabs {
  (role, age) = (each(Role.all), each(0s, 192h))  // A link lasts a week.
  play(() => {
    start = checkpoint()
    manager = invite_gus(role)
    old_code = mailed_code("gus", start)
    scenarios.wait(age)

    (office, since) = (signed_in("admin").open_tab("/people"), checkpoint())
    office.click("Change gus@example.com")
    office.click("Send the invitation again")
    expect office.is_visible("A new link is on its way to gus@example.com.")
    code = mailed_code("gus", since)
    expect since.outgoing_calls("MAIL") is [mail] and mail.contains("being invited")
    expect anonymous().send(Server.reset.set_password(old_code, "a-password")) fails _
    anonymous().send(Server.reset.set_password(code, "a-password"))
    expect gus_as_listed(manager) == "Gus, Chen, {role.name}, active"
    expect refusal(manager, Server.people.invite_again(id_of(manager, "gus")))
      == "They've already accepted their invitation."
  })
}

test "only a manager sends an invitation again, and only while it stands" with scenarios {
  play(() => {
    (manager, outsiders) = (invite_gus(), [invited("ann", :attendant).0, invited("bo").0])
    (id, since) = (id_of(manager, "gus"), checkpoint())
    again = Server.people.invite_again(id)
    for outsider in outsiders { expect outsider.send(again) fails e and e.kind is :forbidden }

    manager.send(Server.people.set_disabled(id, true))
    expect refusal(manager, again) == "They're disabled, so enable them first."
    expect refusal(manager, Server.people.invite("Gus", "gus@example.com", newcomer))
      .contains("Enable them")

    manager.send(Server.people.set_disabled(id, false))
    manager.send(Server.people.withdraw(id))
    expect refusal(manager, again) == "That invitation has been withdrawn."
    scenarios.wait(1m)
    expect since.outgoing_calls("MAIL").is_empty()

    _ = invited("gus")
    expect gus_as_listed(manager) == "gus, , member, waiting"
  })
}

test "of two invitations that race for one address, just one is saved" with scenarios {
  play(() => {
    (manager, offered) = (signed_in("admin"), [Role.member, Role.attendant])
    invitations = offered.map(role => Server.people.invite("Gus", "gus@example.com", Standing {
      ..newcomer,
      role,
    }))

    replies = simulate(only: [], () => tasks.map_index(2, i => manager.post_call(invitations[i])))
    expect replies.count(reply => reply.status() == 200) == 1
    winner = if replies[0].status() == 200 { "member" } else { "attendant" }
    expect gus_as_listed(manager) == "Gus, , {winner}, invited"
  })
}

test "an invitation changes nobody who is already listed, and sends them no mail" with scenarios {
  set_time_limit(2m)
  (role, status) = (each(Role.all), each(Status.invited, Status.active, Status.disabled))
  play(() => {
    before = checkpoint()
    manager = invite_gus(role)
    if status is :active {
      anonymous().send(Server.reset.set_password(mailed_code("gus", before), "a-password"))
    }

    if status is :disabled {
      manager.send(Server.people.set_disabled(id_of(manager, "gus"), true))
    }

    (everyone, since) = (manager.send(Server.people.list()), checkpoint())
    for email in ["gus@example.com", "Gus@EXAMPLE.com", " gus@example.com "] {
      for offered in Role.all {
        inviting = Server.people.invite("Angus", email, Standing { ..newcomer, role: offered })
        expect 400 <= manager.post_call(inviting).status() < 500
        expect manager.send(Server.people.list()) == everyone
      }
    }

    scenarios.wait(1m)
    expect since.outgoing_calls("MAIL").is_empty()
  })
}
