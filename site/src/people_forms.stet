// The dialogs in which a manager gives someone a household and a role.
import editing { Draft }
import widgets/dialog
import ../../src/households
import ../../src/people { Person, Standing }
import ../../src/roles { Role }
import ./layout { Field }

pub view InviteDialog(on.close) {
  var draft = Draft.of(Standing { role: :member, household_id: none })

  <dialog.Dialog aria-label="Invitation" on.close={on.close()}>
    <form
      edits={edit @draft}
      key={0}
      on.submit={
        await Server.people.invite(form)
        await on.close()
      }
    >
      <hgroup>
        <h2>"Invitation"</h2><p>"They'll get an email with a link to choose a password."</p>
      </hgroup>
      <Field label="Their name" name="name" required autocomplete="off"/>
      <Field label="Their email" name="email" type="email" required autocomplete="off"/>
      <StandingFields standing={edit @draft}/>
      <footer>
        <button class="primary">"Invite"</button>
        <button type="button" on.click={on.close()}>"Cancel"</button>
      </footer>
    </form>
  </dialog.Dialog>
}

pub view StandingDialog(person: Person, on.close) {
  var draft = Draft.of(person.standing)

  <dialog.Dialog aria-label={person.name} on.close={on.close()}>
    <form
      edits={edit @draft}
      key={person.id}
      on.submit={
        await Server.people.set_standing(person.id, form)
        await on.close()
      }
    >
      <hgroup><h2>{person.name}</h2><p>{person.email}</p></hgroup>
      <StandingFields standing={edit @draft} is_role_fixed={person.is_me}/>
      <footer>
        <button class="primary">"Save"</button>
        <button type="button" on.click={on.close()}>"Cancel"</button>
      </footer>
    </form>
  </dialog.Dialog>
}

table describe(role: Role) -> Str {
  :member    => "Member"
  :attendant => "Gate attendant"
  :manager   => "Manager"
}

view StandingFields(edit standing: Draft<Standing>, is_role_fixed: Bool = false) {
  live listed = Server.households.list()

  <label>
    "Their household"
    <select value={edit @standing.household_id}>
      <option value="">"None"</option>
      for household in @listed else [] {
        <option value={household.id}>{household.details.name}</option>
      }
    </select>
  </label>
  <label>
    "Their role"
    <select value={edit @standing.role} disabled={is_role_fixed}>
      for role in Role.all key role { <option value={role}>{describe(role)}</option> }
    </select>
  </label>
  if @standing.role.value() is some(:manager) and not is_role_fixed {
    <p class="muted">"A manager can demote or disable any other manager, including you."</p>
  }
}
