// The manager's list of accounts.
import icons { Icon }
import extra/data_table { DataTable }
import widgets/menus
import widgets/toasts
import ../../src/people { Person }
import ./layout { Shell }
import ./people_forms { InviteDialog, StandingDialog }

view PeopleScreen() at "/people" in Shell {
  live everyone = await Server.people.list()
  live columns = [
    data_table.column("name", "Name"),
    data_table.column("email", "Email"),
    data_table.column("household", "Household", cell_class: "wrap"),
    data_table.column("standing.role", "Role", filter: true),
    data_table.column("status", "Status", filter: true),
    data_table.actions_column("Actions"),
  ]
  live table =
    data_table.table(@everyone, person => person.id, @columns, default_sort: "status,name")
  var is_inviting = false
  var editing_id: Text? = none

  <title>"People"</title>
  <header>
    <hgroup>
      <h1>"People"</h1><p>"Anyone can join, and then waits for you to put them in a household."</p>
    </hgroup>
    <button class="primary" on.click={@is_inviting = true}>"Invite someone"</button>
  </header>
  <DataTable table={@table} label="Accounts">
    view cell(person, field) {
      match field {
        "household" if person.status is :waiting => <button
          class="small"
          aria-label="Choose a household for {person.email}"
          on.click={@editing_id = person.id}
        >
          "Choose a household"
        </button>
        "status" => <span
          class="badge"
          class.warning={person.status is :waiting}
          class.success={person.status is :active}
        >
          {@table.cell_text(person, field)}
        </span>
        "actions" => <PersonMenu person={person} on.edit={@editing_id = person.id}/>
        else => "{@table.cell_text(person, field)}"
      }
    }
  </DataTable>
  if @is_inviting { <InviteDialog on.close={@is_inviting = false}/> }
  if @everyone.first_where(it => it.id == @editing_id) is some(person) {
    <StandingDialog person={person} on.close={@editing_id = none}/>
  }
}

view PersonMenu(person: Person, on.edit) {
  live is_disabled = person.status is :disabled

  <menus.Menu class="ghost icon" aria-label="Change {person.email}">
    view label() { <Icon name={icons.ellipsis}/> }
    <menus.MenuItem on.click={on.edit()}>"Household and role"</menus.MenuItem>
    if not person.is_me {
      <menus.MenuItem on.click={await Server.people.set_disabled(person.id, not @is_disabled)}>
        if @is_disabled { "Enable" } else { "Disable" }
      </menus.MenuItem>
    }
    if person.status is :invited {
      <menus.MenuItem
        on.click={
          await Server.people.invite_again(person.id)
          toasts.show("A new link is on its way to {person.email}.", kind: :success)
        }
      >
        "Send the invitation again"
      </menus.MenuItem>
      <menus.MenuItem on.click={await Server.people.withdraw(person.id)}>
        "Withdraw the invitation"
      </menus.MenuItem>
    }
  </menus.Menu>
}
