// One household, as the manager sees it.
import calls
import locale
import router
import widgets/dialog
import ../../src/guests
import ../../src/households
import ./household_forms { EditHousehold }
import ./layout { Shell }
import ./statement { StatementView }

view HouseholdScreen(id: Text) at "/households/{id}" in Shell {
  live household = await Server.households.one(id)
  live statement = await Server.guests.of_household(id)
  live decision = calls.deciding_on(@household.details)
  live name = @household.details.name
  var is_editing = false

  action remove() {
    skip if running

    if await dialog.confirm("Remove {@name}?", accept: "Yes, remove", is_destructive: true) {
      await Server.households.remove(id, @decision.seen)
      router.replace("/households")
    }
  }

  <title>{@name}</title>
  <header>
    <hgroup>
      <h1>{@name}</h1>
      <p>
        if @household.members.is_empty() {
          "Nobody is in it yet. Add them under " <a href="/people">"People"</a> "."
        } else {
          {locale.list(@household.members)}
        }
      </p>
    </hgroup>
    if @household.may_remove {
      <button class="ghost" on.click={remove()}>"Remove"</button>
    }
    <button class="primary" on.click={@is_editing = true}>"Edit household"</button>
  </header>
  <StatementView statement={@statement}/>
  if @is_editing {
    <EditHousehold household={@household} on.close={@is_editing = false}/>
  }
}
