// The dialogs in which a manager adds and edits households.
import editing { Draft }
import widgets/dialog
import ../../src/households
import ./layout { Field }

pub view AddHouseholds(on.close) {
  <dialog.Dialog aria-label="New households" on.close={on.close()}>
    <form
      on.submit={
        await Server.households.add(form)
        await on.close()
      }
    >
      <h2>"New households"</h2>
      <div>
        <label>
          "Names, one on each line"
          <textarea name="names" rows="4" placeholder="Rivera, 12 Elm St" required></textarea>
        </label>
      </div>
      <Field label="Points for each" name="allowance" type="number" min="0" value="40" required/>
      <footer>
        <button class="primary">"Add"</button>
        <button type="button" on.click={on.close()}>"Cancel"</button>
      </footer>
    </form>
  </dialog.Dialog>
}

pub view EditHousehold(household: households.Listed, on.close) {
  var draft = Draft.of(household.details)

  <dialog.Dialog aria-label="Household" on.close={on.close()}>
    <form
      edits={edit @draft}
      key={household.id}
      on.submit={
        await Server.households.change(household.id, form)
        await on.close()
      }
    >
      <h2>"Household"</h2>
      <Field label="Name" value={edit @draft.name} required/>
      <Field label="Points for the season" type="number" value={edit @draft.allowance} required/>
      <p class="muted">"This allowance stands from season to season, until you change it."</p>
      <footer>
        <button class="primary">"Save"</button>
        <button type="button" on.click={on.close()}>"Cancel"</button>
      </footer>
    </form>
  </dialog.Dialog>
}
