// The parties that wait for places, and why a household's waits have ended.
import locale
import widgets/dialog
import widgets/toasts
import ../../share/wording
import ../../src/guests { Statement }
import ../../src/waiting { WaitingParty }

// As in "2nd of 3".
pub fn turn_of(party: WaitingParty) -> Text { "{wording.ordinal(party.turn)} of {party.out_of}" }

// A card is headed by its day, or on a day's page by its household.
pub view WaitingParties(parties: List<WaitingParty>, is_one_day: Bool = false) {
  // The question outlasts the party's card, which dialog.confirm wouldn't, so someone whose party
  // gets in while they decide is told so.
  var leaving: WaitingParty? = none

  if @leaving is some(party) {
    <TakeOffDialog party={party} on.close={@leaving = none}/>
  }
  if not parties.is_empty() {
    <section class="waiting-list">
      <h2>"Waiting list"</h2>
      <div class="card-wall">
        for party in parties {
          title = if is_one_day { party.household } else { wording.day(party.date) }
          <article class="card">
            <header>
              <hgroup>
                <h3>{title}</h3>
                <p>"{turn_of(party)} · Ceiling of {wording.points(party.ceiling)}"</p>
              </hgroup>
              <button
                class="ghost small"
                aria-label="Take off the list: {title}"
                on.click={@leaving = party}
              >
                "Take off"
              </button>
            </header>
            <ul class="list">
              for i, name in party.names key i { <li>{name}</li> }
            </ul>
          </article>
        }
      </div>
    </section>
  }
}

view TakeOffDialog(party: WaitingParty, on.close) {
  live names = locale.list(party.names.map(name => Text(name)))

  <dialog.AlertDialog aria-label="Take this party off the list?" on.close={on.close()}>
    <form
      on.submit={
        await Server.waiting.leave(party.id)
        toasts.show("{wording.points(party.ceiling)} no longer set aside.", kind: :success)
        await on.close()
      }
    >
      <h2>"Take this party off the list?"</h2>
      <p>
        "{@names} will no longer wait for {wording.day(party.date)}. Joining again starts at the back."
      </p>
      <footer>
        <button class="danger">"Yes, take off"</button>
        <button type="button" autofocus on.click={on.close()}>"Go back"</button>
      </footer>
    </form>
  </dialog.AlertDialog>
}

pub view WaitNotices(statement: Statement) {
  for wait in statement.ended_waits {
    <p class="alert warning">
      "Your party of {wait.size} didn't get in on {wording.day(wait.date)}, since {wait.why}. Its points are no longer set aside."
    </p>
  }
}
