// A household's guests on one day, who can be renamed, moved or canceled.
import calls
import editing { Draft }
import icons { Icon }
import locale
import time { Date }
import widgets/dialog
import widgets/toasts
import ../../share/wording
import ../../src/guests { Chosen, Guest, Visit }

pub view PartyCard(
  date: Date,
  is_today: Bool,
  party: List<Guest>,
  may_move: Bool,
  on.move: List<Guest>,
) {
  live cancelable = party.filter(guest => guest.may_change)

  <article class="card">
    <header>
      <hgroup>
        <h3>
          if is_today { "Today" } else { {wording.day(date)} }
        </h3>
        <p>"{wording.guests(party.size)} for {wording.points(party.sum(guest => guest.points))}"</p>
      </hgroup>
      <span class="row actions">
        if may_move and not @cancelable.is_empty() {
          <button
            class="ghost small"
            aria-label="Move guests from {wording.day(date)}"
            on.click={on.move(@cancelable)}
          >
            "Move"
          </button>
        }
        if @cancelable.size > 1 { <CancelButton party={@cancelable}/> }
      </span>
    </header>
    <ul class="list">
      for guest in party { <GuestRow guest={guest}/> }
    </ul>
  </article>
}

view GuestRow(guest: Guest) {
  var is_renaming = false

  <li tabindex="-1">
    if @is_renaming {
      <RenameForm guest={guest} on.close={@is_renaming = false}/>
    } else {
      <div>
        <MarkedName guest={guest}/>" "<small>"{wording.points(guest.points)} · {guest.note}"</small>
      </div>
      if guest.may_change {
        <span class="row actions">
          <button
            class="ghost icon small"
            aria-label="Rename {guest.name}"
            on.click={@is_renaming = true}
          >
            <Icon name={icons.pencil}/>
          </button>
          <CancelButton party={[guest]}/>
        </span>
      } else {
        <VisitBadge visit={guest.visit}/>
      }
    }
  </li>
}

view RenameForm(guest: Guest, on.close) {
  var draft = Draft.of(guest.name)

  <form
    class="row"
    edits={edit @draft}
    key={guest.id}
    on.submit={
      await Server.guests.rename(guest.id, form)
      await on.close()
    }
  >
    <div><input aria-label="Guest's name" value={edit @draft} required autofocus/></div>
    <button class="primary">"Save"</button>
    <button type="button" class="ghost icon" aria-label="Keep the name" on.click={on.close()}>
      <Icon name={icons.x}/>
    </button>
  </form>
}

fn who(party: [Guest]) -> Text {
  if party is [only] { Text(only.name) } else { wording.guests(party.size) }
}

// Only the guests whom the question names are canceled, even if the list changes behind it.
fn ask_to_cancel(party: List<Guest>) {
  names = locale.list(party.map(guest => Text(guest.name)))
  refund = wording.points(party.sum(guest => guest.points))
  detail = "The household gets back {refund} for {names}. Booking again may cost more."
  if await dialog.confirm(
    "Cancel {who(party)}?",
    detail,
    accept: "Yes, cancel",
    decline: "Keep",
    is_destructive: true,
  ) {
    chosen = party.map(guest => Chosen { id: guest.id, name: guest.name })

    // allow(unchecked-edit): the person has just read these names in the question.
    returned = await Server.guests.cancel(calls.Seen.of(chosen))
    toasts.show("{wording.points(returned)} returned.", kind: :success)
  }
}

pub view CancelButton(party: List<Guest>) {
  <button
    class="ghost small"
    aria-label="Cancel {who(party)}"
    on.click={await ask_to_cancel(party)}
  >
    if party.size == 1 { "Cancel" } else { "Cancel all {party.size}" }
  </button>
}

pub view MarkedName(guest: Guest) {
  <span>
    {guest.name}
    if guest.shows_tick_taken_back { " "<span class="badge warning">"Tick taken back"</span> }
  </span>
}

pub view VisitBadge(visit: Visit) {
  match visit {
    :expected => <span class="badge primary">"Expected"</span>
    :arrived => <span class="badge success">"Arrived"</span>
    :no_show => <span class="badge warning">"Didn't come"</span>
    :canceled => <span class="badge">"Canceled"</span>
    :turned_away => <span class="badge">"Day closed"</span>
  }
}
