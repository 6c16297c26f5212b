// The sheet in which a household names its guests for one day, and books them.
import calls
import icons { Icon }
import widgets/dialog
import widgets/toasts
import ../../share/pricing { GuestCount }
import ../../share/wording
import ../../src/booking { GuestName }
import ../../src/calendar { Calendar, Day }
import ../../src/guests { Statement }
import ./guest_fields { GuestFields }
import ./lanes { Lanes }
import ./offers { Quote }
import ./party_size { PartySize }

// By position in the party. These outlast the sheet, so trying another day takes no retyping.
var typed_names = Map<Int, Text>()

pub view BookingSheet(
  season: Calendar,
  day: Day,
  ours: Statement,
  edit party: GuestCount,
  accepted: Quote,
  on.accept: Quote,
  on.close,
) {
  live places_left = season.pricing.places_left(day.booked)

  <dialog.Sheet side={:right} class="booking" aria-label="Book guests" on.close={on.close()}>
    <div class="stack">
      <div class="row">
        <hgroup>
          <h2>{wording.day(day.date)}</h2>
          <p>"{day.booked} booked, {wording.places(@places_left)} left"</p>
        </hgroup>
        <button class="ghost icon end" aria-label="Close" on.click={on.close()}>
          <Icon name={icons.x}/>
        </button>
      </div>
      <Lanes pricing={season.pricing} booked={day.booked} party={@party}/>
      if offers.cheaper_nearby(season, day, @party) is some(deal) {
        merit = if deal.day.booked < day.booked { "is quieter" } else { "has room" }
        <div class="alert success tip">
          <p>"{wording.day(deal.day.date)} {merit}, and would cost {wording.points(deal.cost)}."</p>
          <button class="small" on.click={on.accept(Quote(season, deal.day))}>"Switch day"</button>
        </div>
      }
      <div class="row party-row">
        <h3>"Your party"</h3>
        <PartySize size={edit @party} most={season.pricing.daily_limit}/>
      </div>
      match offers.for_party(season, day, @party) {
        :costs(cost) => <PartyForm
          key={day.date}
          season={season}
          day={day}
          ours={ours}
          party={@party}
          cost={cost}
          accepted={accepted}
          on.accept={on.accept(value)}
          on.booked={on.close()}
        />
        :no_room(_) => <p class="alert warning" role="alert">
          "There isn't room for {wording.guests(@party)} on this day."
        </p>
        :closed(reason) => <p class="alert" role="alert">"Closed to guests: {reason}"</p>
        :past => <p class="alert" role="alert">"This day has passed."</p>
      }
    </div>
  </dialog.Sheet>
}

// The cost follows other people's bookings, and could rise just before a press. So the form asks
// before it goes above the price that was accepted.
view PartyForm(
  season: Calendar,
  day: Day,
  ours: Statement,
  party: GuestCount,
  cost: Int,
  accepted: Quote,
  on.accept: Quote,
  on.booked,
) {
  live latest = Quote(season, day)
  live accepted_cost = accepted.cost(party)
  live has_risen = cost > @accepted_cost
  live aside = wording.with_set_aside(ours.set_aside)

  task accept_harmless_changes {
    restart on @latest, @has_risen

    if not @has_risen { on.accept(@latest) }
  }

  action book() {
    skip if running

    (date, names, typed) = (day.date, checked_names(party), copy @typed_names)
    charged = await Server.booking.book(date, names, min(cost, @accepted_cost))
    toasts.show(
      "Booked {wording.guests(names.size)} on {wording.day(date)} for {wording.points(charged)}.",
      kind: :success,
    )

    // If the reply was slow, they may have begun on another party.
    if @typed_names != typed { return }
    @typed_names.clear()
    await on.booked()
  }

  <form on.submit={book()}>
    <GuestFields
      names={edit @typed_names}
      prices={season.pricing.party_prices(day.booked, party)}
      known={ours.guests}
    />
    if @has_risen {
      <div class="alert warning tip" role="alert">
        <p>
          "The price has gone up while you were looking, from {@accepted_cost} to {wording.points(cost)}."
        </p>
        <button type="button" class="small" on.click={on.accept(@latest)}>
          "Accept new price"
        </button>
      </div>
    }
    <button class="primary total" disabled={@has_risen or cost > ours.points_left}>
      "Book {wording.guests(party)} for {wording.points(cost)}"
    </button>
    <p class="muted outcome">
      if cost > ours.points_left {
        <span class="danger">
          "Your household has only {wording.points(ours.points_left)} left{@aside}."
        </span>
      } else {
        "That leaves you {wording.points(ours.points_left - cost)}{@aside}. Canceling costs nothing."
      }
    </p>
  </form>
}

fn checked_names(party: GuestCount) -> List<GuestName> {
  var names = List<GuestName>()
  for i in 0..party {
    name = GuestName.of((@typed_names.get(i) else "").trim())
      else fail calls.invalid("Give guest {i + 1} a name of up to 100 characters.")
    names.push(name)
  }

  names
}
