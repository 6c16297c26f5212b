// The sheet in which a household names its guests for one day, and books them or joins the day's
// waiting list.
import calls
import icons { Icon }
import time { Date }
import widgets/dialog
import widgets/toasts
import ../../share/pricing { GuestCount }
import ../../share/wording
import ../../src/booking { GuestName }
import ../../src/calendar { Calendar, Day }
import ../../src/guests { Statement }
import ../../src/waiting
import ./asking { PriceCheck, Question }
import ./guest_fields { GuestFields }
import ./lanes { Lanes }
import ./offers { Quote }
import ./party_size { PartySize }
import ./waiting_parties { turn_of }

// By position in the party. These outlast the sheet, so trying another day takes no retyping.
var typed_names = Map<Int, Text>()

// By day and size of party.
var typed_ceilings = Map<(Date, Int), Text>()

pub view BookingSheet(
  season: Calendar,
  day: Day,
  ours: Statement,
  edit party: GuestCount,
  accepted: Quote,
  on.accept: Quote,
  on.close,
) {
  live places_left = season.pricing.places_left(day.booked)

  <dialog.Sheet side={:right} class="booking" aria-label="Book guests" on.close={on.close()}>
    <div class="stack">
      <div class="row">
        <hgroup>
          <h2>{wording.day(day.date)}</h2>
          <p>"{day.booked} booked, {wording.places(@places_left)} left"</p>
        </hgroup>
        <button class="ghost icon end" aria-label="Close" on.click={on.close()}>
          <Icon name={icons.x}/>
        </button>
      </div>
      <Lanes pricing={season.pricing} booked={day.booked} party={@party}/>
      if offers.cheaper_nearby(season, day, @party) is some(deal) {
        merit = if deal.day.booked < day.booked { "is quieter" } else { "has room" }
        <div class="alert success tip">
          <p>"{wording.day(deal.day.date)} {merit}, and would cost {wording.points(deal.cost)}."</p>
          <button class="small" on.click={on.accept(Quote(season, deal.day))}>"Switch day"</button>
        </div>
      }
      <div class="row party-row">
        <h3>"Your party"</h3>
        <PartySize size={edit @party} most={season.pricing.daily_limit}/>
      </div>
      match offers.for_party(season, day, @party) {
        :costs(cost) => <PartyForm
          key={day.date}
          season={season}
          day={day}
          ours={ours}
          party={@party}
          cost={cost}
          accepted={accepted}
          on.accept={on.accept(value)}
          on.booked={on.close()}
        />
        :no_room(_) => {
          <p class="alert warning" role="alert">
            "There isn't room for {wording.guests(@party)} on this day."
          </p>
          if ours.waiting.first_where(it => it.date == day.date) is some(own) {
            <p>
              "Your household's party of {own.names.size} is {turn_of(own)} on the waiting list. To change it, take it off under "
              <a href="/guests">"Our guests"</a>
              " and join again."
            </p>
          } else if offers.why_not_wait(season, day, @party) is some(reason) {
            <p>{reason}</p>
          } else {
            <WaitForm
              key={day.date}
              season={season}
              day={day}
              ours={ours}
              party={@party}
              accepted={accepted}
              on.accept={on.accept(value)}
              on.joined={on.close()}
            />
          }
        }
        :closed(reason) => <p class="alert" role="alert">"Closed to guests: {reason}"</p>
        :past => <p class="alert" role="alert">"This day has passed."</p>
      }
    </div>
  </dialog.Sheet>
}

// If this takes WaitForm's place, the ceiling that was shown there is the accepted cost.
view PartyForm(
  season: Calendar,
  day: Day,
  ours: Statement,
  party: GuestCount,
  cost: Int,
  accepted: Quote,
  on.accept: Quote,
  on.booked,
) {
  live accepted_cost = if accepted.has_room(party) {
    accepted.cost(party)
  } else {
    ceiling_shown(accepted, party).trim().to_int() else 0
  }

  live question = if accepted.has_room(party) {
    "The price has gone up while you were looking, from {@accepted_cost} to {wording.points(cost)}."
  } else {
    "Places have opened while you were looking, but they cost {wording.points(cost)}, which is above your ceiling."
  }

  live aside = wording.with_set_aside(ours.set_aside)

  action book() {
    skip if running

    (date, names, typed) = (day.date, checked_names(party), copy @typed_names)
    charged = await Server.booking.book(date, names, min(cost, @accepted_cost))
    toasts.show(
      "Booked {wording.guests(names.size)} on {wording.day(date)} for {wording.points(charged)}.",
      kind: :success,
    )

    // If the reply was slow, they may have begun on another party.
    if @typed_names != typed { return }
    @typed_names.clear()
    await on.booked()
  }

  <form on.submit={book()}>
    <GuestFields
      names={edit @typed_names}
      prices={season.pricing.party_prices(day.booked, party)}
      known={ours.guests}
    />
    <PriceCheck
      latest={Quote(season, day)}
      cost={cost}
      accepted_cost={@accepted_cost}
      question={@question}
      on.accept={on.accept(value)}
    >
      view confirm(has_risen) {
        <button class="primary total" disabled={has_risen or cost > ours.points_left}>
          "Book {wording.guests(party)} for {wording.points(cost)}"
        </button>
      }
    </PriceCheck>
    <p class="muted outcome">
      if cost > ours.points_left {
        <span class="danger">
          "Your household has only {wording.points(ours.points_left)} left{@aside}."
        </span>
      } else {
        "That leaves you {wording.points(ours.points_left - cost)}{@aside}. Canceling costs nothing."
      }
    </p>
  </form>
}

// A suggestion goes by the steps that the person saw, so it doesn't move just before a press.
fn ceiling_shown(accepted: Quote, party: GuestCount) -> Text {
  @typed_ceilings.get((accepted.date, party))
    else "{offers.last_places_cost(accepted.pricing, party)}"
}

// This can take PartyForm's place just before a press, and then it asks first.
view WaitForm(
  season: Calendar,
  day: Day,
  ours: Statement,
  party: GuestCount,
  accepted: Quote,
  on.accept: Quote,
  on.joined,
) {
  live has_filled = accepted.has_room(party)
  live ceiling = ceiling_shown(accepted, party).trim().to_int()
  live is_too_high = @ceiling is some(points) and points > ours.points_left

  action join() {
    skip if running

    (date, names, typed) = (day.date, checked_names(party), copy @typed_names)
    points = @ceiling else fail calls.invalid("Enter the ceiling as a whole number of points.")
    _ = await Server.waiting.join(date, names, points)
    toasts.show(
      "You're on the waiting list for {wording.day(date)}, with {wording.points(points)} set aside.",
      kind: :success,
    )

    if @typed_names != typed { return }
    @typed_names.clear()
    @typed_ceilings.clear()
    await on.joined()
  }

  <form on.submit={join()}>
    <hgroup>
      <h3>"Waiting list"</h3>
      <p>
        "You'd be {wording.ordinal(day.waiting + 1)}. If your whole party fits within its ceiling before noon that day, it's booked and you get an email."
      </p>
    </hgroup>
    <GuestFields
      names={edit @typed_names}
      prices={season.pricing.party_prices(season.pricing.before_last(party), party)}
      known={ours.guests}
    />
    <label>
      "Ceiling: the most you'll pay"
      <input
        aria-label="Ceiling"
        inputmode="numeric"
        value={ceiling_shown(accepted, party)}
        on.input={@typed_ceilings[(day.date, party)] = value}
      />
      <small>
        "The day's last {if party == 1 { "place" } else { "{party} places" }} would cost {wording.points(offers.last_places_cost(season.pricing, party))}."
      </small>
    </label>
    if @has_filled {
      <Question
        text="The day has filled while you were looking."
        answer="Wait for places"
        on.answer={on.accept(Quote(season, day))}
      />
    }
    <button class="primary total" disabled={@has_filled or @is_too_high}>
      "Join the waiting list"
    </button>
    <p class="muted outcome">
      if @is_too_high {
        <span class="danger">
          "Your household has only {wording.points(ours.points_left)} left{wording.with_set_aside(ours.set_aside)}."
        </span>
      } else if @ceiling is some(points) and points >= party {
        "That leaves you {wording.points(ours.points_left - points)}{wording.with_set_aside(ours.set_aside + points)}. Leaving the list costs nothing."
      }
    </p>
  </form>
}

fn checked_names(party: GuestCount) -> List<GuestName> {
  var names = List<GuestName>()
  for i in 0..party {
    name = GuestName.of((@typed_names.get(i) else "").trim())
      else fail calls.invalid("Give guest {i + 1} a name of up to 100 characters.")
    names.push(name)
  }

  names
}
