// The sheet in which a household moves some of one day's guests to another day.
import calls
import icons { Icon }
import time { Date, YearMonth }
import widgets/dialog
import widgets/toasts
import ../../share/pricing { GuestCount }
import ../../share/wording
import ../../src/calendar { Calendar, Day }
import ../../src/guests { Chosen, Guest, Statement }
import ../../src/moving { Repeats }
import ./asking { PriceCheck, Question }
import ./month_grid { MonthGrid, Tile, month_to_show }
import ./offer_tile { Caption, OfferTile }
import ./offers { Offer, Quote }

// `shown` is the day's guests as their card had them. The sheet doesn't follow changes to them
// unasked, so nobody is moved whom the person hasn't seen.
pub view MoveSheet(old_date: Date, shown: List<Guest>, ours: Statement, on.close) {
  live reply = Server.calendar.season()
  live repeats = Server.moving.repeats(old_date)
  live current = if @repeats is none { none } else { @reply else none }
  var party = shown
  var staying = Set<Text>()
  var month: YearMonth = old_date.year_month()

  // The new day, at the prices that the person has accepted.
  var accepted: Quote? = none

  live going = @party.filter(guest => not @staying.has(guest.id))
  live count = GuestCount.of(@going.size)
  live new_day = @current?.days.first_where(it => it.date == @accepted?.date)
  live repeated = names_repeated(@going, @repeats else [])
  live returned = @going.sum(guest => guest.points)
  live latest = Map.of(ours.guests.filter(it => it.date == old_date), it => (it.id, it))
  live change = @going.filter_map(guest => change_to(guest, @latest.get(guest.id))).first()

  fn update_list() {
    @party = @party.filter_map(guest => @latest.get(guest.id)).filter(it => it.visit is :expected)
    if @party.is_empty() { on.close() }
  }

  fn move() {
    (some(season), some(day), some(quote), some(size), none) =
      (@current, @new_day, @accepted, @count, @change) else return
    :costs(cost) = offers.for_party(season, day, size) else return
    if @repeated.has(day.date) { return }

    chosen = @going.map(guest => Chosen { id: guest.id, name: guest.name })

    // allow(unchecked-edit): these are the names in the sheet, which only its reader changes.
    moved = await Server.moving.move(calls.Seen.of(chosen), day.date, min(cost, quote.cost(size)))
    toasts.show(
      "Moved {wording.guests(size)} to {wording.day(day.date)} for {wording.points(moved.charged)}, with {moved.returned} returned.",
      kind: :success,
    )

    await on.close()
  }

  <dialog.Sheet side={:right} class="moving" aria-label="Move guests" on.close={on.close()}>
    <form class="full-width" data-never-store="" on.submit={await move()}>
      <div class="row">
        <hgroup><h2>"Move guests"</h2><p>"From {wording.day(old_date)}"</p></hgroup>
        <button type="button" class="ghost icon end" aria-label="Close" on.click={on.close()}>
          <Icon name={icons.x}/>
        </button>
      </div>
      <div class="stack choices">
        <h3>"Who goes?"</h3>
        <ul class="party">
          for guest in @party {
            <li>
              <label>
                <input
                  type="checkbox"
                  aria-label={guest.name}
                  checked={not @staying.has(guest.id)}
                  on.change={
                    if checked {
                      _ = @staying.swap_remove(guest.id)
                    } else {
                      @staying.add(guest.id)
                    }
                  }
                />
                <span class="name">{guest.name}</span>
                <small>"Paid {guest.points}"</small>
              </label>
            </li>
          }
        </ul>
        if @current is some(season) and @count is some(size) {
          <h3>"To which day?"</h3>
          <MonthGrid
            season={season}
            month={month_to_show(season, @month)}
            on.month={@month = value}
          >
            view tile(day) {
              if day.date == old_date {
                <Tile
                  type="button"
                  figure="From"
                  aria-label="{wording.day(day.date)}: their day"
                  disabled
                />
              } else {
                <DayToMoveTo
                  date={day.date}
                  offer={offers.for_party(season, day, size)}
                  is_repeat={@repeated.has(day.date)}
                  size={size}
                  budget={ours.points_left + @returned}
                  is_picked={@accepted?.date == day.date}
                  on.pick={@accepted = Quote(season, day)}
                />
              }
            }
          </MonthGrid>
        }
      </div>
      <div class="stack verdict" aria-live="polite">
        if @change is some(what) {
          <Question text={what} answer="Update the list" on.answer={update_list()}/>
        } else if @count is some(size) {
          if @current is some(season) and @new_day is some(day) and @accepted is some(quote) {
            <Verdict
              season={season}
              day={day}
              ours={ours}
              size={size}
              repeated={@repeated.get(day.date)}
              returned={@returned}
              accepted={quote}
              on.accept={@accepted = value}
            />
          } else {
            <p class="muted">"Pick a day to see what the move would cost."</p>
          }
        } else {
          <p class="muted">"Choose at least one guest to move."</p>
        }
      </div>
    </form>
  </dialog.Sheet>
}

// By day: the first of these guests whose name the household already has there.
fn names_repeated(going: [Guest], repeats: [Repeats]) -> Map<Date, Text> {
  days_of = Map.of(repeats, it => (it.id, it.dates))
  var names = Map<Date, Text>()
  for guest in reverse going {
    for date in days_of.get(guest.id) else [] { names[date] = guest.name }
  }

  names
}

// What has become of a guest since they were shown, if that stops them from being moved.
fn change_to(shown: Guest, latest: Guest?) -> Text? {
  match latest?.visit {
    some(:expected) => {
      name = try latest?.name
      if name == shown.name { none } else { "{shown.name} has been renamed {name}." }
    }
    some(:arrived) => "{shown.name} has arrived."
    some(:canceled | :turned_away) => "{shown.name} has been canceled."
    some(:no_show) | none => "{shown.name} was booked for a day that has passed."
  }
}

// A day that can't take them can still be picked, since a phone has no room for the reason.
view DayToMoveTo(
  date: Date,
  offer: Offer,
  is_repeat: Bool,
  size: GuestCount,
  budget: Int,
  is_picked: Bool,
  on.pick,
) {
  caption = match offer {
    :past => return
    :costs(_) if is_repeat => Caption { figure: "Same name" }
    else => Caption(offer, size, budget)
  }

  <OfferTile
    type="button"
    caption={caption}
    aria-label="{wording.day(date)}: {"{caption.figure} {caption.unit}".trim()}"
    aria-pressed={is_picked}
    on.click={on.pick()}
  />
}

view Verdict(
  season: Calendar,
  day: Day,
  ours: Statement,
  size: GuestCount,
  repeated: Text?,
  returned: Int,
  accepted: Quote,
  on.accept: Quote,
) {
  live name = wording.day(day.date)

  match offers.for_party(season, day, size) {
    :costs(cost) => {
      (left, accepted_cost) = (ours.points_left + returned - cost, accepted.cost(size))
      if repeated is some(guest) {
        <p class="alert warning" role="alert">
          "Your household already has {guest} booked or waiting for {@name}."
        </p>
      } else {
        <h3>"To {@name}"</h3>
        <dl class="stats">
          <div><dt>"Points back"</dt><dd>"{returned}"</dd></div>
          <div><dt>"New cost"</dt><dd>"{cost}"</dd></div>
          if left >= 0 {
            <div><dt>"Left after"</dt><dd>"{left}"</dd></div>
          } else {
            <div><dt>"Short by"</dt><dd>"{-left}"</dd></div>
          }
        </dl>
        if left < 0 {
          <p class="alert warning" role="alert">
            {wording.too_few_to_move(cost, returned, ours.points_left, ours.set_aside)}
          </p>
        }
      }

      // This stays while a name is repeated, so that a fall in the price is still accepted.
      <PriceCheck
        latest={Quote(season, day)}
        cost={cost}
        accepted_cost={accepted_cost}
        question="The price has gone up from {accepted_cost} to {wording.points(cost)}."
        is_blocked={repeated is not none or left < 0}
        on.accept={on.accept(value)}
      >
        view confirm(has_risen) {
          if repeated is none {
            <button class="primary confirm" disabled={has_risen or left < 0}>
              "Move {wording.guests(size)} for {wording.points(cost)}"
            </button>
          }
        }
      </PriceCheck>
    }
    :no_room(_) => <p class="alert warning" role="alert">
      "There isn't room for {wording.guests(size)} on {@name}."
    </p>
    :closed(reason) => <p class="alert" role="alert">"{@name} is closed to guests: {reason}"</p>
    :past => <p class="alert" role="alert">"{@name} has already passed."</p>
  }
}
