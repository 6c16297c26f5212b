// Where a household compares what its party would cost on each day.
import locale
import time { YearMonth }
import ../../share/pricing { GuestCount }
import ../../share/wording
import ../../src/calendar { Calendar, Day }
import ../../src/guests { Statement }
import ./booking_sheet { BookingSheet }
import ./closing { ClosureNotices }
import ./lanes { Staircase }
import ./layout { NoSeason, Shell }
import ./month_grid { MonthGrid, WaitingCount, month_to_show, waiting_label }
import ./offer_tile { Caption, OfferTile }
import ./offers { Quote }
import ./party_size { PartySize }
import ./waiting_parties { WaitNotices }

view BookScreen(edit party: GuestCount = 2, edit month: YearMonth? = none) at "/book" in Shell {
  live current = await Server.calendar.season()
  live ours = await Server.guests.ours()

  // The day that's being booked, at the prices that the person has accepted. It's kept here since
  // the sheet's form comes and goes, as the day fills, closes or leaves the season.
  var picked: Quote? = none

  <title>"Book guests"</title>
  <header>
    <hgroup>
      <h1>"Pick a pool day"</h1><p>"The higher the water, the more each guest costs."</p>
    </hgroup>
    <p class="balance">
      <strong>"{@ours.points_left}"</strong>
      " of {wording.points(@ours.allowance)} left{wording.with_set_aside(@ours.set_aside)}"
    </p>
  </header>
  <ClosureNotices statement={@ours}/>
  <WaitNotices statement={@ours}/>
  if @current is some(season) {
    shown_month = month_to_show(season, @month)
    if season.days.all(day => day.date < season.today) {
      <p class="alert">"This season is over. See you at the next one!"</p>
    }
    <div class="planner">
      <div class="card party">
        <h2>"How many guests?"</h2>
        <PartySize size={edit @party} most={season.pricing.daily_limit}/>
      </div>
      <div class="calendar">
        <MonthGrid season={season} month={shown_month} on.month={@month = value}>
          view tile(day) {
            <DayToBook
              season={season}
              day={day}
              party={@party}
              ours={@ours}
              on.pick={@picked = Quote(season, day)}
            />
          }
        </MonthGrid>
      </div>
      <aside class="stack">
        <BestDays
          season={season}
          party={@party}
          month={shown_month}
          on.pick={@picked = Quote(season, value)}
        />
        <div class="card stack">
          <h2>"What each guest costs"</h2><Staircase pricing={season.pricing}/>
        </div>
      </aside>
    </div>
    if @picked is some(quote)
        and season.days.first_where(it => it.date == quote.date) is some(day) {
      <BookingSheet
        season={season}
        day={day}
        ours={@ours}
        party={edit @party}
        accepted={quote}
        on.accept={@picked = value}
        on.close={@picked = none}
      />
    }
  } else {
    <NoSeason/>
  }
}

view DayToBook(season: Calendar, day: Day, party: GuestCount, ours: Statement, on.pick) {
  live name = wording.day(day.date)
  live detail = if day.booked == 0 {
    "Wide open"
  } else {
    "{day.booked} of {season.pricing.daily_limit} booked"
  }

  live own_count = ours.guests.count(
    guest => guest.date == day.date and guest.visit is not :canceled | :turned_away
  )

  live own_turn = ours.waiting.first_where(it => it.date == day.date)?.turn
  live waiting = waiting_label(day.waiting, @own_turn)
  live offer = offers.for_party(season, day, party)
  live caption = Caption(@offer, party, ours.points_left, detail: @detail)

  match @offer {
    :costs(cost) => <OfferTile
      caption={@caption}
      aria-label="{@name}: {wording.points(cost)}{@waiting}"
      on.click={on.pick()}
    >
      <OwnGuests count={@own_count}/>
      <WaitingCount count={day.waiting} own_turn={@own_turn}/>
    </OfferTile>
    :no_room(left) => {
      has_list = offers.why_not_wait(season, day, party) is none
      <OfferTile
        caption={@caption}
        aria-label="{@name}: {@caption.figure}{@waiting}"
        disabled={left == 0 and not has_list}
        on.click={on.pick()}
      >
        <OwnGuests count={@own_count}/>
        <WaitingCount count={day.waiting} own_turn={@own_turn}/>
        if has_list and @own_turn is none {
          <small class="join">"Join "<span class="wide-only">"waiting "</span>"list"</small>
        }
      </OfferTile>
    }
    :closed(_) => <OfferTile caption={@caption} aria-label="{@name}: closed" on.click={on.pick()}/>
    :past => <OwnGuests count={@own_count}/>
  }
}

view OwnGuests(count: Int) {
  if count > 0 {
    <span class="own">"{count}"<span class="wide-only">" yours"</span></span>
  }
}

view BestDays(season: Calendar, party: GuestCount, month: YearMonth, on.pick: Day) {
  live best =
    [false, true].filter_map(on_weekend => offers.best_in(season, party, month, on_weekend))

  <div class="card stack best">
    <h2>"Best days in {locale.month_name(month.month)}"</h2>
    for deal in @best key deal.day.date {
      <button class="deal" on.click={on.pick(deal.day)}>
        <span>{wording.day(deal.day.date)}</span>
        <strong>{wording.points(deal.cost)}</strong>
      </button>
    }
    if @best.is_empty() {
      <p class="muted">"There's no day left with room for {wording.guests(party)}."</p>
    }
  </div>
}
