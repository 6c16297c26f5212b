// Where a household compares what its party would cost on each day.
import icons { Icon }
import locale
import time { YearMonth }
import ../../share/pricing { GuestCount }
import ../../share/wording
import ../../src/calendar { Calendar, Day }
import ../../src/guests { Statement }
import ./lanes { Lanes }
import ./layout { Shell }
import ./month_grid { MonthGrid, Tile, month_to_show }
import ./offers
import ./party_size { PartySize }

view BookScreen(edit party: GuestCount = 2, edit month: YearMonth? = none) at "/book" in Shell {
  live current = await Server.calendar.season()
  live ours = await Server.guests.ours()

  <title>"Book guests"</title>
  <header>
    <hgroup>
      <h1>"Pick a pool day"</h1><p>"The higher the water, the more each guest costs."</p>
    </hgroup>
    <p class="balance">
      <strong>"{@ours.points_left}"</strong>" of {wording.points(@ours.allowance)} left"
    </p>
  </header>
  if @current is some(season) {
    shown_month = month_to_show(season, @month)
    <div class="planner">
      <div class="card party">
        <h2>"How many guests?"</h2>
        <PartySize size={edit @party} most={season.pricing.daily_limit}/>
      </div>
      <div class="calendar">
        <MonthGrid season={season} month={shown_month} on.month={@month = value}>
          view tile(day) {
            <OfferTile season={season} day={day} party={@party} ours={@ours}/>
          }
        </MonthGrid>
      </div>
      <aside class="stack">
        <BestDays season={season} party={@party} month={shown_month}/>
        <div class="card stack">
          <h2>"What each guest costs"</h2><Lanes pricing={season.pricing}/>
        </div>
      </aside>
    </div>
  } else {
    <div class="empty">
      <Icon name={icons.sun}/><p>"The manager hasn't started the season yet."</p>
    </div>
  }
}

view OfferTile(season: Calendar, day: Day, party: GuestCount, ours: Statement) {
  live name = wording.day(day.date)
  live detail = "{day.booked} of {season.pricing.daily_limit} booked"
  live own_count = ours.guests.count(guest => guest.date == day.date)

  match offers.for_party(season, day, party) {
    :costs(cost) => <Tile
      figure="{cost}"
      unit={if cost == 1 { "point" } else { "points" }}
      detail={if cost > ours.points_left { "Too few points" } else { @detail }}
      class.dearer={cost > party}
      aria-label="{@name}: {wording.points(cost)}"
    >
      <OwnGuests count={@own_count}/>
    </Tile>
    :no_room(left) => {
      room = if left == 0 { "Full" } else { "Only {left} left" }
      <Tile figure={room} detail={@detail} aria-label="{@name}: {room}" disabled={left == 0}>
        <OwnGuests count={@own_count}/>
      </Tile>
    }
    :past => <OwnGuests count={@own_count}/>
  }
}

view OwnGuests(count: Int) {
  if count > 0 {
    <span class="own">"{count}"<span class="wide-only">" yours"</span></span>
  }
}

view BestDays(season: Calendar, party: GuestCount, month: YearMonth) {
  live best =
    [false, true].filter_map(on_weekend => offers.best_in(season, party, month, on_weekend))

  <div class="card stack best">
    <h2>"Best days in {locale.month_name(month.month)}"</h2>
    for deal in @best key deal.day.date {
      <button class="deal">
        <span>{wording.day(deal.day.date)}</span>
        <strong>{wording.points(deal.cost)}</strong>
      </button>
    }
    if @best.is_empty() {
      <p class="muted">"There's no day left with room for {wording.guests(party)}."</p>
    }
  </div>
}
