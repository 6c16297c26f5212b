// The manager's first screen: how full each day is, and anything that's waiting for them.
import router
import time { YearMonth }
import ../../share/wording
import ../../src/calendar { Calendar }
import ../../src/households
import ../../src/people
import ./layout { Shell }
import ./month_grid { MonthGrid, Tile, WaitingCount, month_to_show, waiting_label }

view DaysScreen(edit month: YearMonth? = none) at "/days" in Shell {
  live current = await Server.calendar.season()
  live listed = await Server.households.list()
  live everyone = await Server.people.list()
  live waiting = @everyone.count(person => person.status is :waiting)

  <title>"Days"</title>
  <header><hgroup><h1>"Days"</h1><p>"How many guests are booked on each day."</p></hgroup></header>
  if @current is none {
    <p class="alert primary">
      "Nobody can book until you "<a href="/season">"start a season"</a>"."
    </p>
  }
  if @listed.is_empty() {
    <p class="alert primary">
      "To give out guest points, "<a href="/households">"add the households"</a>"."
    </p>
  }
  if @waiting > 0 {
    <p class="alert warning">
      <a href="/people">
        "{@waiting.with_noun("person is", "people are")} waiting for a household."
      </a>
    </p>
  }
  if @current is some(season) {
    <Totals season={season}/>
    <MonthGrid season={season} month={month_to_show(season, @month)} on.month={@month = value}>
      view tile(day) {
        is_open = day.closed_for is none
        <Tile
          figure={if is_open { "{day.booked}" } else { "Closed" }}
          unit={if is_open { "of {season.pricing.daily_limit}" } else { "" }}
          detail={day.closed_for else ""}
          aria-label="{wording.day(day.date)}: {wording.guests(day.booked)}{waiting_label(day.waiting)}"
          on.click={router.push("/days/{day.date}")}
        >
          <WaitingCount count={day.waiting}/>
        </Tile>
      }
    </MonthGrid>
  }
}

fn guests_within(season: Calendar, day_count: Int) -> Int {
  season.days
    .filter(day => 0 <= time.days_between(season.today, day.date) < day_count)
    .sum(day => day.booked)
}

view Totals(season: Calendar) {
  <dl class="stats">
    <div><dt>"Guests today"</dt><dd>"{guests_within(season, 1)}"</dd></div>
    <div><dt>"In the next 7 days"</dt><dd>"{guests_within(season, 7)}"</dd></div>
    <div><dt>"All season"</dt><dd>"{season.days.sum(day => day.booked)}"</dd></div>
    <div>
      <dt>"Full days"</dt>
      <dd>"{season.days.count(day => day.booked >= season.pricing.daily_limit)}"</dd>
    </div>
  </dl>
}
