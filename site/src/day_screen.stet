// One day, as the manager sees it.
import time { Date }
import ../../share/wording
import ../../src/gate
import ./layout { NoSeason, Shell }
import ./roster { RosterView }

view DayScreen(date: Date) at "/days/{date}" in Shell {
  live listed = await Server.gate.roster(date)

  <title>{wording.day(date)}</title>
  if @listed is some(roster) {
    <header>
      <hgroup>
        <h1>{wording.day(date)}</h1><p><a href="/days?month={date.year_month()}">"All days"</a></p>
      </hgroup>
    </header>
    <RosterView roster={roster}/>
  } else {
    <NoSeason/>
  }
}
