// One day, as the manager sees it.
import time { Date }
import ../../share/wording
import ../../src/gate
import ../../src/guests
import ../../src/waiting
import ./closing { CloseDayDialog, ReopenButton }
import ./layout { NoSeason, Shell }
import ./roster { RosterView }
import ./ticks_taken_back { TicksTakenBack }
import ./waiting_parties { WaitingParties }

view DayScreen(date: Date) at "/days/{date}" in Shell {
  live listed = await Server.gate.roster(date)
  live taken_back = await Server.guests.ticks_taken_back(date)
  live line = await Server.waiting.on_day(date)
  var is_closing = false

  <title>{wording.day(date)}</title>
  if @listed is some(roster) {
    <header>
      <hgroup>
        <h1>{wording.day(date)}</h1><p><a href="/days?month={date.year_month()}">"All days"</a></p>
      </hgroup>
      if date >= roster.today {
        if roster.closed_for is some(reason) {
          <ReopenButton date={date} reason={reason}/>
        } else {
          <button on.click={@is_closing = true}>"Close to guests"</button>
        }
      }
    </header>
    if @is_closing {
      <CloseDayDialog roster={roster} waiting={@line.size} on.close={@is_closing = false}/>
    }
    <RosterView roster={roster}/>
    <WaitingParties parties={@line} is_one_day/>
    if not @taken_back.is_empty() {
      <TicksTakenBack lines={@taken_back} time_zone={roster.time_zone}/>
    }
  } else {
    <NoSeason/>
  }
}
