// Where the attendant ticks off today's arrivals.
import ../../share/wording
import ../../src/gate
import ./layout { NoSeason, Shell }
import ./roster { RosterView }

view GateScreen() at "/gate" in Shell {
  live todays = await Server.gate.roster(none)

  <title>"At the gate"</title>
  if @todays is some(roster) {
    <header><hgroup><h1>"At the gate"</h1><p>{wording.day(roster.date)}</p></hgroup></header>
    <RosterView roster={roster}/>
  } else {
    <NoSeason/>
  }
}
