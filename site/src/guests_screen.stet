// A household's own guests and points.
import ../../src/guests
import ./closing { ClosureNotices }
import ./layout { Shell }
import ./statement { StatementView }
import ./waiting_parties { WaitNotices }

view GuestsScreen() at "/guests" in Shell {
  live ours = await Server.guests.ours()

  <title>"Our guests"</title>
  <header>
    <hgroup><h1>"Our guests"</h1><p>{@ours.household}</p></hgroup>
    <a class="button primary" href="/book">"Book guests"</a>
  </header>
  <ClosureNotices statement={@ours}/>
  <WaitNotices statement={@ours}/>
  <StatementView statement={@ours}/>
}
