// Closing a day, and telling the households whose guests that cancels.
import calls
import time { Date }
import widgets/dialog
import ../../share/wording
import ../../src/closures
import ../../src/gate { Roster }
import ../../src/guests { Statement }
import ./layout { Field }

pub view CloseDayDialog(roster: Roster, waiting: Int, on.close) {
  live expected = roster.entries.count(entry => entry.arrived_at is none)
  live decision = calls.deciding_on(@expected)

  <dialog.Dialog aria-label="Close this day" on.close={on.close()}>
    <form
      on.submit={
        await Server.closures.close(roster.date, @decision.seen, form)
        await on.close()
      }
    >
      <h2>"Close {wording.day(roster.date)}?"</h2>
      if @expected > 0 {
        <p>
          "This cancels {wording.guests(@expected)} and returns their points. Their households will see why in the app, but won't get an email."
        </p>
      }
      if waiting > 0 {
        <p>"It ends the wait of {wording.parties(waiting)} for good."</p>
      }
      <Field label="Reason" name="reason" placeholder="Swim meet" required/>
      <footer>
        <button class="danger">"Close the day"</button>
        <button type="button" on.click={on.close()}>"Keep it open"</button>
      </footer>
    </form>
  </dialog.Dialog>
}

pub view ReopenButton(date: Date, reason: Text) {
  live decision = calls.deciding_on(reason)

  <button on.click={await Server.closures.reopen(date, @decision.seen)}>"Reopen"</button>
}

pub view ClosureNotices(statement: Statement) {
  for closing in statement.closings {
    <p class="alert warning">
      "The manager canceled your guests on {wording.day(closing.date)} ({closing.reason}). You have their points back."
    </p>
  }
}
