// Where a household's points have gone. The household and the manager both see this.
import icons { Icon }
import locale
import time { Date }
import extra/data_table { DataTable }
import ../../src/guests { Guest, Statement }
import ./move_sheet { MoveSheet }
import ./party_card { CancelButton, MarkedName, PartyCard, VisitBadge }
import ./waiting_parties { WaitingParties }

fn is_upcoming(guest: Guest, statement: Statement) -> Bool {
  guest.visit is :expected or (guest.visit is :arrived and guest.date == statement.today)
}

pub view StatementView(statement: Statement) {
  live upcoming = statement.guests.filter(guest => is_upcoming(guest, statement))
  live dates = Map.of(@upcoming, guest => (guest.date, ())).keys().sorted()
  live earlier = statement.guests.filter(guest => not is_upcoming(guest, statement))
  live booked_ahead = @upcoming.filter(guest => guest.visit is :expected).sum(guest => guest.points)
  live spent = statement.allowance - statement.points_left - statement.set_aside

  // The sheet outlasts the day's card, so it can say why its guests have gone.
  var moving: (Date, List<Guest>)? = none

  if @moving is some((date, party)) {
    <MoveSheet old_date={date} shown={party} ours={statement} on.close={@moving = none}/>
  }
  <dl class="stats">
    <div><dt>"Points left"</dt><dd>"{statement.points_left}"</dd></div>
    <div><dt>"Set aside"</dt><dd>"{statement.set_aside}"</dd></div>
    <div><dt>"Points booked"</dt><dd>"{@booked_ahead}"</dd></div>
    <div><dt>"Points used"</dt><dd>"{@spent - @booked_ahead}"</dd></div>
    <div><dt>"Season's allowance"</dt><dd>"{statement.allowance}"</dd></div>
  </dl>
  <section>
    <h2>"Coming up"</h2>
    if @dates.is_empty() {
      <div class="empty"><Icon name={icons.waves_ladder}/><p>"No guests are booked."</p></div>
    }
    <div class="card-wall">
      for date in @dates key date {
        <PartyCard
          date={date}
          is_today={date == statement.today}
          party={@upcoming.filter(guest => guest.date == date)}
          may_move={statement.may_move}
          on.move={@moving = (date, value)}
        />
      }
    </div>
  </section>
  <WaitingParties parties={statement.waiting.sorted_by(party => party.date)}/>
  if not @earlier.is_empty() {
    <section><h2>"Past and canceled"</h2><History earlier={@earlier}/></section>
  }
}

view History(earlier: List<Guest>) {
  live columns = [
    data_table.column("name", "Guest", cell_class: "wrap"),
    data_table.column("date", "Day"),
    data_table.column("visit", "Visit"),
    data_table.column("note", "Note"),
    data_table.column("points", "Points"),
    data_table.actions_column("Actions", width: 100),
  ]
  live table = data_table.table(earlier, guest => guest.id, @columns, default_sort: "-date")

  <DataTable table={@table} label="Past and canceled guests">
    view cell(guest, field) {
      match field {
        "name" => <MarkedName guest={guest}/>
        "date" => "{locale.date(guest.date)}"
        "visit" => <VisitBadge visit={guest.visit}/>
        "points" if guest.visit is :canceled | :turned_away => <span class="muted">
          "{guest.points} returned"
        </span>
        "actions" => if guest.may_change { <CancelButton party={[guest]}/> }
        else => "{@table.cell_text(guest, field)}"
      }
    }
  </DataTable>
}
