// One day's guests, by household.
import calls
import icons { Icon }
import locale
import text_search
import ../../src/gate { Entry, Roster }

fn matches(entry: Entry, search: Str) -> Bool {
  search.words().all(word => text_search.contains("{entry.name} {entry.household}", word))
}

fn households_in(entries: [Entry]) -> List<Text> {
  var names = Map.of(entries, entry => (entry.household, ())).keys()
  locale.sort_by(edit names, name => name)
  names
}

fn count_arrived(entries: [Entry]) -> Int { entries.count(entry => entry.arrived_at is not none) }

pub view RosterView(roster: Roster) {
  var search = ""
  live found = roster.entries.filter(entry => matches(entry, @search))
  live arrived = count_arrived(roster.entries)

  if roster.closed_for is some(reason) { <p class="alert warning">"Closed to guests: {reason}"</p> }
  <dl class="stats">
    <div><dt>"Booked"</dt><dd>"{roster.entries.size}"</dd></div>
    <div><dt>"Arrived"</dt><dd>"{@arrived}"</dd></div>
    <div>
      <dt>
        if roster.date < roster.today { "Didn't come" } else { "To come" }
      </dt>
      <dd>"{roster.entries.size - @arrived}"</dd>
    </div>
  </dl>
  if roster.entries.is_empty() {
    <div class="empty"><Icon name={icons.waves_ladder}/><p>"No guests are booked."</p></div>
  } else {
    <input
      type="search"
      aria-label="Find a guest or a household"
      placeholder="Find a guest or a household"
      value={edit @search}
    />
    if @found.is_empty() { <p class="empty">"Nobody on the list matches that."</p> }
  }
  <div class="card-wall">
    for household in households_in(@found) {
      party = roster.entries.filter(entry => entry.household == household)
      <article class="card">
        <header>
          <h3>{household}</h3><span class="tally">"{count_arrived(party)} of {party.size} in"</span>
        </header>
        <ul class="list">
          for entry in @found if entry.household == household {
            <EntryRow
              entry={entry}
              is_today={roster.date == roster.today}
              time_zone={roster.time_zone}
            />
          }
        </ul>
      </article>
    }
  </div>
}

// For this long after a name changes, a tick may have been meant for the old one. NOTES.md allows
// up to ten seconds.
const time_to_notice = 8s

view EntryRow(entry: Entry, is_today: Bool, time_zone: Str) {
  live name = entry.name
  live decision = calls.deciding_on(@name)
  var shown_at = Clock.now()

  task note_new_name {
    restart on @name

    @shown_at = Clock.now()
  }

  // A decision stops the first tick after any change, however long ago. The server checks the name
  // either way.
  fn tick(is_in: Bool) {
    is_new = @shown_at <= Clock.now() < @shown_at + time_to_notice

    // allow(unchecked-edit): the attendant has had time to read this name.
    seen = if is_new { @decision.seen } else { calls.Seen.of(@name) }
    Server.gate.set_arrived(entry.id, seen, is_in)
  }

  // A tick shows at once, so a queue needn't wait for the network. It goes back if it's refused.
  live has_arrived =
    Server.gate.set_arrived.pending_for(entry.id)?.has_arrived else (entry.arrived_at is not none)

  <li>
    <label>
      <input
        type="checkbox"
        aria-label={entry.name}
        checked={@has_arrived}
        disabled={not is_today}
        on.change={tick(checked)}
      />
      <span class="name" class.muted={@has_arrived}>{entry.name}</span>
      if entry.arrived_at is some(at) {
        <span class="badge success">{locale.moment_time(at, zone: time_zone)}</span>
      }
    </label>
  </li>
}
