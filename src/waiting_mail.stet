// The mail that tells a household that its party got in. It's queued by the change that books the
// party, and sent afterward, so the relay can't delay or undo that.
import error
import json { Json }
import smtp
import time { Date }
import server/backend { Tx }
import server/jobs
import server/mail
import server/members { Members }
import ../share/wording
import ./access { NamedPass }
import ./mail_settings { Mailer }
import ./state { database, State }

data Notice { wait_id: Text, account_id: Text }
Notice is Json { is_saved = true }

data Notices {}

Notices is jobs.Queue {
  name = "waiting_list_mail"
  Value = Notice
}

// Call this in the change that books the party.
pub fn queue(db: State, edit tx: Tx, wait_id: Text, household_id: Str) {
  for account_id in db.memberships.all_with_key(it => it.household, household_id).keys() {
    if address_of(tx.members, account_id) is none { continue }
    Notices {}.add(edit tx, account_id, Notice { wait_id, account_id })
  }
}

// It's none for someone who can't sign in.
fn address_of(accounts: Members, account_id: Str) -> Text? {
  account = try accounts.get(account_id)
  if account.disabled or account.invited { none } else { account.name }
}

// Sends the mail until the server stops. account_mail.stet logs what's wrong with the settings.
pub fn send_all() {
  (mailer, site_url) = (mail_settings.mailer(), mail_settings.site_url()) catch _ { return }
  Notices {}.run_calls(
    database,
    :one_peer,
    job => send(mailer, site_url, job),
    options: jobs.Options { give_up: :not_ever },
  )
}

// If this fails, it's called again later, until the guests' day has passed. Each try tells of the
// party as it is then.
fn send(mailer: Mailer, site_url: Href, job: jobs.Job<Notice>) {
  Notice { wait_id, account_id } = job.value
  db = database.state()
  to = address_of(database.members(), account_id) else return
  party = access.guests_to_mail(db, account_id, wait_id)
  date = party.first()?.pass.date else return
  if db.season is some(season) and date < season.today(Clock.now()) { return }

  address = smtp.Address.parse_international(to) else fail jobs.give_up(error.other("bad address"))
  message = smtp.Mail {
    sender: smtp.Mailbox { name: "", address: mailer.sender },
    to: [smtp.Mailbox { name: "", address }],
    subject: "Your guests are booked for {wording.day(date)}",
    text: text_of(date, party, site_url),
  }

  // The id stays even if the text has changed, since a mail that has gone isn't corrected.
  jobs.require_sent(mail.try_send_smtp(mailer.relay, job.idempotency_key, message))
}

fn text_of(date: Date, party: [NamedPass], site_url: Href) -> Text {
  (names, cost) = (party.map(guest => guest.name), party.sum(guest => Int(guest.pass.points)))
  link: Href = "{site_url}/guests"
  """
    Your party got in from the waiting list for {wording.day(date)}, for {wording.points(cost)}:

    {names.join("\n")}

    To cancel a guest and get their points back, choose Cancel under "Our guests" before that day ends:
    {link}

    """
}
