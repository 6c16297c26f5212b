// The mail that tells a household that its party got in. It's queued by the change that books the
// party, and sent afterward, so the relay can't delay or undo that.
import error
import json { Json }
import smtp
import server/backend { Tx }
import server/jobs
import server/mail
import server/members { Members }
import ../share/wording
import ./access
import ./mail_settings { Mailer }
import ./state { database, Name, State, Wait }

data Notice { wait_id: Text, account_id: Text }
Notice is Json { is_saved = true }

data Notices {}

Notices is jobs.Queue {
  name = "waiting_list_mail"
  Value = Notice
}

// Call this in the change that books the party.
pub fn queue(db: State, edit tx: Tx, wait_id: Text, household_id: Str) {
  for account_id in db.memberships.all_with_key(it => it.household, household_id).keys() {
    if address_of(tx.members, account_id) is none { continue }
    Notices {}.add(edit tx, account_id, Notice { wait_id, account_id })
  }
}

// It's none for someone who can't sign in.
fn address_of(accounts: Members, account_id: Str) -> Text? {
  account = try accounts.get(account_id)
  if account.disabled or account.invited { none } else { account.name }
}

// Sends the mail until the server stops. account_mail.stet logs what's wrong with the settings.
pub fn send_all() {
  (mailer, site_url) = (mail_settings.mailer(), mail_settings.site_url()) catch _ { return }
  Notices {}.run_calls(
    database,
    :one_peer,
    job => send(mailer, site_url, job),
    options: jobs.Options { give_up: :not_ever },
  )
}

// If this fails, it's called again later, until the guests' day has passed.
fn send(mailer: Mailer, site_url: Href, job: jobs.Job<Notice>) {
  Notice { wait_id, account_id } = job.value
  db = database.state()
  to = address_of(database.members(), account_id) else return
  (wait, names) = access.party_to_mail(db, account_id, wait_id) else return
  :booked(cost) = wait.status else panic("mail is only queued for a party that's booked")
  if db.season is some(season) and wait.date < season.today(Clock.now()) { return }

  address = smtp.Address.parse_international(to) else fail jobs.give_up(error.other("bad address"))
  message = smtp.Mail {
    sender: smtp.Mailbox { name: "", address: mailer.sender },
    to: [smtp.Mailbox { name: "", address }],
    subject: "Your guests are booked for {wording.day(wait.date)}",
    text: text_of(wait, names, cost, site_url),
  }

  jobs.require_sent(mail.try_send_smtp(mailer.relay, job.idempotency_key, message))
}

fn text_of(wait: Wait, names: [Name], cost: Int, site_url: Href) -> Text {
  link: Href = "{site_url}/guests"
  """
    Your party got in from the waiting list for {wording.day(wait.date)}, for {wording.points(cost)}:

    {names.join("\n")}

    To cancel a guest and get their points back, choose Cancel under "Our guests" before that day ends:
    {link}

    """
}
