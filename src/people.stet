// What managers do to other people's accounts. They can demote or disable each other. Nobody can
// change their own account, so a manager is always left.
//
// Nothing here sets a password or an address, since whoever can do that can sign in as anyone, and
// read what's private to them. People choose their own passwords, by a link that's mailed to them.
import calls { Edit }
import fields
import server/backend { After, Staff, Tx }
import server/members
import server/password_reset
import ./access
import ./account { UserName }
import ./account_mail
import ./roles { Role }
import ./state { database, State }

// If the role went to whoever joined first, a stranger could take over a new server. If no manager
// can sign in, a new ADMIN_EMAIL adds another, who can then disable the old ones.
pub fn add_first_manager() {
  members.add_admin_from_env_with(
    "ADMIN_EMAIL",
    "ADMIN_PASSWORD",
    database,
    Role.manager.rank(),
    (draft, admin) => { draft.state.names.insert(admin.id, "Pool manager") },
  )
}

pub data Standing { role: Role, household_id: Text? }

// Someone is `waiting` if they've joined, and have neither a household nor a job at the pool.
pub type Status = waiting | invited | active | disabled

pub data Person {
  key id: Text,
  name: Text,
  email: Text,
  standing: Standing,
  household: Text,
  status: Status,
  is_me: Bool,
}

pub Person is fields.Fields

export query list(staff: Staff) -> List<Person> {
  db = database.state()
  database.members().list().items.map(member => describe(db, staff, member))
}

fn describe(db: State, staff: Staff, member: members.Member) -> Person {
  standing = standing_of(db, member)
  Person {
    id: member.id,
    name: account.name_of(db, member.id),
    email: member.name,
    standing,
    household: if standing.household_id is some(id) {
      access.household(db, staff, id).name
    } else {
      ""
    },
    status: status_of(member, standing),
    is_me: member.id == staff.id,
  }
}

fn standing_of(db: State, member: members.Member) -> Standing {
  Standing { role: roles.with_rank(member.role), household_id: db.memberships.get(member.id) }
}

fn status_of(member: members.Member, standing: Standing) -> Status {
  if member.disabled { return :disabled }
  if member.invited { return :invited }
  if standing.role is :member and standing.household_id is none { :waiting } else { :active }
}

// Adds a member, and mails them a link.
// Checking the mail settings needs a port, which a transaction can't use. So this returns `After`,
// and Invitation's `save` is the transaction.
export mutation invite(
  _: Staff,
  name: UserName,
  email: Text,
  standing: Standing,
) -> After<Invitation, ()> {
  account_mail.check_can_send()
  After(Invitation { name, email, standing })
}

data Invitation { name: UserName, email: Text, standing: Standing }

Invitation is backend.Change {
  fn save(self, staff: Staff, edit db: State, edit tx: Tx) {
    if tx.members.by_name(@email) is some(earlier) and earlier.invited {
      step = if earlier.disabled { "Enable them, and choose" } else { "Choose" }
      fail calls.invalid(
        "That address is already invited. {step} “Send the invitation again” in their row's menu.",
        field: "email",
      )
    }

    member = password_reset.invite(edit tx, @email, members.as_staff(staff), database)
    members.set_role(edit tx, member.id, @standing.role.rank(), members.as_staff(staff), database)
    db.names.put(member.id, @name)
    set_household(edit db, staff, member.id, @standing.household_id)
  }
}

// Mails a new link to someone who hasn't accepted, which ends their old one.
export mutation invite_again(_: Staff, id: Text) -> After<Reminder, ()> {
  account_mail.check_can_send()
  After(Reminder { id })
}

data Reminder { id: Text }

Reminder is backend.Change {
  fn save(self, _: Staff, edit db: State, edit tx: Tx) {
    claim identical(db, old db)
    claim members.set_role never called

    member = tx.members.get(@id) else fail calls.not_found("That invitation has been withdrawn.")
    if not member.invited {
      fail calls.invalid("They've already accepted their invitation.")
    }

    if member.disabled {
      fail calls.invalid("They're disabled, so enable them first.")
    }

    password_reset.queue_code(edit tx, @id, database)
  }
}

// Removes someone who hasn't accepted, which ends their link and frees their address.
export mutation withdraw(staff: Staff, edit db: State, edit tx: Tx, id: Text) {
  members.withdraw_invitation(edit tx, id, members.as_staff(staff), database)
  db.names.remove(id)
  db.memberships.remove(id)
}

export mutation set_standing(
  staff: Staff,
  edit db: State,
  edit tx: Tx,
  id: Text,
  edited: Edit<Standing>,
) -> Standing {
  member = tx.members.get(id) else fail calls.not_found("That account has been removed.")
  saved = standing_of(db, member)
  standing = edited.over(saved)
  if standing.role != saved.role {
    members.set_role(edit tx, id, standing.role.rank(), members.as_staff(staff), database)
  }

  set_household(edit db, staff, id, standing.household_id)
  standing
}

fn set_household(edit db: State, staff: Staff, account_id: Str, household_id: Text?) {
  id = household_id else return db.memberships.remove(account_id)
  _ = access.household(db, staff, id)
  db.memberships.put(account_id, id)
}

// For someone who has left. They're signed out and can't sign in, and their rows stay.
export mutation set_disabled(
  staff: Staff,
  edit _db: State,
  edit tx: Tx,
  id: Text,
  is_disabled: Bool,
) {
  if is_disabled {
    members.disable(edit tx, id, members.as_staff(staff), database)
  } else {
    members.enable(edit tx, id, members.as_staff(staff), database)
  }
}
