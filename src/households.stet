// The manager's list of households and their allowances.
import calls { Edit, Seen }
import fields
import unicode
import server/backend { Now, Staff, Tx }
import ../share/wording
import ./access
import ./account
import ./spelling { check_readable, name_key, takes_name }
import ./state { Points, Household, Name, State }

pub data Details { name: Name, allowance: Points }

pub data Listed {
  key id: Text,
  details: Details,
  members: List<Text>,
  spent: Int,
  set_aside: Int,
  points_left: Int,
  may_remove: Bool,
}

pub Listed is fields.Fields

export query list(manager: Staff, db: State, now: Now) -> List<Listed> {
  access.all_households(db, manager).map(((id, household)) => describe(db, id, household, now))
}

export query one(manager: Staff, db: State, now: Now, id: Text) -> Listed {
  describe(db, id, access.household(db, manager, id), now)
}

fn describe(db: State, id: Str, household: Household, now: Moment) -> Listed {
  member_ids = db.memberships.all_with_key(it => it.household, id).keys()
  Listed {
    id,
    details: Details(household),
    members: member_ids.map(member_id => account.name_of(db, member_id)),
    spent: db.spent_this_season(id),
    set_aside: db.set_aside_by(id, now),
    points_left: db.points_left(id, household.allowance, now),
    may_remove: db.is_unused(id) and db.set_aside_by(id, now) == 0,
  }
}

fn Details.new(household: Household) -> Details {
  Details { name: household.name, allowance: household.allowance }
}

// `names` has one household on each line, so that a whole neighborhood can be pasted in.
export mutation add(_manager: Staff, edit db: State, edit tx: Tx, names: Text, allowance: Points) {
  if names.is_blank() {
    fail calls.invalid("Enter at least one name.", field: "names")
  }

  for i, line in names.lines() {
    if line.is_blank() { continue }
    name = Name.of(unicode.trim(line))
      else fail calls.invalid("Keep each name to 100 characters.", field: "names")
    check_readable(name, "The name on line {i + 1}")

    id = tx.new_id()
    household = Household { name, allowance }
    check_name_is_free(db, id, household)
    db.households.insert(id, household)
  }
}

export mutation change(
  manager: Staff,
  edit db: State,
  edit tx: Tx,
  id: Text,
  edited: Edit<Details>,
) -> Details {
  saved = access.household(db, manager, id)
  details = edited.over(Details(saved))
  if details.name != saved.name { check_readable(details.name, "A household's name") }

  (spent, set_aside) = (db.spent_this_season(id), db.set_aside_by(id, tx.now))
  if details.allowance < spent + set_aside {
    fail calls.invalid(
      "They've already spent {wording.points(spent)}{wording.with_set_aside(set_aside)}, so their allowance can't be less."
    )
  }

  household = Household { name: details.name, allowance: details.allowance }
  check_name_is_free(db, id, household)
  db.end_overdue_waits(id, tx.now)
  db.households.put(id, household)
  details
}

export mutation remove(manager: Staff, edit db: State, edit tx: Tx, id: Text, seen: Seen<Details>) {
  seen.check_unchanged(Details(access.household(db, manager, id)))
  if not db.is_unused(id) {
    fail calls.invalid("A household can't be removed while it has members, or once it has booked.")
  }

  if db.set_aside_by(id, tx.now) > 0 {
    fail calls.invalid("A household can't be removed while it's on a waiting list.")
  }

  db.forget_waits(id, tx.now)
  db.households.remove(id)
}

fn check_name_is_free(db: State, id: Str, household: Household) {
  namesakes = db.households.all_with_key(it => it.name, name_key(household.name)).values()
  is_taken = if db.households.get(id) is some(was) {
    namesakes.any(other => takes_name(was.name, household.name, other.name))
  } else {
    not namesakes.is_empty()
  }

  if is_taken {
    fail calls.invalid("Two households can't both be called {household.name}.")
  }
}
