// The manager's list of households and their allowances.
import calls
import fields
import unicode
import server/backend { Staff, Tx }
import ./access
import ./state { Points, Household, Name, State }

pub data Listed { key id: Text, name: Name, allowance: Points }

pub Listed is fields.Fields

export query list(manager: Staff, db: State) -> List<Listed> {
  access.all_households(db, manager)
    .map(((id, household)) => Listed { id, name: household.name, allowance: household.allowance })
}

// `names` has one household on each line, so that a whole neighborhood can be pasted in.
export mutation add(_manager: Staff, edit db: State, edit tx: Tx, names: Text, allowance: Points) {
  if names.is_blank() {
    fail calls.invalid("Enter at least one name.", field: "names")
  }

  for line in names.lines() {
    if line.is_blank() { continue }
    name = Name.of(unicode.trim(line))
      else fail calls.invalid("Keep each name to 100 characters.", field: "names")

    id = tx.new_id()
    household = Household { name, allowance }
    check_name_is_free(db, id, household)
    db.households.insert(id, household)
  }
}

fn check_name_is_free(db: State, id: Str, household: Household) {
  if db.households.has_conflict(id, household) {
    fail calls.invalid("Two households can't both be called {household.name}.")
  }
}
