// Who may see and do what. Queries and mutations get their rows from these functions, and don't
// test the user themselves. Only a manager's request has a `Staff`.
import calls
import server/backend { Staff, User }
import ./roles { Role }
import ./state { Household, Season, State }

pub fn may_manage(user: User) -> Bool { user.role >= Role.manager.rank() }

// ## The season

pub fn season(db: State) -> Season {
  db.season else fail calls.invalid("The manager hasn't started a season yet.")
}

// ## Households

pub fn all_households(db: State, _manager: Staff) -> List<(Text, Household)> {
  db.households.all_by(it => it.name).to_list()
}

pub fn household(db: State, _manager: Staff, id: Str) -> Household {
  db.households.get(id) else fail calls.not_found("There's no such household.")
}
