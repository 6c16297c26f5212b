// Who may see and do what. Queries and mutations get their rows from these functions, and don't
// test the user themselves. Only a manager's request has a `Staff`.
import server/backend { Staff, User }
import ./roles { Role }
import ./state { Household, State }

pub fn may_manage(user: User) -> Bool { user.role >= Role.manager.rank() }

// ## Households

pub fn all_households(db: State, _manager: Staff) -> List<(Text, Household)> {
  db.households.all().to_list()
}
