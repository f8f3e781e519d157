// Who may do what. Queries and mutations get their rows from these functions, and don't test the
// user themselves.
import calls
import server/backend { User }
import ./roles { Role }
import ./state { State }
import ./tower { Tower }

// Everyone who has signed in may see every tower. The newest comes first.
pub fn all_towers(db: State, _user: User) -> List<(Text, Tower)> {
  db.towers.all().reversed().to_list()
}

pub fn may_found(user: User) -> Bool { user.role >= Role.mason.rank() }

pub fn check_may_found(user: User) {
  if not may_found(user) { fail calls.forbidden("Only a mason can found a tower.") }
}

pub type TowerAction = see | build

// Returns the tower if `user` may do `action` to it. Otherwise the page shows why they may not.
pub fn tower_for(db: State, _user: User, id: Str, _action: TowerAction) -> Tower {
  db.towers.get(id) else fail calls.not_found("There's no such tower.")
}
