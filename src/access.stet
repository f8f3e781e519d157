// Who may do what. Queries and mutations get their rows from these functions, and don't test the
// user themselves.
import calls
import server/backend { User }
import ./roles { Role }
import ./state { State }
import ./tower { Tower }

// Everyone who has signed in may see every tower. The newest comes first.
pub fn all_towers(db: State, _user: User) -> List<(Text, Tower)> {
  db.towers.all().reversed().to_list()
}

pub fn may_found(user: User) -> Bool { user.role >= Role.mason.rank() }

pub fn check_may_found(user: User) {
  if not may_found(user) { fail calls.forbidden("Only a mason can found a tower.") }
}

// To oversee a tower is to remove a stone, change the plan, save the design, set an allowance or
// raise the bell.
pub type TowerAction = see | build | oversee | take_over | write_note | erase_note

// Returns why `user` may not do `action` to this tower, or none if they may. The queries ask this
// too, so the page offers only what the server would allow.
pub fn refusal(user: User, saved: Tower, action: TowerAction) -> Str? {
  spec is_open = saved.raised_at is none
  spec is_its_mason = user.id == saved.mason_id and user.role >= Role.mason.rank()
  claim (result is none) == match action {
    :see | :write_note => true
    :build => is_open
    :oversee => is_open and is_its_mason
    :erase_note => is_its_mason or user.role >= Role.admin.rank()
    :take_over => is_open and user.id != saved.mason_id and user.role >= Role.admin.rank()
  }

  if saved.raised_at is not none and action is :build | :oversee | :take_over {
    return "The bell has been raised, so this tower is finished."
  }

  role = roles.with_rank(user.role)
  tower_rules(action, role, is_theirs: saved.mason_id == user.id)
}

// The first row that matches wins.
table tower_rules(action: TowerAction, role: Role, is_theirs: Bool) -> Str? {
  :see or :build or :write_note | _                | _     => none
  :oversee or :erase_note       | :mason or :admin | true  => none
  :oversee                      | _                | _     => "Only this tower's mason can do that."
  :erase_note                   | :admin           | _     => none
  :erase_note                   | _                | _     => "Only this tower's mason or an admin can do that."
  :take_over                    | :admin           | false => none
  :take_over                    | :admin           | true  => "This tower is already yours."
  :take_over                    | _                | _     => "Only an admin can take over a tower."
}

// Returns the tower if `user` may do `action` to it. Otherwise the page shows why they may not.
pub fn tower_for(db: State, user: User, id: Str, action: TowerAction) -> Tower {
  saved = db.towers.get(id) else fail calls.not_found("There's no such tower.")
  if refusal(user, saved, action) is some(reason) { fail calls.forbidden(reason) }
  saved
}
