// Who may do what. Queries and mutations ask these functions, and don't test the user themselves.
// The page is sent their answers, so it offers only what the server would allow.
import calls
import server/backend { Staff, User }
import server/members { Member }
import ./roles { Role }
import ./state { State }
import ./tower { Tower }

// An admin is a mason too.
pub fn is_mason(user: User) -> Bool { user.role >= Role.mason.rank() }

// ## Towers

// Everyone who has signed in may see every tower. The newest comes first.
pub fn all_towers(db: State, _user: User) -> List<(Text, Tower)> {
  db.towers.all().reversed().to_list()
}

pub fn may_found(user: User) -> Bool { is_mason(user) }

pub fn check_may_found(user: User) {
  if not may_found(user) { fail calls.forbidden("Only a mason can found a tower.") }
}

// To oversee a tower is to remove a stone, change the plan, save the design, set an allowance or
// raise the bell.
pub type TowerAction = see | build | oversee | take_over | write_note | erase_note

// Returns why `user` may not do `action` to this tower, or none if they may.
pub fn refusal(user: User, saved: Tower, action: TowerAction) -> Str? {
  spec is_open = saved.raised_at is none
  spec is_its_mason = user.id == saved.mason_id and user.role >= Role.mason.rank()
  claim (result is none) == match action {
    :see | :write_note => true
    :build => is_open
    :oversee => is_open and is_its_mason
    :erase_note => is_its_mason or user.role >= Role.admin.rank()
    :take_over => is_open and user.id != saved.mason_id and user.role >= Role.admin.rank()
  }

  if saved.raised_at is not none and action is :build | :oversee | :take_over {
    return "The bell has been raised, so this tower is finished."
  }

  role = roles.with_rank(user.role)
  tower_rules(action, role, is_theirs: saved.mason_id == user.id)
}

// The first row that matches wins.
table tower_rules(action: TowerAction, role: Role, is_theirs: Bool) -> Str? {
  :see or :build or :write_note | _                | _     => none
  :oversee or :erase_note       | :mason or :admin | true  => none
  :oversee                      | _                | _     => "Only this tower's mason can do that."
  :erase_note                   | :admin           | _     => none
  :erase_note                   | _                | _     => "Only this tower's mason or an admin can do that."
  :take_over                    | :admin           | false => none
  :take_over                    | :admin           | true  => "This tower is already yours."
  :take_over                    | _                | _     => "Only an admin can take over a tower."
}

// Returns the tower if `user` may do `action` to it. Otherwise the page shows why they may not.
pub fn tower_for(db: State, user: User, id: Str, action: TowerAction) -> Tower {
  saved = db.towers.get(id) else fail calls.not_found("There's no such tower.")
  if refusal(user, saved, action) is some(reason) { fail calls.forbidden(reason) }
  saved
}

// ## Accounts
//
// An export that takes `Staff` has already refused anyone who isn't a mason.

// To withdraw is to delete an invitation that hasn't been accepted.
pub type AccountAction =
  | invite(Role)
  | withdraw(is_disabled: Bool)
  | set_role
  | rename
  | disable
  | enable

// Deleting a disabled person's invitation frees their address, so it ends a ban as enabling does.
table least_role_for(action: AccountAction) -> Role {
  :invite(:builder) or :withdraw(false) or :disable => :mason
  :withdraw(true) or :enable                        => :admin
  :invite(_) or :set_role or :rename                => :admin
}

fn may(staff: Staff, action: AccountAction) -> Bool { staff.role >= least_role_for(action).rank() }

pub fn check_may(staff: Staff, action: AccountAction) {
  if not may(staff, action) { fail calls.forbidden("You aren't allowed to do that.") }
}

// Whose account `staff` may change, apart from its name. That's anyone of a lower rank, and admins
// may also change each other. Nobody may change their own, so an admin is always left. Stet's
// `members.as_staff` is what enforces this, and it's repeated here so that the page can be told.
fn is_in_reach(staff: Staff, member: Member) -> Bool {
  member.role < staff.role
    or (member.role == staff.role and staff.role >= Role.admin.rank() and member.id != staff.id)
}

// What the page offers to do to one account. `may_set_disabled` is to disable it, or to enable it
// if it's disabled now.
pub data Offers {
  may_rename: Bool,
  roles_to_give: List<Role>,
  may_set_disabled: Bool,
  may_withdraw: Bool,
}

pub fn offers_for(staff: Staff, member: Member) -> Offers {
  may_change = is_in_reach(staff, member)
  other_roles = Role.all.filter(role => role != roles.with_rank(member.role))
  Offers {
    may_rename: may(staff, :rename),
    roles_to_give: if may_change and may(staff, :set_role) { other_roles } else { [] },
    may_set_disabled: may_change and may(staff, if member.disabled { :enable } else { :disable }),
    may_withdraw: may_change and member.invited and may(staff, :withdraw(member.disabled)),
  }
}

pub fn roles_to_invite(staff: Staff) -> List<Role> {
  Role.all.filter(role => may(staff, :invite(role)))
}
