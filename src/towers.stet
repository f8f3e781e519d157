// The town's towers, and their plans.
import calls
import server/backend { Now, Tx, User }
import ../share/plan { Plan }
import ../share/stones { Stone }
import ./access
import ./account
import ./diary
import ./roles { Role }
import ./state { State }
import ./tower { Tower }

pub data ListedTower { key id: Text, plan: Plan, mason: Text, stones: List<Stone>, is_raised: Bool }
pub data Town { towers: List<ListedTower>, may_found: Bool }

export query list(user: User, db: State, now: Now) -> Town {
  listed = access.all_towers(db, user).map(((id, saved)) => ListedTower {
    id,
    plan: saved.plan,
    mason: account.name_of(db, saved.mason_id),
    stones: saved.stones_at(now),
    is_raised: saved.raised_at is not none,
  })

  Town { towers: listed.sorted_by(it => it.is_raised), may_found: access.may_found(user) }
}

pub fn check_has_firm_ground(plan: Plan) {
  if not plan.has_firm_ground() { fail calls.invalid("At least one span must be firm ground.") }
}

// Returns the new tower's id.
export mutation found(user: User, edit db: State, edit tx: Tx, plan: Plan) -> Text {
  claim succeeds == (user.role >= Role.mason.rank() and plan.has_firm_ground())

  access.check_may_found(user)
  check_has_firm_ground(plan)
  id = tx.new_id()
  db.towers.insert(id, Tower { plan, mason_id: user.id })
  diary.record(edit db, edit tx, id, :founded)
  id
}

// The forms ask these first, so that nobody fills one in only to be refused.
export query check_may_found(user: User) { access.check_may_found(user) }

export query plan_to_change(user: User, db: State, id: Text) -> Plan {
  access.tower_for(db, user, id, :oversee).plan
}
