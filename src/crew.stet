// Who is building a tower, and how many stones each of them may lay.
import calls { Edit }
import fields
import server/backend { Now, Tx, User }
import ../share/plan { Allowance }
import ./access
import ./diary
import ./state { State }
import ./tower { day_of }

// Someone's own allowance, or none if they have the plan's.
pub data Grant { stones: Allowance? }

pub data Worker {
  key id: Text,
  name: Text,
  is_mason: Bool,  // Of this tower.
  standing: Int,
  laid_today: Int,
  allowance: Allowance,
  has_own_allowance: Bool,
}

pub Worker is fields.Fields

// The mason gets the whole town, so as to give stones to anyone. Others get those who take part.
export query list(user: User, db: State, now: Now, id: Text) -> List<Worker> {
  claim if succeeds and db.towers.row(id) is some(its_tower) {
    every worker in result { worker.is_mason == (worker.id == its_tower.mason_id) }
  }

  saved = access.tower_for(db, user, id, :see)
  town = db.names.all().to_list().map(((builder_id, name)) => Worker {
    id: builder_id,
    name,
    is_mason: builder_id == saved.mason_id,
    standing: saved.stones.count(stone => stone.builder_id == builder_id),
    laid_today: db.laid_on(day_of(now), id, builder_id),
    allowance: saved.allowance_of(builder_id),
    has_own_allowance: saved.allowances.has(builder_id),
  })

  if access.refusal(user, saved, :oversee) is none { return town }
  town.filter(it => it.standing > 0 or it.laid_today > 0 or it.has_own_allowance)
}

export mutation set_allowance(
  user: User,
  edit db: State,
  edit tx: Tx,
  id: Text,
  builder_id: Text,
  change: Edit<Grant>,
) -> Grant {
  var changed = access.tower_for(db, user, id, :oversee)
  if not db.names.has(builder_id) { fail calls.not_found("There's no such builder.") }

  grant = change.over(Grant { stones: changed.allowances.get(builder_id) })
  match grant.stones {
    some(stones) => changed.allowances[builder_id] = stones
    none => _ = changed.allowances.swap_remove(builder_id)
  }

  db.towers.put(id, changed)
  diary.record(edit db, edit tx, id, :granted_to(builder_id, grant.stones))
  grant
}
