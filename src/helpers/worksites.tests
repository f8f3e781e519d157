// Setting up a tower in a scene, and working on it by calling the server.
import calls { Edit }
import tasks
import server/scenarios { TestClient, wait }
import ../../share/plan { Allowance, Plan }
import ../../share/samples { meadow, pebbles, place_at, places }
import ../../share/stones { Place }
import ../building { Worksite }
import ../crew { Grant }
import ../diary
import ../entry { Happening }
import ../oversight
import ../towers
import ./townspeople { invited }

// ## Towers to start from

// Returns Mabel the mason, and the id of a tower that she has founded.
pub fn founded(plan: Plan) -> (TestClient, Text) {
  mabel = invited("mabel", :mason).0
  id = mabel.send(Server.towers.found(plan))
  (mabel, id)
}

// Returns Mabel, and the id of a tower on which she has saved this design.
pub fn chalked(plan: Plan, chalk: [Place]) -> (TestClient, Text) {
  (mabel, id) = founded(plan)
  mabel.send(Server.oversight.save_design(id, 0, chalk))
  (mabel, id)
}

// Returns Mabel, and the id of a tower that needs one more stone, which is Ready.
pub fn nearly_built() -> (TestClient, Text) {
  (mabel, id) = chalked(meadow(2, 20), places("1: 9-12, 2: 9-12"))
  lay_all(mabel, id, places("1: 9-12"))
  (mabel, id)
}

// Returns Mabel, and the id of a tower of 160 cured stones with 60 more in chalk. A span of ground
// bears at most twelve courses, so few Sound designs could have more stones.
pub fn crowded() -> (TestClient, Text) {
  (mabel, id) = chalked(meadow(11, 20), pebbles(220)[160..])
  for course in pebbles(160).chunks(20) {
    lay_all(mabel, id, course)
    wait(24h)
  }

  (mabel, id)
}

// ## Calls

// `may_spoil` is the revision of the design that the builder agrees to spoil.
pub fn laying(id: Str, written: Str, may_spoil: Int? = none) -> calls.ExportCall<Int> {
  Server.building.lay(id, place_at(written), may_spoil)
}

pub fn lay_all(builder: TestClient, id: Str, stones: [Place]) {
  for place in stones { _ = builder.send(Server.building.lay(id, place)) }
}

// Gives a builder their own allowance, or with none, the plan's.
pub fn granting(
  id: Str,
  builder_id: Str,
  stones: Allowance?,
  was: Allowance? = none,
) -> calls.ExportCall<Grant> {
  Server.crew.set_allowance(id, builder_id, Edit.of(Grant { stones: was }, Grant { stones }))
}

pub fn seen_by(person: TestClient, id: Str) -> Worksite {
  person.send(Server.building.worksite(id))
}

// The diary's lines about stones, oldest first, each with its author.
pub fn stones_in_diary(reader: TestClient, id: Str) -> List<(Text, Happening)> {
  var lines = List<(Text, Happening)>(), before: Text? = none
  loop {
    page = reader.send(Server.diary.newest(id, before))
    lines += page.lines.map(it => (it.author, it.happening))
    before = page.earlier else break
  }

  lines.reversed().filter(it => it.1 is :laid(_, _) | :spoiled(_, _))
}

// Makes `count` calls that overlap, each `gap_ms` after the one before, or ahead of it if that's
// negative. A call takes about 8 ms, so gaps from -8 to 8 have one arrive at each stage of another.
pub fn race<T: Owned>(count: Size, gap_ms: Int, call: concurrent fn(Int) -> T) -> List<T> {
  tasks.map_index(count, i => {
    wait(1ms * gap_ms.abs() * (if gap_ms < 0 { count - 1 - i } else { i }))
    call(i)
  })
}
