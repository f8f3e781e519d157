import calls { Edit, Seen }
import server/access_test { Customer }
import server/scenarios { TestClient, anonymous }
import server/two_worlds
import ../share/samples { places, plain_plan }
import ./diary
import ./helpers/townspeople { invited, joined, renaming, signed_in }
import ./helpers/worksites { granting, lay_all }
import ./main { play }
import ./oversight
import ./towers
import ./people
import ./account
import ./building

// This fails if a user can see or change what's another's, or use what's only for masons. It finds
// each export by itself, so what the whole town shares has to be listed here.
test "each route keeps users apart" with scenarios {
  set_time_limit(5m)
  access_test.run(play, set_up_users, [
    :shared("/_calls/account/join"),
    :shared("/_calls/reset/*"),
    :shared("/_calls/towers/list"),
    :shared("/_calls/building/worksite"),
    :shared("/_calls/building/lay"),
    :shared("/_calls/building/lay_ready"),
    :shared("/_calls/crew/list"),
    :shared("/_calls/diary/newest"),
    :shared("/_calls/diary/write"),
  ])
}

// The test above lets a `:shared` route send anything. This one plays a scene twice, changing only
// a secret, and fails if any route then sends an outsider something different.
test "only masons can tell what a builder's email address is" with scenarios {
  set_time_limit(5m)
  two_worlds.run(play, worlds => {
    (admin, (bo, bo_id)) = (signed_in("admin"), invited("bo"))
    _ = bo.post_call(Server.towers.found(plain_plan()))
    id = admin.send(Server.towers.found(plain_plan()))
    lay_all(bo, id, places("1: 1-4"))
    _ = bo.post_call(Server.oversight.change_plan(id, Edit.of(plain_plan(), plain_plan(height: 7))))
    _ = bo.post_call(granting(id, bo_id, 1))
    _ = worlds.secretly_either(
      owner: admin,
      outsiders: [bo, anonymous()],
      () => admin.post_call(Server.people.invite("Ann", "ann@example.com", :builder)),
      () => admin.post_call(Server.people.invite("Ann", "amy@example.com", :builder)),
    )
  })
}

// List what a lower role may use after `except`, so that a route that's added later is refused too.
const only_for_admins = """
  /_calls/people/* except /_calls/people/list /_calls/people/invite /_calls/people/withdraw
  /_calls/people/set_disabled /_calls/people/roles_to_invite
  """

// This is called for each of two users, on one server. If the test can't make an export work, it
// prints a line to add here, and a release waits for that.
fn set_up_users(name: Str) -> Customer {
  (newcomer, signed_out, admin) = (joined(name), joined("old-{name}"), signed_in("admin"))
  changing = Server.account.change_password("a-password", "a-password")
  user = newcomer.with_login(newcomer.post_call(changing))  // That call starts a new session.
  expect signed_out.post("/_calls/sign_out", "").status() == 204
  ((mason, _), (leaver, leaver_id)) =
    (invited("mason-{name}", :mason), invited("left-{name}", :mason))
  _ = leaver.send(Server.towers.found(plain_plan()))
  use_each_route(mason, user, leaver_id)
  _ = admin.send(renaming(leaver_id, "left-{name}", "Left"))
  Customer {
    people: [user],
    staff: [copy admin, copy mason],  // They may see every user's data.
    staff_only: [
      "/_calls/people/*", "/_calls/towers/found", "/_calls/towers/check_may_found",
      "/_calls/towers/plan_to_change", "/_calls/oversight/*", "/_calls/crew/set_allowance",
      "/_calls/diary/erase_note",
    ],
    refused: [(signed_out, "/_calls/account/my_name"), (mason, only_for_admins)],
    leavers: [(leaver, admin.new_call(Server.people.set_disabled(leaver_id, true)))],
  }
}

// The test needs an example of each call that works.
fn use_each_route(mason: TestClient, user: TestClient, builder_id: Str) {
  id = mason.send(Server.towers.found(plain_plan()))
  lay_all(user, id, places("1: 1-4, 1: 10"))
  mason.send(Server.oversight.remove_stone(id, 2))
  _ = mason.send(Server.oversight.change_plan(id, Edit.of(plain_plan(), plain_plan(height: 7))))
  _ = mason.send(granting(id, builder_id, 1))
  mason.send(Server.oversight.save_design(id, 0, places("2: 1-4")))
  _ = user.send(Server.building.lay_ready(id, places("2: 1-4")))
  user.send(Server.diary.write(id, "Hello"))
  mason.send(Server.diary.erase_note(id, user.send(Server.diary.newest(id, none)).lines[0].id))

  low = mason.send(Server.towers.found(plain_plan(height: 2)))
  lay_all(user, low, places("1: 1-4, 2: 1-4"))
  mason.send(Server.oversight.raise_bell(low, Seen.of(plain_plan(height: 2))))
}
