import test_tabs { BrowserTab, css }
import server/scenarios { anonymous, checkpoint, wait }
import ./account
import ./helpers/townspeople { id_of, invited, mailed_code, only_invited, signed_in }
import ./main { play }
import ./people
import ./reset

test "an admin invites someone as a mason, demotes them, and disables them"
    with scenarios, test_tabs {
  play(() => {
    (office, since) = (signed_in("admin").open_tab("/account"), checkpoint())
    office.click("People")
    office.type("Their name", "ann")
    office.type("Their email", "ann@example.com")
    office.type("Their role", "mason")
    office.click("Invite")
    anonymous().send(Server.reset.set_password(mailed_code("ann", since), "a-password"))

    ann = signed_in("ann")
    expect ann.send(Server.people.list()).size == 2
    office.click("Make ann@example.com builder")
    expect ann.send(Server.people.list()) fails e and e.kind is :forbidden
    office.click("Disable ann@example.com")
    expect ann.send(Server.people.list()) fails e and e.kind is :signed_out
  })
}

test "masons can't give a role, or change their equals or an admin" with scenarios {
  play(() => {
    ((ann, _), _) = (invited("ann", :mason), invited("bo", :mason))
    inviting = Server.people.invite("cy", "cy@example.com", :mason)
    expect ann.send(inviting) fails e and e.kind is :forbidden
    for person in ann.send(Server.people.list()) {
      expect ann.send(Server.people.set_disabled(person.id, true)) fails e and e.kind is :forbidden
    }
  })
}

test "an admin can disable another, even the first, but not themselves" with scenarios {
  play(() => {
    ((ann, ann_id), first) = (invited("ann", :admin), signed_in("admin"))
    ann.send(Server.people.set_disabled(id_of(ann, "admin"), true))
    expect first.send(Server.people.list()) fails e and e.kind is :signed_out
    expect ann.send(Server.people.set_disabled(ann_id, true)) fails e and e.kind is :forbidden
  })
}

fn can_sign_in(name: Str) -> Bool {
  anonymous().post_call(Server.account.sign_in("{name}@example.com", "a-password")).status() < 300
}

test "a mason sees who is disabled, and only an admin lets them back" with scenarios, test_tabs {
  play(() => {
    (admin, mabel) = (signed_in("admin"), invited("mabel", :mason).0)
    (ann_id, bo_id, cy_id) = (invited("ann").1, invited("bo").1, only_invited("cy"))
    _ = only_invited("di")
    for id in [ann_id, cy_id] { admin.send(Server.people.set_disabled(id, true)) }
    tab = mabel.open_tab("/people")
    tab.click("Disable bo@example.com")

    for id in [ann_id, bo_id, cy_id] {
      expect mabel.send(Server.people.set_disabled(id, false)) fails e and e.kind is :forbidden
    }

    expect mabel.send(Server.people.withdraw(cy_id)) fails e and e.kind is :forbidden
    expect not can_sign_in("ann") and not can_sign_in("bo")
    expect tab.texts(css("main li small")) == [
      "admin",
      "mason",
      "builder, disabled",
      "builder, disabled",
      "builder, invited, disabled",
      "builder, invited",
    ]
    expect tab.texts(css("main li button")) == ["Disable", "Delete"]
    tab.click("Delete di@example.com")

    office = admin.open_tab("/people")
    for control in ["Enable ann", "Enable bo", "Delete cy"] {
      wait(3s)
      office.click("{control}@example.com")
    }

    expect can_sign_in("ann") and can_sign_in("bo")
    expect admin.send(Server.people.list()).map(it => it.name) == ["Admin", "mabel", "ann", "bo"]
  })
}

type Attempt = enable | delete | invite_again | give_role | ask_for_link | use_old_link | join_again

test "a ban outlasts whatever a mason and the banned person try" (
  has_joined: Bool,
  attempts: [Attempt; 4],
) with scenarios {
  set_time_limit(2m)
  play(() => {
    (admin, mabel) = (signed_in("admin"), invited("mabel", :mason).0)
    (since, email) = (checkpoint(), Text("ann@example.com"))
    id = if has_joined { invited("ann").1 } else { only_invited("ann") }
    using_link = Server.reset.set_password(mailed_code("ann", since), "a-password")
    admin.send(Server.people.set_disabled(id, true))
    banned = admin.send(Server.people.list())

    for attempt in attempts {
      _ = match attempt {
        :enable => mabel.post_call(Server.people.set_disabled(id, false))
        :delete => mabel.post_call(Server.people.withdraw(id))
        :invite_again => mabel.post_call(Server.people.invite("Ann", email, :builder))
        :give_role => mabel.post_call(Server.people.set_role(id, :builder))
        :ask_for_link => anonymous().post_call(Server.reset.send_link(email))
        :use_old_link => anonymous().post_call(using_link)
        :join_again => {
          _ = anonymous().post_call(Server.account.join("Ann", email, "a-password", none))
          wait(20s)
          code = mailed_code("ann", since)
          anonymous().post_call(Server.account.join("Ann", email, "a-password", code))
        }
      }

      expect admin.send(Server.people.list()) == banned
    }

    expect not can_sign_in("ann")
  })
}

// The buttons in someone's row on People.
fn offers_in(tab: BrowserTab, name: Str) -> Text {
  tab.texts(css("main li button[aria-label*=' {name}@']")).join(", ")
}

test "People offers a mason and an admin just what each may do to each account"
    with scenarios, test_tabs {
  play(() => {
    (admin, mabel) = (signed_in("admin"), invited("mabel", :mason).0)
    _ = (invited("al", :admin), invited("max", :mason), invited("ann"), only_invited("cy"))
    for id in [invited("bo").1, only_invited("di"), invited("mo", :mason).1] {
      admin.send(Server.people.set_disabled(id, true))
    }

    (mabels, office) = (mabel.open_tab("/people"), admin.open_tab("/people"))
    for (name, to_mason, to_admin) in [
      ("admin", "", "Rename"),
      ("al", "", "Rename, Make builder, Make mason, Disable"),
      ("mabel", "", "Rename, Make builder, Make admin, Disable"),
      ("max", "", "Rename, Make builder, Make admin, Disable"),
      ("mo", "", "Rename, Make builder, Make admin, Enable"),
      ("ann", "Disable", "Rename, Make mason, Make admin, Disable"),
      ("bo", "", "Rename, Make mason, Make admin, Enable"),
      ("cy", "Disable, Delete", "Rename, Make mason, Make admin, Disable, Delete"),
      ("di", "", "Rename, Make mason, Make admin, Enable, Delete"),
    ] {
      expect offers_in(mabels, name) == to_mason and offers_in(office, name) == to_admin
    }

    expect mabels.texts(css("select option")) == ["builder"]
    expect office.texts(css("select option")) == ["builder", "mason", "admin"]
    warning = "An admin can demote or disable any other admin, including you."
    expect office.is_visible(warning) and not mabels.is_visible(warning)
  })
}
