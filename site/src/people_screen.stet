// The masons' list of accounts. For anyone else the query is refused, and they get the error page.
import editing { Draft }
import icons { Icon }
import widgets/dialog
import ../../src/people { Naming, Person }
import ./layout { Field, Shell }
import ./user_text { NameNotices, UserText }

view PeopleScreen() at "/people" in Shell {
  live everyone = await Server.people.list()
  live roles_to_invite = await Server.people.roles_to_invite()
  var renaming_id: Text? = none

  <title>"People"</title>
  <main class="flow narrow">
    <h1>"People"</h1>
    <ul class="list">
      for person in @everyone {
        <PersonRow person={person} on.rename={@renaming_id = person.id}/>
      }
    </ul>
    if @everyone.first_where(it => @renaming_id == it.id and it.offers.may_rename) is some(person) {
      <RenameDialog key={person.id} person={person} on.close={@renaming_id = none}/>
    }
    <h2>"Invite someone"</h2>
    <form
      class="card"
      on.submit={
        await Server.people.invite(form)
        form.reset()
      }
    >
      <Field label="Their name" name="name" required autocomplete="off"/>
      <Field label="Their email" name="email" type="email" required autocomplete="off"/>
      <label>
        "Their role"
        <select name="role">
          for role in @roles_to_invite key role {
            <option value={role}>{role.name}</option>
          }
        </select>
      </label>
      if @roles_to_invite.has(:admin) {
        <p class="muted">"An admin can demote or disable any other admin, including you."</p>
      }
      <button class="primary">"Invite"</button>
    </form>
  </main>
}

view PersonRow(person: Person, on.rename) {
  <li tabindex="-1">
    <div>
      <div><UserText text={person.name}/></div>
      <div class="badge address"><Icon name={icons.mail}/>{person.email}</div>
      <small>
        {person.role.name}
        if person.is_invited { ", invited" }
        if person.is_disabled { ", disabled" }
      </small>
    </div>
    if person.offers.may_rename {
      <button aria-label="Rename {person.email}" on.click={on.rename()}>"Rename"</button>
    }
    for role in person.offers.roles_to_give key role {
      <button
        aria-label="Make {person.email} {role.name}"
        on.click={await Server.people.set_role(person.id, role)}
      >
        "Make {role.name}"
      </button>
    }
    if person.offers.may_set_disabled {
      verb = if person.is_disabled { "Enable" } else { "Disable" }
      <button
        aria-label="{verb} {person.email}"
        on.click={await Server.people.set_disabled(person.id, not person.is_disabled)}
      >
        {verb}
      </button>
    }
    if person.offers.may_withdraw {
      <button aria-label="Delete {person.email}" on.click={await Server.people.withdraw(person.id)}>
        "Delete"
      </button>
    }
  </li>
}

view RenameDialog(person: Person, on.close) {
  var draft = Draft.of(Naming { name: person.name })

  <dialog.Dialog aria-label="Rename" on.close={on.close()}>
    <form
      edits={edit @draft}
      key={person.id}
      on.submit={
        await Server.people.rename(person.id, form)
        on.close()
      }
    >
      <h2>"Rename {person.email}"</h2>
      <div>
        <Field
          label="Their new name"
          value={edit @draft.name}
          required
          autocomplete="off"
          autofocus
        />
        <NameNotices/>
      </div>
      <footer>
        <button type="button" on.click={on.close()}>"Cancel"</button>
        <button class="primary">"Save"</button>
      </footer>
    </form>
  </dialog.Dialog>
}
