// The staff's list of accounts. For anyone else the query is refused, and they get the error page.
import widgets/dialog
import widgets/toasts
import ../../src/account
import ../../src/people { Person }
import ../../src/roles { Role }
import ./layout { AccountLayout, QuotableField }

view PeopleScreen() at "/people" in AccountLayout {
  live everyone = await Server.people.list()
  live is_admin = await Server.account.is_admin()

  <title>"People"</title>
  <nav><a href="/account">"Back"</a></nav>
  <h1>"People"</h1>
  <ul class="list card">
    for person in @everyone { <PersonRow person={person} is_admin={@is_admin}/> }
  </ul>
  <h2>"Invite someone"</h2>
  <form
    class="card short-form"
    on.submit={
      await Server.people.invite(form)
      form.reset()
    }
  >
    <QuotableField label="Their name" name="name" required autocomplete="off"/>
    <QuotableField label="Their email" name="email" type="email" required autocomplete="off"/>
    <label>
      "Their role"
      <select name="role">
        for role in Role.all.filter(it => @is_admin or it is :member) key role {
          <option value={role}>{role.name}</option>
        }
      </select>
    </label>
    if @is_admin {
      <p class="muted">"An admin can demote or disable any other admin, including you."</p>
    }
    <button class="primary">"Invite"</button>
  </form>
}

view PersonRow(person: Person, is_admin: Bool) {
  fn remove_from_teams() {
    question = "Remove {person.name} from their teams?"
    detail = "Their topics and votes stay. If they're a team's only facilitator, its longest-standing enabled member takes over, and if it has none, they stay. Enabling them won't put them back."
    if await dialog.confirm(question, detail, accept: "Remove", is_destructive: true) {
      await Server.people.remove_from_teams(person.id)
      toasts.show(
        "{person.name} has been removed, except where nobody could take over.",
        kind: :success,
      )
    }
  }

  <li tabindex="-1">
    <div>
      "{person.name} ({person.email})"
      <small>
        {person.role.name}
        if person.is_invited { ", invited" }
      </small>
    </div>
    if person.may_change {
      for role in Role.all.filter(it => is_admin and it != person.role) key role {
        <button
          aria-label="Make {person.email} {role.name}"
          on.click={await Server.people.set_role(person.id, role)}
        >
          "Make {role.name}"
        </button>
      }
      verb = if person.is_disabled { "Enable" } else { "Disable" }
      <button
        aria-label="{verb} {person.email}"
        on.click={await Server.people.set_disabled(person.id, not person.is_disabled)}
      >
        {verb}
      </button>
      if is_admin and person.is_disabled {
        <button
          aria-label="Remove from their teams: {person.email}"
          on.click={await remove_from_teams()}
        >
          "Remove from their teams"
        </button>
      }
      if person.is_invited {
        <button
          aria-label="Delete {person.email}"
          on.click={await Server.people.withdraw(person.id)}
        >
          "Delete"
        </button>
      }
    }
  </li>
}
