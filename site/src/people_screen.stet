// The agency's team. For a reviewer the query is refused, and they get the error page.
import avatar { Avatar }
import ../../src/account
import ../../src/people { Person }
import ../../src/roles { Role }
import ./layout { Field, Shell }

const team_roles: List<Role> = [:staff, :admin]

view PeopleScreen() at "/team" in Shell {
  live everyone = await Server.people.list()
  live me = await Server.account.me()

  <title>"Team"</title>
  <main class="flow">
    <hgroup>
      <h1>"Team"</h1>
      <p>"Everyone here can write and publish for every client, and nobody here can approve."</p>
    </hgroup>
    <div class="columns">
      <section class="wide">
        <ul class="list">
          for person in @everyone { <PersonRow person={person}/> }
        </ul>
      </section>
      if @me.is_admin { <section><InviteForm/></section> }
    </div>
  </main>
}

view InviteForm() {
  <form
    on.submit={
      await Server.people.invite(form)
      form.reset()
    }
  >
    <h2>"Invite a colleague"</h2>
    <Field label="Their name" name="name" required autocomplete="off"/>
    <Field label="Their email" name="email" type="email" required autocomplete="off"/>
    <label>
      "Their role"
      <select name="role">
        for role in team_roles key role { <option value={role}>{role.name}</option> }
      </select>
    </label>
    <p class="muted">"An admin can demote or disable any other admin, including you."</p>
    <button class="primary">"Invite"</button>
  </form>
}

view PersonRow(person: Person) {
  <li tabindex="-1">
    <Avatar name={person.name}/>
    <div>
      "{person.name} ({person.email})"
      <small>
        {person.role.name}
        if person.is_invited { ", invited" }
        if person.is_disabled { ", disabled" }
      </small>
    </div>
    if person.may_change {
      for role in team_roles.filter(it => it != person.role) key role {
        <button
          class="ghost small"
          aria-label="Make {person.email} {role.name}"
          on.click={await Server.people.set_role(person.id, role)}
        >
          "Make {role.name}"
        </button>
      }
      verb = if person.is_disabled { "Enable" } else { "Disable" }
      <button
        class="ghost small"
        aria-label="{verb} {person.email}"
        on.click={await Server.people.set_disabled(person.id, not person.is_disabled)}
      >
        {verb}
      </button>
      if person.is_invited {
        <button
          class="ghost small"
          aria-label="Delete {person.email}"
          on.click={await Server.people.withdraw(person.id)}
        >
          "Delete"
        </button>
      }
    }
  </li>
}
