// The roofers' list of accounts. For anyone else the query is refused, and they get the error page.
import avatar { Avatar }
import icons { Icon }
import widgets/menus
import widgets/toasts
import ../../share/words { isolated }
import ../../src/account
import ../../src/people { Person }
import ../../src/roles { Role }
import ./layout { Field, Shell }

view PeopleScreen() at "/people" in Shell {
  live everyone = await Server.people.list()
  live is_owner = await Server.account.is_owner()

  <title>"People"</title>
  <main class="flow">
    <hgroup>
      <h1>"People"</h1>
      <p>"Roofers see every proposal and its costs. Customers see only what's issued to them."</p>
    </hgroup>
    <div class="beside">
      <ul class="list people">
        for person in @everyone { <PersonRow person={person} is_owner={@is_owner}/> }
      </ul>
      <InviteForm is_owner={@is_owner}/>
    </div>
  </main>
}

view InviteForm(is_owner: Bool) {
  <form
    class="card"
    on.submit={
      _ = await Server.people.invite(form)
      form.reset()
    }
  >
    <h2>"Invite someone"</h2>
    <Field label="Their name" name="name" required autocomplete="off"/>
    <Field label="Their email" name="email" type="email" required autocomplete="off"/>
    <label>
      "Their role"
      <select name="role">
        for role in Role.all.filter(it => is_owner or it is :customer) key role {
          <option value={role}>{role.name}</option>
        }
      </select>
    </label>
    if is_owner {
      <p class="muted">"An owner can demote or disable any other owner, including you."</p>
    }
    <button class="primary">"Invite"</button>
  </form>
}

view PersonRow(person: Person, is_owner: Bool) {
  <li tabindex="-1">
    <Avatar name={person.name}/>
    <div>{isolated(person.name)} <small>{person.email}</small></div>
    if person.is_invited { <span class="badge warning">"invited"</span> }
    if person.is_disabled { <span class="badge danger">"disabled"</span> }
    <span class="badge" class.primary={person.role != :customer}>{person.role.name}</span>
    if person.may_change { <PersonMenu person={person} is_owner={is_owner}/> }
  </li>
}

view PersonMenu(person: Person, is_owner: Bool) {
  <menus.Menu class="ghost icon" aria-label="Change {person.email}">
    view label() { <Icon name={icons.ellipsis}/> }
    for role in Role.all.filter(it => is_owner and it != person.role) key role {
      <menus.MenuItem on.click={Server.people.set_role(person.id, role)}>
        "Make {role.name}"
      </menus.MenuItem>
    }
    <menus.MenuItem on.click={Server.people.set_disabled(person.id, not person.is_disabled)}>
      if person.is_disabled { "Enable" } else { "Disable" }
    </menus.MenuItem>
    if person.is_invited {
      <menus.MenuItem
        on.click={
          _ = await Server.people.invite(person.name, person.email, person.role)
          toasts.show("A new link is on its way to {isolated(person.email)}.")
        }
      >
        "Invite again"
      </menus.MenuItem>
      <menus.MenuItem on.click={Server.people.withdraw(person.id)}>
        "Withdraw invitation"
      </menus.MenuItem>
    }
  </menus.Menu>
}
