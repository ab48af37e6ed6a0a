// The party's accounts. Anyone below a quartermaster is refused, and gets the error page.
import avatar { Avatar }
import icons { Icon }
import widgets/menus
import widgets/toasts
import ../../src/account
import ../../src/people { Person }
import ../../src/roles { Role }
import ./form_parts { Field }
import ./layout { Shell }

view PeopleScreen() at "/people" in Shell {
  live everyone = await Server.people.list()
  live me = await Server.account.me()
  live is_leader = @me.role is :leader

  <title>"People"</title>
  <hgroup>
    <h1>"People"</h1>
    <p>
      "Members hand in counts and loads. A quartermaster also reviews them and keeps the map, and a leader also gives out roles."
    </p>
  </hgroup>
  <div class="columns">
    <ul class="list wide">
      for person in @everyone { <PersonRow person={person} is_leader={@is_leader}/> }
    </ul>
    <InvitationForm is_leader={@is_leader}/>
  </div>
}

view InvitationForm(is_leader: Bool) {
  <form
    class="card"
    on.submit={
      await Server.people.invite(form)
      form.reset()
      toasts.show("They'll get a link by email.", kind: :success)
    }
  >
    <h2>"Invite someone"</h2>
    <Field label="Their name" name="name" required autocomplete="off"/>
    <Field label="Their email" name="email" type="email" required autocomplete="off"/>
    <label>
      "Their role"
      <select name="role">
        for role in Role.all.filter(it => is_leader or it is :member) key role {
          <option value={role}>{role.name}</option>
        }
      </select>
    </label>
    if is_leader {
      <p class="muted">"A leader can demote or disable any other leader, including you."</p>
    }
    <button class="primary">"Invite"</button>
  </form>
}

view PersonRow(person: Person, is_leader: Bool) {
  <li tabindex="-1">
    <Avatar name={person.name}/>
    <div class="typed">{person.name}<small>{person.email}</small></div>
    if person.is_invited { <span class="badge warning">"invited"</span> }
    if person.is_disabled { <span class="badge danger">"disabled"</span> }
    <span class="badge" class.primary={person.role is not :member}>{person.role.name}</span>
    <PersonMenu person={person} is_leader={is_leader}/>
  </li>
}

view PersonMenu(person: Person, is_leader: Bool) {
  <menus.Menu
    class="ghost icon small"
    aria-label="Change {person.email}"
    disabled={not person.may_change}
  >
    view label() { <Icon name={icons.ellipsis}/> }
    for role in Role.all.filter(it => is_leader and it != person.role) key role {
      <menus.MenuItem on.click={await Server.people.set_role(person.id, role)}>
        "Make {role.name}"
      </menus.MenuItem>
    }
    <menus.MenuItem on.click={await Server.people.set_disabled(person.id, not person.is_disabled)}>
      if person.is_disabled { "Enable" } else { "Disable" }
    </menus.MenuItem>
    if person.is_invited {
      <menus.MenuItem on.click={await Server.people.withdraw(person.id)}>
        "Withdraw invitation"
      </menus.MenuItem>
    }
  </menus.Menu>
}
