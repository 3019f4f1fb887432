// The list of accounts, for game masters and the organizer. For anyone else the query is refused,
// and they get the error page.
import avatar { Avatar }
import icons { Icon }
import widgets/dialog
import widgets/menus
import ../../share/roles { Role }
import ../../src/account
import ../../src/people { Person }
import ./layout { Field, Shell }

view PeopleScreen() at "/people" in Shell {
  live everyone = await Server.people.list()
  live me = await Server.account.me()

  <title>"People"</title>
  <main class="flow">
    <header>
      <hgroup>
        <h1>"People"</h1>
        <p>"Anyone can create an account, but a player sees nothing until they have a seat."</p>
      </hgroup>
      <a class="button" href="/parties">"Parties and seats"</a>
    </header>
    <div class="columns">
      <ul class="list wide">
        for person in @everyone {
          <PersonRow person={person}/>
        }
      </ul>
      <InvitationForm is_organizer={@me.is_organizer}/>
    </div>
  </main>
}

view InvitationForm(is_organizer: Bool) {
  <form
    class="card"
    on.submit={
      await Server.people.invite(form)
      form.reset()
    }
  >
    <h2>"Invite someone"</h2>
    <Field label="Their name" name="name" required autocomplete="off"/>
    <Field label="Their email" name="email" type="email" required autocomplete="off"/>
    <label>
      "Their role"
      <select name="role">
        for role in Role.all.filter(it => is_organizer or it is :player) key role {
          <option value={role}>{role.title()}</option>
        }
      </select>
    </label>
    if is_organizer { <small class="muted">{what_it_allows(:organizer)}</small> }
    <button class="primary">"Invite"</button>
  </form>
}

table what_it_allows(role: Role) -> Str {
  :player      => "A player sees only what their party knows, and can't run a party."
  :game_master => "A game master can read every secret, and every party's story."
  :organizer   => "An organizer makes rulings, and can demote or disable any other, including you."
}

view PersonRow(person: Person) {
  fn set_role(role: Role) {
    question = "Make {person.name} {role.with_article()}?"
    if await dialog.confirm(question, what_it_allows(role), accept: "Change role") {
      await Server.people.set_role(person.id, role)
    }
  }

  <li tabindex="-1">
    <Avatar name={person.name}/>
    <div><strong>{person.name}</strong><small>"{person.role.title()} · {person.email}"</small></div>
    if person.is_invited { <span class="badge">"Invited"</span> }
    if person.is_disabled { <span class="badge danger">"Disabled"</span> }
    if person.may_change or person.may_withdraw {
      <menus.Menu class="ghost icon" aria-label="Change {person.email}">
        view label() { <Icon name={icons.ellipsis}/> }
        if person.may_change {
          for role in Role.all.filter(it => it != person.role) key role {
            <menus.MenuItem on.click={await set_role(role)}>
              "Make {role.with_article()}"
            </menus.MenuItem>
          }
          <menus.MenuItem
            on.click={await Server.people.set_disabled(person.id, not person.is_disabled)}
          >
            if person.is_disabled { "Enable" } else { "Disable" }
          </menus.MenuItem>
        }
        if person.may_withdraw {
          <menus.MenuItem on.click={await Server.people.withdraw(person.id)}>
            "Withdraw the invitation"
          </menus.MenuItem>
        }
      </menus.Menu>
    }
  </li>
}
