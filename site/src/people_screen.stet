// The curators' list of accounts. For anyone else the query is refused, and they get the error
// page.
import icons { Icon }
import unicode
import extra/data_table { DataTable, column }
import widgets/dialog
import widgets/menus
import ../../share/roles { Role }
import ../../src/account { UserName }
import ../../src/people { Person }
import ./layout { Field, Shell }

view PeopleScreen() at "/people" in Shell {
  live everyone = await Server.people.list()
  live is_admin = await Server.account.is_admin()
  live columns = [
    column("name", "Name"),
    column("email", "Email"),
    column("role", "Role", filter: true),
    data_table.actions_column("Changes"),
  ]
  live table = data_table.table(@everyone, person => person.id, @columns, default_sort: "name")
  var is_inviting = false

  <title>"People"</title>
  <header>
    <hgroup>
      <h1>"People"</h1>
      <p>"A scholar reads nothing until they're granted pages. Curators read everything."</p>
    </hgroup>
    <button class="primary" on.click={@is_inviting = true}>
      <Icon name={icons.plus}/>"Invite someone"
    </button>
  </header>
  <DataTable table={@table} label="Accounts">
    view cell(person, field) {
      match field {
        "name" => <NameCell person={person}/>
        "actions" => if person.may_change { <ChangeMenu person={person} is_admin={@is_admin}/> }
        else => "{@table.cell_text(person, field)}"
      }
    }
  </DataTable>
  if @is_inviting {
    <InviteDialog everyone={@everyone} is_admin={@is_admin} on.close={@is_inviting = false}/>
  }
}

view NameCell(person: Person) {
  <span class="row">
    <bdi>{person.name}</bdi>
    if person.is_invited { <span class="badge">"Invited"</span> }
    if person.is_disabled { <span class="badge warning">"Disabled"</span> }
  </span>
}

view ChangeMenu(person: Person, is_admin: Bool) {
  <menus.Menu class="ghost icon" aria-label="Change {person.email}">
    view label() { <Icon name={icons.ellipsis}/> }
    for role in Role.all.filter(it => is_admin and it != person.role) key role {
      <menus.MenuItem on.click={await change_role(person, role)}>"Make {role.name}"</menus.MenuItem>
    }
    <menus.MenuItem on.click={await Server.people.set_disabled(person.id, not person.is_disabled)}>
      if person.is_disabled { "Enable" } else { "Disable" }
    </menus.MenuItem>
    if person.is_invited {
      <menus.MenuItem on.click={await withdraw(person)}>"Withdraw the invitation"</menus.MenuItem>
    }
  </menus.Menu>
}

fn change_role(person: Person, role: Role) {
  if person.role.outranks(role) {
    await Server.people.lower_role(person.id, role)
  } else if await agrees_to_raise(person, role) {
    await Server.people.set_role(person.id, role)
  }
}

fn agrees_to_raise(person: Person, role: Role) -> Bool {
  await dialog.confirm(
    "Make {person.email} {if role is :admin { "an" } else { "a" }} {role.name}?",
    detail: "They'll be able to {powers_of(role)}.",
    accept: "Make {role.name}",
    is_destructive: true,
  )
}

table powers_of(role: Role) -> Str {
  :scholar => "read the pages that they're granted"
  :curator => "read and change every page, rearrange volumes, and invite scholars and grant them pages"
  :admin   => "read and change every page, and give out roles. That includes demoting or disabling you"
}

fn withdraw(person: Person) {
  is_sure = await dialog.confirm(
    "Withdraw the invitation to {person.email}?",
    detail: "Any grants to them will be revoked.",
    accept: "Withdraw",
    is_destructive: true,
  )
  if is_sure { await Server.people.withdraw(person.id) }
}

view InviteDialog(everyone: List<Person>, is_admin: Bool, on.close) {
  // A second invitation sets their role afresh, so it can raise it.
  fn invite(name: UserName, email: Text, role: Role) {
    if everyone.first_where(it => unicode.equals_no_case(it.email, email.trim())) is some(person)
        and person.is_invited
        and role.outranks(person.role) {
      if not await agrees_to_raise(person, role) { return }
    }

    await Server.people.invite(name, email, role)
    await on.close()
  }

  <dialog.Dialog aria-label="An invitation" on.close={on.close()}>
    <form on.submit={await invite(form)}>
      <h2>"An invitation"</h2>
      <Field label="Their name" name="name" dir="auto" required autocomplete="off"/>
      <Field label="Their email" name="email" type="email" required autocomplete="off"/>
      <label>
        "Their role"
        <select name="role">
          for role in Role.all.filter(it => is_admin or it is :scholar) key role {
            <option value={role}>{role.name}</option>
          }
        </select>
      </label>
      if is_admin {
        <p class="muted">"An admin can demote or disable any other admin, including you."</p>
      }
      <footer>
        <button type="button" on.click={on.close()}>"Cancel"</button>
        <button class="primary">"Invite"</button>
      </footer>
    </form>
  </dialog.Dialog>
}
