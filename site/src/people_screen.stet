// The booksellers' list of accounts. For anyone else the query is refused, and they get the error
// page.
import icons { Icon }
import extra/data_table { DataTable, FilterOption, column }
import widgets/menus { Menu, MenuItem }
import ../../share/direction { isolated }
import ../../src/account
import ../../src/people { Person }
import ../../src/roles { Role }
import ./desk { Desk }
import ./layout { Field }

table role_label(role: Role) -> Str {
  :member => "reader"
  :staff  => "bookseller"
  :admin  => "admin"
}

view PeopleScreen() at "/desk/people" in Desk {
  live everyone = await Server.people.list()
  live is_admin = await Server.account.is_admin()
  live role_options = Role.all.map(it => FilterOption { value: it.name, label: role_label(it) })
  live columns = [
    column("name", "Name"),
    column("email", "Email"),
    column("role", "Role", filter: true, options: @role_options),
    data_table.actions_column("Manage"),
  ]
  live table = data_table.table(@everyone, person => person.id, @columns, default_sort: "name")

  <title>"People"</title>
  <DataTable table={@table} label="People">
    view cell(person, field) {
      match field {
        "name" => <NameCell person={person}/>
        "actions" => if person.may_change { <PersonMenu person={person} is_admin={@is_admin}/> }
        else => "{isolated(@table.cell_text(person, field))}"
      }
    }
  </DataTable>
  <h2>"Invite someone"</h2>
  <InvitationForm is_admin={@is_admin}/>
}

view NameCell(person: Person) {
  <span class="row">
    {isolated(person.name)}
    if person.is_invited { <span class="badge">"Invited"</span> }
    if person.is_disabled { <span class="badge danger">"Disabled"</span> }
  </span>
}

view PersonMenu(person: Person, is_admin: Bool) {
  <Menu class="ghost icon" aria-label="Manage {person.email}">
    view label() { <Icon name={icons.ellipsis}/> }
    for role in Role.all.filter(it => is_admin and it != person.role) key role {
      <MenuItem on.click={Server.people.set_role(person.id, role)}>
        "Make {role_label(role)}"
      </MenuItem>
    }
    <MenuItem on.click={Server.people.set_disabled(person.id, not person.is_disabled)}>
      if person.is_disabled { "Enable" } else { "Disable" }
    </MenuItem>
    if person.is_invited {
      <MenuItem on.click={Server.people.withdraw(person.id)}>"Withdraw the invitation"</MenuItem>
    }
  </Menu>
}

view InvitationForm(is_admin: Bool) {
  <form
    class="card short-form"
    on.submit={
      await Server.people.invite(form)
      form.reset()
    }
  >
    <Field label="Their name" name="name" required autocomplete="off"/>
    <Field label="Their email" name="email" type="email" required autocomplete="off"/>
    <label>
      "Their role"
      <select name="role">
        for role in Role.all.filter(it => is_admin or it is :member) key role {
          <option value={role}>{role_label(role)}</option>
        }
      </select>
    </label>
    if is_admin {
      <p class="muted">"An admin can demote or disable any other admin, including you."</p>
    }
    <button class="primary">"Invite"</button>
  </form>
}
