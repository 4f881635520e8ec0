// The chief's list of accounts. For anyone else the query is refused, and they get the error page.
import icons { Icon }
import extra/data_table { DataTable }
import widgets/menus { Menu, MenuItem }
import widgets/toasts
import ../../src/people { Person }
import ../../src/roles { Role }
import ./layout { Field, Station }

view PeopleScreen() at "/people" in Station {
  live everyone = await Server.people.list()
  live columns = [
    data_table.column("name", "Name", also_shows: ["email"]),
    data_table.column("role", "Role"),
    data_table.column("standing", "Status", has_data: false),
    data_table.actions_column("Actions"),
  ]
  live table = data_table.table(@everyone, person => person.id, @columns, default_sort: "name")

  <title>"People"</title>
  <hgroup>
    <h1>"People"</h1>
    <p>"Observers save remarks and propose codes. A chief also keeps the code book."</p>
  </hgroup>
  <div class="with-aside">
    <div class="stack">
      <DataTable table={@table} label="People">
        view cell(person, field) {
          match field {
            "name" => <div class="stack person">
              {person.name}<small class="muted">{person.email}</small>
            </div>
            "role" => "{role_label(person.role)}"
            "standing" => <AccountStatus person={person}/>
            else => if person.may_change { <PersonMenu person={person}/> }
          }
        }
      </DataTable>
    </div>
    <aside class="card"><InviteForm/></aside>
  </div>
}

table role_label(role: Role) -> Str {
  :observer => "Observer"
  :chief    => "Chief"
}

view AccountStatus(person: Person) {
  if person.is_disabled {
    <span class="status danger">"Disabled"</span>
  } else if person.is_invited {
    <span class="status warning">"Invited"</span>
  } else {
    <span class="status success">"Active"</span>
  }
}

view PersonMenu(person: Person) {
  <Menu class="ghost icon" aria-label="Change {person.email}">
    view label() { <Icon name={icons.ellipsis}/> }
    for role in Role.all if role != person.role {
      <MenuItem on.click={await Server.people.set_role(person.id, role)}>
        "Make {role.name}"
      </MenuItem>
    }
    <MenuItem on.click={await Server.people.set_disabled(person.id, not person.is_disabled)}>
      if person.is_disabled { "Enable" } else { "Disable" }
    </MenuItem>
    if person.is_invited {
      <MenuItem on.click={await Server.people.withdraw(person.id)}>
        "Withdraw the invitation"
      </MenuItem>
    }
  </Menu>
}

view InviteForm() {
  <form
    on.submit={
      await Server.people.invite(form)
      form.reset()
      toasts.show("The invitation is on its way.", kind: :success)
    }
  >
    <h2>"Invite someone"</h2>
    <Field label="Their name" name="name" required autocomplete="off"/>
    <Field label="Their email" name="email" type="email" required autocomplete="off"/>
    <label>
      "Their role"
      <select name="role">
        for role in Role.all { <option value={role}>{role_label(role)}</option> }
      </select>
    </label>
    <p class="muted">"A chief can demote or disable any other chief, including you."</p>
    <button class="primary">"Invite"</button>
  </form>
}
