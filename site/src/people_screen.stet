// The stewards' list of accounts. Anyone else is refused, and gets the error page.
import avatar { Avatar }
import fields
import icons { Icon }
import extra/data_table { DataTable }
import widgets/menus
import widgets/toasts
import ../../src/account
import ../../src/people { Person }
import ../../src/roles { Role }
import ./layout { Field, Shell }

view PeopleScreen() at "/people" in Shell {
  live everyone = await Server.people.list()
  live is_admin = await Server.account.is_admin()

  <title>"People"</title>
  <hgroup>
    <h1>"People"</h1>
    <p>
      "Chemists compete, and stewards prepare the vials. Admins are stewards who also invite people and give out roles, and can demote or disable each other."
    </p>
  </hgroup>
  if @is_admin { <InviteForm/> }
  <PeopleTable everyone={@everyone} is_admin={@is_admin}/>
}

view InviteForm() {
  <form
    class="card"
    style.max-width="none"
    on.submit={
      await Server.people.invite(form)
      form.reset()
      toasts.show("Their invitation is on its way.", kind: :success)
    }
  >
    <div class="fields">
      <Field label="Their name" name="name" required autocomplete="off"/>
      <Field label="Their email" name="email" type="email" required autocomplete="off"/>
      <label>
        "Their role"
        <select name="role">
          for role in Role.all key role {
            <option value={role}>{role.name}</option>
          }
        </select>
      </label>
    </div>
    <button class="primary">"Invite"</button>
  </form>
}

data Row { person: Person }

Row is fields.Fields

view PeopleTable(everyone: List<Person>, is_admin: Bool) {
  live columns = [
    data_table.column("person.name", "Name", also_shows: ["person.email"]),
    data_table.column("person.role", "Role", filter: true),
    data_table.column("status", "Status", has_data: false),
    data_table.actions_column("Actions"),
  ]
  live rows = everyone.map(person => Row { person })
  live table = data_table.table(@rows, row => row.person.id, @columns, default_sort: "person.name")

  <DataTable table={@table} label="Accounts">
    view cell(row, field) {
      match field {
        "person.name" => <span class="row">
          <Avatar name={row.person.name}/>
          <span>{row.person.name}<small>{row.person.email}</small></span>
        </span>
        "status" if row.person.is_disabled => <span class="status danger">"Disabled"</span>
        "status" if row.person.is_invited => <span class="status warning">"Invited"</span>
        "status" => <span class="status success">"Active"</span>
        "actions" => if row.person.may_change and (is_admin or may_disable_or_enable(row.person)) {
          <PersonMenu person={row.person} is_admin={is_admin}/>
        }
        else => "{@table.cell_text(row, field)}"
      }
    }
  </DataTable>
}

fn may_disable_or_enable(person: Person) -> Bool { person.is_disabled or not person.is_invited }

view PersonMenu(person: Person, is_admin: Bool) {
  <menus.Menu class="ghost icon small" aria-label="Change {person.email}">
    view label() { <Icon name={icons.ellipsis}/> }
    for role in Role.all.filter(it => is_admin and it != person.role) key role {
      <menus.MenuItem on.click={Server.people.set_role(person.id, role)}>
        "Make {role.name}"
      </menus.MenuItem>
    }
    if may_disable_or_enable(person) {
      <menus.MenuItem on.click={Server.people.set_disabled(person.id, not person.is_disabled)}>
        if person.is_disabled { "Enable" } else { "Disable" }
      </menus.MenuItem>
    }
    if is_admin and person.is_invited {
      <menus.MenuItem on.click={Server.people.withdraw(person.id)}>
        "Withdraw invitation"
      </menus.MenuItem>
    }
  </menus.Menu>
}
