// The manager's list of accounts. For anyone else the query is refused, and they get the error
// page.
import fields
import extra/data_table
import widgets/menus
import widgets/toasts
import ../../src/people { Person }
import ../../src/roles { Role }
import ./layout { Field, Shell }
import ./words

data PersonRow { name: Text, email: Text, role: Text, person: Person }

PersonRow is fields.Fields

view PeopleScreen() at "/people" in Shell {
  live everyone = await Server.people.list()
  live rows = @everyone.map(person => PersonRow {
    name: person.name,
    email: person.email,
    role: words.role(person.role),
    person,
  })

  live columns = [
    data_table.column("name", "Name"),
    data_table.column("email", "Email"),
    data_table.column("role", "Role"),
    data_table.actions_column("Manage", width: 110),
  ]
  live table =
    data_table.table(@rows, row => row.person.id, @columns, default_sort: "name", is_paged: false)

  <title>"People"</title>
  <header>
    <hgroup>
      <h1>"People"</h1>
      <p>"Field staff log bottles, researchers request mixtures, and managers pour them."</p>
    </hgroup>
  </header>
  <div class="with-aside">
    <data_table.Table table={@table} label="People">
      view cell(row, field) {
        match field {
          "name" => <PersonName person={row.person}/>
          "actions" => if row.person.may_change { <PersonMenu person={row.person}/> }
          else => "{@table.cell_text(row, field)}"
        }
      }
    </data_table.Table>
    <InviteForm/>
  </div>
}

view PersonName(person: Person) {
  "{person.name} "
  if person.is_invited { <span class="badge">"Invited"</span> }
  if person.is_disabled { <span class="badge danger">"Disabled"</span> }
}

view PersonMenu(person: Person) {
  <menus.Menu class="small" aria-label="Manage {person.email}">
    view label() { "Manage" }
    for role in Role.all key role {
      <menus.RadioItem
        checked={role == person.role}
        on.click={await Server.people.set_role(person.id, role)}
      >
        {words.role(role)}
      </menus.RadioItem>
    }
    <hr/>
    <menus.MenuItem on.click={await Server.people.set_disabled(person.id, not person.is_disabled)}>
      if person.is_disabled { "Enable" } else { "Disable" }
    </menus.MenuItem>
    if person.is_invited {
      <menus.MenuItem on.click={await Server.people.withdraw(person.id)}>
        "Withdraw the invitation"
      </menus.MenuItem>
    }
  </menus.Menu>
}

view InviteForm() {
  <form
    class="card"
    on.submit={
      await Server.people.invite(form)
      form.reset()
      toasts.show("Their invitation is on its way.", kind: :success)
    }
  >
    <h2>"Invite someone"</h2>
    <Field label="Their name" name="name" required autocomplete="off"/>
    <Field label="Their email" name="email" type="email" required autocomplete="off"/>
    <label>
      "Their role"
      <select name="role">
        for role in Role.all key role { <option value={role}>{words.role(role)}</option> }
      </select>
    </label>
    <small class="muted">"A manager can demote or disable any other manager, including you."</small>
    <button class="primary">"Invite"</button>
  </form>
}
