// The staff's list of accounts. For anyone else the query is refused, and they get the error page.
import fields
import icons { Icon }
import extra/data_table { DataTable }
import widgets/dialog
import widgets/menus
import ../../src/account
import ../../src/people { Person }
import ../../src/roles { Role }
import ./layout { Field }
import ./shell { Shell }

data PersonRow { id: Text, name: Text, email: Text, role: Text, status: Text }

PersonRow is fields.Fields

fn PersonRow.new(person: Person) -> PersonRow {
  status = if person.is_disabled {
    "Disabled"
  } else if person.is_invited {
    "Invited"
  } else {
    "Active"
  }

  PersonRow {
    id: person.id,
    name: person.name,
    email: person.email,
    role: title(person.role),
    status,
  }
}

table title(role: Role) -> Str {
  :illustrator => "Illustrator"
  :gardener    => "Gardener"
  :coordinator => "Coordinator"
}

view PeopleScreen() at "/people" in Shell {
  live everyone = await Server.people.list()
  live me = await Server.account.me()
  live is_coordinator = @me.role is :coordinator
  live rows = @everyone.map(person => PersonRow(person))
  live columns = [
    data_table.column("name", "Name"),
    data_table.column("email", "Email"),
    data_table.column("role", "Role", filter: true),
    data_table.column("status", "Status", filter: true),
    data_table.actions_column("Actions"),
  ]
  live table = data_table.table(@rows, row => row.id, @columns)

  <title>"People"</title>
  <h1>"People"</h1>
  <DataTable table={@table} label="Accounts">
    view cell(row, field) {
      if field != "actions" {
        "{@table.cell_text(row, field)}"
      } else if @everyone.first_where(it => it.id == row.id and it.may_change) is some(person) {
        <PersonMenu person={person} is_coordinator={@is_coordinator}/>
      }
    }
  </DataTable>
  <InvitationForm is_coordinator={@is_coordinator}/>
}

view InvitationForm(is_coordinator: Bool) {
  <form
    class="card short-form"
    on.submit={
      await Server.people.invite(form)
      form.reset()
    }
  >
    <h2>"Invite someone"</h2>
    <Field label="Their name" name="name" required autocomplete="off"/>
    <Field label="Their email" name="email" type="email" required autocomplete="off"/>
    <label>
      "Their role"
      <select name="role">
        for role in Role.all.filter(it => is_coordinator or it is :illustrator) key role {
          <option value={role}>{title(role)}</option>
        }
      </select>
    </label>
    if is_coordinator {
      <p class="muted">"A coordinator can demote or disable any other, including you."</p>
    }
    <button class="primary">"Invite"</button>
  </form>
}

view PersonMenu(person: Person, is_coordinator: Bool) {
  action give_role(role: Role) {
    skip if running

    if await is_confirmed(person, "Make {person.name} a {role.name}?") {
      await Server.people.set_role(person.id, role)
    }
  }

  action set_disabled(is_disabled: Bool) {
    skip if running

    if is_disabled and not await is_confirmed(person, "Disable {person.name}'s account?") { return }
    await Server.people.set_disabled(person.id, is_disabled)
  }

  <menus.Menu class="ghost icon" aria-label="Manage {person.email}">
    view label() { <Icon name={icons.ellipsis}/> }
    for role in Role.all.filter(it => is_coordinator and it != person.role) key role {
      <menus.MenuItem on.click={give_role(role)}>"Make {role.name}"</menus.MenuItem>
    }
    <menus.MenuItem on.click={set_disabled(not person.is_disabled)}>
      if person.is_disabled { "Enable" } else { "Disable" }
    </menus.MenuItem>
    if person.is_invited {
      <menus.MenuItem on.click={await Server.people.withdraw(person.id)}>
        "Withdraw invitation"
      </menus.MenuItem>
    }
  </menus.Menu>
}

// Only an illustrator stands to lose anything, so there's no question for anyone else.
fn is_confirmed(person: Person, question: Text) -> Bool {
  if person.role is not :illustrator { return true }
  detail = "Their visits will be cleared. Their drawings stay, and their other claims will show as at risk."
  await dialog.confirm(question, detail, accept: "Go ahead")
}
