// The coach's list of accounts. For anyone else the query is refused, and they get the error page.
import fields
import icons { Icon }
import extra/data_table
import widgets/dialog
import widgets/menus { Menu, MenuItem }
import ../../src/account
import ../../src/people { Person }
import ../../src/roles { Role }
import ./layout { Field, NameTag, Shell }

// The search only reads a row's fields, so these hold the words that the cells show.
data Row { person: Person, invited: Text?, disabled: Text? }
Row is fields.Fields

fn Row.new(person: Person) -> Row {
  Row {
    person,
    invited: if person.is_invited { "Invited" } else { none },
    disabled: if person.is_disabled { "Disabled" } else { none },
  }
}

view PeopleScreen() at "/people" in Shell {
  live everyone = await Server.people.list()
  live me = await Server.account.me()
  live rows = @everyone.map(person => Row(person))
  live columns = [
    data_table.column("person.name", "Name", also_shows: ["invited", "disabled"]),
    data_table.column("person.email", "Email"),
    data_table.column("person.role", "Role", filter: true),
    data_table.actions_column("Change"),
  ]
  live table = data_table.table(@rows, row => row.person.id, @columns, default_sort: "person.name")
  var is_adding = false

  <title>"People"</title>
  <header>
    <hgroup>
      <h1>"People"</h1><p>"Disable someone who has left. Their results still count."</p>
    </hgroup>
    <button class="primary" on.click={@is_adding = true}>
      <Icon name={icons.plus}/>"Add someone"
    </button>
  </header>
  <data_table.DataTable table={@table} label="People">
    view cell(row, field) {
      match field {
        "person.name" => {
          <NameTag name={row.person.name}/>
          if row.invited is some(words) { " " <span class="badge">{words}</span> }
          if row.disabled is some(words) { " " <span class="badge warning">{words}</span> }
        }
        "actions" => {
          if row.person.may_change {
            <PersonMenu person={row.person} is_admin={@me.is_admin}/>
          }
        }
        else => "{@table.cell_text(row, field)}"
      }
    }
  </data_table.DataTable>
  if @is_adding {
    <NewPersonDialog is_admin={@me.is_admin} on.close={@is_adding = false}/>
  }
}

view PersonMenu(person: Person, is_admin: Bool) {
  <Menu class="icon ghost" aria-label="Change {person.email}">
    view label() { <Icon name={icons.ellipsis}/> }
    for role in Role.all.filter(it => is_admin and it != person.role) key role {
      <MenuItem on.click={await Server.people.set_role(person.id, role)}>
        "Make {role.name}"
      </MenuItem>
    }
    <MenuItem on.click={await Server.people.set_disabled(person.id, not person.is_disabled)}>
      if person.is_disabled { "Enable" } else { "Disable" }
    </MenuItem>
    if person.is_invited {
      <MenuItem on.click={await Server.people.withdraw(person.id)}>"Delete"</MenuItem>
    }
  </Menu>
}

view NewPersonDialog(is_admin: Bool, on.close) {
  <dialog.Dialog aria-label="New person" on.close={on.close()}>
    <form
      on.submit={
        await Server.people.invite(form)
        on.close()
      }
    >
      <hgroup>
        <h2>"Add someone to the club"</h2>
        <p>"They'll get a link by email, to choose a password."</p>
      </hgroup>
      <Field label="Their name" name="name" required autocomplete="off"/>
      <Field label="Their email" name="email" type="email" required autocomplete="off"/>
      <label>
        "Their role"
        <select name="role">
          for role in Role.all.filter(it => is_admin or it is :player) key role {
            <option value={role}>{role.name}</option>
          }
        </select>
      </label>
      if is_admin {
        <p class="muted">"An admin can demote or disable any other admin, including you."</p>
      }
      <footer>
        <button type="button" on.click={on.close()}>"Cancel"</button>
        <button class="primary">"Invite"</button>
      </footer>
    </form>
  </dialog.Dialog>
}
