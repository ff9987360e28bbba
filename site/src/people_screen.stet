// The office's list of accounts. For anyone else the query is refused, and they get the error page.
import fields
import icons { Icon }
import extra/data_table
import widgets/menus { Menu, MenuItem }
import ../../src/people { Person }
import ../../src/workshops { ListedWorkshop }
import ./layout { Shell }
import ./person_form { AddressDialog, EditPersonDialog, InviteDialog, announce_link }
import ./typed { Typed }

data PersonRow { person: Person, role: Text, workshop: Text, account: Text }

PersonRow is fields.Fields

fn row_for(person: Person, workshops: [ListedWorkshop]) -> PersonRow {
  PersonRow {
    person,
    role: person.post.role.label,
    workshop: workshops.first_where(it => it.id == person.post.workshop_id)?.profile.name else "",
    account: if person.is_disabled {
      "Disabled"
    } else if person.is_invited {
      "Invited"
    } else {
      "Active"
    },
  }
}

const columns = [
  data_table.column("person.post.name", "Name", cell_class: "wrap"),
  data_table.column("person.email", "Email", cell_class: "wrap"),
  data_table.column("role", "Role"),
  data_table.column("workshop", "Workshop", cell_class: "wrap"),
  data_table.column("account", "Account"),
  data_table.actions_column("Change"),
]

view PeopleScreen() at "/people" in Shell {
  live everyone = await Server.people.list()
  live register = await Server.workshops.list()
  live rows = @everyone.map(person => row_for(person, @register))
  live table =
    data_table.table(@rows, row => row.person.id, columns, default_sort: "person.post.name")
  var is_inviting = false
  var edited_id: Text? = none
  var corrected_id: Text? = none

  <title>"People"</title>
  <header>
    <hgroup><h1>"People"</h1><p>"Everyone is invited, and has one role."</p></hgroup>
    <button class="primary" on.click={@is_inviting = true}>
      <Icon name={icons.plus}/>
      "Invite someone"
    </button>
  </header>
  <data_table.DataTable table={@table} label="People">
    view cell(row, field) {
      match field {
        "actions" => <PersonMenu
          person={row.person}
          on.edit={@edited_id = row.person.id}
          on.correct={@corrected_id = row.person.id}
        />
        else => <Typed text={@table.cell_text(row, field)}/>
      }
    }
  </data_table.DataTable>
  if @is_inviting {
    <InviteDialog register={@register} on.close={@is_inviting = false}/>
  }
  if @everyone.first_where(it => it.id == @edited_id) is some(person) {
    <EditPersonDialog person={person} register={@register} on.close={@edited_id = none}/>
  }
  if @everyone.first_where(it => it.id == @corrected_id) is some(person) {
    <AddressDialog person={person} on.close={@corrected_id = none}/>
  }
}

view PersonMenu(person: Person, on.edit, on.correct) {
  <Menu class="ghost icon small" aria-label="Change {person.post.name}">
    view label() { <Icon name={icons.ellipsis}/> }
    <MenuItem on.click={on.edit()}>"Edit"</MenuItem>
    if person.is_invited and not person.is_disabled {
      <MenuItem
        on.click={
          await Server.people.resend(person.id)
          announce_link()
        }
      >
        "Send the invitation again"
      </MenuItem>
      <MenuItem on.click={on.correct()}>"Correct the address"</MenuItem>
    }
    if not person.is_me {
      <MenuItem on.click={await Server.people.set_disabled(person.id, not person.is_disabled)}>
        if person.is_disabled { "Enable" } else { "Disable" }
      </MenuItem>
    }
    if person.is_invited {
      <MenuItem on.click={await Server.people.withdraw(person.id)}>
        "Withdraw the invitation"
      </MenuItem>
    }
  </Menu>
}
