// The officers' list of accounts. For anyone else the query is refused, and they get the error
// page.
import icons { Icon }
import extra/data_table
import widgets/menus { Menu, MenuItem }
import ../../share/roles { Role }
import ../../src/people { Person }
import ./account_dialogs { InviteDialog, LinkDialog, RenameDialog }
import ./shell { Shell }

type Task = invite | link(id: Text) | rename(id: Text)

view PeopleScreen() at "/people" in Shell {
  live everyone = await Server.people.list()
  live columns = [
    data_table.column("name", "Name", cell_class: "card-top"),
    data_table.column("email", "Email"),
    data_table.column("role", "Role"),
    data_table.column("identity", "On the register as", has_data: false),
    data_table.actions_column("Actions"),
  ]
  live table = data_table.table(@everyone, person => person.id, @columns, default_sort: "name")
  var open: Task? = none

  <title>"People"</title>
  <main class="flow">
    <header>
      <hgroup>
        <h1>"People"</h1>
        <p>"Everyone who can sign in. Supporters are phoned, and don't need an account."</p>
      </hgroup>
      <button class="primary" on.click={@open = :invite}>
        <Icon name={icons.user_plus}/>"Invite someone"
      </button>
    </header>
    <data_table.Table table={@table} label="People">
      view cell(person, field) {
        match field {
          "name" => <PersonName person={person}/>
          "role" => "{person.role.title}"
          "identity" => <Identity person={person} on.link={@open = :link(person.id)}/>
          "actions" => <PersonMenu person={person} on.open={@open = value}/>
          else => "{person.email}"
        }
      }
    </data_table.Table>
    if @table.page_count > 1 { <data_table.Footer table={@table}/> }
    if @open is :invite {
      <InviteDialog on.invited={@open = :link(value)} on.close={@open = none}/>
    }
    for person in @everyone {
      if @open == :link(person.id) { <LinkDialog person={person} on.close={@open = none}/> }
      if @open == :rename(person.id) { <RenameDialog person={person} on.close={@open = none}/> }
    }
  </main>
}

view PersonName(person: Person) {
  <span class="row">
    <strong>{person.name}</strong>
    if person.is_me { <span class="badge">"You"</span> }
    if person.is_invited { <span class="badge">"Invited"</span> }
    if person.is_disabled { <span class="badge danger">"Disabled"</span> }
  </span>
}

view Identity(person: Person, on.link) {
  match person.link.identity {
    :member(label) => "{label}"
    :outsider => <span class="muted">"Not a member"</span>
    :unknown => <button class="small" aria-label="Say who {person.name} is" on.click={on.link()}>
      <Icon name={icons.triangle_alert} class="warning"/>
      "Say who they are"
    </button>
  }
}

view PersonMenu(person: Person, on.open: Task) {
  <Menu class="ghost icon small" aria-label="Change {person.name}">
    view label() { <Icon name={icons.ellipsis}/> }
    <MenuItem on.click={on.open(:rename(person.id))}>"Rename"</MenuItem>
    if not person.is_me {
      <MenuItem on.click={on.open(:link(person.id))}>"Change who they are"</MenuItem>
      for role in Role.all.filter(it => it != person.role) key role {
        <MenuItem on.click={await Server.people.set_role(person.id, role)}>
          "Make them a {role.title.lower_ascii()}"
        </MenuItem>
      }
      <MenuItem on.click={await Server.people.set_disabled(person.id, not person.is_disabled)}>
        if person.is_disabled { "Enable" } else { "Disable" }
      </MenuItem>
      if person.is_invited {
        <MenuItem on.click={await Server.people.withdraw(person.id)}>
          "Withdraw the invitation"
        </MenuItem>
      }
    }
  </Menu>
}
