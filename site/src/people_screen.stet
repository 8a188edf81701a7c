// The clerks' list of accounts. For anyone else the query is refused, and they get the error page.
import icons { Icon }
import extra/data_table { actions_column, column }
import widgets/menus { MenuItem }
import ../../src/account
import ../../src/people { Account }
import ../../src/roles { Role }
import ./layout { Shell }
import ./people_dialogs { InviteDialog, ProfileDialog }

view PeopleScreen() at "/people" in Shell {
  live everyone = await Server.people.list()
  live me = await Server.account.me()
  var is_inviting = false
  var edited_id: Text? = none

  live columns = [
    column("profile.name", "Name", also_shows: ["email"]),
    column("profile.bar_number", "Roll of lawyers", also_shows: ["profile.firm"]),
    column("role", "Role"),
    actions_column("Actions"),
  ]
  live table = data_table.table(@everyone, it => it.id, @columns, default_sort: "profile.name")

  <title>"People"</title>
  <header>
    <hgroup>
      <h1>"People"</h1>
      <p>
        "Give someone a bar number to put them on the roll. They can then be recorded as counsel."
      </p>
    </hgroup>
    <button class="primary" on.click={@is_inviting = true}>
      <Icon name={icons.plus}/>"Invite someone"
    </button>
  </header>
  <data_table.Search table={@table} label="Search people"/>
  <data_table.Table table={@table} label="People">
    view cell(person, field) {
      match field {
        "profile.name" => <div class="two-lines">
          <b>{person.profile.name}</b><small>{person.email}</small>
        </div>
        "profile.bar_number" => <RollCell person={person}/>
        "role" => <RoleCell person={person}/>
        else => <AccountMenu
          person={person}
          is_chief={@me.is_chief}
          on.edit={@edited_id = person.id}
        />
      }
    }
  </data_table.Table>
  if @table.page_count > 1 { <data_table.Footer table={@table}/> }

  if @is_inviting {
    <InviteDialog is_chief={@me.is_chief} on.close={@is_inviting = false}/>
  }
  if @everyone.first_where(it => it.id == @edited_id) is some(person) {
    <ProfileDialog person={person} on.close={@edited_id = none}/>
  }
}

view RollCell(person: Account) {
  bar_number = person.profile.bar_number else return

  <div class="two-lines">"Bar no. {bar_number}"<small>{person.profile.firm else ""}</small></div>
}

view RoleCell(person: Account) {
  <div class="row">
    {person.role.label}
    if person.is_invited { <span class="badge warning">"Invited"</span> }
    if person.is_disabled { <span class="badge danger">"Disabled"</span> }
  </div>
}

view AccountMenu(person: Account, is_chief: Bool, on.edit) {
  <menus.Menu class="ghost icon" aria-label="Actions for {person.email}">
    view label() { <Icon name={icons.ellipsis}/> }
    <MenuItem on.click={on.edit()}>"Edit name and bar number"</MenuItem>
    if person.may_change {
      for role in Role.all.filter(it => is_chief and it != person.role) key role {
        <MenuItem on.click={await Server.people.set_role(person.id, role)}>
          "Make {role.label.lower_ascii()}"
        </MenuItem>
      }
      <MenuItem on.click={await Server.people.set_disabled(person.id, not person.is_disabled)}>
        if person.is_disabled { "Enable" } else { "Disable" }
      </MenuItem>
      if person.is_invited {
        <MenuItem on.click={await Server.people.withdraw(person.id)}>
          "Withdraw invitation"
        </MenuItem>
      }
    }
  </menus.Menu>
}
