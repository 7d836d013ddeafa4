// The staff's list of accounts. For anyone else the query is refused, and they get the error page.
import icons { Icon }
import extra/data_table { DataTable, column }
import widgets/dialog
import widgets/menus
import widgets/toasts
import ../../share/direction { isolated }
import ../../src/account
import ../../src/people { Person }
import ../../src/roles { Role }
import ./layout { Shell }
import ./people_dialogs { AllowanceDialog, EveryonesAllowanceDialog, InviteDialog }
import ./written { Written }

view PeopleScreen() at "/people" in Shell {
  live everyone = await Server.people.list()
  live me = await Server.account.me()
  live starting_allowance = await Server.people.starting_allowance()
  live columns = [
    column("name", "Name"),
    column("email", "Email"),
    column("role", "Role", filter: true),
    column("placed", "Placed", numeric: true),
    column("allowance", "Allowance", numeric: true),
    data_table.actions_column("Actions"),
  ]
  live table = data_table.table(@everyone, person => person.id, @columns, default_sort: "name")
  var is_inviting = false
  var is_setting_allowances = false

  <title>"People"</title>
  <main class="flow">
    <header>
      <hgroup>
        <h1>"People"</h1>
        <p>"Who can use the board, and how many votes each customer has."</p>
        <p>"New customers start with {@starting_allowance.with_noun("vote", "votes")}."</p>
      </hgroup>
      <button on.click={@is_setting_allowances = true}>
        <Icon name={icons.coins}/>"Set everyone's allowance"
      </button>
      <button class="primary" on.click={@is_inviting = true}>
        <Icon name={icons.user_plus}/>"Invite someone"
      </button>
    </header>
    <div class="card">
      <DataTable table={@table} label="People">
        view cell(person, field) {
          match field {
            "name" => <Name person={person}/>
            "email" => <Written text={person.email}/>
            "actions" => if person.may_change { <Actions person={person} is_admin={@me.is_admin}/> }
            else => "{@table.cell_text(person, field)}"
          }
        }
      </DataTable>
    </div>
    if @is_inviting {
      <InviteDialog is_admin={@me.is_admin} on.close={@is_inviting = false}/>
    }
    if @is_setting_allowances {
      <EveryonesAllowanceDialog
        everyone={@everyone}
        allowance={@starting_allowance}
        on.close={@is_setting_allowances = false}
      />
    }
  </main>
}

view Name(person: Person) {
  <b><Written text={person.name}/></b>
  if person.is_invited { " " <span class="badge">"Invited"</span> }
  if person.is_disabled { " " <span class="badge danger">"Disabled"</span> }
}

view Actions(person: Person, is_admin: Bool) {
  var is_setting_allowance = false

  fn disable() {
    placed = await Server.people.placed_by(person.id)
    if placed > 0 {
      question = "Disable {isolated(person.email)}?"
      votes = placed.with_noun("vote", "votes")
      detail = "Their {votes} will come off the board. Enabling the account again won't undo that."
      if not await dialog.confirm(
        question,
        detail: detail,
        accept: "Disable account",
        is_destructive: true,
      ) {
        return
      }
    }

    report_withdrawn(await Server.people.set_disabled(person.id, true))
  }

  <menus.Menu class="ghost icon" aria-label="Change {person.email}">
    view label() { <Icon name={icons.ellipsis}/> }
    if person.allowance is not none {
      <menus.MenuItem on.click={@is_setting_allowance = true}>"Set allowance"</menus.MenuItem>
    }
    for role in Role.all.filter(it => is_admin and it != person.role) key role {
      <menus.MenuItem on.click={report_withdrawn(await Server.people.set_role(person.id, role))}>
        "Make {role.name}"
      </menus.MenuItem>
    }
    if person.is_disabled {
      <menus.MenuItem on.click={_ = await Server.people.set_disabled(person.id, false)}>
        "Enable"
      </menus.MenuItem>
    } else {
      <menus.MenuItem on.click={await disable()}>"Disable"</menus.MenuItem>
    }
    if person.is_invited {
      <menus.MenuItem on.click={await Server.people.withdraw(person.id)}>
        "Withdraw invitation"
      </menus.MenuItem>
    }
  </menus.Menu>
  if @is_setting_allowance and person.allowance is some(allowance) {
    <AllowanceDialog
      person={person}
      allowance={allowance}
      on.close={@is_setting_allowance = false}
    />
  }
}

fn report_withdrawn(count: Int) {
  if count > 0 {
    toasts.show("{count.with_noun("invitation was", "invitations were")} withdrawn.")
  }
}
