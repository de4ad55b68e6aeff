// The team's accounts. For anyone but a head buyer the query is refused, and they get the error
// page.
import avatar { Avatar }
import fields
import icons { Icon }
import messages { translate }
import extra/data_table { column }
import widgets/menus
import widgets/toasts
import ../../src/account
import ../../src/people { Person }
import ../../src/roles { Role }
import ./layout { Field, Shell }

table Say                | text: Literal? {
  manage(email: Text)    | `Manage {email}`
  give_role(role: Text)  | `Change role to {role}`
  invited_by(name: Text) | `Invited by {name}`
}

Say is translated

table role_name(role: Role) -> Text {
  :member => translate("Team member")
  :buyer  => translate("Head buyer")
  :admin  => translate("Admin")
}

view PeopleScreen() at "/people" in Shell {
  live everyone = await Server.people.list()
  live me = await Server.account.me()

  <title>{translate("People")}</title>
  <header>
    <hgroup>
      <h1>{translate("People")}</h1>
      <p>{translate("Nobody joins without an invitation. A newcomer's vote weighs 5.")}</p>
    </hgroup>
  </header>
  <div class="columns">
    <div class="wide stack"><PeopleTable everyone={@everyone} is_admin={@me.is_admin}/></div>
    <InviteForm is_admin={@me.is_admin}/>
  </div>
}

data Row { person: Person, role: Text, status: Text }

Row is fields.Fields

fn Row.new(person: Person) -> Row {
  Row {
    person,
    role: role_name(person.role),
    status: status(person.is_disabled, person.is_invited),
  }
}

table status(is_disabled: Bool, is_invited: Bool) -> Text {
  true  | _     => translate("Disabled")
  false | true  => translate("Invited")
  false | false => translate("Active")
}

view PeopleTable(everyone: List<Person>, is_admin: Bool) {
  live columns = [
    column("person.name", translate("Name")),
    column("role", translate("Role")),
    column("status", translate("Status")),
    data_table.actions_column(translate("Actions")),
  ]
  live rows = everyone.map(person => Row(person))
  live table = data_table.table(@rows, row => row.person.id, @columns, default_sort: "person.name")

  <data_table.Table table={@table} label={translate("People")}>
    view cell(row, field) {
      match field {
        "person.name" => {
          <div class="person">
            <Avatar name={row.person.name}/>
            <div>
              <b>{row.person.name}</b>
              <small class="muted">{row.person.email}</small>
              if row.person.invited_by is some(sender) {
                <small class="sender">{say(:invited_by(sender))}</small>
              }
            </div>
          </div>
        }
        "actions" => {
          if row.person.may_change { <PersonMenu person={row.person} is_admin={is_admin}/> }
        }
        else => "{@table.cell_text(row, field)}"
      }
    }
  </data_table.Table>
  <data_table.Footer table={@table}/>
}

view PersonMenu(person: Person, is_admin: Bool) {
  <menus.Menu class="ghost icon" aria-label={say(:manage(person.email))}>
    view label() { <Icon name={icons.ellipsis}/> }
    for role in Role.all.filter(it => is_admin and it != person.role) key role {
      <menus.MenuItem on.click={await Server.people.set_role(person.id, role)}>
        {say(:give_role(role_name(role)))}
      </menus.MenuItem>
    }
    <menus.MenuItem on.click={await Server.people.set_disabled(person.id, not person.is_disabled)}>
      {if person.is_disabled { translate("Enable") } else { translate("Disable") }}
    </menus.MenuItem>
    if person.is_invited {
      <menus.MenuItem on.click={await Server.people.withdraw(person.id)}>
        {translate("Withdraw the invitation")}
      </menus.MenuItem>
    }
  </menus.Menu>
}

view InviteForm(is_admin: Bool) {
  <form
    class="card"
    on.submit={
      await Server.people.invite(form)
      form.reset()
      toasts.show(translate("The invitation is on its way."), kind: :success)
    }
  >
    <h2>{translate("Invite someone")}</h2>
    <Field label={translate("Their name")} name="name" required autocomplete="off"/>
    <Field label={translate("Their email")} name="email" type="email" required autocomplete="off"/>
    <label>
      {translate("Their role")}
      <select name="role">
        for role in Role.all.filter(it => is_admin or it is :member) key role {
          <option value={role}>{role_name(role)}</option>
        }
      </select>
    </label>
    if is_admin {
      <p class="muted">
        {translate("An admin can demote or disable any other admin, including you.")}
      </p>
    }
    <button class="primary">{translate("Invite")}</button>
  </form>
}
