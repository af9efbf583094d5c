// The list of accounts. For anyone below a coordinator the query is refused.
import extra/data_table
import widgets/dialog
import widgets/toasts
import ../../src/account
import ../../src/people { Person }
import ../../src/roles { Role }
import ./layout { Field, Shell }

view PeopleScreen() at "/people" in Shell {
  live everyone = await Server.people.list()
  live me = await Server.account.me()
  live is_admin = @me.role is :admin
  live columns = [
    data_table.column("name", "Name", also_shows: ["email"]),
    data_table.column("role", "Role", filter: true),
    data_table.column("changes", "Change", has_data: false),
  ]
  live table = data_table.table(@everyone, person => person.id, @columns, default_sort: "-role")
  var is_inviting = false

  <title>"People"</title>
  <header>
    <h1>"People"</h1>
    <button class="primary" on.click={@is_inviting = true}>"Invite someone"</button>
  </header>
  <data_table.DataTable table={@table} label="Accounts">
    view cell(person, field) {
      match field {
        "name" => <div class="two-lines">{person.name}<small>{person.email}</small></div>
        "role" => <span class="badges">
          <span class="badge">{person.role.name}</span>
          if person.is_invited { <span class="badge primary">"invited"</span> }
          if person.is_disabled { <span class="badge danger">"disabled"</span> }
        </span>
        else => if person.may_change { <PersonButtons person={person} is_admin={@is_admin}/> }
      }
    }
  </data_table.DataTable>
  if @is_inviting {
    <InviteDialog is_admin={@is_admin} on.close={@is_inviting = false}/>
  }
}

view InviteDialog(is_admin: Bool, on.close) {
  <dialog.Dialog aria-label="Invitation" on.close={on.close()}>
    <form
      on.submit={
        await Server.people.invite(form)
        form.reset()
        toasts.show("The invitation is on its way.", kind: :success)
        on.close()
      }
    >
      <h2>"Invite someone"</h2>
      <Field label="Their name" name="name" required autocomplete="off"/>
      <Field label="Their email" name="email" type="email" required autocomplete="off"/>
      <label>
        "Their role"
        <select name="role">
          for role in Role.all.filter(it => is_admin or it is :resident) key role {
            <option value={role}>{role.name}</option>
          }
        </select>
      </label>
      if is_admin {
        <p class="muted">"An admin can demote or disable any other admin, including you."</p>
      }
      <footer>
        <button type="button" on.click={on.close()}>"Back"</button>
        <button class="primary">"Invite"</button>
      </footer>
    </form>
  </dialog.Dialog>
}

view PersonButtons(person: Person, is_admin: Bool) {
  <div class="badges">
    for role in Role.all.filter(it => is_admin and it != person.role) key role {
      <button
        class="small"
        aria-label="Make {person.email} {role.name}"
        on.click={await Server.people.set_role(person.id, role)}
      >
        "Make {role.name}"
      </button>
    }
    verb = if person.is_disabled { "Enable" } else { "Disable" }
    if not person.is_disabled or person.may_enable {
      <button
        class="small ghost"
        aria-label="{verb} {person.email}"
        on.click={await Server.people.set_disabled(person.id, not person.is_disabled)}
      >
        {verb}
      </button>
    }
    if person.is_invited {
      <button
        class="small ghost"
        aria-label="Delete {person.email}"
        on.click={await Server.people.withdraw(person.id)}
      >
        "Delete"
      </button>
    }
  </div>
}
