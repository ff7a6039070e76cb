// The host's list of accounts. For anyone else the query is refused, and they get the error page.
import icons { Icon }
import extra/data_table { DataTable }
import widgets/dialog
import widgets/toasts
import ../../src/people { Account, Status }
import ../../src/roles { Role }
import ./layout { Shell }
import ./parts { Field, Heading }

view PeopleScreen() at "/people" in Shell {
  live accounts = await Server.people.list()
  live columns = [
    data_table.column("name", "Name"),
    data_table.column("email", "Email"),
    data_table.column("role", "Role"),
    data_table.column("status", "Status"),
    data_table.actions_column("Actions", 220),
  ]
  live table =
    data_table.table(@accounts, account => account.id, @columns, default_sort: "status,name")
  var is_inviting = false

  <header>
    <Heading title="People">"Let in only adults whom you know, with one account each."</Heading>
    <button class="primary" on.click={@is_inviting = true}>
      <Icon name={icons.user_plus}/>"Invite someone"
    </button>
  </header>
  <DataTable table={@table} label="People">
    view cell(account, field) {
      match field {
        "status" => <span class="badge {tone(account.status)}">{account.status.name}</span>
        "actions" => if not account.is_own { <Actions account={account}/> }
        else => "{@table.cell_text(account, field)}"
      }
    }
  </DataTable>
  if @is_inviting { <InviteDialog on.close={@is_inviting = false}/> }
}

table tone(status: Status) -> Literal {
  :waiting => "warning"
  :member  => "success"
  :host    => "primary"
  else     => "muted"
}

view Actions(account: Account) {
  <div class="row">
    if account.status is :waiting | :removed {
      <button
        class="small"
        aria-label="Let in {account.email}"
        on.click={await Server.people.let_in(account.id)}
      >
        "Let in"
      </button>
    }
    if account.status is :invited {
      <button
        class="small ghost"
        aria-label="Uninvite {account.email}"
        on.click={await Server.people.withdraw(account.id)}
      >
        "Uninvite"
      </button>
    } else if account.status is not :removed {
      <button
        class="small ghost"
        aria-label="Remove {account.email}"
        on.click={await remove(account)}
      >
        "Remove"
      </button>
    }
  </div>
}

// A host isn't told who has introductions, so every member gets the same words.
table lost_by_removal(role: Role) -> Str {
  :member => "Any introductions that they have will end for good, even if you do."
  :host   => "Their unaccepted invitations will be withdrawn."
}

fn remove(account: Account) {
  detail = "They'll be signed out, and take no part in the circle unless you let them in again. {lost_by_removal(account.role)}"
  if await dialog.confirm(
    "Remove {account.name}?",
    detail,
    accept: "Remove",
    is_destructive: true,
  ) {
    await Server.people.remove(account.id)
  }
}

view InviteDialog(on.close) {
  <dialog.Dialog aria-label="Invitation" on.close={on.close()}>
    <h2>"Invite someone"</h2>
    <form
      on.submit={
        await Server.people.invite(form)
        toasts.show("The invitation is on its way.", kind: :success)
        await on.close()
      }
    >
      <Field label="Their full name" name="name" required autocomplete="off"/>
      <Field label="Their email" name="email" type="email" required autocomplete="off"/>
      <label>
        "Their role"
        <select name="role">
          <option value="member">"Member"</option>
          <option value="host">"Host"</option>
        </select>
      </label>
      <small class="muted">
        "A host takes no part in the matchmaking, and can remove anyone, including you."
      </small>
      <footer>
        <button type="button" on.click={on.close()}>"Cancel"</button>
        <button class="primary">"Send invitation"</button>
      </footer>
    </form>
  </dialog.Dialog>
}
