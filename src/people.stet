// What a host does to other people's accounts. Hosts can remove each other but not themselves, so
// one is always left.
//
// Nothing here sets a password or an address, since whoever can do that can sign in as anyone, and
// read what's private to them. People choose their own passwords, by a link that's mailed to them.
import error
import fields
import server/backend { After, Staff, Tx }
import server/members
import server/password_reset
import ../share/names { Name }
import ./account_mail
import ./person { Person, Standing }
import ./roles { Role }
import ./state { database, State }

// If the role went to whoever joined first, a stranger could take over a new server. If no host
// can sign in, a new ADMIN_EMAIL adds another, who can then remove the old ones.
pub fn add_first_host() {
  members.add_admin_from_env_with(
    "ADMIN_EMAIL",
    "ADMIN_PASSWORD",
    database,
    Role.host.rank(),
    (draft, host) => draft.state.add_person(host.id, Person { name: "Host", standing: :host }),
  )
}

pub type Status = waiting | invited | member | host | removed

pub data Account { key id: Text, name: Text, email: Text, role: Role, status: Status, is_own: Bool }
pub Account is fields.Fields

table status_of(standing: Standing, is_invited: Bool, is_disabled: Bool) -> Status {
  _        | _    | true => :removed
  _        | true | _    => :invited
  :waiting | _    | _    => :waiting
  :member  | _    | _    => :member
  :host    | _    | _    => :host
  :removed | _    | _    => :removed
}

export query list(host: Staff) -> List<Account> {
  database.members().list().items.filter_map(account => describe(host, database.state(), account))
}

// This is all that `list` reads of the tables, and host_secrets.stet has a proof about it.
pub fn describe(host: Staff, db: State, account: members.Member) -> Account? {
  person = try db.person_for_host(host, account.id)
  Account {
    id: account.id,
    name: person.name,
    email: account.name,
    role: if account.role >= Role.host.rank() { :host } else { :member },
    status: status_of(person.standing, account.invited, account.disabled),
    is_own: account.id == host.id,
  }
}

// Adds someone, and mails them a link. Checking the mail settings needs a port, which a transaction
// can't use. So this returns `After`, and Invitation's `save` is the transaction.
export mutation invite(_: Staff, name: Name, email: Text, role: Role) -> After<Invitation, ()> {
  account_mail.check_can_send()
  After(Invitation { name, email, role })
}

data Invitation { name: Name, email: Text, role: Role }

Invitation is backend.Change {
  fn save(self, host: Staff, edit db: State, edit tx: Tx) {
    account = password_reset.invite(edit tx, @email, members.as_staff(host), database)
    db.add_invitee(host, account.id, account.name, @name, @role)
    members.set_role(edit tx, account.id, @role.rank(), members.as_staff(host), database)
  }
}

// For someone who hasn't accepted. This ends their link, and frees their address and their name.
export mutation withdraw(host: Staff, edit db: State, edit tx: Tx, id: Text) {
  uninvite(host, edit db, edit tx, id)
}

fn uninvite(host: Staff, edit db: State, edit tx: Tx, id: Str) {
  account = tx.members.get(id)  // Withdrawing deletes this.
  members.withdraw_invitation(edit tx, id, members.as_staff(host), database)
  db.uninvite(host, id, error.found(account).name)
}

// For someone who is waiting, or who was removed.
export mutation let_in(host: Staff, edit db: State, edit tx: Tx, id: Text) {
  members.enable(edit tx, id, members.as_staff(host), database)
  db.let_in(host, edit tx, id, error.found(tx.members.get(id)).name)
}

// They're signed out and can't sign in, and their introductions end for good. Their other rows
// stay, but count for nothing until they're let back in.
export mutation remove(host: Staff, edit db: State, edit tx: Tx, id: Text) {
  members.disable(edit tx, id, members.as_staff(host), database)
  db.set_removed(host, id)
  if db.person_for_host(host, id)?.standing == :host {
    withdraw_invitations_from(host, edit db, edit tx, id)
  }
}

// Otherwise a removed host could come back by an invitation that they'd sent to themselves.
fn withdraw_invitations_from(host: Staff, edit db: State, edit tx: Tx, sender_id: Str) {
  invitees = tx.members.list().items.filter(account => account.invited)
  for invitee in invitees {
    if db.person_for_host(host, invitee.id)?.may_be_invitee_of(sender_id) == true {
      uninvite(host, edit db, edit tx, invitee.id)
    }
  }
}
