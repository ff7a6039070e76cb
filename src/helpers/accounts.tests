// Joining, inviting and signing in, and what a host can do.
import test_tabs { BrowserTab }
import server/scenarios { Reply, TestClient, anonymous, as_user, checkpoint }
import ../account
import ../introductions
import ../people
import ../reset
import ../roles { Role }
import ./mailbox { address_of, code_sent_to, mailed_code }

// The settings in `play` add a host, who is `signed_in("host")`.
pub fn signed_in(name: Str) -> TestClient {
  signing_in = Server.account.sign_in(address_of(name), "a-password")
  as_user(name).with_login(anonymous().post_call(signing_in))
}

// Returns someone who has made an account, and is waiting to be let in.
pub fn joined(name: Str, email: Text? = none) -> TestClient {
  (address, since) = (email else address_of(name), checkpoint())
  expect post_join(name, address, none).status() == 200
  reply = post_join(name, address, code_sent_to(address.lower_ascii(), since))
  expect reply.status() == 200
  as_user(name).with_login(reply)
}

pub fn post_join(name: Str, address: Str, code: Text?) -> Reply {
  anonymous().post_call(Server.account.join(name, address, "a-password", true, code))
}

// ## The host

// Returns someone whom the host has invited, and their account's id.
pub fn invited(name: Str, role: Role = :member) -> (TestClient, Text) {
  host = signed_in("host")
  accept(send_invitation(host, name, role))
  (signed_in(name), id_of(host, name))
}

// Returns the code in their link.
pub fn send_invitation(host: TestClient, name: Str, role: Role = :member) -> Text {
  since = checkpoint()
  host.send(Server.people.invite(name, address_of(name), role))
  mailed_code(name, since)
}

pub fn accept(code: Str) {
  anonymous().send(Server.reset.set_password(code, "a-password"))
}

pub fn id_of(host: TestClient, name: Str) -> Text {
  named = host.send(Server.people.list()).filter(it => it.name == name)
  expect named.size == 1
  copy named[0].id
}

pub fn remove_and_let_in(host: TestClient, id: Str) {
  host.send(Server.people.remove(id))
  host.send(Server.people.let_in(id))
}

pub fn number_made() -> Int { signed_in("host").send(Server.introductions.count()) }

// ## Through the page

pub fn join_by_form(tab: BrowserTab, name: Str) {
  tab.click("Ask to join")
  tab.type("Email", address_of(name))
  tab.type("Full name", name)
  tab.type("Password", "a-password")
  tab.click("I'm 18 or older")
  since = checkpoint()
  tab.click("Join")
  tab.type("Code", mailed_code(name, since))
  tab.click("Join")
}

pub fn sign_in_by_form(tab: BrowserTab, name: Str, password: Str) {
  tab.type("Email", address_of(name))
  tab.type("Password", password)
  tab.click("Sign in")
}
