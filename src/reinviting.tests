// An entry in a list of people ruled out follows the address of someone whose invitation is
// withdrawn.
import server/scenarios { TestClient, anonymous, checkpoint }
import ./account { code_sent_to, signed_in }
import ./browsing { names_on_board }
import ./circle { Cast, Friend, cast, details_of }
import ./introductions { number_made }
import ./main { play }
import ./my_profile
import ./people
import ./photos { add_photo }
import ./reset
import ./ruling_out

// Each name on their list, and whether that person is in the circle.
fn list_of(owner: Friend) -> List<(Text, Bool)> {
  owner.client.send(Server.ruling_out.list()).entries.map(it => (it.name, it.is_in_circle))
}

// Returns the id of Rex, who hasn't accepted.
fn invite_rex_to_be_ruled_out(host: TestClient, owner: Friend) -> Text {
  host.send(Server.people.invite("Rex", "rex@example.com", :member))
  id = id_named(host, "Rex")
  owner.client.send(Server.ruling_out.add(id))
  id
}

fn id_named(host: TestClient, name: Str) -> Text {
  accounts = host.send(Server.people.list())
  copy (accounts.first_where(it => it.name == name) else panic("not listed")).id
}

test "someone who is uninvited and invited again is still ruled out" with scenarios {
  play(() => {
    (Cast { ann, bo, fay, gus, .. }, host) = (cast(), signed_in("host"))
    add_photo(ann)
    host.send(Server.people.withdraw(invite_rex_to_be_ruled_out(host, ann)))
    since = checkpoint()
    host.send(Server.people.invite("Rex Hall", "REX@example.com", :member))
    code = code_sent_to("REX@example.com", since)
    anonymous().send(Server.reset.set_password(code, "a-password"))
    rex = Friend { client: signed_in("rex"), id: id_named(host, "Rex Hall") }
    rex.client.send(Server.my_profile.create(details_of("Rex")))
    rex.choose(gus)
    fay.suggest(ann, rex)
    gus.suggest(rex, ann)
    expect number_made() == 0 and rex.offers().is_empty()
    expect list_of(ann) == [("Rex Hall", true)]

    bo.choose(rex)
    expect names_on_board(rex, bo).is_empty()
    expect rex.client.get("/photos/{ann.id}").status() == 404

    ann.lift(rex)
    expect ann.offers().map(it => it.other.name) == ["Rex Hall"]
  })
}
