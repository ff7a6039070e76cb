import server/scenarios { kill, start }
import ./account { joined, signed_in }
import ./circle { Friend, details_of, member, single }
import ./main { play }
import ./my_profile
import ./people { id_of, remove_and_let_in }

fn names_ruled_out_by(owner: Friend) -> List<Text> {
  owner.client.send(Server.ruling_out.list()).entries.map(it => it.name)
}

// ## The list

test "a member rules out two people, and repeating that or a lifting changes nothing"
    with scenarios {
  play(() => {
    (di, gus, bo, _) = (member("Di"), member("Gus"), single("Bo"), single("Cy"))
    for other in [copy bo, copy bo, copy gus] { di.rule_out(other) }
    expect names_ruled_out_by(di) == ["Bo", "Gus"] and names_ruled_out_by(bo).is_empty()
    expect di.client.send(Server.ruling_out.list()).others.map(it => it.name) == ["Cy"]

    bo.lift(di)
    expect names_ruled_out_by(di) == ["Bo", "Gus"]
    for _ in 0..2 { di.lift(bo) }
    expect names_ruled_out_by(di) == ["Gus"]
  })
}

test "nobody can rule out themselves, a host or anyone outside the circle" with scenarios {
  play(() => {
    (di, bo, _, host) = (member("Di"), member("Bo"), joined("Wes"), signed_in("host"))
    host.send(Server.people.remove(bo.id))
    for id in [id_of(host, "host"), id_of(host, "Wes"), copy bo.id, "nobody"] {
      expect di.client.send(Server.ruling_out.add(id)) fails e
        and e.message == "They aren't in the circle."
    }

    expect di.rule_out(di) fails e and e.message == "You can't rule yourself out."
    expect host.send(Server.ruling_out.add(di.id)) fails e and e.kind is :forbidden
    expect names_ruled_out_by(di).is_empty()
  })
}

test "the entry for someone who has been removed is marked, and can be lifted" with scenarios {
  play(() => {
    (di, bo, cy) = (member("Di"), member("Bo"), member("Cy"))
    for other in [copy bo, cy] { di.rule_out(other) }
    signed_in("host").send(Server.people.remove(bo.id))
    expect di.client.send(Server.ruling_out.list()).entries.map(it => (it.name, it.is_in_circle))
      == [("Bo", false), ("Cy", true)]
    di.lift(bo)
    expect names_ruled_out_by(di) == ["Cy"]
  })
}

test "the list outlasts a break, a deleted profile, either's removal and a restart" with scenarios {
  play(() => {
    (di, bo, host) = (single("Di"), single("Bo"), signed_in("host"))
    di.rule_out(bo)
    for friend in [copy di, copy bo] {
      friend.client.send(Server.my_profile.set_break(true))
      friend.client.send(Server.my_profile.delete())
      friend.client.send(Server.my_profile.create(details_of("someone")))
      remove_and_let_in(host, friend.id)
    }

    kill()
    start([])
    expect names_ruled_out_by(Friend { ..di, client: signed_in("Di") }) == ["Bo"]
  })
}
