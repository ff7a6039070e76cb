import server/scenarios { wait }
import ./account { joined, signed_in }
import ./circle { date, details_of, member, single }
import ./main { play }

test "nobody has a profile before their 18th birthday" with scenarios {
  play(() => {
    ann = member("Ann").client
    for born in ["2009-03-02", "2030-01-01"] {
      expect ann.send(Server.my_profile.create(Details {
        ..details_of("Ann"),
        born: date(born),
      })) fails e and e.message == "You have to be 18 or older to have a profile."
    }

    wait(28h)
    ann.send(Server.my_profile.create(Details { ..details_of("Ann"), born: date("2009-03-02") }))
    expect ann.send(Server.my_profile.get())?.card.age == 18
  })
}

test "an edit can't make someone a child, or impossibly old" with scenarios {
  play(() => {
    ann = single("Ann").client
    for born in ["2015-01-01", "1092-07-04"] {
      change = Edit.of(details_of("Ann"), Details { ..details_of("Ann"), born: date(born) })
      expect ann.send(Server.my_profile.update(change)) fails e and e.kind is :invalid
    }
  })
}

test "a page that's behind can't overwrite a profile, or bring a deleted one back" with scenarios {
  play(() => {
    (ann, first) = (single("Ann").client, details_of("Ann"))
    _ = ann.send(Server.my_profile.update(Edit.of(first, Details { ..first, place: "Oban" })))
    late_edit = Server.my_profile.update(Edit.of(first, Details { ..first, place: "Perth" }))
    expect ann.send(late_edit) fails e and e.code == "changed_elsewhere"
    expect ann.send(Server.my_profile.create(first)) fails e and e.message.contains("already have")
    expect ann.send(Server.my_profile.get())?.card.place == "Oban"

    ann.send(Server.my_profile.delete())
    expect ann.send(late_edit) fails e and e.message == "You need to write a profile first."
  })
}

test "neither a host nor someone who is waiting can be a single" with scenarios {
  play(() => {
    creating = Server.my_profile.create(details_of("Ann"))
    expect signed_in("host").send(creating) fails e and e.message.contains("takes no part")
    expect joined("Wes").send(creating) fails e and e.message.contains("hasn't let you in")
  })
}
