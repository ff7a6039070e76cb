import tasks
import test_tabs { css }
import server/scenarios { kill, start, wait }
import ./helpers/accounts { id_of, joined, number_made, remove_and_let_in, signed_in }
import ./helpers/circle {
  Cast, Neighbors, add_photo, cast, details_of, member, names_on_board, neighbors, single,
}
import ./helpers/mailbox { mail_to, once_mail_has_gone }
import ./helpers/scene { play }
import ./introduction { Offer }
import ./matchmakers
import ./people
import ./suggesting

// ## The list

test "a member rules out two people, and repeating that or a lifting changes nothing"
    with scenarios {
  play(() => {
    (di, gus, bo, _) = (member("Di"), member("Gus"), single("Bo"), single("Cy"))
    for other in [copy bo, copy bo, copy gus] { di.rule_out(other) }
    expect di.ruled_out() == [("Bo", true), ("Gus", true)] and bo.ruled_out().is_empty()
    expect di.client.send(Server.ruling_out.list()).others.map(it => it.name) == ["Cy"]

    bo.lift(di)
    expect di.ruled_out() == [("Bo", true), ("Gus", true)]
    for _ in 0..2 { di.lift(bo) }
    expect di.ruled_out() == [("Gus", true)]
  })
}

test "the list is in the order of its names, whatever their capitals" with scenarios {
  play(() => {
    ann = single("Ann")
    for name in ["cy", "Di", "al"] { ann.rule_out(member(name)) }
    expect ann.ruled_out() == [("al", true), ("cy", true), ("Di", true)]
  })
}

test "nobody can rule out themselves, a host or anyone outside the circle" with scenarios {
  play(() => {
    (di, bo, _, host) = (member("Di"), member("Bo"), joined("Wes"), signed_in("host"))
    host.send(Server.people.remove(bo.id))
    for id in [id_of(host, "Host"), id_of(host, "Wes"), copy bo.id, "nobody"] {
      expect di.client.send(Server.ruling_out.add(id)) fails e
        and e.message == "They aren't in the circle."
    }

    expect di.rule_out(di) fails e and e.message == "You can't rule yourself out."
    expect host.send(Server.ruling_out.add(di.id)) fails e and e.kind is :forbidden
    expect di.ruled_out().is_empty()
  })
}

test "the entry for someone who has been removed is marked, and can be lifted" with scenarios {
  play(() => {
    (di, bo, cy) = (member("Di"), member("Bo"), member("Cy"))
    for other in [copy bo, cy] { di.rule_out(other) }
    signed_in("host").send(Server.people.remove(bo.id))
    expect di.ruled_out() == [("Bo", false), ("Cy", true)]
    di.lift(bo)
    expect di.ruled_out() == [("Cy", true)]
  })
}

test "the list outlasts a break, a deleted profile, either's removal and a restart" with scenarios {
  play(() => {
    (di, bo, host) = (single("Di"), single("Bo"), signed_in("host"))
    di.rule_out(bo)
    for friend in [copy di, copy bo] {
      friend.take_break()
      friend.delete_profile()
      friend.write_profile(details_of("someone"))
      remove_and_let_in(host, friend.id)
    }

    kill()
    start([])
    expect di.signed_in_again("Di").ruled_out() == [("Bo", true)]
  })
}

// ## Introductions

test "a couple aren't introduced until neither has ruled out the other" with scenarios {
  play(() => {
    Neighbors { ann, bo, fay, gus, .. } = neighbors()
    since = once_mail_has_gone()
    ann.rule_out(bo)
    fay.suggest(ann, bo)
    gus.suggest(bo, ann)
    expect number_made() == 0
    bo.rule_out(ann)
    ann.lift(bo)
    expect number_made() == 0

    bo.lift(ann)
    expect number_made() == 1 and ann.offers().map(it => it.other.name) == ["Bo"]
    for name in ["Ann", "Bo"] {
      expect mail_to(name, since) == ["Two friends think you should meet someone."]
    }

    for name in ["Cy", "Fay", "Gus", "host"] { expect mail_to(name, since).is_empty() }
  })
}

test "ruling someone out ends an introduction for good, even during a break" with scenarios {
  both_agree = each(true, false)
  play(() => {
    Neighbors { ann, bo, fay, gus, .. } = neighbors()
    add_photo(ann)
    fay.suggest(ann, bo)
    gus.suggest(bo, ann)
    bo.answer(ann, if both_agree { :yes } else { :no })
    if both_agree { ann.answer(bo, :yes) }
    since = once_mail_has_gone()
    ann.take_break()
    ann.rule_out(bo)
    expect bo.client.get("/photos/{ann.id}").status() == 404
    ann.lift(bo)
    ann.end_break()

    for friend in [copy ann, copy bo] {
      expect friend.offers()[0] is Offer { has_ended: true, card: none, contact: none, .. }
    }

    expect ann.offers()[0].stage is :lapsed
    expect bo.offers()[0].stage == if both_agree { :lapsed } else { :you_said_no }
    expect mail_to("Ann", since).is_empty() and mail_to("Bo", since).is_empty()
    expect number_made() == 1
  })
}

test "ruling out just as the second friend suggests leaves nothing open" with scenarios {
  set_time_limit(2m)
  play(() => {
    Neighbors { ann, bo, fay, gus, .. } = neighbors()
    fay.suggest(ann, bo)
    simulate(only: [], () => {
      _ = tasks.map_index(2, i => if i == 0 { ann.rule_out(bo) } else { gus.suggest(bo, ann) })
    })

    expect bo.offers().all(it => it.has_ended and it.card is none)
  })
}

// ## Matchmakers

test "a matchmaker who is ruled out is dismissed, and can't be chosen until it's lifted"
    with scenarios {
  play(() => {
    Neighbors { ann, fay, gus, .. } = neighbors()
    listing = Server.matchmakers.list()
    ann.rule_out(fay)
    expect ann.client.send(listing).others.map(it => it.name) == ["Bo", "Cy", "Gus"]
    expect ann.choose(fay) fails e and e.message.contains("You've ruled them out.")
    ann.lift(fay)
    expect ann.client.send(listing).chosen.is_empty()
    ann.choose(fay)

    earlier = ann.client.send(listing)
    gus.rule_out(ann)
    expect ann.client.send(listing) == earlier
    ann.choose(gus)
    expect ann.client.send(listing).chosen.map(it => it.name) == ["Fay", "Gus"]
  })
}

// ## What someone who is ruled out sees

test "someone who is ruled out can't see or suggest me, and their suggestion waits" with scenarios {
  play(() => {
    Neighbors { ann, bo, cy, fay, gus } = neighbors()
    add_photo(ann)
    bo.suggest(cy, ann, "Bo's reason")
    ann.rule_out(bo)
    fay.suggest(ann, cy, "Fay's reason")
    expect number_made() == 0
    expect names_on_board(bo, cy).is_empty() and names_on_board(gus, bo) == ["Ann", "Cy"]
    expect bo.client.get("/photos/{ann.id}").status() == 404
    expect gus.client.get("/photos/{ann.id}").status() == 200
    expect bo.client.send(Server.suggesting.mine()).map(it => it.is_on_hold) == [true]
    expect bo.suggest(cy, ann) fails e and e.message == "They aren't looking at the moment."

    ann.lift(bo)
    expect ann.offers().map(it => (it.other.name, it.their_friends_reason))
      == [("Cy", "Bo's reason")]
  })
}

test "ruling out a friend of both stops them counting for the other side too" with scenarios {
  play(() => {
    Cast { ann, bo, fay, gus, mo } = cast()
    mo.suggest(ann, bo)
    if each(true, false) {
      ann.rule_out(mo)
      fay.suggest(ann, bo)
    } else {
      bo.rule_out(mo)
      gus.suggest(bo, ann)
    }

    expect number_made() == 0
  })
}

test "I can still browse, suggest and act for someone whom I've ruled out" with scenarios {
  play(() => {
    Neighbors { ann, bo, cy, fay, .. } = neighbors()
    add_photo(ann)
    for other in [copy ann, copy cy] { bo.rule_out(other) }
    expect names_on_board(bo, cy) == ["Ann"] and bo.client.get("/photos/{ann.id}").status() == 200
    bo.suggest(cy, ann)
    fay.suggest(ann, cy)
    expect number_made() == 1
  })
}

test "a profile that's written later is hidden from those already ruled out" with scenarios {
  play(() => {
    (Neighbors { ann, bo, cy, fay, gus }, di, host) = (neighbors(), member("Di"), signed_in("host"))
    for other in [copy bo, copy gus] { di.rule_out(other) }
    for stage in 0..4 {
      match stage {
        0 | 1 => {
          di.delete_profile()
          di.write_profile(details_of("Di"))
        }
        2 => for id in [copy di.id, copy bo.id] { remove_and_let_in(host, id) }
        else => {
          kill()
          start([])
        }
      }

      expect names_on_board(fay, ann) == ["Bo", "Cy", "Di"]
      expect names_on_board(bo.signed_in_again("Bo"), cy) == ["Ann"]
      expect names_on_board(gus, bo) == ["Ann", "Cy"]
    }
  })
}

// ## Through the page

test "a member rules out two people after confirming, and lifts one" with scenarios, test_tabs {
  play(() => {
    (di, gus, _, _) = (member("Di"), member("Gus"), single("Bo"), single("Cy"))
    tab = di.client.open_tab("/")
    tab.click("Your account")
    tab.click("People I've ruled out")
    expect tab.is_visible("You haven't ruled anyone out.")
    for name in ["Gus", "Cy", "Bo"] {
      tab.type(css("#friend"), name)
      tab.click("Rule out")
      expect tab.is_visible("Rule out {name}?") and tab.has_text(css("dialog"), "ends for good")
      tab.click(if name == "Cy" { "Cancel" } else { "Rule them out" })
    }

    expect tab.texts(css(".list p")) == ["Bo", "Gus"] and tab.count(css(".list small")) == 0
    tab.click("Lift Bo")
    tab.click("Lift it")
    expect tab.texts(css(".list p")) == ["Gus"] and di.ruled_out() == [("Gus", true)]

    signed_in("host").send(Server.people.remove(gus.id))
    tab.reload()
    expect tab.texts(css(".list small")) == ["No longer in the circle"]
  })
}

test "someone who is removed after being picked can't be ruled out" with scenarios, test_tabs {
  play(() => {
    (di, bo) = (member("Di"), member("Bo"))
    tab = di.client.open_tab("/ruled-out")
    tab.type(css("#friend"), "B")
    tab.click(css("[role=option]", text: "Bo"))
    signed_in("host").send(Server.people.remove(bo.id))
    wait(5s)
    tab.click("Rule out")
    expect tab.is_visible("Choose a name from the list.") and tab.count(css("dialog")) == 0
  })
}
