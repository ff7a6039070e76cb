import calls { Edit }
import random
import tasks
import test_tabs { BrowserTab, css, open_tab }
import server/scenarios { TestClient, anonymous, becomes_true, checkpoint }
import ./account
import ./helpers/accounts {
  accept, id_of, invited, join_by_form, joined, remove_and_let_in, send_invitation, signed_in,
}
import ./helpers/mailbox { address_of, mailed_code }
import ./helpers/scene { play }
import ./reset

test "a newcomer waits until the host lets them in" with scenarios, test_tabs {
  play(() => {
    newcomer = open_tab("/")
    join_by_form(newcomer, "Zoe")
    expect newcomer.is_visible("You're on the doorstep")

    _ = invited("Bo")
    door = signed_in("host").open_tab("/")
    door.click("1 person is waiting to be let in")
    expect door.texts(css("tbody .badge")) == ["waiting", "member", "host"]
    door.click("Let in zoe@example.com")
    expect door.texts(css("tbody .badge")) == ["member", "member", "host"]
    expect becomes_true(5s, () => newcomer.texts(css("h1")) == ["Introductions"])
  })
}

test "the host invites someone, removes them, and lets them back in" with scenarios, test_tabs {
  play(() => {
    (door, since) = (signed_in("host").open_tab("/people"), checkpoint())
    door.click("Invite someone")
    door.type("Their full name", "Ann")
    door.type("Their email", "ann@example.com")
    door.click("Send invitation")
    expect door.texts(css("tbody .badge")) == ["invited", "host"]
    anonymous().send(Server.reset.set_password(mailed_code("Ann", since), "a-password"))

    ann = signed_in("Ann")
    door.reload()
    door.click("Remove ann@example.com")
    door.click(css("dialog button", text: "Remove"))
    expect ann.send(Server.account.me()) fails e and e.kind is :signed_out
    door.click("Let in ann@example.com")
    expect signed_in("Ann").send(Server.account.me()).standing is :member
  })
}

test "withdrawing an invitation ends its link, and frees its name" with scenarios {
  play(() => {
    (host, since) = (signed_in("host"), checkpoint())
    host.send(Server.people.invite("Ann", "typo@example.com", :member))
    code = mailed_code("typo", since)
    host.send(Server.people.withdraw(id_of(host, "Ann")))
    expect anonymous().send(Server.reset.set_password(code, "a-password")) fails _
    expect invited("Ann").0.send(Server.account.me()).standing is :member
  })
}

test "only a host lets someone in" with scenarios {
  play(() => {
    (mal, (ann, _)) = (joined("Mal"), invited("Ann"))
    letting_in = Server.people.let_in(id_of(signed_in("host"), "Mal"))
    for caller in [mal, ann] {
      expect caller.send(letting_in) fails e and e.kind is :forbidden
    }
  })
}

test "no two members share a name" with scenarios, test_tabs {
  play(() => {
    (_, (bo, _), cy, host) = (invited("Ann"), invited("Bo"), joined("Cy"), signed_in("host"))
    tab = bo.open_tab("/account")
    tab.type("Full name", " ANN")
    tab.click("Change name")
    expect tab.has_text(css("main"), "Another member is already called")

    // Someone who is waiting isn't told, and the host is.
    letting_in = Server.people.let_in(id_of(host, "Cy"))
    _ = cy.send(Server.account.rename(Edit.of("Cy", "Ann")))
    expect host.send(letting_in) fails e and e.message.contains("already called Ann")
    _ = cy.send(Server.account.rename(Edit.of("Ann", "Ann Cole")))
    host.send(letting_in)
  })
}

test "nobody passes for another member by adding a space" with scenarios {
  play(() => {
    (_, (mal, _)) = (invited("Fay Cole"), invited("Mal"))
    expect mal.send(Server.account.rename(Edit.of("Mal", "Fay  Cole"))) fails e
      and e.message.contains("already called")
  })
}

test "nobody passes for another member by a Cyrillic letter" with scenarios {
  play(() => {
    (_, (gus, _)) = (invited("Fay Cole"), invited("Gus"))
    expect gus.send(Server.account.rename(Edit.of("Gus", "Fay \u{421}ole"))) fails e
      and e.message.contains("mixes")
  })
}

// Spaces of several widths, line breaks, joiners, direction marks, fillers and a control character.
const unseen = " \t\n\u{a0}\u{200a}\u{3000}\u{ad}\u{34f}\u{200b}\u{200c}\u{200d}\u{200e}\u{2060}\u{2800}\u{3164}\u{fe0f}\u{feff}\u{1}"

fn disguises_of_fay() -> List<Text> {
  // The first is drawn from right to left, and the second has a mathematical letter.
  var disguises: List<Text> = ["\u{202e}eloC yaF", "\u{1d5a5}ay Cole"]
  for c in unseen.chars {
    disguises += ["{c}Fay Cole", "Fay{c}Cole", "Fay {c}Cole", "Fay Co{c}le", "Fay Cole{c}"]
  }

  disguises
}

test "a name that only differs by what can't be seen gets into the circle by no route"
    with scenarios {
  set_time_limit(2m)
  play(() => {
    (_, (mal, _), wes, host) =
      (invited("Fay Cole"), invited("Mal"), joined("Wes"), signed_in("host"))
    letting_in = Server.people.let_in(id_of(host, "Wes"))
    for name in disguises_of_fay() {
      expect mal.send(Server.account.rename(Edit.of("Mal", name))) fails e and e.kind is :invalid
      expect host.send(Server.people.invite(name, "new@example.com", :member)) fails e
        and e.kind is :invalid

      renaming = Server.account.rename(Edit.of(wes.send(Server.account.me()).name, name))
      if wes.post_call(renaming).status() == 200 {
        expect host.send(letting_in) fails e and e.kind is :invalid
      }
    }

    joining =
      Server.account.join(disguises_of_fay()[0], "new@example.com", "a-password", true, none)
    expect anonymous().send(joining) fails e and e.kind is :invalid
  })
}

fn expect_hidden_character(name: Str, gus: TestClient, host: TestClient) {
  message = "That name has a hidden character. Try typing it afresh."
  joining = Server.account.join(name, "new@example.com", "a-password", true, none)
  expect anonymous().send(joining) fails e and e.message == message
  inviting = Server.people.invite(name, "new@example.com", :member)
  expect host.send(inviting) fails e and e.message == message
  expect gus.send(Server.account.rename(Edit.of("Gus", name))) fails e and e.message == message
}

test "a new name can't have a line break or a tab in place of a space" with scenarios {
  play(() => {
    ((gus, _), host) = (invited("Gus"), signed_in("host"))
    for name in ["Cy\nNg", "Cy\tNg", "Cy\u{2028}Ng"] { expect_hidden_character(name, gus, host) }
    expect gus.send(Server.account.rename(Edit.of("Gus", "Cy Ng"))) == "Cy Ng"
  })
}

test "names that can be told apart are all accepted, in any script" with scenarios {
  play(() => {
    (_, (bo, _)) = (invited("Fay Cole"), invited("Bo"))
    for name in ["Fay Côle", "Faye Cole ", "Fay O'Cole-Li", "山田\u{3000}花子", "علی\u{200c}رضا"] {
      _ = bo.send(Server.account.rename(Edit.of(bo.send(Server.account.me()).name, name)))
      expect bo.send(Server.account.me()).name == name
    }
  })
}

test "a word that mixes Latin letters with Greek or Cyrillic ones is refused by every route"
    with scenarios {
  set_time_limit(2m)
  var names: List<Text> = [
    "Fay \u{421}ole",
    "Fay C\u{3bf}le",
    "Ольга-Smith",
    "Ольгa",
    "Ольгë",
    "Fay \u{421}\u{301}ole",
    "Fay \u{421}\u{feff}ole",
    "Fay C\u{1d6d0}le",
  ]

  for letter in "\u{430}\u{501}\u{a647}\u{391}\u{1f40}".chars {
    for at in [0, 1, 2, 4, 5, 6, 7] {
      (before, after) = ("Fay Cole"[..at], "Fay Cole"[at + 1..])
      names.push("{before}{letter}{after}")
    }
  }

  play(() => {
    ((gus, _), host) = (invited("Gus"), signed_in("host"))
    for name in names {
      joining = Server.account.join(name, "new@example.com", "a-password", true, none)
      expect anonymous().send(joining) fails e and e.message.contains("mixes")
      inviting = Server.people.invite(name, "new@example.com", :member)
      expect host.send(inviting) fails e and e.message.contains("mixes")
      renaming = Server.account.rename(Edit.of("Gus", name))
      expect gus.send(renaming) fails e and e.message.contains("mixes")
    }
  })
}

test "a name whose words each keep to Latin or leave it out is accepted by every route"
    with scenarios {
  name = each("Ольга Smith", "Ольга\u{a0}Smith", "Νίκος", "Zoë", "Zoe\u{308}", "Мар'яна №2", "Li明")
  play(() => {
    ((gus, _), host) = (invited("Gus"), signed_in("host"))
    anonymous().send(Server.account.join(name, "wes@example.com", "a-password", true, none))
    host.send(Server.people.invite(name, "new@example.com", :member))
    host.send(Server.people.withdraw(id_of(host, name)))
    expect gus.send(Server.account.rename(Edit.of("Gus", name))) == name
  })
}

test "a host can remove another, but not themselves, and stays a host" with scenarios {
  play(() => {
    ((ann, ann_id), first) = (invited("Ann", :host), signed_in("host"))
    ann.send(Server.people.remove(id_of(ann, "Host")))
    expect first.send(Server.people.list()) fails e and e.kind is :signed_out
    expect ann.send(Server.people.remove(ann_id)) fails e and e.kind is :forbidden
    ann.send(Server.people.let_in(id_of(ann, "Host")))
    expect signed_in("host").send(Server.account.me()).standing is :host
  })
}

test "another host's invitation shows that it's for a host, and goes when they do"
    with scenarios, test_tabs {
  play(() => {
    _ = send_invitation(invited("Hal", :host).0, "Zed", :host)
    door = signed_in("host").open_tab("/people")
    expect row_of(door, "Zed").contains("host")
    door.click("Remove hal@example.com")
    expect door.has_text(css("dialog"), "Their unaccepted invitations will be withdrawn.")
    door.click(css("dialog button", text: "Remove"))
    expect door.texts(css("tbody .badge")) == ["host", "removed"]
  })
}

fn row_of(door: BrowserTab, name: Str) -> Text {
  rows = door.texts(css("tbody tr"))
  (rows.first_where(row => row.contains(address_of(name))) else panic("not listed")).lower_ascii()
}

test "a row says host just if its account would have a host's powers" with scenarios, test_tabs {
  (role, status) =
    (each(Role.member, Role.host), each(Status.invited, Status.member, Status.removed))
  play(() => {
    (host, since) = (signed_in("host"), checkpoint())
    host.send(Server.people.invite("Zed", "zed@example.com", role))
    accepting = Server.reset.set_password(mailed_code("Zed", since), "a-password")
    if status is not :invited { anonymous().send(accepting) }
    if status is :removed { host.send(Server.people.remove(id_of(host, "Zed"))) }
    expect row_of(host.open_tab("/people"), "Zed").contains("host") == (role is :host)

    if status is :invited { anonymous().send(accepting) }
    if status is :removed { host.send(Server.people.let_in(id_of(host, "Zed"))) }
    zed = signed_in("Zed")
    expect (zed.send(Server.people.list()) fails _) == (role is :member)
    expect (zed.send(Server.account.me()).standing is :host) == (role is :host)
  })
}

// ## A removed host's invitations

test "removing a host withdraws their unaccepted invitations, for good" with scenarios {
  play(() => {
    ((hal, hal_id), first) = (invited("Hal", :host), signed_in("host"))
    unused = [send_invitation(hal, "Ivy", :host), send_invitation(hal, "Jo")]
    accept(send_invitation(hal, "Kit"))
    lus = send_invitation(first, "Lu")

    first.send(Server.people.remove(hal_id))
    for code in unused { expect accept(code) fails _ }
    first.send(Server.people.let_in(hal_id))
    for code in unused { expect accept(code) fails _ }

    accept(lus)
    accept(send_invitation(first, "Jo"))
    for name in ["Kit", "Lu", "Jo"] {
      expect signed_in(name).send(Server.account.me()).standing is :member
    }
  })
}

// Hosts are numbered.
data Link { name: Text, sender: Int, code: Text, fate: Fate = :open }
type Fate = open | accepted | withdrawn

test "an invitation stands just until its own sender is removed" with scenarios {
  set_time_limit(2m)
  seed = each(0..6)
  play(() => {
    (first, hosts) = (signed_in("host"), ["Hal", "Hope"])
    (host_ids, (_, member_id)) = (hosts.map(name => invited(name, :host).1), invited("Mo"))
    var rng = random.new(u64(seed)), links = List<Link>()
    for step in 0..30 {
      sender = rng.below(hosts.size)
      match rng.below(6) {
        0 => {
          remove_and_let_in(first, host_ids[sender])
          for edit link in links {
            if link.sender == sender and link.fate is :open { link.fate = :withdrawn }
          }
        }
        1 => remove_and_let_in(first, member_id)
        2 if not links.is_empty() => {
          edit link = links[rng.below(links.size)]
          expect (accept(link.code) fails _) == (link.fate is not :open)
          if link.fate is :open { link.fate = :accepted }
        }
        else => {
          name: Text = "Guest{step}"
          code = send_invitation(signed_in(hosts[sender]), name, Role.all[rng.below(2)])
          links.push(Link { name, sender, code })
        }
      }

      listed = first.send(Server.people.list()).map(it => it.name)
      expect listed.filter(name => name.starts_with("Guest"))
        == links.filter(it => it.fate is not :withdrawn).map(it => it.name)
    }

    for link in links {
      expect (accept(link.code) fails _) == (link.fate is not :open)
    }
  })
}

test "an invitation that's sent just as its sender is removed doesn't stand" with scenarios {
  set_time_limit(2m)
  play(() => {
    ((hal, hal_id), first) = (invited("Hal", :host), signed_in("host"))
    simulate(only: [], () => {
      _ = tasks.map_index(2, i => if i == 0 {
        _ = hal.post_call(Server.people.invite("Ivy", address_of("Ivy"), :host))
      } else {
        first.send(Server.people.remove(hal_id))
      })
    })

    expect first.send(Server.people.list()).map(it => it.name) == ["Host", "Hal"]
  })
}

test "a host can't save an invitation by removing its invitee first" with scenarios {
  play(() => {
    ((hal, hal_id), first) = (invited("Hal", :host), signed_in("host"))
    _ = send_invitation(hal, "Ivy", each(Role.member, Role.host))
    hal.send(Server.people.remove(id_of(hal, "Ivy")))
    if each(true, false) { hal.send(Server.people.let_in(id_of(hal, "Ivy"))) }
    first.send(Server.people.remove(hal_id))
    expect first.send(Server.people.list()).map(it => it.name) == ["Host", "Hal"]
  })
}

test "an invitation that was saved with no sender may be any host's" {
  expect Person { name: "Ivy", standing: :host }.may_be_invitee_of(each("hal", "hope"))
}
