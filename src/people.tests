import random
import tasks
import test_tabs { BrowserTab, css, open_tab }
import server/scenarios { TestClient, anonymous, becomes_true, checkpoint, start, wait }
import ./account
import ./helpers/accounts {
  accept, id_of, invited, join_by_form, joined, remove_and_let_in, send_invitation, signed_in,
}
import ./helpers/mailbox { address_of, mailed_code }
import ./helpers/scene { play }
import ./reset

test "a newcomer waits until the host lets them in" with scenarios, test_tabs {
  play(() => {
    newcomer = open_tab("/")
    join_by_form(newcomer, "Zoe")
    expect newcomer.is_visible("You're on the doorstep")

    _ = invited("Bo")
    door = signed_in("host").open_tab("/")
    door.click("1 person is waiting to be let in")
    expect door.texts(css("tbody .badge")) == ["waiting", "member", "host"]
    door.click("Let in zoe@example.com")
    expect door.texts(css("tbody .badge")) == ["member", "member", "host"]
    expect becomes_true(5s, () => newcomer.texts(css("h1")) == ["Introductions"])
  })
}

test "the host invites someone, removes them, and lets them back in" with scenarios, test_tabs {
  play(() => {
    (door, since) = (signed_in("host").open_tab("/people"), checkpoint())
    door.click("Invite someone")
    door.type("Their full name", "Ann")
    door.type("Their email", "ann@example.com")
    door.click("Send invitation")
    expect door.texts(css("tbody .badge")) == ["invited", "host"]
    anonymous().send(Server.reset.set_password(mailed_code("Ann", since), "a-password"))

    ann = signed_in("Ann")
    door.reload()
    door.click("Remove ann@example.com")
    door.click(css("dialog button", text: "Remove"))
    expect ann.send(Server.account.me()) fails e and e.kind is :signed_out
    door.click("Let in ann@example.com")
    expect signed_in("Ann").send(Server.account.me()).standing is :member
  })
}

test "withdrawing an invitation ends its link, and frees its name" with scenarios {
  play(() => {
    (host, since) = (signed_in("host"), checkpoint())
    host.send(Server.people.invite("Ann", "typo@example.com", :member))
    code = mailed_code("typo", since)
    host.send(Server.people.withdraw(id_of(host, "Ann")))
    expect anonymous().send(Server.reset.set_password(code, "a-password")) fails _
    expect invited("Ann").0.send(Server.account.me()).standing is :member
  })
}

test "an invitation's link works for a week, and the invitation outlasts it" with scenarios {
  days = each(6, 8)
  play(() => {
    host = signed_in("host")
    code = send_invitation(host, "Rex")
    wait(24h * days)
    if days == 6 {
      accept(code)
      expect signed_in("Rex").send(Server.account.me()).standing is :member
    } else {
      expect accept(code) fails e and e.message == "This link has been used or has expired."
      expect statuses(host) == [("host@example.com", :host), ("rex@example.com", :invited)]
      expect send_invitation(host, "Rex") fails e
        and e.message == "They're already invited. To start again, uninvite them."
    }
  })
}

fn statuses(host: TestClient) -> List<(Text, Status)> {
  host.send(Server.people.list()).sorted_by(it => it.email[..]).map(it => (it.email, it.status))
}

test "a new ADMIN_EMAIL adds a host once, who can remove the first for good" with scenarios {
  play(() => {
    first_id = id_of(signed_in("host"), "Host")
    start(["ADMIN_EMAIL=hal@example.com"])
    hal = signed_in("Hal")
    expect statuses(hal) == [("hal@example.com", :host), ("host@example.com", :host)]
    hal.send(Server.people.remove(first_id))
    start([])
    expect statuses(hal) == [("hal@example.com", :host), ("host@example.com", :removed)]
  })
}

test "only a host lets someone in" with scenarios {
  play(() => {
    (mal, (ann, _)) = (joined("Mal"), invited("Ann"))
    letting_in = Server.people.let_in(id_of(signed_in("host"), "Mal"))
    for caller in [mal, ann] {
      expect caller.send(letting_in) fails e and e.kind is :forbidden
    }
  })
}

test "a host can remove another, but not themselves, and stays a host" with scenarios {
  play(() => {
    ((ann, ann_id), first) = (invited("Ann", :host), signed_in("host"))
    ann.send(Server.people.remove(id_of(ann, "Host")))
    expect first.send(Server.people.list()) fails e and e.kind is :signed_out
    expect ann.send(Server.people.remove(ann_id)) fails e and e.kind is :forbidden
    ann.send(Server.people.let_in(id_of(ann, "Host")))
    expect signed_in("host").send(Server.account.me()).standing is :host
  })
}

test "another host's invitation shows that it's for a host, and goes when they do"
    with scenarios, test_tabs {
  play(() => {
    _ = send_invitation(invited("Hal", :host).0, "Zed", :host)
    door = signed_in("host").open_tab("/people")
    expect row_of(door, "Zed").contains("host")
    door.click("Remove hal@example.com")
    expect door.has_text(css("dialog"), "Their unaccepted invitations will be withdrawn.")
    door.click(css("dialog button", text: "Remove"))
    expect door.texts(css("tbody .badge")) == ["host", "removed"]
  })
}

fn row_of(door: BrowserTab, name: Str) -> Text {
  rows = door.texts(css("tbody tr"))
  (rows.first_where(row => row.contains(address_of(name))) else panic("not listed")).lower_ascii()
}

test "a row says host just if its account would have a host's powers" with scenarios, test_tabs {
  (role, status) =
    (each(Role.member, Role.host), each(Status.invited, Status.member, Status.removed))
  play(() => {
    (host, since) = (signed_in("host"), checkpoint())
    host.send(Server.people.invite("Zed", "zed@example.com", role))
    accepting = Server.reset.set_password(mailed_code("Zed", since), "a-password")
    if status is not :invited { anonymous().send(accepting) }
    if status is :removed { host.send(Server.people.remove(id_of(host, "Zed"))) }
    expect row_of(host.open_tab("/people"), "Zed").contains("host") == (role is :host)

    if status is :invited { anonymous().send(accepting) }
    if status is :removed { host.send(Server.people.let_in(id_of(host, "Zed"))) }
    zed = signed_in("Zed")
    expect (zed.send(Server.people.list()) fails _) == (role is :member)
    expect (zed.send(Server.account.me()).standing is :host) == (role is :host)
  })
}

// ## A removed host's invitations

test "removing a host withdraws their unaccepted invitations, for good" with scenarios {
  play(() => {
    ((hal, hal_id), first) = (invited("Hal", :host), signed_in("host"))
    unused = [send_invitation(hal, "Ivy", :host), send_invitation(hal, "Jo")]
    accept(send_invitation(hal, "Kit"))
    lus = send_invitation(first, "Lu")

    first.send(Server.people.remove(hal_id))
    for code in unused { expect accept(code) fails _ }
    first.send(Server.people.let_in(hal_id))
    for code in unused { expect accept(code) fails _ }

    accept(lus)
    accept(send_invitation(first, "Jo"))
    for name in ["Kit", "Lu", "Jo"] {
      expect signed_in(name).send(Server.account.me()).standing is :member
    }
  })
}

// Hosts are numbered.
data Link { name: Text, sender: Int, code: Text, fate: Fate = :open }
type Fate = open | accepted | withdrawn

test "an invitation stands just until its own sender is removed" with scenarios {
  set_time_limit(2m)
  seed = each(0..6)
  play(() => {
    (first, hosts) = (signed_in("host"), ["Hal", "Hope"])
    (host_ids, (_, member_id)) = (hosts.map(name => invited(name, :host).1), invited("Mo"))
    var rng = random.new(u64(seed)), links = List<Link>()
    for step in 0..30 {
      sender = rng.below(hosts.size)
      match rng.below(6) {
        0 => {
          remove_and_let_in(first, host_ids[sender])
          for edit link in links {
            if link.sender == sender and link.fate is :open { link.fate = :withdrawn }
          }
        }
        1 => remove_and_let_in(first, member_id)
        2 if not links.is_empty() => {
          edit link = links[rng.below(links.size)]
          expect (accept(link.code) fails _) == (link.fate is not :open)
          if link.fate is :open { link.fate = :accepted }
        }
        else => {
          name: Text = "Guest{step}"
          code = send_invitation(signed_in(hosts[sender]), name, Role.all[rng.below(2)])
          links.push(Link { name, sender, code })
        }
      }

      listed = first.send(Server.people.list()).map(it => it.name)
      expect listed.filter(name => name.starts_with("Guest"))
        == links.filter(it => it.fate is not :withdrawn).map(it => it.name)
    }

    for link in links {
      expect (accept(link.code) fails _) == (link.fate is not :open)
    }
  })
}

test "an invitation that's sent just as its sender is removed doesn't stand" with scenarios {
  set_time_limit(2m)
  play(() => {
    ((hal, hal_id), first) = (invited("Hal", :host), signed_in("host"))
    simulate(only: [], () => {
      _ = tasks.map_index(2, i => if i == 0 {
        _ = hal.post_call(Server.people.invite("Ivy", address_of("Ivy"), :host))
      } else {
        first.send(Server.people.remove(hal_id))
      })
    })

    expect first.send(Server.people.list()).map(it => it.name) == ["Host", "Hal"]
  })
}

test "a host can't save an invitation by removing its invitee first" with scenarios {
  play(() => {
    ((hal, hal_id), first) = (invited("Hal", :host), signed_in("host"))
    _ = send_invitation(hal, "Ivy", each(Role.member, Role.host))
    hal.send(Server.people.remove(id_of(hal, "Ivy")))
    if each(true, false) { hal.send(Server.people.let_in(id_of(hal, "Ivy"))) }
    first.send(Server.people.remove(hal_id))
    expect first.send(Server.people.list()).map(it => it.name) == ["Host", "Hal"]
  })
}

test "an invitation that was saved with no sender may be any host's" {
  expect Person { name: "Ivy", standing: :host }.may_be_invitee_of(each("hal", "hope"))
}
