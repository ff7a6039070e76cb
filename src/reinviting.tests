// An entry in a list of people ruled out follows the address of someone whose invitation is
// withdrawn.
import random
import tasks
import test_tabs
import server/scenarios { TestClient, anonymous, checkpoint, kill, start, wait }
import ./helpers/accounts { id_of, invited, joined, number_made, remove_and_let_in, signed_in }
import ./helpers/circle {
  Cast, Friend, add_photo, cast, details_of, member, names_on_board, single,
}
import ./helpers/mailbox { code_sent_to }
import ./helpers/scene { before_addresses, play, play_on }
import ./matchmakers
import ./people
import ./reset
import ./ruling_out

// Returns the id of Rex, who hasn't accepted.
fn invite_rex_to_be_ruled_out(host: TestClient, owner: Friend) -> Text {
  host.send(Server.people.invite("Rex", "rex@example.com", :member))
  id = id_of(host, "Rex")
  owner.client.send(Server.ruling_out.add(id))
  id
}

test "someone who is uninvited and invited again is still ruled out" with scenarios {
  play(() => {
    (Cast { ann, bo, fay, gus, .. }, host) = (cast(), signed_in("host"))
    add_photo(ann)
    host.send(Server.people.withdraw(invite_rex_to_be_ruled_out(host, ann)))
    since = checkpoint()
    host.send(Server.people.invite("Rex Hall", "REX@example.com", :member))
    code = code_sent_to("REX@example.com", since)
    anonymous().send(Server.reset.set_password(code, "a-password"))
    rex = Friend { client: signed_in("rex"), id: id_of(host, "Rex Hall") }
    rex.write_profile(details_of("Rex"))
    rex.choose(gus)
    fay.suggest(ann, rex)
    gus.suggest(rex, ann)
    expect number_made() == 0 and rex.offers().is_empty()
    expect ann.ruled_out() == [("Rex Hall", true)]

    bo.choose(rex)
    expect names_on_board(rex, bo).is_empty()
    expect rex.client.get("/photos/{ann.id}").status() == 404

    ann.lift(rex)
    expect ann.offers().map(it => it.other.name) == ["Rex Hall"]
  })
}

test "an entry waits for someone who asks to join, unless it's lifted or their address is another"
    with scenarios {
  (is_lifted, email) =
    each((false, "rex@example.com"), (true, "rex@example.com"), (false, "hall@example.com"))
  play(() => {
    (ann, (hal, hal_id), host) = (single("Ann"), invited("Hal", :host), signed_in("host"))
    first_id = invite_rex_to_be_ruled_out(hal, ann)
    host.send(Server.people.remove(hal_id))
    _ = joined("Rex Hall", email: email)
    id = id_of(host, "Rex Hall")
    expect ann.ruled_out() == [("Rex", false)]
    if is_lifted { ann.client.send(Server.ruling_out.lift(first_id)) }

    host.send(Server.people.let_in(id))
    choosing = Server.matchmakers.choose(id)
    if is_lifted or email != "rex@example.com" {
      expect ann.ruled_out() == if is_lifted { [] } else { [("Rex", false)] }
      ann.client.send(choosing)
    } else {
      expect ann.ruled_out() == [("Rex Hall", true)]
      expect ann.client.send(choosing) fails e and e.message.contains("You've ruled them out.")
    }
  })
}

test "an entry can be lifted from a screen that was drawn before it passed on"
    with scenarios, test_tabs {
  play(() => {
    (ann, host) = (single("Ann"), signed_in("host"))
    var id = invite_rex_to_be_ruled_out(host, ann)
    tab = ann.client.open_tab("/ruled-out")
    tab.click("Lift Rex")
    for name in ["Rex Hall", "R. Hall"] {
      host.send(Server.people.withdraw(id))
      host.send(Server.people.invite(name, "rex@example.com", :member))
      id = id_of(host, name)
    }

    tab.click("Lift it")
    expect ann.ruled_out().is_empty() and tab.is_visible("You haven't ruled anyone out.")
  })
}

test "a lifting isn't lost if the host invites them again just then" with scenarios {
  set_time_limit(2m)
  play(() => {
    (ann, host) = (single("Ann"), signed_in("host"))
    first_id = invite_rex_to_be_ruled_out(host, ann)
    host.send(Server.people.withdraw(first_id))
    simulate(only: [], () => {
      _ = tasks.map_index(2, i => if i == 0 {
        ann.client.send(Server.ruling_out.lift(first_id))
      } else {
        host.send(Server.people.invite("Rex Hall", "rex@example.com", :member))
      })
    })

    expect ann.ruled_out().is_empty()
  })
}

test "an entry passes on even while its owner is removed" with scenarios {
  play(() => {
    (ann, host) = (single("Ann"), signed_in("host"))
    host.send(Server.people.withdraw(invite_rex_to_be_ruled_out(host, ann)))
    host.send(Server.people.remove(ann.id))
    host.send(Server.people.invite("Rex Hall", "rex@example.com", :member))
    host.send(Server.people.let_in(ann.id))
    expect ann.signed_in_again("Ann").ruled_out() == [("Rex Hall", true)]
  })
}

test "an entry takes two addresses for the same one just when accounts do" with scenarios {
  (one, other) =
    each(("é", "É"), ("σ", "ς"), ("k", "\u{212a}"), ("s", "ſ"), ("ss", "ß"), ("i", "İ"), ("e", "é"))
  play(() => {
    (ann, host) = (single("Ann"), signed_in("host"))
    host.send(Server.people.invite("Rex", "r{one}@example.com", :member))
    ann.client.send(Server.ruling_out.add(id_of(host, "Rex")))
    inviting = Server.people.invite("Rex Hall", "r{other}@example.com", :member)
    is_same = host.send(inviting) fails _
    if not is_same { host.send(Server.people.withdraw(id_of(host, "Rex Hall"))) }

    host.send(Server.people.withdraw(id_of(host, "Rex")))
    host.send(inviting)
    expect ann.ruled_out() == [if is_same { ("Rex Hall", true) } else { ("Rex", false) }]
  })
}

test "an entry that was saved before entries followed addresses does so too" with scenarios {
  play_on(before_addresses, () => {
    (ann, host) = (signed_in("Ann"), signed_in("host"))
    host.send(Server.people.withdraw(id_of(host, "Rex")))
    host.send(Server.people.invite("Rex Hall", "rex@example.com", :member))
    expect ann.send(Server.ruling_out.list()).entries.map(it => it.name) == ["Rex Hall"]
  })
}

// ## Whatever happens at an address

type Move =
  | invite
  | invite_as_host
  | uninvite
  | remove_sender
  | join
  | let_in
  | remove
  | rule_out
  | lift
  | restart

table odds(move: Move) -> Int {
  :invite or :rule_out                         => 6
  :uninvite or :let_in                         => 4
  :invite_as_host or :remove_sender or :remove => 2
  else                                         => 1
}

const moves: List<Move> = Move.all.flat_map(move => List.filled(odds(move), move))

data Account { id: Text, name: Text, is_invited: Bool, is_host: Bool = false, is_in: Bool = true }

// This model knows people only by their address. The owners of lists are numbered.
data Address {
  account: Account? = none,
  last_member: Account? = none,
  ruled_out_by: Set<Int> = Set(),
}

fn Address.has_member(self) -> Bool { @account is some(it) and it.is_in and not it.is_host }

fn Address.entry_for(self, owner: Int) -> (Text, Bool)? {
  last = try @last_member
  if @ruled_out_by.has(owner) { (last.name, @has_member()) } else { none }
}

test "a list has one entry for each address that its owner has ruled out and not lifted"
    with scenarios {
  set_time_limit(3m)
  seed = each(0..6)
  play(() => {
    (owners, host) = ([single("Ann"), member("Di")], signed_in("host"))
    hal_id = invited("Hal", :host).1
    var rng = random.new(u64(seed)), addresses: List<Address> = [Address {}]
    for step in 0..300 {
      // Someone who joins keeps their address for good, so only the newest two are in play.
      if step % 75 == 0 { addresses.push(Address {}) }
      (move, who) = (moves[rng.below(moves.size)], rng.below(owners.size))
      at = addresses.size - 1 - rng.below(2)
      name: Text = "Guest {step.zero_pad(3)}"
      email: Text = "{["rex", "REX", "Rex"][rng.below(3)]}{at}@example.com"
      match (move, copy addresses[at].account) {
        (:invite | :invite_as_host, none) => {
          is_host = move is :invite_as_host
          inviting = Server.people.invite(name, email, if is_host { :host } else { :member })
          signed_in("Hal").send(inviting)
          id = id_of(host, name)
          addresses[at].account = Account { id, name, is_invited: true, is_host }
        }
        (:uninvite, some(it)) if it.is_invited => {
          host.send(Server.people.withdraw(it.id))
          addresses[at].account = none
        }
        (:remove_sender, some(it)) if it.is_invited => {
          remove_and_let_in(host, hal_id)
          for edit address in addresses {
            if address.account?.is_invited == true { address.account = none }
          }
        }
        (:join, none) => {
          _ = joined(name, email: email)
          id = id_of(host, name)
          addresses[at].account = Account { id, name, is_invited: false, is_in: false }
        }
        (:let_in | :remove, some(it)) => {
          is_in = move is :let_in
          host.send(if is_in { Server.people.let_in(it.id) } else { Server.people.remove(it.id) })
          addresses[at].account = Account { ..it, is_in }
        }
        (:rule_out, some(it)) if addresses[at].has_member() => {
          owners[who].client.send(Server.ruling_out.add(it.id))
          _ = addresses[at].ruled_out_by.add(who)
        }
        (:lift, _) if addresses[at].last_member is some(it) => {
          owners[who].client.send(Server.ruling_out.lift(it.id))
          _ = addresses[at].ruled_out_by.swap_remove(who)
        }
        (:restart, _) => {
          kill()
          start([])
        }
        else => continue
      }

      if addresses[at].has_member() { addresses[at].last_member = addresses[at].account }
      wait(1m)
      for number, owner in owners {
        expect owner.ruled_out() == addresses.filter_map(it => it.entry_for(number)).sorted()
      }
    }
  })
}
