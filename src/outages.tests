// What becomes of mail when the relay fails, or the server stops while some is waiting. Every test
// of that goes here. news.tests and reminder_mail.tests have who is mailed and when.
import random
import server/scenarios {
  Checkpoint, PeerResponse, anonymous, checkpoint, close, kill, listen_at, mail_relay_address,
  move_clock, power_loss, send_sigterm, set_peer, start, wait, write_bytes,
}
import ./account
import ./helpers/accounts { id_of, joined, number_made, send_invitation, signed_in }
import ./helpers/circle { Cast, cast, introduced_at_ten, introduced_cast, single }
import ./helpers/mailbox { mail_to, once_mail_has_gone, reminded, subjects_to }
import ./helpers/scene { play, wait_until }
import ./people
import ./reset

fn stop_and_start_before_the_relay(time: Duration) {
  kill()
  wait(time)
  start([])
  wait(5s)
  set_peer("smtp", :ok)
}

// ## Every kind of mail at once

// Who is owed a mail, and its subject.
const owed: List<(Text, Text)> = [
  ("Ann", "An introduction is waiting for your answer"),
  ("Bo", "An introduction is waiting for your answer"),
  ("Cy", "Two friends think you should meet someone"),
  ("Cy", "You both said yes"),
  ("Di", "Two friends think you should meet someone"),
  ("Mo", "A friend has chosen you as their matchmaker"),
  ("Wes", "The host has let you into the circle"),
]

// The relay responds in this way from the checkpoint on, as all that's `owed` falls due.
fn leave_mail_waiting(response: PeerResponse) -> Checkpoint {
  (Cast { fay, gus, mo, .. }, cy, di, _) =
    (introduced_cast(), single("Cy"), single("Di"), joined("Wes"))
  cy.choose(fay)
  di.choose(gus)
  fay.suggest(cy, di)
  wait(24h * 7 - 1h)
  since = once_mail_has_gone()
  set_peer("smtp", response)

  gus.suggest(di, cy)
  cy.answer(di, :yes)
  di.answer(cy, :yes)
  cy.choose(mo)
  host = signed_in("host")
  host.send(Server.people.let_in(id_of(host, "Wes")))
  wait(2h)
  since
}

fn delivered(since: Checkpoint) -> List<(Text, Text)> {
  names: List<Text> = ["Ann", "Bo", "Cy", "Di", "Fay", "Gus", "Mo", "Wes", "host"]
  names.flat_map(name => subjects_to(name, since).map(it => (copy name, copy it))).sorted()
}

// None of these takes a mail, or refuses one for good. 530 asks for a login.
const outages: List<PeerResponse> = [:down, :status(421), :status(451), :status(452), :status(530)]

const lengths: List<Duration> = [5s, 1h, 96h, 24h * 40, 24h * 400]

test "whatever outages there have been, each mail goes once, within a day of their end"
    with scenarios {
  set_time_limit(3m)
  seed = each(0..8)
  play(() => {
    var rng = random.new(u64(seed))
    since = leave_mail_waiting(outages[seed % outages.size])
    for _ in 0..4 {
      match rng.below(5) {
        0 => kill()
        1 => power_loss()
        2 => send_sigterm()

        // A short one may fall between two tries.
        else => set_peer("smtp", outages[rng.below(outages.size)], optional: true)
      }

      wait(lengths[rng.below(lengths.size)])
      if not scenarios.program_is_running() { start([]) }
      wait(5s)
    }

    set_peer("smtp", :ok)
    for time in [24h, 24h * 31] {
      wait(time)
      expect delivered(since) == owed
    }
  })
}

// A 554 may only mean a sending limit or a wrong setting, so it's tried for three days.
test "a mail that the relay refuses for good is dropped" with scenarios {
  (code, time, is_dropped) =
    each((550, 1m, true), (553, 1m, true), (554, 68h, false), (554, 74h, true))
  play(() => {
    since = leave_mail_waiting(:status(code))
    wait(time)
    set_peer("smtp", :ok)
    kill()
    start([])
    wait(24h)
    expect delivered(since) == if is_dropped { [] } else { owed }
  })
}

// ## News

test "mail about an introduction outlasts a long stop, but not a refusal" with scenarios {
  is_refused = each(false, true)
  play(() => {
    Cast { ann, bo, fay, gus, .. } = cast()
    fay.suggest(ann, bo)
    _ = once_mail_has_gone()
    set_peer("smtp", if is_refused { :status(550) } else { :down })
    gus.suggest(bo, ann)
    wait(if is_refused { 1m } else { 2s })
    since = checkpoint()
    if is_refused { set_peer("smtp", :ok) } else { stop_and_start_before_the_relay(96h) }
    wait(24h)
    for name in ["Ann", "Bo"] {
      expect mail_to(name, since)
        == if is_refused { [] } else { ["Two friends think you should meet someone."] }
    }
  })
}

test "mail for a choice still goes if its chooser is ruled out while it waits" with scenarios {
  play(() => {
    Cast { ann, bo, .. } = cast()
    since = once_mail_has_gone()
    set_peer("smtp", :down)
    bo.choose(ann)
    ann.rule_out(bo)
    wait(1h)
    set_peer("smtp", :ok)
    wait(24h)
    expect subjects_to("Ann", since) == ["A friend has chosen you as their matchmaker"]
  })
}

test "someone who is removed while their mail waits doesn't get it, even once they're back"
    with scenarios {
  play(() => {
    (Cast { ann, bo, fay, gus, .. }, host) = (cast(), signed_in("host"))
    since = once_mail_has_gone()
    set_peer("smtp", :down)
    fay.suggest(ann, bo)
    gus.suggest(bo, ann)
    host.send(Server.people.remove(bo.id))
    wait(1h)
    set_peer("smtp", :ok)
    wait(24h)
    host.send(Server.people.let_in(bo.id))
    wait(24h * 8)
    expect subjects_to("Ann", since) == ["Two friends think you should meet someone"]
    expect subjects_to("Bo", since) == ["The host has let you into the circle"]
  })
}

test "while a mail setting is wrong, news waits, and no code or link is promised" with scenarios {
  play(() => {
    (Cast { ann, bo, fay, gus, .. }, host) = (cast(), signed_in("host"))
    since = once_mail_has_gone()
    start(["MAIL_FROM="])
    refusal = "This site can't send email yet."
    joining = Server.account.join("Wes", "wes@example.com", "a-password", true, none)
    for call in [joining, Server.reset.send_link("ann@example.com")] {
      expect anonymous().send(call) fails e and e.message == refusal
    }

    expect send_invitation(host, "Rex") fails e and e.message == refusal

    fay.suggest(ann, bo)
    gus.suggest(bo, ann)
    wait(96h)
    expect number_made() == 1 and since.outgoing_calls("MAIL").is_empty()
    expect since.log_lines().count(line => line.contains("set MAIL_FROM")) == 1

    start(["MAIL_FROM=app@example.com"])
    wait(24h)
    for name in ["Ann", "Bo"] {
      expect subjects_to(name, since) == ["Two friends think you should meet someone"]
    }
  })
}

// ## Reminders

const both: List<Text> = ["Ann", "Bo"]

// The reminders are due in a second or so.
fn about_to_fall_due() -> (Cast, Checkpoint) {
  (all, since) = introduced_at_ten()
  wait_until("2027-03-08", 10h - 1s)
  (all, since)
}

test "a reminder waits for a relay that's down, even over a restart" with scenarios {
  play(() => {
    (_, since) = about_to_fall_due()
    set_peer("smtp", :down)
    wait(1h)
    kill()
    start([])
    set_peer("smtp", :ok)
    wait(1h)
    expect reminded(both, since) == [1, 1]
  })
}

test "a reminder outlasts a long stop that has no relay on either side of it" with scenarios {
  days = each(4, 40)
  play(() => {
    (_, since) = about_to_fall_due()
    set_peer("smtp", :down)
    wait(2s)
    stop_and_start_before_the_relay(24h * days)
    for time in [24h, 24h * 31] {
      wait(time)
      expect reminded(both, since) == [1, 1]
    }
  })
}

test "a reminder waits ten days for the relay, unless it's answered meanwhile" with scenarios {
  ann_answers = each(false, true)
  play(() => {
    (Cast { ann, bo, .. }, since) = about_to_fall_due()
    set_peer("smtp", :down)
    wait(24h * 5)
    if ann_answers { ann.answer(bo, :yes) }
    wait(24h * 5)
    set_peer("smtp", :ok)
    for time in [24h, 24h * 31] {
      wait(time)
      expect reminded(both, since) == [if ann_answers { 0 } else { 1 }, 1]
    }
  })
}

test "a reminder that the relay puts off is sent again" with scenarios {
  play(() => {
    (_, since) = about_to_fall_due()
    set_peer("smtp", :status(451))
    wait(1h)
    set_peer("smtp", :ok)
    wait(24h)
    expect reminded(both, since) == [1, 1]
  })
}

test "a reminder that's waiting for the relay is dropped by an answer or an ending" with scenarios {
  is_ended = each(true, false)
  play(() => {
    (Cast { ann, bo, .. }, since) = about_to_fall_due()
    set_peer("smtp", :down)
    wait(1h)
    if is_ended { ann.end(bo) } else { ann.answer(bo, :no) }
    set_peer("smtp", :ok)
    wait(24h)
    expect reminded(both, since) == if is_ended { [0, 0] } else { [0, 1] }
  })
}

test "a restart doesn't repeat a reminder that the relay has yet to confirm" with scenarios {
  play(() => {
    (_, since) = about_to_fall_due()
    set_peer("smtp", :slow(1m))
    wait(10s)
    match each(0..3) {
      0 => kill()
      1 => power_loss()
      else => send_sigterm()
    }

    set_peer("smtp", :ok)
    start([])
    wait(24h)
    expect reminded(both, since) == [1, 1]
  })
}

// The test plays the relay from here on, and Bo's reminder is about to reach it.
fn relay_by_hand() -> Cast {
  (all, _) = about_to_fall_due()
  all.ann.answer(all.bo, :yes)
  kill()
  listen_at("relay", 2525)
  start(["SMTP=127.0.0.1:2525"])
  wait(5s)
  all
}

// Plays the relay up to its last reply, and returns whether it was then given a whole mail.
fn takes_mail() -> Bool {
  for line in ["220 hello", "250 hello", "250 sender", "250 recipient"] { _ = say(line) }
  say("354 go on").ends_with("\r\n.\r\n")
}

fn say(line: Str) -> List<u8> { write_bytes("relay", "{line}\r\n", 2s).bytes() }

test "an answer or an ending stops a reminder that's already on its way to the relay"
    with scenarios {
  step = each(0..3)
  play(() => {
    Cast { ann, bo, .. } = relay_by_hand()
    if step == 1 { bo.answer(ann, :yes) }
    if step == 2 { ann.end(bo) }
    expect takes_mail() == (step == 0)
  })
}

test "a reminder that the relay has read is only sent again if the relay put it off"
    with scenarios {
  last_reply = each("451 try later", "421 closing", "250 sent", "")
  play(() => {
    _ = relay_by_hand()
    expect takes_mail()
    if last_reply != "" { _ = say(last_reply) }
    close("relay")
    wait(1s)
    kill()
    since = checkpoint()
    start(["SMTP={mail_relay_address("smtp")}"])
    wait(24h)
    expect reminded(both, since) == [0, if last_reply.starts_with("4") { 1 } else { 0 }]
  })
}

test "a reminder waits out its week if the clock is put back once it's queued" with scenarios {
  play(() => {
    (_, since) = about_to_fall_due()
    set_peer("smtp", :down)
    wait(1m)
    move_clock(-24h)
    set_peer("smtp", :ok)
    wait_until("2027-03-08", 9h + 59m)
    expect reminded(both, since) == [0, 0]
    wait_until("2027-03-09", 10h)
    expect reminded(both, since) == [1, 1]
  })
}

test "whatever fails, nobody is reminded twice" with scenarios {
  set_time_limit(5m)
  play(() => {
    (_, since) = about_to_fall_due()
    simulate(() => wait(5s))
    wait(1h)
    expect reminded(both, since).all(count => count <= 1)
  })
}
