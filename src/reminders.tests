import server/scenarios {
  Checkpoint, checkpoint, close, kill, last_as_reply, listen_at, mail_relay_address, move_clock,
  power_loss, send_sigterm, set_peer, start, wait, write_bytes,
}
import ./helpers/accounts { signed_in }
import ./helpers/circle { Cast, Friend, cast, details_of, single }
import ./helpers/mailbox {
  address_of, mail_to, once_mail_has_gone, reminded, stop_and_start_before_the_relay,
}
import ./helpers/scene { before_reminders, date, play, play_on, wait_until }
import ./introduction { Answer }
import ./people

// Ann and Bo are introduced on March 1 at 10:00, and the checkpoint follows the mail about that.
fn introduced() -> (Cast, Checkpoint) {
  all = cast()
  all.fay.suggest(all.ann, all.bo)
  wait_until("2027-03-01", 10h)
  all.gus.suggest(all.bo, all.ann)
  (all, once_mail_has_gone())
}

const both: List<Text> = ["Ann", "Bo"]

test "each single is reminded once after a week, and can still answer" with scenarios {
  play(() => {
    (Cast { ann, bo, .. }, since) = introduced()
    wait_until("2027-03-08", 9h + 59m)
    expect since.outgoing_calls("MAIL").is_empty()
    for day in ["2027-03-09", "2027-04-01"] {
      wait_until(day, 10h)
      expect reminded(both, since) == [1, 1] and since.outgoing_calls("MAIL").size == 2
    }

    ann.signed_in_again("Ann").answer(bo, :yes)
    bo_again = bo.signed_in_again("Bo")
    bo_again.answer(ann, :yes)
    expect bo_again.offers()[0].stage is :both_said_yes
  })
}

test "a reminder has its one line and the usual link, and names nobody" with scenarios {
  play(() => {
    (_, since) = introduced()
    wait_until("2027-03-09", 10h)
    for name in both {
      sent = last_as_reply(since.outgoing_calls("MAIL {address_of(name)}"))
      expect sent.header("subject") == "An introduction is waiting for your answer"
      expect sent.body.lines()
        == ["An introduction is waiting for your answer.", "", "Take a look: https://app.example"]
    }
  })
}

test "only the one who hasn't answered is reminded, and their yes is mailed as usual"
    with scenarios {
  play(() => {
    (Cast { ann, bo, .. }, since) = introduced()
    wait_until("2027-03-02", 10h)
    ann.answer(bo, :yes)
    wait_until("2027-03-09", 10h)
    expect reminded(both, since) == [0, 1]
    bo.answer(ann, :yes)
    expect mail_to("Ann", since) == ["You both said yes."]
  })
}

test "a reminder comes whatever the other has answered, or its absence would tell" with scenarios {
  (given, is_anns) = (each(Answer.yes, Answer.no), each(true, false))
  play(() => {
    (Cast { ann, bo, .. }, since) = introduced()
    if is_anns { ann.answer(bo, given) } else { bo.answer(ann, given) }
    wait_until("2027-03-08", 10h + 1m)
    expect reminded(both, since) == if is_anns { [0, 1] } else { [1, 0] }
  })
}

test "nobody is reminded once both have answered" with scenarios {
  play(() => {
    (Cast { ann, bo, .. }, since) = introduced()
    wait_until("2027-03-07", 10h)
    ann.answer(bo, :yes)
    bo.answer(ann, each(:yes, :no))
    wait_until("2027-04-01", 10h)
    expect reminded(both, since) == [0, 0]
  })
}

type Ending = end | rule_out | delete | delete_and_rewrite | remove | remove_and_let_in

fn bring_about(ending: Ending, ann: Friend, bo: Friend) {
  match ending {
    :end => ann.end(bo)
    :rule_out => ann.rule_out(bo)
    :delete | :delete_and_rewrite => ann.delete_profile()
    :remove | :remove_and_let_in => signed_in("host").send(Server.people.remove(ann.id))
  }

  if ending is :delete_and_rewrite { ann.write_profile(details_of("Ann")) }
  if ending is :remove_and_let_in { signed_in("host").send(Server.people.let_in(ann.id)) }
}

test "nobody is reminded of an introduction that has ended, however it did" with scenarios {
  set_time_limit(2m)
  play(() => {
    (Cast { ann, bo, .. }, since) = introduced()
    wait_until("2027-03-05", 10h)
    bring_about(each(Ending.all), ann, bo)
    wait_until("2027-04-01", 10h)
    expect reminded(both, since) == [0, 0]
  })
}

test "a break makes no difference to a reminder" with scenarios {
  play(() => {
    (Cast { ann, .. }, since) = introduced()
    wait_until("2027-03-03", 10h)
    ann.take_break()
    wait_until("2027-03-09", 10h)
    expect reminded(both, since) == [1, 1]
  })
}

test "each introduction has its own reminder" with scenarios {
  play(() => {
    (Cast { ann, fay, gus, .. }, since) = introduced()
    cy = single("Cy")
    cy.choose(gus)
    fay.suggest(ann, cy)
    wait_until("2027-03-04", 10h)
    gus.suggest(cy, ann)
    wait_until("2027-03-09", 10h)
    expect reminded(["Ann", "Bo", "Cy"], since) == [1, 1, 0]
    wait_until("2027-03-12", 10h)
    expect reminded(["Ann", "Bo", "Cy"], since) == [2, 1, 1]

    // A mailbox would hide the second if it had the first one's id.
    anns = since.outgoing_calls("MAIL ann@example.com")
    expect anns[0].header("message-id") != anns[1].header("message-id")
  })
}

test "a reminder that the server slept through goes after its start, and only then" with scenarios {
  play(() => {
    (_, since) = introduced()
    wait_until("2027-03-06", 10h)
    kill()
    wait_until("2027-03-20", 10h)
    start([])
    wait(24h)
    expect reminded(both, since) == [1, 1]
    wait_until("2027-03-22", 10h)
    kill()
    start([])
    wait_until("2027-04-01", 10h)
    expect reminded(both, since) == [1, 1]
  })
}

test "an introduction that was saved before there were reminders gets them too" with scenarios {
  play_on(before_reminders, () => {
    (since, end_of_first_day) = (Checkpoint {}, date("2027-03-02").start_of_day() + 9h)
    expect reminded(both, since) == [1, 1] and since.outgoing_calls("MAIL").size == 2
    expect since.outgoing_calls("MAIL").all(sent => Moment.from_ms(sent.at) <= end_of_first_day)
    kill()
    start([])
    wait(24h * 8)
    expect reminded(both, since) == [1, 1]
  })
}

// ## When the relay or the server fails

// The reminders are due in a second or so.
fn about_to_fall_due() -> (Cast, Checkpoint) {
  (all, since) = introduced()
  wait_until("2027-03-08", 10h - 1s)
  (all, since)
}

test "a reminder waits for a relay that's down, even over a restart" with scenarios {
  play(() => {
    (_, since) = about_to_fall_due()
    set_peer("smtp", :down)
    wait(1h)
    kill()
    start([])
    set_peer("smtp", :ok)
    wait(1h)
    expect reminded(both, since) == [1, 1]
  })
}

test "a reminder outlasts a long stop that has no relay on either side of it" with scenarios {
  days = each(4, 40)
  play(() => {
    (_, since) = about_to_fall_due()
    set_peer("smtp", :down)
    wait(2s)
    stop_and_start_before_the_relay(24h * days)
    for time in [24h, 24h * 31] {
      wait(time)
      expect reminded(both, since) == [1, 1]
    }
  })
}

test "a reminder waits ten days for the relay, unless it's answered meanwhile" with scenarios {
  ann_answers = each(false, true)
  play(() => {
    (Cast { ann, bo, .. }, since) = about_to_fall_due()
    set_peer("smtp", :down)
    wait(24h * 5)
    if ann_answers { ann.answer(bo, :yes) }
    wait(24h * 5)
    set_peer("smtp", :ok)
    for time in [24h, 24h * 31] {
      wait(time)
      expect reminded(both, since) == [if ann_answers { 0 } else { 1 }, 1]
    }
  })
}

test "a reminder that the relay puts off is sent again" with scenarios {
  play(() => {
    (_, since) = about_to_fall_due()
    set_peer("smtp", :status(451))
    wait(1h)
    set_peer("smtp", :ok)
    wait(24h)
    expect reminded(both, since) == [1, 1]
  })
}

test "a reminder that's waiting for the relay is dropped by an answer or an ending" with scenarios {
  is_ended = each(true, false)
  play(() => {
    (Cast { ann, bo, .. }, since) = about_to_fall_due()
    set_peer("smtp", :down)
    wait(1h)
    if is_ended { ann.end(bo) } else { ann.answer(bo, :no) }
    set_peer("smtp", :ok)
    wait(24h)
    expect reminded(both, since) == if is_ended { [0, 0] } else { [0, 1] }
  })
}

test "a restart doesn't repeat a reminder that the relay has yet to confirm" with scenarios {
  play(() => {
    (_, since) = about_to_fall_due()
    set_peer("smtp", :slow(1m))
    wait(10s)
    match each(0..3) {
      0 => kill()
      1 => power_loss()
      else => send_sigterm()
    }

    set_peer("smtp", :ok)
    start([])
    wait(24h)
    expect reminded(both, since) == [1, 1]
  })
}

// The test plays the relay from here on, and Bo's reminder is about to reach it.
fn relay_by_hand() -> Cast {
  (all, _) = about_to_fall_due()
  all.ann.answer(all.bo, :yes)
  kill()
  listen_at("relay", 2525)
  start(["SMTP=127.0.0.1:2525"])
  wait(5s)
  all
}

// Plays the relay up to its last reply, and returns whether it was then given a whole mail.
fn takes_mail() -> Bool {
  for line in ["220 hello", "250 hello", "250 sender", "250 recipient"] { _ = say(line) }
  say("354 go on").ends_with("\r\n.\r\n")
}

fn say(line: Str) -> List<u8> { write_bytes("relay", "{line}\r\n", 2s).bytes() }

test "an answer or an ending stops a reminder that's already on its way to the relay"
    with scenarios {
  step = each(0..3)
  play(() => {
    Cast { ann, bo, .. } = relay_by_hand()
    if step == 1 { bo.answer(ann, :yes) }
    if step == 2 { ann.end(bo) }
    expect takes_mail() == (step == 0)
  })
}

test "a reminder that the relay has read is only sent again if the relay put it off"
    with scenarios {
  last_reply = each("451 try later", "421 closing", "250 sent", "")
  play(() => {
    _ = relay_by_hand()
    expect takes_mail()
    if last_reply != "" { _ = say(last_reply) }
    close("relay")
    wait(1s)
    kill()
    since = checkpoint()
    start(["SMTP={mail_relay_address("smtp")}"])
    wait(24h)
    expect reminded(both, since) == [0, if last_reply.starts_with("4") { 1 } else { 0 }]
  })
}

test "a reminder waits out its week if the clock is put back once it's queued" with scenarios {
  play(() => {
    (_, since) = about_to_fall_due()
    set_peer("smtp", :down)
    wait(1m)
    move_clock(-24h)
    set_peer("smtp", :ok)
    wait_until("2027-03-08", 9h + 59m)
    expect reminded(both, since) == [0, 0]
    wait_until("2027-03-09", 10h)
    expect reminded(both, since) == [1, 1]
  })
}

test "whatever fails, nobody is reminded twice" with scenarios {
  set_time_limit(5m)
  play(() => {
    (_, since) = about_to_fall_due()
    simulate(() => wait(5s))
    wait(1h)
    expect reminded(both, since).all(count => count <= 1)
  })
}
