// Who is reminded, and when. A relay that fails is in outages.tests.
import server/scenarios { Checkpoint, kill, last_as_reply, start, wait }
import ./helpers/accounts { signed_in }
import ./helpers/circle { Cast, Friend, details_of, introduced_at_ten, single }
import ./helpers/mailbox { address_of, mail_to, reminded }
import ./helpers/scene { before_reminders, date, play, play_on, wait_until }
import ./introduction { Answer }
import ./people

const both: List<Text> = ["Ann", "Bo"]

test "each single is reminded once after a week, and can still answer" with scenarios {
  play(() => {
    (Cast { ann, bo, .. }, since) = introduced_at_ten()
    wait_until("2027-03-08", 9h + 59m)
    expect since.outgoing_calls("MAIL").is_empty()
    for day in ["2027-03-09", "2027-04-01"] {
      wait_until(day, 10h)
      expect reminded(both, since) == [1, 1] and since.outgoing_calls("MAIL").size == 2
    }

    ann.signed_in_again("Ann").answer(bo, :yes)
    bo_again = bo.signed_in_again("Bo")
    bo_again.answer(ann, :yes)
    expect bo_again.offers()[0].stage is :both_said_yes
  })
}

test "a reminder has its one line and the usual link, and names nobody" with scenarios {
  play(() => {
    (_, since) = introduced_at_ten()
    wait_until("2027-03-09", 10h)
    for name in both {
      sent = last_as_reply(since.outgoing_calls("MAIL {address_of(name)}"))
      expect sent.header("subject") == "An introduction is waiting for your answer"
      expect sent.body.lines()
        == ["An introduction is waiting for your answer.", "", "Take a look: https://app.example"]
    }
  })
}

test "only the one who hasn't answered is reminded, and their yes is mailed as usual"
    with scenarios {
  play(() => {
    (Cast { ann, bo, .. }, since) = introduced_at_ten()
    wait_until("2027-03-02", 10h)
    ann.answer(bo, :yes)
    wait_until("2027-03-09", 10h)
    expect reminded(both, since) == [0, 1]
    bo.answer(ann, :yes)
    expect mail_to("Ann", since) == ["You both said yes."]
  })
}

test "a reminder comes whatever the other has answered, or its absence would tell" with scenarios {
  (given, is_anns) = (each(Answer.yes, Answer.no), each(true, false))
  play(() => {
    (Cast { ann, bo, .. }, since) = introduced_at_ten()
    if is_anns { ann.answer(bo, given) } else { bo.answer(ann, given) }
    wait_until("2027-03-08", 10h + 1m)
    expect reminded(both, since) == if is_anns { [0, 1] } else { [1, 0] }
  })
}

test "nobody is reminded once both have answered" with scenarios {
  play(() => {
    (Cast { ann, bo, .. }, since) = introduced_at_ten()
    wait_until("2027-03-07", 10h)
    ann.answer(bo, :yes)
    bo.answer(ann, each(:yes, :no))
    wait_until("2027-04-01", 10h)
    expect reminded(both, since) == [0, 0]
  })
}

type Ending = end | rule_out | delete | delete_and_rewrite | remove | remove_and_let_in

fn bring_about(ending: Ending, ann: Friend, bo: Friend) {
  match ending {
    :end => ann.end(bo)
    :rule_out => ann.rule_out(bo)
    :delete | :delete_and_rewrite => ann.delete_profile()
    :remove | :remove_and_let_in => signed_in("host").send(Server.people.remove(ann.id))
  }

  if ending is :delete_and_rewrite { ann.write_profile(details_of("Ann")) }
  if ending is :remove_and_let_in { signed_in("host").send(Server.people.let_in(ann.id)) }
}

test "nobody is reminded of an introduction that has ended, however it did" with scenarios {
  set_time_limit(2m)
  play(() => {
    (Cast { ann, bo, .. }, since) = introduced_at_ten()
    wait_until("2027-03-05", 10h)
    bring_about(each(Ending.all), ann, bo)
    wait_until("2027-04-01", 10h)
    expect reminded(both, since) == [0, 0]
  })
}

test "a break makes no difference to a reminder" with scenarios {
  play(() => {
    (Cast { ann, .. }, since) = introduced_at_ten()
    wait_until("2027-03-03", 10h)
    ann.take_break()
    wait_until("2027-03-09", 10h)
    expect reminded(both, since) == [1, 1]
  })
}

test "each introduction has its own reminder" with scenarios {
  play(() => {
    (Cast { ann, fay, gus, .. }, since) = introduced_at_ten()
    cy = single("Cy")
    cy.choose(gus)
    fay.suggest(ann, cy)
    wait_until("2027-03-04", 10h)
    gus.suggest(cy, ann)
    wait_until("2027-03-09", 10h)
    expect reminded(["Ann", "Bo", "Cy"], since) == [1, 1, 0]
    wait_until("2027-03-12", 10h)
    expect reminded(["Ann", "Bo", "Cy"], since) == [2, 1, 1]

    // A mailbox would hide the second if it had the first one's id.
    anns = since.outgoing_calls("MAIL ann@example.com")
    expect anns[0].header("message-id") != anns[1].header("message-id")
  })
}

test "a reminder that the server slept through goes after its start, and only then" with scenarios {
  play(() => {
    (_, since) = introduced_at_ten()
    wait_until("2027-03-06", 10h)
    kill()
    wait_until("2027-03-20", 10h)
    start([])
    wait(24h)
    expect reminded(both, since) == [1, 1]
    wait_until("2027-03-22", 10h)
    kill()
    start([])
    wait_until("2027-04-01", 10h)
    expect reminded(both, since) == [1, 1]
  })
}

test "an introduction that was saved before there were reminders gets them too" with scenarios {
  play_on(before_reminders, () => {
    (since, end_of_first_day) = (Checkpoint {}, date("2027-03-02").start_of_day() + 9h)
    expect reminded(both, since) == [1, 1] and since.outgoing_calls("MAIL").size == 2
    expect since.outgoing_calls("MAIL").all(sent => Moment.from_ms(sent.at) <= end_of_first_day)
    kill()
    start([])
    wait(24h * 8)
    expect reminded(both, since) == [1, 1]
  })
}
