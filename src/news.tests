import server/scenarios { Checkpoint, checkpoint, last_as_reply, wait }
import ./account { address_of, joined, signed_in }
import ./circle { Cast, cast, introduced_cast, member, single }
import ./main { play }
import ./matchmakers
import ./people { id_of }

// The first line of each mail that they've been sent.
fn mail_to(name: Str, since: Checkpoint) -> List<Text> {
  wait(1m)
  since.outgoing_calls("MAIL {address_of(name)}")
    .map(sent => Text(last_as_reply([copy sent]).body.lines()[0]))
}

fn once_mail_has_gone() -> Checkpoint {
  wait(1m)
  checkpoint()
}

test "only the couple hear of an introduction, and then of two yeses" with scenarios {
  play(() => {
    Cast { ann, bo, fay, gus, mo } = cast()
    since = once_mail_has_gone()
    fay.suggest(ann, bo)
    expect mail_to("Ann", since).is_empty()
    gus.suggest(bo, ann)
    mo.suggest(ann, bo)
    introduced = "Two friends think you should meet someone."
    expect mail_to("Ann", since) == [introduced]

    ann.answer(bo, :yes)
    bo.answer(ann, :yes)
    expect mail_to("Ann", since) == [introduced, "You both said yes."]
    expect mail_to("Bo", since) == [introduced]
    for name in ["Fay", "Gus", "Mo", "host"] { expect mail_to(name, since).is_empty() }
  })
}

test "nobody is mailed when either says no" with scenarios {
  play(() => {
    Cast { ann, bo, .. } = introduced_cast()
    (since, ann_agrees) = (once_mail_has_gone(), each(true, false))
    ann.answer(bo, if ann_agrees { :yes } else { :no })
    bo.answer(ann, if ann_agrees { :no } else { :yes })
    expect mail_to("Ann", since).is_empty() and mail_to("Bo", since).is_empty()
  })
}

test "someone hears once that they're in, and once that they've been chosen" with scenarios {
  play(() => {
    (ann, _, host) = (single("Ann"), joined("Wes"), signed_in("host"))
    (since, id) = (once_mail_has_gone(), id_of(host, "Wes"))
    for _ in 0..2 {
      host.send(Server.people.let_in(id))
      ann.client.send(Server.matchmakers.choose(id))
    }

    expect mail_to("Wes", since).sorted()
      == ["A friend has chosen you as their matchmaker.", "The host has let you into the circle."]
  })
}

test "choosing and dismissing a friend over and over mails them once" with scenarios {
  play(() => {
    (ann, fay) = (single("Ann"), member("Fay"))
    since = once_mail_has_gone()
    for _ in 0..20 {
      ann.choose(fay)
      ann.client.send(Server.matchmakers.dismiss(fay.id))
    }

    expect mail_to("Fay", since).size == 1
  })
}
