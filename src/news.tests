// Who is mailed news, and when. A relay that fails is in outages.tests.
import random
import server/scenarios { checkpoint, kill, start, wait }
import ./browsing
import ./helpers/accounts { id_of, joined, remove_and_let_in, signed_in }
import ./helpers/circle { Cast, Friend, cast, details_of, introduced_cast, member, single }
import ./helpers/mailbox { mail_to, once_mail_has_gone }
import ./helpers/scene { play }
import ./matchmakers
import ./people

test "only the couple hear of an introduction, and then of two yeses" with scenarios {
  play(() => {
    Cast { ann, bo, fay, gus, mo } = cast()
    since = once_mail_has_gone()
    fay.suggest(ann, bo)
    expect mail_to("Ann", since).is_empty()
    gus.suggest(bo, ann)
    mo.suggest(ann, bo)
    introduced = "Two friends think you should meet someone."
    expect mail_to("Ann", since) == [introduced]

    ann.answer(bo, :yes)
    bo.answer(ann, :yes)
    expect mail_to("Ann", since) == [introduced, "You both said yes."]
    expect mail_to("Bo", since) == [introduced]
    for name in ["Fay", "Gus", "Mo", "host"] { expect mail_to(name, since).is_empty() }
  })
}

test "nobody is mailed when either says no" with scenarios {
  play(() => {
    Cast { ann, bo, .. } = introduced_cast()
    (since, ann_agrees) = (once_mail_has_gone(), each(true, false))
    ann.answer(bo, if ann_agrees { :yes } else { :no })
    bo.answer(ann, if ann_agrees { :no } else { :yes })
    expect mail_to("Ann", since).is_empty() and mail_to("Bo", since).is_empty()
  })
}

test "nobody is mailed when an introduction is ended" with scenarios {
  play(() => {
    Cast { ann, bo, .. } = introduced_cast()
    ann.answer(bo, :yes)
    if each(true, false) { bo.answer(ann, :yes) }
    since = once_mail_has_gone()
    ann.end(bo)
    for name in ["Ann", "Bo", "Fay", "Gus", "host"] { expect mail_to(name, since).is_empty() }
  })
}

test "someone hears once that they're in, and once that they've been chosen" with scenarios {
  play(() => {
    (ann, _, host) = (single("Ann"), joined("Wes"), signed_in("host"))
    (since, id) = (once_mail_has_gone(), id_of(host, "Wes"))
    for _ in 0..2 {
      host.send(Server.people.let_in(id))
      ann.client.send(Server.matchmakers.choose(id))
    }

    expect mail_to("Wes", since).sorted()
      == ["A friend has chosen you as their matchmaker.", "The host has let you into the circle."]
  })
}

test "choosing and dismissing a friend over and over mails them once" with scenarios {
  play(() => {
    (ann, fay) = (single("Ann"), member("Fay"))
    since = once_mail_has_gone()
    for _ in 0..20 {
      ann.choose(fay)
      ann.dismiss(fay)
    }

    expect mail_to("Fay", since).size == 1
  })
}

test "someone whom I've ruled out can choose me, but can't have me mailed" with scenarios {
  play(() => {
    Cast { ann, bo, .. } = cast()
    since = once_mail_has_gone()
    ann.rule_out(bo)
    for _ in 0..2 {
      ann.step_down(bo)
      wait(48h)
      bo.choose(ann)
      expect bo.client.send(Server.matchmakers.list()).chosen.any(it => it.name == "Ann")
      expect ann.client.send(Server.browsing.friends()).map(it => it.name) == ["Bo"]
    }

    ann.lift(bo)
    ann.step_down(bo)
    wait(48h)
    expect mail_to("Ann", since).is_empty()
    bo.choose(ann)
    expect mail_to("Ann", since) == ["A friend has chosen you as their matchmaker."]
  })
}

// Each of these can be undone by another, and so done any number of times.
type Toggle =
  | choose
  | dismiss
  | step_down
  | rule_out_and_lift
  | be_ruled_out
  | be_lifted
  | start_afresh
  | rest_and_resume
  | remove_and_let_in
  | restart

fn toggle(step: Toggle, friend: Friend, fay: Friend) {
  match step {
    :choose => friend.choose(fay)
    :dismiss => friend.dismiss(fay)
    :step_down => fay.signed_in_again("Fay").step_down(friend)
    :rule_out_and_lift => {
      friend.rule_out(fay)
      friend.lift(fay)
    }
    :be_ruled_out => fay.signed_in_again("Fay").rule_out(friend)
    :be_lifted => fay.signed_in_again("Fay").lift(friend)
    :start_afresh => {
      friend.delete_profile()
      friend.write_profile(details_of("someone"))
    }
    :rest_and_resume => {
      friend.take_break()
      friend.end_break()
    }
    :remove_and_let_in => remove_and_let_in(signed_in("host"), fay.id)
    :restart => {
      kill()
      start([])
    }
  }
}

test "a member is mailed once a day by each who lets them in, or chooses them and isn't ruled out"
    with scenarios {
  set_time_limit(2m)
  seed = each(0..6)
  play(() => {
    (singles, fay) = ([single("Ann"), single("Bo")], member("Fay"))
    var rng = random.new(u64(seed)), ruled_out = Set<Text>()
    for _ in 0..2 {
      for it in singles { toggle(:dismiss, it, fay) }
      wait(24h)
      since = checkpoint()
      var senders = Set<Text>()
      for _ in 0..40 {
        (step, friend) = (Toggle.all[rng.below(Toggle.all.size)], singles[rng.below(2)])
        is_new = friend.client.send(Server.matchmakers.list()).chosen.is_empty()
        toggle(step, friend, fay)
        if step is :be_ruled_out { _ = ruled_out.add(friend.id) }
        if step is :be_lifted { _ = ruled_out.swap_remove(friend.id) }
        if step is :choose and is_new and not ruled_out.has(friend.id) {
          _ = senders.add(friend.id)
        }

        if step is :remove_and_let_in { _ = senders.add("the host") }
        expect mail_to("Fay", since).size == senders.size
      }
    }
  })
}
