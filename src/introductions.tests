import calls
import tasks
import test_tabs { BrowserTab, css }
import server/scenarios { becomes_true, kill, start, wait }
import ./helpers/accounts { number_made, remove_and_let_in, signed_in }
import ./helpers/circle { Cast, add_photo, cast, details_of, introduced_cast, member, single }
import ./helpers/scene { play }
import ./introduction { Stage }
import ./matchmakers
import ./my_profile
import ./people

// ## When one is made

test "a friend of both counts once, for whichever side needs them" with scenarios {
  play(() => {
    Cast { ann, bo, fay, gus, mo } = cast()
    mo.suggest(ann, bo)
    expect number_made() == 0
    if each(true, false) { fay.suggest(ann, bo) } else { gus.suggest(bo, ann) }
    expect number_made() == 1
  })
}

test "two from the same side aren't enough, until one suggests them for the other" with scenarios {
  play(() => {
    (Cast { ann, fay, mo, .. }, cy) = (cast(), single("Cy"))
    fay.suggest(ann, cy)
    mo.suggest(ann, cy)
    expect number_made() == 0
    cy.choose(mo)
    mo.withdraw(ann, cy)
    mo.suggest(cy, ann)
    expect number_made() == 1
  })
}

test "a single can't get an introduction by choosing someone who has already suggested them"
    with scenarios {
  play(() => {
    (Cast { ann, fay, gus, .. }, cy) = (cast(), single("Cy"))
    ann.choose(gus)
    fay.suggest(ann, cy, "Fay's reason")
    gus.suggest(ann, cy, "First")
    cy.choose(gus)
    gus.reword(cy, ann, "First", "Second")
    expect number_made() == 0

    gus.withdraw(ann, cy, "Second")
    gus.suggest(ann, cy, "Newest")
    expect cy.offers().map(it => (it.my_friends_reason, it.their_friends_reason))
      == [("Newest", "Fay's reason")]
  })
}

test "a suggestion counts again once its author is chosen again" with scenarios {
  play(() => {
    (Cast { ann, fay, gus, .. }, cy) = (cast(), single("Cy"))
    cy.choose(gus)
    gus.suggest(cy, ann)
    cy.dismiss(gus)
    fay.suggest(ann, cy)
    expect number_made() == 0
    wait(1h)
    cy.choose(gus)
    expect number_made() == 1
  })
}

test "a suggestion stops counting once it's withdrawn, or its matchmaker has gone" with scenarios {
  play(() => {
    Cast { ann, bo, fay, gus, .. } = cast()
    fay.suggest(ann, bo, "Jazz")
    match each(0..4) {
      0 => fay.withdraw(ann, bo, "Jazz")
      1 => fay.step_down(ann)
      2 => ann.dismiss(fay)
      else => signed_in("host").send(Server.people.remove(fay.id))
    }

    gus.suggest(bo, ann)
    expect number_made() == 0
  })
}

test "an introduction waits for a break to end" with scenarios {
  play(() => {
    (Cast { ann, fay, mo, .. }, cy) = (cast(), single("Cy"))
    cy.choose(mo)
    mo.suggest(ann, cy)
    cy.dismiss(mo)
    fay.suggest(ann, cy)
    ann.take_break()
    cy.choose(mo)
    expect number_made() == 0
    ann.end_break()
    expect number_made() == 1
  })
}

test "three matchmakers who suggest a couple at once make one introduction" with scenarios {
  set_time_limit(2m)
  play(() => {
    Cast { ann, bo, fay, gus, mo } = cast()
    simulate(only: [], () => {
      _ = tasks.map_index(3, i => match i {
        0 => fay.suggest(ann, bo)
        1 => gus.suggest(bo, ann)
        else => mo.suggest(ann, bo)
      })
    })

    expect number_made() == 1
  })
}

test "both singles get the two reasons as they were, and nobody else does" with scenarios {
  play(() => {
    Cast { ann, bo, fay, mo, .. } = introduced_cast()
    mo.suggest(ann, bo, "A third reason")
    fay.reword(ann, bo, "Fay's reason", "Oops")
    expect ann.offers().map(it => (it.other.name, it.my_friends_reason, it.their_friends_reason))
      == [("Bo", "Fay's reason", "Gus's reason")]
    expect bo.offers().map(it => (it.other.name, it.my_friends_reason, it.their_friends_reason))
      == [("Ann", "Gus's reason", "Fay's reason")]
    expect fay.offers().is_empty()
  })
}

test "of three suggestions, the two earliest give the reasons, whoever joined first"
    with scenarios {
  play(() => {
    (Cast { fay, gus, mo, .. }, cy, di) = (cast(), single("Cy"), single("Di"))
    (one, other) = if each(true, false) { (cy, di) } else { (di, cy) }
    for (matchmaker, reason) in [(copy mo, "First"), (copy fay, "Second"), (copy gus, "Third")] {
      one.choose(matchmaker)
      other.choose(matchmaker)
      matchmaker.suggest(one, other, reason)
      for friend in [copy one, copy other] { friend.dismiss(matchmaker) }

      wait(1s)
    }

    // During a break, Fay and Gus are each chosen again by one of them, and Mo by both.
    one.take_break()
    one.choose(fay)
    one.choose(mo)
    other.choose(gus)
    other.choose(mo)
    one.end_break()
    expect one.offers().map(it => (it.my_friends_reason, it.their_friends_reason))
      == [("Second", "First")]
  })
}

// ## Answers

test "contact details are swapped after two yeses, and not before" with scenarios {
  play(() => {
    Cast { ann, bo, .. } = introduced_cast()
    ann.answer(bo, :yes)
    expect ann.offers()[0].stage is :waiting and ann.offers()[0].contact is none
    expect bo.offers()[0].stage is :to_answer and bo.offers()[0].contact is none
    bo.answer(ann, :yes)
    expect ann.offers()[0].contact == "Ring Bo" and bo.offers()[0].contact == "Ring Ann"
  })
}

test "a declined couple isn't offered again, whatever starts afresh" with scenarios {
  play(() => {
    Cast { ann, bo, fay, mo, .. } = introduced_cast()
    ann.answer(bo, :no)
    kill()
    start([])
    ann.delete_profile()
    ann.write_profile(details_of("Ann"))
    fay.withdraw(ann, bo, "Fay's reason")
    for matchmaker in [fay, mo] {
      ann.choose(matchmaker)
      matchmaker.suggest(ann, bo)
    }

    expect ann.offers().map(it => it.stage) == [:you_said_no] and number_made() == 1
    expect ann.answer(bo, :yes) fails e and e.message == "You've already said no."
    expect bo.answer(ann, :yes) fails e and e.message == "This introduction has ended."
    expect bo.offers()[0] is Offer { stage: :lapsed, card: none, contact: none, .. }
  })
}

test "a new profile isn't offered to someone whom its owner declined" with scenarios {
  play(() => {
    Cast { ann, bo, .. } = introduced_cast()
    ann.answer(bo, :no)
    ann.delete_profile()
    ann.write_profile(details_of("the new Ann"))
    expect bo.offers()[0] is Offer { stage: :lapsed, card: none, .. }
  })
}

test "a new profile's contact details don't go to an old match" with scenarios {
  play(() => {
    Cast { ann, bo, .. } = introduced_cast()
    ann.answer(bo, :yes)
    bo.answer(ann, :yes)
    ann.delete_profile()
    ann.write_profile(details_of("the new Ann"))
    expect bo.offers()[0] is Offer { stage: :lapsed, card: none, contact: none, .. }
  })
}

test "nobody answers an introduction that isn't theirs, or that has lapsed" with scenarios {
  play(() => {
    Cast { ann, bo, .. } = introduced_cast()
    expect single("Cy").answer(bo, :no) fails e and e.message == "You haven't been introduced."
    if each(true, false) {
      bo.delete_profile()
    } else {
      signed_in("host").send(Server.people.remove(bo.id))
    }

    expect ann.offers()[0] is Offer { stage: :lapsed, card: none, .. }
    expect ann.answer(bo, :yes) fails e and e.message == "This introduction has ended."
  })
}

test "two answers that arrive at once are both kept" with scenarios {
  set_time_limit(2m)
  play(() => {
    Cast { ann, bo, .. } = introduced_cast()
    simulate(only: [], () => {
      _ = tasks.map_index(2, i => if i == 0 { ann.answer(bo, :yes) } else { bo.answer(ann, :yes) })
    })

    expect ann.offers()[0].stage is :both_said_yes
  })
}

// ## Endings

test "a removal ends an introduction for good, whatever was answered" with scenarios {
  play(() => {
    (Cast { ann, bo, .. }, anns) = (introduced_cast(), any_answer())
    if anns is some(given) { ann.answer(bo, given) }
    remove_and_let_in(signed_in("host"), ann.id)
    expect bo.offers()[0] is Offer { stage: :lapsed, card: none, contact: none, .. }
    expect bo.answer(ann, :yes) fails e and e.message == "This introduction has ended."

    back = signed_in("Ann")
    stage: Stage = if anns == :no { :you_said_no } else { :lapsed }
    expect back.send(Server.introductions.mine()).map(it => it.stage) == [stage]
    expect back.send(Server.my_profile.get())?.details == details_of("Ann")
    expect back.send(Server.matchmakers.list()).chosen.map(it => it.name) == ["Fay", "Mo"]
    expect number_made() == 1
  })
}

test "ending a match takes back the contact details, and leaves other introductions open"
    with scenarios {
  play(() => {
    (Cast { ann, bo, fay, gus, .. }, cy) = (introduced_cast(), single("Cy"))
    cy.choose(gus)
    fay.suggest(ann, cy)
    gus.suggest(cy, ann)
    ann.answer(bo, :yes)
    bo.answer(ann, :yes)
    ann.end(bo)
    for offer in bo.offers() + ann.offers().filter(it => it.other.id == bo.id) {
      expect offer is Offer { stage: :lapsed, card: none, contact: none, .. }
    }

    as_ended = (ann.offers(), bo.offers())
    ann.end(bo)
    bo.end(ann)
    expect (ann.offers(), bo.offers()) == as_ended
    ann.answer(cy, :yes)
    expect number_made() == 2
  })
}

test "neither a matchmaker nor the host can end an introduction" with scenarios {
  play(() => {
    Cast { ann, bo, fay, .. } = introduced_cast()
    for it in [copy ann, bo] {
      expect fay.end(it) fails e and e.message == "You haven't been introduced."
      expect signed_in("host").send(Server.introductions.end(it.id)) fails e
        and e.kind is :forbidden
    }

    expect ann.offers()[0].stage is :to_answer
  })
}

test "a yes that arrives with an ending doesn't undo it" with scenarios {
  set_time_limit(2m)
  play(() => {
    Cast { ann, bo, .. } = introduced_cast()
    ann.answer(bo, :yes)
    simulate(only: [], () => {
      _ = tasks.map_index(2, i => if i == 0 {
        ann.end(bo)
      } else {
        _ = bo.client.post_call(Server.introductions.answer(ann.id, :yes))
      })
    })

    expect bo.offers()[0] is Offer { stage: :lapsed, card: none, contact: none, .. }
  })
}

fn any_answer() -> Answer? {
  answers: List<Answer?> = [none, some(:yes), some(:no)]
  answers[each(0..3)]
}

// ## Through the page

test "the host sees the number go up, and nobody else may ask for it" with scenarios, test_tabs {
  play(() => {
    Cast { ann, bo, fay, gus, .. } = cast()
    fay.suggest(ann, bo)
    tab = signed_in("host").open_tab("/")
    expect tab.texts(css(".tally :is(strong, h2)")) == ["0", "introductions made"]
    gus.suggest(bo, ann)
    expect becomes_true(
      5s,
      () => tab.texts(css(".tally :is(strong, h2)")) == ["1", "introduction made"],
    )
    expect fay.client.send(Server.introductions.count()) fails e and e.kind is :forbidden
  })
}

test "two singles read the reasons, say yes, and get each other's details"
    with scenarios, test_tabs {
  play(() => {
    Cast { ann, bo, .. } = introduced_cast()
    (anns, bos) = (ann.client.open_tab("/"), bo.client.open_tab("/"))
    (notes, verdict) = (css(".note > *"), css(".verdict :is(h3, p)"))
    expect anns.texts(css(".profile h3")) == ["Bo, 34"]
    expect anns.texts(notes)
      == ["Fay's reason", "A friend of yours", "Gus's reason", "A friend of Bo's"]
    expect bos.texts(notes)
      == ["Gus's reason", "A friend of yours", "Fay's reason", "A friend of Ann's"]

    anns.click("Yes to Bo")
    anns.click("Say yes")
    expect anns.texts(verdict) == ["You said yes", "Bo hasn't answered yet."]
    bos.click("Yes to Ann")
    bos.click("Say yes")
    expect bos.texts(verdict) == ["You both said yes!", "How to reach Ann: Ring Ann"]
    expect becomes_true(5s, () => anns.is_visible("How to reach Bo: Ring Bo"))
  })
}

test "a no moves the introduction to the past, for each of them in turn" with scenarios, test_tabs {
  play(() => {
    Cast { ann, bo, .. } = introduced_cast()
    anns = ann.client.open_tab("/")
    anns.click("No to Bo")
    anns.click("Say no")
    expect anns.is_visible("You said no.") and anns.count(css(".offer")) == 0

    bos = bo.client.open_tab("/")
    bos.click("Yes to Ann")
    bos.click("Say yes")
    expect bos.is_visible("You said yes, but it wasn't for them.") and bos.count(css(".offer")) == 0
  })
}

test "a slow yes doesn't undo a no from another device" with scenarios, test_tabs {
  play(() => {
    Cast { ann, bo, .. } = introduced_cast()
    tab = ann.client.open_tab("/")
    tab.click("Yes to Bo")
    tab.set_network(:late_request(2s))
    tab.click("Say yes")
    ann.answer(bo, :no)
    expect becomes_true(10s, () => tab.has_text(css("body"), "You've already said no."))
    expect ann.offers()[0].stage is :you_said_no
  })
}

test "with no introductions, the first screen says what to do next" with scenarios, test_tabs {
  play(() => {
    (ann, fay) = (single("Ann"), member("Fay"))
    (anns, fays) = (ann.client.open_tab("/"), fay.client.open_tab("/"))
    expect anns.is_visible("Choose my matchmakers")
    expect fays.is_visible("Write my profile") and not fays.is_visible("Start matchmaking")
    ann.choose(fay)
    expect becomes_true(5s, () => anns.has_text(css("main"), "You have 1 matchmaker."))
    expect becomes_true(5s, () => fays.is_visible("1 friend has chosen you as their matchmaker."))
    ann.take_break()
    expect becomes_true(5s, () => anns.is_visible("You're on a break"))
  })
}

test "those that need an answer come first, and then the newest" with scenarios, test_tabs {
  play(() => {
    Cast { ann, fay, gus, .. } = introduced_cast()
    for name in ["Cy", "Di"] {
      wait(1h)
      other = single(name)
      other.choose(gus)
      fay.suggest(ann, other)
      gus.suggest(other, ann)
      if name == "Di" { ann.answer(other, :yes) }
    }

    expect ann.client.open_tab("/").texts(css(".profile h3")) == ["Cy, 34", "Bo, 34", "Di, 34"]
    expect number_made() == 3
  })
}

test "the host is warned alike for every member, and the other single reads that it has ended"
    with scenarios, test_tabs {
  play(() => {
    Cast { bo, .. } = introduced_cast()
    door = signed_in("host").open_tab("/people")
    for name in ["ann", "fay"] {
      door.click("Remove {name}@example.com")
      expect door.is_visible(
        "They'll be signed out, and take no part in the circle unless you let them in again. Any introductions that they have will end for good, even if you do."
      )
      door.click(css("dialog button", text: "Remove"))
      door.click("Let in {name}@example.com")
    }

    bos = bo.client.open_tab("/")
    expect bos.is_visible("This introduction has ended.") and bos.count(css(".offer")) == 0
  })
}

fn end_by_page(tab: BrowserTab, name: Str) {
  tab.click("End introduction to {name}")
  tab.click("End it")
}

test "someone who has said no ends the introduction during a break, and nothing brings it back"
    with scenarios, test_tabs {
  play(() => {
    Cast { ann, bo, fay, gus, .. } = introduced_cast()
    add_photo(ann)
    ann.answer(bo, :no)
    ann.take_break()
    anns = ann.client.open_tab("/")
    anns.click("End introduction to Bo")
    anns.click("Cancel")
    expect bo.client.get("/photos/{ann.id}").status() == 200

    end_by_page(anns, "Bo")
    expect anns.is_visible("You said no.")
    expect bo.offers()[0] is Offer { stage: :lapsed, card: none, contact: none, .. }
    expect bo.answer(ann, :yes) fails e and e.message == "This introduction has ended."
    expect bo.client.get("/photos/{ann.id}").status() == 404
    anns.close()

    as_ended = (ann.offers(), bo.offers())
    ann.end_break()
    fay.withdraw(ann, bo, "Fay's reason")
    gus.withdraw(bo, ann, "Gus's reason")
    fay.suggest(ann, bo)
    gus.suggest(bo, ann)
    expect (ann.offers(), bo.offers()) == as_ended
    kill()
    start([])
    expect (ann.offers(), bo.offers()) == as_ended and number_made() == 1
  })
}

table words_once_ended(mine: Answer?, theirs: Answer?) -> Str {
  some(:no)  | _         => "You said no."
  some(:yes) | some(:no) => "You said yes, but it wasn't for them."
  _          | _         => "This introduction has ended."
}

test "an introduction can be ended at any stage, and then shows only a no that was known"
    with scenarios, test_tabs {
  set_time_limit(2m)
  (anns, bos) = (any_answer(), any_answer())
  play(() => {
    Cast { ann, bo, .. } = introduced_cast()
    if anns is some(given) { ann.answer(bo, given) }
    if bos is some(given) { bo.answer(ann, given) }
    ender = ann.client.open_tab("/")
    end_by_page(ender, "Bo")
    other = bo.client.open_tab("/")
    expect ender.is_visible(words_once_ended(anns, bos))
    expect other.is_visible(words_once_ended(bos, anns))
    expect ender.count(css(".offer, .list button")) == 0
    expect other.count(css(".offer, .list button")) == 0
  })
}
