import test_tabs { css }
import server/scenarios { kill, start, wait }
import ./helpers/circle { Cast, Friend, cast, single }
import ./helpers/scene { play }

fn reasons_of(matchmaker: Friend) -> List<Text> {
  matchmaker.client.send(Server.suggesting.mine()).map(it => Text(it.reason))
}

test "only a matchmaker of one of them can suggest a couple" with scenarios {
  play(() => {
    Cast { ann, bo, fay, .. } = cast()
    cy = single("Cy")
    expect fay.suggest(bo, cy) fails e and e.message == "You aren't one of their matchmakers."
    expect fay.suggest(ann, ann) fails e and e.message == "A couple takes two people."
    ann.choose(cy)
    expect cy.suggest(ann, cy) fails e and e.message == "You can't suggest yourself."
    bo.take_break()
    expect fay.suggest(ann, bo) fails e and e.message == "They aren't looking at the moment."
    expect reasons_of(fay).is_empty()
  })
}

test "a friend of both can't suggest a couple once from each side" with scenarios {
  play(() => {
    Cast { ann, bo, mo, .. } = cast()
    mo.suggest(ann, bo, "First")
    expect mo.suggest(bo, ann, "Second") fails e
      and e.message == "You've already suggested these two."
    expect reasons_of(mo) == ["First"]
  })
}

test "only its author can reword or withdraw a suggestion, as they last saw it" with scenarios {
  play(() => {
    Cast { ann, bo, fay, mo, .. } = cast()
    fay.suggest(ann, bo, "Jazz")
    rewording = Server.suggesting.reword(ann.id, bo.id, Edit.of("Jazz", "Blues"))
    withdrawing = Server.suggesting.withdraw(ann.id, bo.id, Seen.of("Jazz"))
    expect mo.client.send(rewording) fails e and e.kind is :not_found
    expect mo.client.send(withdrawing) fails e and e.kind is :not_found

    _ = fay.client.send(rewording)
    expect fay.client.send(withdrawing) fails e and e.code == "changed_elsewhere"
    expect reasons_of(fay) == ["Blues"] and reasons_of(mo).is_empty()
  })
}

test "a suggestion names the friend first, and is on hold once they let go" with scenarios {
  play(() => {
    Cast { ann, bo, gus, .. } = cast()
    gus.suggest(bo, ann)
    listing = Server.suggesting.mine()
    expect gus.client.send(listing).map(it => (it.friend.name, it.other.name, it.is_on_hold))
      == [("Bo", "Ann", false)]
    bo.dismiss(gus)
    expect gus.client.send(listing)[0].is_on_hold
  })
}

test "a suggestion is saved once, even if it's sent again after a crash" with scenarios {
  play(() => {
    Cast { ann, bo, fay, .. } = cast()
    same_call = Friend { ..fay, client: fay.client.with_header("idempotency-key", "k1") }
    same_call.suggest(ann, bo, "Jazz")
    kill()
    start([])
    same_call.suggest(ann, bo, "Jazz")
    expect reasons_of(fay) == ["Jazz"]
  })
}

// ## Through the page

test "a matchmaker suggests two couples, rewords one and withdraws it" with scenarios, test_tabs {
  play(() => {
    Cast { ann, bo, fay, mo, .. } = cast()
    cy = single("Cy")
    mo.suggest(ann, bo, "Mo's own")
    tab = fay.client.open_tab("/friends/{ann.id}")
    for name in ["Bo", "Cy"] {
      tab.click("Suggest {name}")
      tab.type("Your reason", "{name} likes jazz.")
      tab.click("Suggest them")
      expect tab.is_visible("You've suggested {name}")
      wait(1s)
    }

    cy.take_break()
    tab.click("Matchmaking")
    expect tab.texts(css(".suggestion h3")) == ["Ann and Cy", "Ann and Bo"]
    expect tab.texts(css(".suggestion:has(.alert) h3")) == ["Ann and Cy"]
    tab.click("Reword Ann and Bo")
    tab.type("Your reason", "Blues, really.")
    tab.click("Save")
    expect tab.texts(css("blockquote")) == ["Cy likes jazz.", "Blues, really."]

    tab.click("Withdraw Ann and Bo")
    tab.click(css("dialog button", text: "Withdraw"))
    expect reasons_of(fay) == ["Cy likes jazz."] and reasons_of(mo) == ["Mo's own"]
  })
}

test "a suggestion needs a reason, and is made once whatever the network does"
    with scenarios, test_tabs {
  play(() => {
    Cast { ann, fay, .. } = cast()
    tab = fay.client.open_tab("/friends/{ann.id}")
    tab.click("Suggest Bo")
    tab.type("Your reason", "  ")
    tab.click("Suggest them")
    expect tab.is_visible("Give a reason, in up to 400 characters.")

    tab.type("Your reason", "Jazz")
    tab.set_network(each(:lost_request(1), :lost_reply(1), :repeat(5s)))
    tab.click("Suggest them")
    wait(45s)
    expect reasons_of(fay) == ["Jazz"] and not tab.is_visible("Suggest them")
  })
}

test "someone who is chosen late is told to suggest again" with scenarios, test_tabs {
  play(() => {
    Cast { ann, bo, fay, gus, .. } = cast()
    (author, friend, late, name) = if each(true, false) {
      (fay, ann, bo, "Bo")
    } else {
      (gus, bo, ann, "Ann")
    }

    author.suggest(friend, late)
    (tab, notice) = (author.client.open_tab("/friends"), css(".suggestion .alert"))
    expect tab.count(notice) == 0

    late.choose(author)
    author.reword(friend, late, "A hunch.", "Jazz")
    tab.reload()
    expect tab.has_text(notice, "won't count for {name} until you withdraw it and suggest it again")

    author.withdraw(friend, late, "Jazz")
    author.suggest(friend, late)
    tab.reload()
    expect tab.count(css(".suggestion")) == 1 and tab.count(notice) == 0
  })
}
