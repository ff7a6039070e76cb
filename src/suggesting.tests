import server/scenarios { kill, start }
import ./circle { Cast, Friend, cast, single }
import ./main { play }
import ./my_profile

fn reasons_of(matchmaker: Friend) -> List<Text> {
  matchmaker.client.send(Server.suggesting.mine()).map(it => Text(it.reason))
}

test "only a matchmaker of one of them can suggest a couple" with scenarios {
  play(() => {
    Cast { ann, bo, fay, .. } = cast()
    cy = single("Cy")
    expect fay.suggest(bo, cy) fails e and e.message == "You aren't one of their matchmakers."
    expect fay.suggest(ann, ann) fails e and e.message == "A couple takes two people."
    ann.choose(cy)
    expect cy.suggest(ann, cy) fails e and e.message == "You can't suggest yourself."
    bo.client.send(Server.my_profile.set_break(true))
    expect fay.suggest(ann, bo) fails e and e.message == "They aren't looking at the moment."
    expect reasons_of(fay).is_empty()
  })
}

test "a friend of both can't suggest a couple once from each side" with scenarios {
  play(() => {
    Cast { ann, bo, mo, .. } = cast()
    mo.suggest(ann, bo, "First")
    expect mo.suggest(bo, ann, "Second") fails e
      and e.message == "You've already suggested these two."
    expect reasons_of(mo) == ["First"]
  })
}

test "only its author can reword or withdraw a suggestion, as they last saw it" with scenarios {
  play(() => {
    Cast { ann, bo, fay, mo, .. } = cast()
    fay.suggest(ann, bo, "Jazz")
    rewording = Server.suggesting.reword(ann.id, bo.id, Edit.of("Jazz", "Blues"))
    withdrawing = Server.suggesting.withdraw(ann.id, bo.id, Seen.of("Jazz"))
    expect mo.client.send(rewording) fails e and e.kind is :not_found
    expect mo.client.send(withdrawing) fails e and e.kind is :not_found

    _ = fay.client.send(rewording)
    expect fay.client.send(withdrawing) fails e and e.code == "changed_elsewhere"
    expect reasons_of(fay) == ["Blues"] and reasons_of(mo).is_empty()
  })
}

test "a suggestion is saved once, even if it's sent again after a crash" with scenarios {
  play(() => {
    Cast { ann, bo, fay, .. } = cast()
    same_call = Friend { ..fay, client: fay.client.with_header("idempotency-key", "k1") }
    same_call.suggest(ann, bo, "Jazz")
    kill()
    start([])
    same_call.suggest(ann, bo, "Jazz")
    expect reasons_of(fay) == ["Jazz"]
  })
}
