import calls { Seen }
import tasks
import test_tabs { css }
import server/scenarios { becomes_true }
import ./account { signed_in }
import ./browsing
import ./circle { Cast, cast, single }
import ./main { play }
import ./matchmakers
import ./my_profile
import ./people
import ./suggesting

fn number_made() -> Int { signed_in("host").send(Server.introductions.count()) }

// ## When one is made

test "a friend of both counts once, for whichever side needs them" with scenarios {
  play(() => {
    Cast { ann, bo, fay, gus, mo } = cast()
    mo.suggest(ann, bo)
    expect number_made() == 0
    if each(true, false) { fay.suggest(ann, bo) } else { gus.suggest(bo, ann) }
    expect number_made() == 1
  })
}

test "two from the same side aren't enough, until the other single chooses one" with scenarios {
  play(() => {
    (Cast { ann, fay, mo, .. }, cy) = (cast(), single("Cy"))
    fay.suggest(ann, cy)
    mo.suggest(ann, cy)
    expect number_made() == 0
    cy.choose(mo)
    expect number_made() == 1
  })
}

test "a suggestion stops counting once it's withdrawn, or its matchmaker has gone" with scenarios {
  play(() => {
    Cast { ann, bo, fay, gus, .. } = cast()
    fay.suggest(ann, bo, "Jazz")
    match each(0..4) {
      0 => fay.client.send(Server.suggesting.withdraw(ann.id, bo.id, Seen.of("Jazz")))
      1 => fay.client.send(Server.browsing.step_down(ann.id))
      2 => ann.client.send(Server.matchmakers.dismiss(fay.id))
      else => signed_in("host").send(Server.people.remove(fay.id))
    }

    gus.suggest(bo, ann)
    expect number_made() == 0
  })
}

test "an introduction waits for a break to end" with scenarios {
  play(() => {
    (Cast { ann, fay, mo, .. }, cy) = (cast(), single("Cy"))
    fay.suggest(ann, cy)
    mo.suggest(ann, cy)
    ann.client.send(Server.my_profile.set_break(true))
    cy.choose(mo)
    expect number_made() == 0
    ann.client.send(Server.my_profile.set_break(false))
    expect number_made() == 1
  })
}

test "three matchmakers who suggest a couple at once make one introduction" with scenarios {
  set_time_limit(2m)
  play(() => {
    Cast { ann, bo, fay, gus, mo } = cast()
    simulate(only: [], () => {
      _ = tasks.map_index(3, i => match i {
        0 => fay.suggest(ann, bo)
        1 => gus.suggest(bo, ann)
        else => mo.suggest(ann, bo)
      })
    })

    expect number_made() == 1
  })
}

// ## Through the page

test "the host sees the number go up, and nobody else may ask for it" with scenarios, test_tabs {
  play(() => {
    Cast { ann, bo, fay, gus, .. } = cast()
    fay.suggest(ann, bo)
    tab = signed_in("host").open_tab("/")
    expect tab.texts(css(".tally :is(strong, h2)")) == ["0", "introductions made"]
    gus.suggest(bo, ann)
    expect becomes_true(
      5s,
      () => tab.texts(css(".tally :is(strong, h2)")) == ["1", "introduction made"],
    )
    expect fay.client.send(Server.introductions.count()) fails e and e.kind is :forbidden
  })
}
