import test_tabs { css }
import server/scenarios
import ./helpers/accounts { signed_in }
import ./helpers/circle { details_of, member, names_on_board, single, single_with }
import ./helpers/scene { play }
import ./people
import ./profile { Details }

test "only someone's current matchmaker can browse for them" with scenarios {
  play(() => {
    (ann, bo, fay) = (single("Ann"), single("Bo"), member("Fay"))
    ann.choose(fay)
    expect names_on_board(fay, ann) == ["Bo"]
    expect names_on_board(fay, bo) fails e and e.message == "You aren't one of their matchmakers."
    expect names_on_board(ann, ann) fails e and e.kind is :forbidden
    expect signed_in("host").send(Server.browsing.board(ann.id)) fails e and e.kind is :forbidden

    ann.dismiss(fay)
    expect names_on_board(fay, ann) fails e and e.kind is :forbidden
  })
}

test "a board leaves out the matchmaker, and anyone who's on a break or removed" with scenarios {
  play(() => {
    (ann, bo, cy, _, fay) = (single("Ann"), single("Bo"), single("Cy"), single("Di"), single("Fay"))
    ann.choose(fay)
    expect names_on_board(fay, ann) == ["Bo", "Cy", "Di"]
    bo.take_break()
    signed_in("host").send(Server.people.remove(cy.id))
    expect names_on_board(fay, ann) == ["Di"]

    ann.take_break()
    expect names_on_board(fay, ann) fails e
      and e.message == "Your friend isn't looking at the moment."
    expect fay.client.send(Server.browsing.friends())
      == [SingleFriend { id: ann.id, name: "Ann", card: none }]
  })
}

test "a matchmaker narrows the board, and then steps down" with scenarios, test_tabs {
  play(() => {
    ann = single_with("Ann", Details { ..details_of("Ann"), interests: ["Jazz", "chess"] })
    _ = single_with("Bo", Details { ..details_of("Bo"), interests: ["golf", "jazz"] })
    _ = single_with("Cy", Details { ..details_of("Cy"), seeking: [:man], place: "Oban" })
    _ = single_with("Di", Details { ..details_of("Di"), gender: :nonbinary })
    fay = member("Fay")
    ann.choose(fay)

    tab = fay.client.open_tab("/friends")
    tab.click("Browse for Ann")
    expect tab.texts(css(".cards h3")) == ["Bo, 34"] and tab.is_visible("1 of 3 singles")
    expect tab.texts(css(".cards .badge")) == ["golf", "Both: jazz"]
    tab.click("Fits what both seek")
    expect tab.texts(css(".cards h3")) == ["Bo, 34", "Cy, 34", "Di, 34"]
    tab.type("Search", "oban")
    expect tab.texts(css(".cards h3")) == ["Cy, 34"]
    tab.type("Search", "oban golf")
    expect tab.is_visible("Nobody to show")

    tab.click("Matchmaking")
    tab.click("Step down for Ann")
    tab.click(css("dialog button", text: "Step down"))
    expect tab.is_visible("Nobody has chosen you yet")
  })
}
