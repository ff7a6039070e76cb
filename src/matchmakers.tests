import calls
import test_tabs { css }
import server/scenarios
import ./helpers/accounts { id_of, joined, signed_in }
import ./helpers/circle { member, single }
import ./helpers/scene { play }

test "a single can only choose another member" with scenarios {
  play(() => {
    (ann, fay, _, host) = (single("Ann"), member("Fay"), joined("Wes"), signed_in("host"))
    expect ann.client.send(Server.matchmakers.list()).others.map(it => it.name) == ["Fay"]
    for id in [id_of(host, "Wes"), id_of(host, "Host"), "nobody"] {
      expect ann.client.send(Server.matchmakers.choose(id)) fails e
        and e.message == "They aren't in the circle."
    }

    expect ann.choose(ann) fails e and e.message == "You can't be your own matchmaker."
    expect fay.choose(ann) fails e and e.message == "You need to write a profile first."
  })
}

test "deleting a profile lets its matchmakers go, and nobody else's" with scenarios {
  play(() => {
    (ann, bo) = (single("Ann"), single("Bo"))
    ann.choose(bo)
    bo.choose(ann)
    ann.delete_profile()
    expect ann.client.send(Server.matchmakers.list()).chosen.is_empty()
    expect bo.client.send(Server.matchmakers.list()).chosen.map(it => it.name) == ["Ann"]
  })
}

test "a single chooses two matchmakers, and removes one" with scenarios, test_tabs {
  play(() => {
    for name in ["Mo", "Gus", "Fay"] { _ = member(name) }
    tab = single("Ann").client.open_tab("/matchmakers")
    expect tab.is_visible("You can't be introduced until you've chosen someone.")
    for name in ["Mo", "Fay", "Zed"] {
      tab.type(css("#friend"), name)
      tab.click("Choose")
    }

    expect tab.is_visible("Choose a name from the list.")
    expect tab.texts(css(".list p")) == ["Fay", "Mo"]
    tab.click("Remove Fay")
    tab.click(css("dialog button", text: "Remove"))
    expect tab.texts(css(".list p")) == ["Mo"]
  })
}
