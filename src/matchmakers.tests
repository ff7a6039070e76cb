import calls { Edit }
import test_tabs { BrowserTab, css }
import server/scenarios
import ./account { joined, signed_in }
import ./circle { member, single }
import ./main { play }
import ./my_profile
import ./people { id_of }

test "a single can only choose another member" with scenarios {
  play(() => {
    (ann, fay, _, host) = (single("Ann"), member("Fay"), joined("Wes"), signed_in("host"))
    expect ann.client.send(Server.matchmakers.list()).others.map(it => it.name) == ["Fay"]
    for id in [id_of(host, "Wes"), id_of(host, "host"), "nobody"] {
      expect ann.client.send(Server.matchmakers.choose(id)) fails e
        and e.message == "They aren't in the circle."
    }

    expect ann.choose(ann) fails e and e.message == "You can't be your own matchmaker."
    expect fay.choose(ann) fails e and e.message == "You need to write a profile first."
  })
}

test "deleting a profile lets its matchmakers go, and nobody else's" with scenarios {
  play(() => {
    (ann, bo) = (single("Ann"), single("Bo"))
    ann.choose(bo)
    bo.choose(ann)
    ann.client.send(Server.my_profile.delete())
    expect ann.client.send(Server.matchmakers.list()).chosen.is_empty()
    expect bo.client.send(Server.matchmakers.list()).chosen.map(it => it.name) == ["Ann"]
  })
}

test "a single chooses two matchmakers, and removes one" with scenarios, test_tabs {
  play(() => {
    for name in ["Mo", "Gus", "Fay"] { _ = member(name) }
    tab = single("Ann").client.open_tab("/matchmakers")
    expect tab.is_visible("You can't be introduced until you've chosen someone.")
    for name in ["Mo", "Fay", "Zed"] {
      tab.type(css("#friend"), name)
      tab.click("Choose")
    }

    expect tab.is_visible("Choose a name from the list.")
    expect tab.texts(css(".list p")) == ["Fay", "Mo"]
    tab.click("Remove Fay")
    tab.click(css("dialog button", text: "Remove"))
    expect tab.texts(css(".list p")) == ["Mo"]
  })
}

// ## Finding someone by name, here and under Ruled out

const pickers: List<Text> = ["/matchmakers", "/ruled-out"]

fn offered_for(tab: BrowserTab, typed: Str) -> Int {
  tab.type(css("#friend"), typed)
  tab.count(css("[role=option]"))
}

test "a member is found by their name as it's shown" with scenarios, test_tabs {
  (name, path) = (each("Bo  Li", "BoLi", "𝐁𝐨 𝐋𝐢"), each(pickers))
  play(() => {
    _ = member("Bo").client.send(Server.account.rename(Edit.of("Bo", name)))
    tab = single("Ann").client.open_tab(path)
    for typed in ["Bo Li", "bo", "Li"] { expect offered_for(tab, typed) == 1 }
    expect offered_for(tab, "Zed") == 0 and tab.is_visible("Nobody by that name")
  })
}
