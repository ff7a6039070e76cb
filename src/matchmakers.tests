import calls { Edit }
import test_tabs { BrowserTab, css }
import server/scenarios
import ./account
import ./helpers/accounts { id_of, joined, signed_in }
import ./helpers/circle { member, single }
import ./helpers/scene { before_addresses, play, play_on }

test "a single can only choose another member" with scenarios {
  play(() => {
    (ann, fay, _, host) = (single("Ann"), member("Fay"), joined("Wes"), signed_in("host"))
    expect ann.client.send(Server.matchmakers.list()).others.map(it => it.name) == ["Fay"]
    for id in [id_of(host, "Wes"), id_of(host, "Host"), "nobody"] {
      expect ann.client.send(Server.matchmakers.choose(id)) fails e
        and e.message == "They aren't in the circle."
    }

    expect ann.choose(ann) fails e and e.message == "You can't be your own matchmaker."
    expect fay.choose(ann) fails e and e.message == "You need to write a profile first."
  })
}

test "deleting a profile lets its matchmakers go, and nobody else's" with scenarios {
  play(() => {
    (ann, bo) = (single("Ann"), single("Bo"))
    ann.choose(bo)
    bo.choose(ann)
    ann.delete_profile()
    expect ann.client.send(Server.matchmakers.list()).chosen.is_empty()
    expect bo.client.send(Server.matchmakers.list()).chosen.map(it => it.name) == ["Ann"]
  })
}

test "a single chooses two matchmakers, and removes one" with scenarios, test_tabs {
  play(() => {
    for name in ["Mo", "Gus", "Fay"] { _ = member(name) }
    tab = single("Ann").client.open_tab("/matchmakers")
    expect tab.is_visible("You can't be introduced until you've chosen someone.")
    for name in ["Mo", "Fay", "Zed"] {
      tab.type(css("#friend"), name)
      tab.click("Choose")
    }

    expect tab.is_visible("Choose a name from the list.")
    expect tab.texts(css(".list p")) == ["Fay", "Mo"]
    tab.click("Remove Fay")
    tab.click(css("dialog button", text: "Remove"))
    expect tab.texts(css(".list p")) == ["Mo"]
  })
}

// ## Finding someone by name, here and under Ruled out

const pickers: List<Text> = ["/matchmakers", "/ruled-out"]

fn offered_for(tab: BrowserTab, typed: Str) -> Int {
  tab.type(css("#friend"), typed)
  tab.count(css("[role=option]"))
}

test "a member is found by their name as it's shown" with scenarios, test_tabs {
  (name, path) = (each("Bo  Li", "BoLi", "𝐁𝐨 𝐋𝐢"), each(pickers))
  play(() => {
    _ = member("Bo").client.send(Server.account.rename(Edit.of("Bo", name)))
    tab = single("Ann").client.open_tab(path)
    for typed in ["Bo Li", "bo", "Li"] { expect offered_for(tab, typed) == 1 }
    expect offered_for(tab, "Zed") == 0 and tab.is_visible("Nobody by that name")
  })
}

// The server takes each of these for the same name.
const spellings: List<Text> = [
  "Fay Cole",
  "FAYCOLE",
  " f a y  cole ",
  "Fay\u{a0}Cole",
  "Fay\u{200a}Co\u{3000}le",
  "Fay\u{feff}Cole",
  "𝐅𝐚𝐲 𝘊𝘰𝘭𝘦",
  "Ｆａｙ Ｃｏｌｅ",
  "Ⓕⓐⓨ Cole",
]

test "any spelling of a name finds any other, and no other name" with scenarios, test_tabs {
  set_time_limit(3m)
  play(() => {
    (fay, _, tab) = (member("Fay").client, member("Fay Coal"), single("Ann").client.open_tab("/"))

    // An accent makes it another name, but a search ignores those too.
    for at, name in spellings + ["𝐅𝐚𝐲  Côle"] {
      _ = fay.send(Server.account.rename(Edit.of(fay.send(Server.account.me()).name, name)))
      tab.visit(pickers[at % 2])
      for typed in spellings + ["y col"] { expect offered_for(tab, typed) == 1 }
    }
  })
}

test "a search still finds a name by letters that its spacing keeps apart"
    with scenarios, test_tabs {
  // With no space between them, these two Hangul letters would join into one.
  play(() => {
    _ = member("Bo").client.send(Server.account.rename(Edit.of("Bo", "\u{3131} \u{314f}")))
    expect offered_for(single("Ann").client.open_tab("/ruled-out"), "\u{314f}") == 1
  })
}

test "a name that was saved with a line break stays, and can be found and picked"
    with scenarios, test_tabs {
  (path, button) = each(("/matchmakers", "Choose"), ("/ruled-out", "Rule out"))
  play_on(before_addresses, () => {
    tab = signed_in("Ann").open_tab(path)
    expect offered_for(tab, "Cy Ng") == 1
    tab.click(css("[role=option]"))
    tab.click(button)
    if path == "/ruled-out" { tab.click("Rule them out") }
    expect tab.texts(css(".list p")).has("Cy Ng")
    expect signed_in("Cy").send(Server.account.me()).name == "Cy\nNg"
  })
}
