// The rules in share/names.stet, by each route that a name takes.
import test_tabs { BrowserTab, css }
import server/scenarios { TestClient, anonymous }
import ../share/names { check_new_name }
import ./account
import ./helpers/accounts { id_of, joined, signed_in }
import ./helpers/circle { Friend, member, single }
import ./helpers/scene { before_addresses, play, play_on }
import ./people

type Route = join | invite | rename

// Someone new asks to join or is invited under this name, or the member takes it.
fn use_name(route: Route, name: Str, renamer: Friend, host: TestClient) {
  match route {
    :join =>
      anonymous().send(Server.account.join(name, "zoe@example.com", "a-password", true, none))
    :invite => host.send(Server.people.invite(name, "new@example.com", :member))
    :rename => renamer.rename(name)
  }
}

// ## What a name may be

fn expect_every_route_to_refuse(refused: [Text], message: Str) {
  (gus, host) = (member("Gus"), signed_in("host"))
  for name in refused {
    for route in Route.all {
      expect use_name(route, name, gus, host) fails e and e.message == message
    }
  }
}

test "a new name can't have a line break or a tab in place of a space" with scenarios {
  play(() => {
    expect_every_route_to_refuse(
      ["Cy\nNg", "Cy\tNg", "Cy\u{2028}Ng"],
      "That name has a hidden character. Try typing it afresh.",
    )
    member("Cy").rename("Cy Ng")
  })
}

// Every character that parts two words, by Unicode's tables.
fn gaps() -> List<Char> {
  var found = List<Char>()
  for code in 0..=0xffff {
    if Char.of(code) is some(c) and c.is_space() { found.push(c) }
  }

  found
}

const line_breaks_and_tabs = "\t\n\u{b}\u{c}\r\u{85}\u{2028}\u{2029}"

test "a new name may have any kind of space, and no line break or tab, wherever it is" {
  expect gaps().size == 25
  for c in gaps() {
    for name in ["{c}Cy Ng", "Cy{c}Ng", "Cy {c} Ng", "Cy Ng{c}"] {
      expect (check_new_name(name) fails _) == line_breaks_and_tabs.contains("{c}")
    }
  }
}

test "a word that mixes Latin letters with Greek or Cyrillic ones is refused by every route"
    with scenarios {
  set_time_limit(2m)
  var mixed: List<Text> = [
    "Fay \u{421}ole",
    "Fay C\u{3bf}le",
    "Ольга-Smith",
    "Ольгa",
    "Ольгë",
    "Fay \u{421}\u{301}ole",
    "Fay \u{421}\u{feff}ole",
    "Fay C\u{1d6d0}le",
  ]

  for letter in "\u{430}\u{501}\u{a647}\u{391}\u{1f40}".chars {
    for at in [0, 1, 2, 4, 5, 6, 7] {
      (before, after) = ("Fay Cole"[..at], "Fay Cole"[at + 1..])
      mixed.push("{before}{letter}{after}")
    }
  }

  play(
    () => expect_every_route_to_refuse(
      mixed,
      "A word in that name mixes Latin letters with Greek or Cyrillic ones. Write each word in one alphabet.",
    )
  )
}

test "a name whose words each keep to Latin or leave it out is accepted by every route"
    with scenarios {
  name = each("Ольга Smith", "Ольга\u{a0}Smith", "Νίκος", "Zoë", "Zoe\u{308}", "Мар'яна №2", "Li明")
  play(() => {
    (gus, host) = (member("Gus"), signed_in("host"))
    for route in Route.all {
      use_name(route, name, gus, host)
      if route is :invite { host.send(Server.people.withdraw(id_of(host, name))) }
    }
  })
}

// ## Telling members apart

fn waiting(name: Str, host: TestClient) -> Friend {
  Friend { client: joined(name), id: id_of(host, name) }
}

test "no two members share a name" with scenarios, test_tabs {
  play(() => {
    (_, bo, host) = (member("Ann"), member("Bo"), signed_in("host"))
    tab = bo.client.open_tab("/account")
    tab.type("Full name", " ANN")
    tab.click("Change name")
    expect tab.has_text(css("main"), "Another member is already called")

    // Someone who is waiting isn't told, and the host is.
    cy = waiting("Cy", host)
    cy.rename("Ann")
    letting_in = Server.people.let_in(cy.id)
    expect host.send(letting_in) fails e and e.message.contains("already called Ann")
    cy.rename("Ann Cole")
    host.send(letting_in)
  })
}

test "nobody passes for another member by adding a space" with scenarios {
  play(() => {
    (_, mal) = (member("Fay Cole"), member("Mal"))
    expect mal.rename("Fay  Cole") fails e and e.message.contains("already called")
  })
}

test "nobody passes for another member by a Cyrillic letter" with scenarios {
  play(() => {
    (_, gus) = (member("Fay Cole"), member("Gus"))
    expect gus.rename("Fay \u{421}ole") fails e and e.message.contains("mixes")
  })
}

// Spaces of several widths, line breaks, joiners, direction marks, fillers and a control character.
const unseen = " \t\n\u{a0}\u{200a}\u{3000}\u{ad}\u{34f}\u{200b}\u{200c}\u{200d}\u{200e}\u{2060}\u{2800}\u{3164}\u{fe0f}\u{feff}\u{1}"

fn disguises_of_fay() -> List<Text> {
  // The first is drawn from right to left, and the second has a mathematical letter.
  var disguises: List<Text> = ["\u{202e}eloC yaF", "\u{1d5a5}ay Cole"]
  for c in unseen.chars {
    disguises += ["{c}Fay Cole", "Fay{c}Cole", "Fay {c}Cole", "Fay Co{c}le", "Fay Cole{c}"]
  }

  disguises
}

test "a name that only differs by what can't be seen gets into the circle by no route"
    with scenarios {
  set_time_limit(2m)
  play(() => {
    (_, mal, host) = (member("Fay Cole"), member("Mal"), signed_in("host"))
    wes = waiting("Wes", host)
    for name in disguises_of_fay() {
      for route in [Route.rename, :invite] {
        expect use_name(route, name, mal, host) fails e and e.kind is :invalid
      }

      if wes.rename(name) succeeds {
        expect host.send(Server.people.let_in(wes.id)) fails e and e.kind is :invalid
      }
    }

    expect use_name(:join, disguises_of_fay()[0], mal, host) fails e and e.kind is :invalid
  })
}

test "names that can be told apart are all accepted, in any script" with scenarios {
  play(() => {
    (_, bo) = (member("Fay Cole"), member("Bo"))
    for name in ["Fay Côle", "Faye Cole ", "Fay O'Cole-Li", "山田\u{3000}花子", "علی\u{200c}رضا"] {
      bo.rename(name)
      expect bo.client.send(Server.account.me()).name == name
    }
  })
}

// ## Searching for a member, under My matchmakers and Ruled out

const pickers: List<Text> = ["/matchmakers", "/ruled-out"]

fn offered_for(tab: BrowserTab, typed: Str) -> Int {
  tab.type(css("#friend"), typed)
  tab.count(css("[role=option]"))
}

test "a member is found by their name as it's shown" with scenarios, test_tabs {
  (name, path) = (each("Bo  Li", "BoLi", "𝐁𝐨 𝐋𝐢"), each(pickers))
  play(() => {
    member("Bo").rename(name)
    tab = single("Ann").client.open_tab(path)
    for typed in ["Bo Li", "bo", "Li"] { expect offered_for(tab, typed) == 1 }
    expect offered_for(tab, "Zed") == 0 and tab.is_visible("Nobody by that name")
  })
}

// The server takes each of these for the same name.
const spellings: List<Text> = [
  "Fay Cole",
  "FAYCOLE",
  " f a y  cole ",
  "Fay\u{a0}Cole",
  "Fay\u{200a}Co\u{3000}le",
  "Fay\u{feff}Cole",
  "𝐅𝐚𝐲 𝘊𝘰𝘭𝘦",
  "Ｆａｙ Ｃｏｌｅ",
  "Ⓕⓐⓨ Cole",
]

test "any spelling of a name finds any other, and no other name" with scenarios, test_tabs {
  set_time_limit(3m)
  play(() => {
    (fay, _, tab) = (member("Fay"), member("Fay Coal"), single("Ann").client.open_tab("/"))

    // An accent makes it another name, but a search ignores those too.
    for at, name in spellings + ["𝐅𝐚𝐲  Côle"] {
      fay.rename(name)
      tab.visit(pickers[at % 2])
      for typed in spellings + ["y col"] { expect offered_for(tab, typed) == 1 }
    }
  })
}

test "a search still finds a name by letters that its spacing keeps apart"
    with scenarios, test_tabs {
  // With no space between them, these two Hangul letters would join into one.
  play(() => {
    member("Bo").rename("\u{3131} \u{314f}")
    expect offered_for(single("Ann").client.open_tab("/ruled-out"), "\u{314f}") == 1
  })
}

test "a name that was saved with a line break stays, and can be found and picked"
    with scenarios, test_tabs {
  (path, button) = each(("/matchmakers", "Choose"), ("/ruled-out", "Rule out"))
  play_on(before_addresses, () => {
    tab = signed_in("Ann").open_tab(path)
    expect offered_for(tab, "Cy Ng") == 1
    tab.click(css("[role=option]"))
    tab.click(button)
    if path == "/ruled-out" { tab.click("Rule them out") }
    expect tab.texts(css(".list p")).has("Cy Ng")
    expect signed_in("Cy").send(Server.account.me()).name == "Cy\nNg"
  })
}
