import test_tabs { BrowserTab, css }
import server/scenarios { wait }
import ./helpers/accounts { joined, sign_in_by_form, signed_in }
import ./helpers/circle { details_of, member, single }
import ./helpers/scene { date, play }

test "nobody has a profile before their 18th birthday" with scenarios {
  play(() => {
    ann = member("Ann").client
    for born in ["2009-03-02", "2030-01-01"] {
      expect ann.send(Server.my_profile.create(Details {
        ..details_of("Ann"),
        born: date(born),
      })) fails e and e.message == "You have to be 18 or older to have a profile."
    }

    wait(28h)
    ann.send(Server.my_profile.create(Details { ..details_of("Ann"), born: date("2009-03-02") }))
    expect ann.send(Server.my_profile.get())?.card.age == 18
  })
}

test "an edit can't make someone a child, or impossibly old" with scenarios {
  play(() => {
    ann = single("Ann").client
    for born in ["2015-01-01", "1092-07-04"] {
      change = Edit.of(details_of("Ann"), Details { ..details_of("Ann"), born: date(born) })
      expect ann.send(Server.my_profile.update(change)) fails e and e.kind is :invalid
    }
  })
}

test "a page that's behind can't overwrite a profile, or bring a deleted one back" with scenarios {
  play(() => {
    (ann, first) = (single("Ann"), details_of("Ann"))
    ann.edit_profile(it => { it.place = "Oban" })
    late_edit = Server.my_profile.update(Edit.of(first, Details { ..first, place: "Perth" }))
    expect ann.client.send(late_edit) fails e and e.code == "changed_elsewhere"
    expect ann.write_profile(first) fails e and e.message.contains("already have")
    expect ann.client.send(Server.my_profile.get())?.card.place == "Oban"

    ann.delete_profile()
    expect ann.client.send(late_edit) fails e and e.message == "You need to write a profile first."
  })
}

test "neither a host nor someone who is waiting can be a single" with scenarios {
  play(() => {
    creating = Server.my_profile.create(details_of("Ann"))
    expect signed_in("host").send(creating) fails e and e.message.contains("takes no part")
    expect joined("Wes").send(creating) fails e and e.message.contains("hasn't let you in")
  })
}

// ## Through the page

fn fill_in_profile(tab: BrowserTab) {
  tab.type("Gender", "Nonbinary")
  tab.type("Town or neighborhood", "Oban")
  tab.click("men")
  tab.click("women")
  tab.type("About you", "I mend boats.")
  tab.type("Hoping for", "A crew.")
  tab.paste(css("#interests"), "sailing, jazz,")
  tab.type("Date of birth", "1990-12-25")
  tab.type("How to reach you", "555 0100")
}

test "a member writes a profile, edits it, takes a break and deletes it" with scenarios, test_tabs {
  play(() => {
    tab = member("Ann").client.open_tab("/profile")
    fill_in_profile(tab)
    tab.click("Create my profile")
    expect tab.texts(css(".profile :is(h3, p, li)")) == [
      "Ann, 36",
      "Oban · Nonbinary seeking women or men",
      "I mend boats.",
      "Hoping for: A crew.",
      "sailing",
      "jazz",
    ]

    tab.click("Choose matchmakers")
    expect tab.address() == "/matchmakers"
    tab.back()
    tab.type("About you", "I sink boats.")
    tab.click("Save changes")
    expect tab.texts(css(".about")) == ["I sink boats."]

    tab.click("Take a break")
    expect tab.is_visible("You're on a break. Matchmakers can't see your profile.")
    tab.click("End my break")
    tab.click("Delete my profile")
    tab.click("Delete")
    expect tab.is_visible("Create my profile") and tab.count(css(".profile")) == 0
  })
}

test "a mistake in a profile is explained, and what was typed stays" with scenarios, test_tabs {
  play(() => {
    tab = member("Ann").client.open_tab("/profile")
    fill_in_profile(tab)
    tab.type("Date of birth", "2012-01-01")
    tab.click("Create my profile")
    expect tab.is_visible("You have to be 18 or older to have a profile.")

    tab.click("men")
    tab.click("women")
    tab.paste(css("#interests"), "a, b, c, d, e,")
    tab.click("Create my profile")
    expect tab.is_visible("Choose at least one.")
    expect tab.is_visible("List up to 6, of up to 24 characters each.")
    expect tab.value("About you") == "I mend boats."
  })
}

test "a profile that's half written comes back whole, until a sign-out" with scenarios, test_tabs {
  (is_new, reloads) = (each(true, false), each(true, false))
  play(() => {
    tab = (if is_new { member("Ann") } else { single("Ann") }).client.open_tab("/profile")
    tab.type("About you", "I mend boats.")
    tab.click("nonbinary people")
    tab.paste(css("#interests"), "sailing, jazz,")
    if reloads {
      tab.reload()
    } else {
      tab.click("My matchmakers")
      tab.click("My profile")
    }

    expect tab.is_visible("sailing") and tab.is_visible("jazz")
    expect tab.value("About you") == "I mend boats." and tab.is_checked("nonbinary people")

    tab.click("Your account")
    tab.click("Sign out")
    sign_in_by_form(tab, "Ann", "a-password")
    tab.visit("/profile")
    expect tab.is_visible("Kept private") and not tab.screen().contains("I mend boats.")
  })
}
