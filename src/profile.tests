// A single's wishes.
import test_tabs { css }
import server/scenarios
import ./helpers/accounts { number_made }
import ./helpers/circle { Neighbors, details_of, member, neighbors, single, single_with }
import ./helpers/mailbox { mail_to, once_mail_has_gone }
import ./helpers/scene { play }
import ./my_profile
import ./suggesting

test "the card of someone who seeks every gender says anyone" with scenarios, test_tabs {
  play(() => {
    ann = single_with("Ann", Details { ..details_of("Ann"), seeking: [:man, :nonbinary, :woman] })
    expect ann.client.open_tab("/profile").texts(css(".facts")) == ["Leith · Woman seeking anyone"]
  })
}

// ## Age ranges

fn ages_sought(ages: AgeRange) -> List<Int> {
  card = Profile { details: Details { ..details_of("Ann"), ages } }.card("a", "Ann", Moment.epoch())
  [18, 29, 30, 35, 36, 121].filter(age => card.seeks(Card { ..card, age }))
}

test "a range includes both its ends, and one that's left out is no limit" {
  expect ages_sought(AgeRange {}) == [18, 29, 30, 35, 36, 121]
  expect ages_sought(AgeRange { youngest: 30 }) == [30, 35, 36, 121]
  expect ages_sought(AgeRange { oldest: 35 }) == [18, 29, 30, 35]
  expect ages_sought(AgeRange { youngest: 30, oldest: 35 }) == [30, 35]
}

test "the server refuses a range that the page wouldn't send" with scenarios {
  play(() => {
    ann = member("Ann").client
    valid = Details { ..details_of("Ann"), ages: AgeRange { youngest: 33, oldest: 39 } }
    call = ann.new_call(Server.my_profile.create(valid))
    for (was, sent) in [(":33", ":17"), (":39", ":121"), (":33", ":30.5"), (":33", ":40")] {
      expect ann.post("/_calls/my_profile/create", call.body.replace(was, sent)).status() == 400
    }

    expect ann.post("/_calls/my_profile/create", call.body).status() == 200
  })
}

// saved/ holds the store to these same defaults, for rows that an earlier release wrote.
test "a profile with the fields of an earlier release has no range, and isn't firm" with scenarios {
  play(() => {
    ann = member("Ann").client
    old_fields = """
      \{"details": \{"born": "1992-07-04", "gender": "woman", "seeking": ["man"], "place": "Leith",
      "about": "Hello.", "hoping_for": "", "interests": [], "contact": "555 0100"\}\}
      """
    expect ann.post("/_calls/my_profile/create", old_fields).status() == 200
    card = ann.send(Server.my_profile.get())?.card else panic("it was saved")
    expect card.ages.youngest is none and card.ages.oldest is none and not card.is_firm
  })
}

test "the form explains a bad range, and the card shows a good one" with scenarios, test_tabs {
  play(() => {
    tab = single("Ann").client.open_tab("/profile")
    (bad_age, seeking) =
      ("Enter a whole number from 18 to 120.", "Leith · Woman seeking women or men")
    for (youngest, oldest, shown) in [
      ("17", "", bad_age),
      ("", "121", bad_age),
      ("30.5", "", "Enter a whole number."),
      ("40", "39", "The youngest age can't be above the oldest."),
    ] {
      tab.type("Youngest age", youngest)
      tab.type("Oldest age", oldest)
      tab.click("Save changes")
      expect tab.is_visible(shown) and tab.texts(css(".facts")) == [seeking]
    }

    for (youngest, oldest, shown) in [
      ("18", "18", " aged 18"),
      ("", "120", " aged 120 or under"),
      ("30", "", " aged 30 or over"),
      ("30", "35", " aged 30 to 35"),
      ("", "", ""),
    ] {
      tab.type("Youngest age", youngest)
      tab.type("Oldest age", oldest)
      tab.click("Save changes")
      expect tab.texts(css(".facts")) == ["{seeking}{shown}"]
    }
  })
}

test "a range that isn't firm filters both boards, and stops nothing" with scenarios, test_tabs {
  play(() => {
    Neighbors { ann, bo, fay, gus, .. } = neighbors()
    ann.edit_profile(it => { it.ages = AgeRange { youngest: 30, oldest: 35 } })
    for (matchmaker, friend, name) in [(fay, ann, "Bo"), (gus, bo, "Ann")] {
      tab = matchmaker.client.open_tab("/friends/{friend.id}")
      expect tab.is_visible("0 of 2 singles")
      tab.click("Fits what both seek")
      tab.click("Suggest {name}")
      expect tab.count(css("dialog .alert")) == 0
      tab.type("Your reason", "Jazz")
      tab.click("Suggest them")
    }

    expect number_made() == 1
  })
}

// ## Firm wishes

test "a firm range holds an introduction until it's widened, and never ends one" with scenarios {
  play(() => {
    Neighbors { ann, bo, fay, gus, .. } = neighbors()
    ann.edit_profile(it => {
      it.ages = AgeRange { youngest: 30, oldest: 35 }
      it.is_firm = true
    })

    since = once_mail_has_gone()
    fay.suggest(ann, bo)
    gus.suggest(bo, ann)
    expect number_made() == 0
    ann.edit_profile(it => { it.ages = AgeRange { youngest: 30, oldest: 36 } })
    expect number_made() == 1

    ann.edit_profile(it => { it.ages = AgeRange { youngest: 30, oldest: 35 } })
    ann.answer(bo, :yes)
    expect ann.offers()[0].stage is :waiting and bo.offers()[0].stage is :to_answer
    for name in ["Ann", "Bo"] {
      expect mail_to(name, since) == ["Two friends think you should meet someone."]
    }
  })
}

test "a firm gender holds an introduction until either profile is edited to fit" with scenarios {
  play(() => {
    Neighbors { ann, bo, fay, gus, .. } = neighbors()
    ann.edit_profile(it => {
      it.seeking = [:woman]
      it.is_firm = true
    })

    fay.suggest(ann, bo)
    gus.suggest(bo, ann)
    expect number_made() == 0
    if each(true, false) {
      ann.edit_profile(it => { it.is_firm = false })
    } else {
      bo.edit_profile(it => { it.gender = :woman })
    }

    expect number_made() == 1
  })
}

test "the switch starts off, and the card says when it's on" with scenarios, test_tabs {
  play(() => {
    (tab, switch) =
      (single("Ann").client.open_tab("/profile"), "Only introduce me to people who fit")
    expect not tab.is_checked(switch) and tab.count(css(".facts")) == 1
    tab.click(switch)
    tab.click("Save changes")
    expect tab.texts(css(".facts"))[1] == "Only wants introductions to people who fit"
  })
}

// ## Warnings

test "each side's matchmaker is warned of a clash, and can suggest anyway"
    with scenarios, test_tabs {
  play(() => {
    Neighbors { ann, bo, fay, gus, .. } = neighbors()
    ann.edit_profile(it => {
      it.ages = AgeRange { youngest: 30, oldest: 35 }
      it.is_firm = true
    })

    warning = "As things stand, this can't lead to an introduction"
    for (matchmaker, friend, name) in [(fay, ann, "Bo"), (gus, bo, "Ann")] {
      tab = matchmaker.client.open_tab("/friends/{friend.id}")
      tab.click("Fits what both seek")
      tab.click("Suggest {name}")
      expect tab.has_text(css("dialog .alert"), warning)
      tab.type("Your reason", "Jazz")
      tab.click("Suggest them")
      tab.click("Matchmaking")
      expect tab.has_text(css(".suggestion .alert"), warning)
    }

    expect number_made() == 0
  })
}

test "a warning goes by the two cards alone, and isn't sent while on hold" with scenarios {
  play(() => {
    Neighbors { ann, bo, fay, gus, .. } = neighbors()
    listing = Server.suggesting.mine()
    fay.suggest(ann, bo)
    gus.suggest(bo, ann)
    ann.rule_out(bo)
    expect not gus.client.send(listing)[0].clashes

    ann.edit_profile(it => {
      it.seeking = [:woman]
      it.is_firm = true
    })

    expect number_made() == 1 and gus.client.send(listing)[0].clashes
    match each(0..3) {
      0 => ann.take_break()
      1 => ann.rule_out(gus)
      else => bo.dismiss(gus)
    }

    expect gus.client.send(listing).map(it => (it.is_on_hold, it.clashes)) == [(true, false)]
  })
}
