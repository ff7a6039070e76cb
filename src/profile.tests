// A single's wishes.
import test_tabs { css }
import server/scenarios
import ./circle { Neighbors, details_of, member, neighbors, single }
import ./introductions { number_made }
import ./main { play }
import ./my_profile

// ## Age ranges

fn ages_sought(ages: AgeRange) -> List<Int> {
  card = Profile { details: Details { ..details_of("Ann"), ages } }.card("a", "Ann", Moment.epoch())
  [18, 29, 30, 35, 36, 121].filter(age => card.seeks(Card { ..card, age }))
}

test "a range includes both its ends, and one that's left out is no limit" {
  expect ages_sought(AgeRange {}) == [18, 29, 30, 35, 36, 121]
  expect ages_sought(AgeRange { youngest: 30 }) == [30, 35, 36, 121]
  expect ages_sought(AgeRange { oldest: 35 }) == [18, 29, 30, 35]
  expect ages_sought(AgeRange { youngest: 30, oldest: 35 }) == [30, 35]
}

test "the server refuses a range that the page wouldn't send" with scenarios {
  play(() => {
    ann = member("Ann").client
    valid = Details { ..details_of("Ann"), ages: AgeRange { youngest: 33, oldest: 39 } }
    call = ann.new_call(Server.my_profile.create(valid))
    for (was, sent) in [(":33", ":17"), (":39", ":121"), (":33", ":30.5"), (":33", ":40")] {
      expect ann.post("/_calls/my_profile/create", call.body.replace(was, sent)).status() == 400
    }

    expect ann.post("/_calls/my_profile/create", call.body).status() == 200
  })
}

test "the form explains a bad range, and the card shows a good one" with scenarios, test_tabs {
  play(() => {
    tab = single("Ann").client.open_tab("/profile")
    (bad_age, seeking) =
      ("Enter a whole number from 18 to 120.", "Leith · Woman seeking women or men")
    for (youngest, oldest, shown) in [
      ("17", "", bad_age),
      ("", "121", bad_age),
      ("30.5", "", "Enter a whole number."),
      ("40", "39", "The youngest age can't be above the oldest."),
    ] {
      tab.type("Youngest age", youngest)
      tab.type("Oldest age", oldest)
      tab.click("Save changes")
      expect tab.is_visible(shown) and tab.texts(css(".facts")) == [seeking]
    }

    for (youngest, oldest, shown) in [
      ("18", "18", " aged 18"),
      ("", "120", " aged 120 or under"),
      ("30", "", " aged 30 or over"),
      ("30", "35", " aged 30 to 35"),
      ("", "", ""),
    ] {
      tab.type("Youngest age", youngest)
      tab.type("Oldest age", oldest)
      tab.click("Save changes")
      expect tab.texts(css(".facts")) == ["{seeking}{shown}"]
    }
  })
}

test "a range that isn't firm filters both boards, and stops nothing" with scenarios, test_tabs {
  play(() => {
    Neighbors { ann, bo, fay, gus, .. } = neighbors()
    ann.edit_profile(it => { it.ages = AgeRange { youngest: 30, oldest: 35 } })
    for (matchmaker, friend, name) in [(fay, ann, "Bo"), (gus, bo, "Ann")] {
      tab = matchmaker.client.open_tab("/friends/{friend.id}")
      expect tab.is_visible("0 of 2 singles")
      tab.click("Fits what both seek")
      tab.click("Suggest {name}")
      expect tab.count(css("dialog .alert")) == 0
      tab.type("Your reason", "Jazz")
      tab.click("Suggest them")
    }

    expect number_made() == 1
  })
}
