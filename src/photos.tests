import test_tabs { css }
import server/scenarios { TestClient, anonymous, becomes_true, count_files_containing }
import ./helpers/accounts { signed_in }
import ./helpers/circle { Cast, Friend, add_photo, cast, picture, single }
import ./helpers/scene { play }

fn status_for(viewer: TestClient, owner: Friend) -> Int {
  viewer.get("/photos/{owner.id}").status()
}

test "a photo is only sent to someone who may read its profile" with scenarios {
  play(() => {
    Cast { ann, bo, fay, gus, .. } = cast()
    add_photo(ann)
    expect [status_for(ann.client, ann), status_for(fay.client, ann), status_for(gus.client, ann)]
      == [200, 200, 200]
    expect status_for(bo.client, ann) == 404
    expect status_for(signed_in("host"), ann) == 403 and status_for(anonymous(), ann) == 401

    fay.suggest(ann, bo)
    gus.suggest(bo, ann)
    ann.take_break()
    expect status_for(bo.client, ann) == 200 and status_for(gus.client, ann) == 404

    // If her photo went as soon as Ann said no, that would tell Bo her answer.
    ann.answer(bo, :no)
    expect status_for(bo.client, ann) == 200
    bo.answer(ann, :yes)
    expect status_for(bo.client, ann) == 404
  })
}

test "a file that isn't a picture is refused" with scenarios {
  play(() => {
    expect add_photo(single("Ann"), "<script>") fails e and e.message == "That isn't a picture."
  })
}

test "a photo loses where it was taken, and can be removed" with scenarios, test_tabs {
  play(() => {
    ann = single("Ann").client
    tab = ann.open_tab("/profile")
    tab.add_file("me.png", "image/png", picture)
    tab.drop_files(css(".drop-zone"), ["me.png"])
    tab.click("Use this photo")
    photo = css("img.portrait")
    expect becomes_true(10s, () => tab.count(photo) == 1 and tab.count(css("dialog")) == 0)
    served = ann.get(tab.attribute(photo, "src") else panic("it has no address"))
    expect served.status() == 200 and served.header("content-type") == "image/jpeg"
    expect count_files_containing("Elm Row") == 0

    tab.click("Remove photo")
    expect tab.count(photo) == 0
  })
}

// These are as large as a saved photo, so that scaling doesn't blur them.
const disc_on_nothing: [u8] = embed "fixtures/red_disc_on_nothing.png"
const disc_on_white: [u8] = embed "fixtures/red_disc_on_white.png"

fn saved_from(name: Str, png: [u8]) -> List<u8> {
  owner = single(name)
  tab = owner.client.open_tab("/profile", browser: name)
  tab.add_file("me.png", "image/png", png)
  tab.drop_files(css(".drop-zone"), ["me.png"])
  tab.click("Use this photo")
  expect becomes_true(10s, () => tab.count(css("img.portrait")) == 1)
  owner.client.get("/photos/{owner.id}").bytes()
}

// A test can't decode a JPEG, so this compares one with another.
test "a photo's transparent background is saved as white" with scenarios, test_tabs {
  play(() => {
    on_white = saved_from("Bo", disc_on_white)
    expect saved_from("Ann", disc_on_nothing) == on_white
    expect saved_from("Cy", picture) != on_white
  })
}
