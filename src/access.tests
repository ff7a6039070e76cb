import calls { Edit }
import server/access_test { Customer }
import server/scenarios { TestClient, anonymous, wait }
import server/two_worlds
import ./browsing
import ./helpers/accounts { id_of, invited, joined, signed_in }
import ./helpers/circle {
  Cast, Friend, Neighbors, add_photo, cast, details_of, introduced_cast, member, neighbors, single,
  upload_of,
}
import ./helpers/scene { date, play }
import ./introductions
import ./matchmakers
import ./my_profile
import ./people
import ./photos
import ./profile { Details }
import ./ruling_out

// This fails if someone can see or change what's another's, or use what's only for a host. It finds
// each export by itself. What the app is meant to share is listed here.
test "each route keeps users apart" with scenarios {
  set_time_limit(5m)
  access_test.run(play, set_up_users, [
    :shared("/_calls/account/join"),
    :shared("/_calls/reset/*"),

    // Any member may see another's name, and choose them or rule them out.
    :shared_reply("/_calls/matchmakers/list"),
    :shared_input("/_calls/matchmakers/choose", "friend_id"),
    :shared_reply("/_calls/ruling_out/list"),
    :shared_input("/_calls/ruling_out/add", "other_id"),

    // Whoever is chosen then reads that friend's profile, and browses the others.
    :shared_reply("/_calls/browsing/friends"),
    :shared_reply("/_calls/browsing/board"),
    :shared("GET /photos/:id"),  // photos.tests has who may not.

    // They may suggest any single, whose name is then in their own list.
    :shared_input("/_calls/suggesting/suggest", "other_id"),
    :shared_reply("/_calls/suggesting/mine"),
  ])
}

// The test above lets a `:shared` route send anything. This one plays a scene twice, changing only
// a secret, and fails if any route then sends an outsider something different.
test "only a host can tell what a member's email address is" with scenarios {
  set_time_limit(5m)
  two_worlds.run(play, worlds => {
    (host, (bo, _)) = (signed_in("host"), invited("Bo"))
    _ = worlds.secretly_either(
      owner: host,
      outsiders: [bo, anonymous()],
      () => host.post_call(Server.people.invite("Ann", "ann@example.com", :member)),
      () => host.post_call(Server.people.invite("Ann", "amy@example.com", :member)),
    )
  })
}

// two_worlds can't make up an upload, nor an answer for someone who has no introduction.
fn try_photo_and_answer(outsiders: [TestClient], subject: Friend) {
  for outsider in outsiders {
    _ = outsider.get("/photos/{subject.id}")
    _ = outsider.post_call(Server.photos.set(upload_of()))
    _ = outsider.post_call(Server.introductions.answer(subject.id, :no))
  }
}

test "nobody else can tell that a lone suggestion has been made" with scenarios {
  set_time_limit(5m)
  two_worlds.run(play, worlds => {
    (Cast { ann, bo, fay, gus, mo }, host) = (cast(), signed_in("host"))
    _ = worlds.secretly(
      owner: fay.client,
      outsiders: [copy ann.client, copy bo.client, copy gus.client, copy mo.client, host],
      () => fay.client.post_call(Server.suggesting.suggest(ann.id, bo.id, "Jazz")),
    )
    expect ann.answer(bo, :yes) fails _
    add_photo(ann)
    try_photo_and_answer([bo.client, gus.client, mo.client, host], ann)
  })
}

test "a matchmaker can't tell that their suggestion met another's" with scenarios {
  set_time_limit(5m)
  two_worlds.run(play, worlds => {
    Cast { ann, bo, fay, gus, .. } = cast()
    _ = worlds.secretly(
      owner: fay.client,
      outsiders: [copy gus.client],
      () => fay.client.post_call(Server.suggesting.suggest(ann.id, bo.id, "Jazz")),
    )
    gus.suggest(bo, ann, "Blues")
    gus.reword(bo, ann, "Blues", "Soul")
    gus.withdraw(bo, ann, "Soul")
    gus.suggest(bo, ann, "Funk")
  })
}

test "an answer is hidden from the host, the matchmakers and a single who says no" with scenarios {
  set_time_limit(5m)

  // Until he has declined, Bo can find out by saying yes, as he's meant to.
  bo_declines = each(false, true)
  meant_to_tell: List<Str> = if bo_declines { [] } else { ["POST /_calls/introductions/answer"] }
  two_worlds.run(play, worlds => {
    (Cast { ann, bo, fay, .. }, host) = (introduced_cast(), signed_in("host"))
    add_photo(ann)
    _ = worlds.secretly_either(
      owner: ann.client,
      outsiders: [copy bo.client, copy fay.client, host],
      () => ann.client.post_call(Server.introductions.answer(bo.id, :yes)),
      () => ann.client.post_call(Server.introductions.answer(bo.id, :no)),
    )
    add_photo(bo)
    expect bo.client.get("/photos/{ann.id}").status() == 200
    if bo_declines {
      bo.answer(ann, :no)
      expect bo.client.get("/photos/{ann.id}").status() == 404
    }

    try_photo_and_answer([fay.client, host], ann)
  }, except: meant_to_tell)
}

test "ending an introduction doesn't show an answer, whichever of them ends it" with scenarios {
  set_time_limit(5m)
  bo_ends = each(true, false)
  two_worlds.run(play, worlds => {
    Cast { ann, bo, .. } = introduced_cast()
    add_photo(ann)
    _ = worlds.secretly_either(
      owner: ann.client,
      outsiders: [copy bo.client],
      () => ann.client.post_call(Server.introductions.answer(bo.id, :yes)),
      () => ann.client.post_call(Server.introductions.answer(bo.id, :no)),
    )
    if bo_ends { bo.end(ann) } else { ann.end(bo) }
    expect bo.answer(ann, :yes) fails _
    try_photo_and_answer([bo.client], ann)
  })
}

test "neither the host nor a matchmaker can tell that an introduction was ended" with scenarios {
  set_time_limit(5m)
  two_worlds.run(play, worlds => {
    (Cast { ann, bo, fay, .. }, host) = (introduced_cast(), signed_in("host"))
    add_photo(ann)
    _ = worlds.secretly(
      owner: ann.client,
      outsiders: [copy fay.client, host],
      () => ann.client.post_call(Server.introductions.end(bo.id)),
    )
    expect fay.end(ann) fails _
    expect host.send(Server.introductions.end(ann.id)) fails _
    try_photo_and_answer([fay.client, host], ann)
  })
}

test "a date of birth and contact details are hidden, even from someone who says yes"
    with scenarios {
  set_time_limit(5m)
  two_worlds.run(play, worlds => {
    (Cast { ann, bo, fay, .. }, host) = (introduced_cast(), signed_in("host"))
    add_photo(ann)
    secret = Details { ..details_of("Ann"), born: date("1992-11-30"), contact: "555 0199" }
    _ = worlds.secretly(
      owner: ann.client,
      outsiders: [copy bo.client, copy fay.client, host],
      () => ann.client.post_call(Server.my_profile.update(Edit.of(details_of("Ann"), secret))),
    )
    bo.answer(ann, :yes)
    try_photo_and_answer([bo.client, fay.client, host], ann)
  })
}

test "only matchmakers can tell who is single" with scenarios {
  set_time_limit(5m)
  two_worlds.run(play, worlds => {
    (ann, bo, host) = (member("Ann"), single("Bo"), signed_in("host"))
    _ = worlds.secretly(
      owner: ann.client,
      outsiders: [copy bo.client, host, joined("Wes"), anonymous()],
      () => ann.client.post_call(Server.my_profile.create(details_of("Ann"))),
    )
    bo.choose(ann)
    expect bo.answer(ann, :yes) fails _
    _ = ann.client.post_call(Server.photos.set(upload_of()))
    try_photo_and_answer([bo.client, host], ann)
  })
}

test "neither the host nor a matchmaker can tell which couple was introduced" with scenarios {
  set_time_limit(5m)
  two_worlds.run(play, worlds => {
    (Cast { ann, bo, fay, gus, .. }, cy, host) = (cast(), single("Cy"), signed_in("host"))
    cy.choose(gus)
    add_photo(bo)
    fay.suggest(ann, bo)
    fay.suggest(ann, cy)
    _ = worlds.secretly_either(
      owner: gus.client,
      outsiders: [copy fay.client, host],
      () => gus.client.post_call(Server.suggesting.suggest(bo.id, ann.id, "Jazz")),
      () => gus.client.post_call(Server.suggesting.suggest(cy.id, ann.id, "Jazz")),
    )
    fay.reword(ann, bo, "A hunch.", "Soul")
    fay.withdraw(ann, cy)
    try_photo_and_answer([fay.client, copy host], bo)

    // If the count left out those that have lapsed, removing someone would tell.
    host.send(Server.people.remove(bo.id))
    expect host.send(Server.introductions.count()) == 1
    host.send(Server.people.let_in(bo.id))
  })
}

test "nobody else can tell whom a single chose" with scenarios {
  set_time_limit(5m)
  two_worlds.run(play, worlds => {
    (Cast { ann, bo, fay, gus, .. }, cy, host) = (cast(), member("Cy"), signed_in("host"))
    add_photo(ann)
    _ = worlds.secretly_either(
      owner: ann.client,
      outsiders: [copy bo.client, copy fay.client, host],
      () => ann.client.post_call(Server.matchmakers.choose(gus.id)),
      () => ann.client.post_call(Server.matchmakers.choose(cy.id)),
    )
    fay.suggest(ann, bo)
    try_photo_and_answer([bo.client, fay.client, host], ann)
  })
}

// With a second suggestion, Bo and the host would see whether an introduction is made, as they may.
test "nobody else can tell that one single has ruled out another" with scenarios {
  set_time_limit(5m)
  two_worlds.run(play, worlds => {
    (Cast { ann, bo, fay, .. }, host) = (cast(), signed_in("host"))
    add_photo(ann)
    _ = worlds.secretly(
      owner: ann.client,
      outsiders: [copy bo.client, copy fay.client, host],
      () => ann.client.post_call(Server.ruling_out.add(bo.id)),
    )
    fay.suggest(ann, bo)
    bo.rule_out(ann)
    try_photo_and_answer([bo.client, fay.client, host], ann)
  })
}

test "matchmakers can't tell that a ruling out stopped their introduction" with scenarios {
  set_time_limit(5m)
  two_worlds.run(play, worlds => {
    Neighbors { ann, bo, fay, gus, .. } = neighbors()
    add_photo(ann)
    _ = worlds.secretly(
      owner: ann.client,
      outsiders: [copy fay.client, copy gus.client],
      () => ann.client.post_call(Server.ruling_out.add(bo.id)),
    )
    fay.suggest(ann, bo)
    gus.suggest(bo, ann)
    try_photo_and_answer([fay.client, gus.client], ann)
  })
}

test "neither the host nor someone who is invited again can tell that an entry followed them"
    with scenarios {
  set_time_limit(5m)
  two_worlds.run(play, worlds => {
    (ann, host) = (single("Ann"), signed_in("host"))
    host.send(Server.people.invite("Rex", "rex@example.com", :member))
    first_id = id_of(host, "Rex")
    _ = worlds.secretly(
      owner: ann.client,
      outsiders: [copy host],
      () => ann.client.post_call(Server.ruling_out.add(first_id)),
    )
    host.send(Server.people.withdraw(first_id))
    wait(1m)
    rex = single("Rex")
    rex.choose(ann)
    try_photo_and_answer([rex.client, host], ann)
  })
}

test "being ruled out looks just like a break, an ending and a dismissal" with scenarios {
  set_time_limit(5m)
  is_fay = each(true, false)
  two_worlds.run(play, worlds => {
    Neighbors { ann, bo, cy, fay, gus } = neighbors()
    add_photo(ann)
    fay.suggest(ann, bo)
    gus.suggest(bo, ann)
    bo.suggest(cy, ann)
    them = if is_fay { fay } else { bo }
    _ = worlds.secretly_either(
      owner: ann.client,
      outsiders: [copy them.client],
      () => ann.client.post_call(Server.ruling_out.add(them.id)),
      () => {
        _ = ann.client.post_call(Server.matchmakers.dismiss(them.id))
        _ = ann.client.post_call(Server.introductions.end(them.id))
        ann.client.post_call(Server.my_profile.set_break(true))
      },
    )
    expect them.suggest(cy, ann) fails _
    try_photo_and_answer([them.client], ann)
  })
}

// What's left open follows `except`, so that a route that's added later has to refuse them too.
const closed_while_waiting = """
  /* except /_calls/account/* /_calls/reset/* /_calls/session /_calls/sign_out
  """

// This is called for each of two users, on one server. Each is a single who has an introduction,
// and a matchmaker who has made a suggestion.
fn set_up_users(name: Str) -> Customer {
  (host, waiting, signed_out) = (signed_in("host"), joined("new-{name}"), joined("old-{name}"))
  expect signed_out.post("/_calls/sign_out", "").status() == 204

  (leaver, friend, ally) = (single("left-{name}"), single("friend-{name}"), member("ally-{name}"))
  user = single(name)
  add_photo(user)
  user.choose(ally)
  friend.choose(user)
  friend.choose(leaver)
  for matchmaker in [copy user, copy leaver] {
    _ = matchmaker.client.send(Server.browsing.board(friend.id))
  }

  // A couple can only be suggested once, so this leaves the test one that it can suggest again.
  spare = single("spare-{name}")
  user.suggest(friend, spare, "Perhaps.")
  user.withdraw(friend, spare, "Perhaps.")

  add_photo(spare)
  expect user.client.get("/photos/{spare.id}").status() == 200

  leaver.suggest(friend, user, "So says left-{name}.")
  ally.suggest(user, friend, "So says ally-{name}.")
  user.suggest(friend, leaver, "So says {name}.")
  user.answer(friend, :yes)

  Customer {
    people: [user.client, friend.client, ally.client],
    staff: [copy host],
    staff_only: ["/_calls/people/*", "/_calls/introductions/count"],
    refused: [(signed_out, "/_calls/account/me"), (waiting, closed_while_waiting)],
    leavers: [(leaver.client, host.new_call(Server.people.remove(leaver.id)))],
  }
}
