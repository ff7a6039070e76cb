import server/access_test { Customer }
import server/scenarios { anonymous }
import server/two_worlds
import ./account { joined, signed_in }
import ./browsing
import ./circle { member, single }
import ./main { play }
import ./people { invited }

// This fails if someone can see or change what's another's, or use what's only for a host. It finds
// each export by itself. What the app is meant to share is listed here.
test "each route keeps users apart" with scenarios {
  set_time_limit(5m)
  access_test.run(play, set_up_users, [
    :shared("/_calls/account/join"),
    :shared("/_calls/reset/*"),

    // Any member may see another's name, and choose them.
    :shared_reply("/_calls/matchmakers/list"),
    :shared_input("/_calls/matchmakers/choose", "friend_id"),

    // Whoever is chosen then reads that friend's profile, and browses the others.
    :shared_reply("/_calls/browsing/friends"),
    :shared_reply("/_calls/browsing/board"),

    // They may suggest any single, whose name is then in their own list.
    :shared_input("/_calls/suggesting/suggest", "other_id"),
    :shared_reply("/_calls/suggesting/mine"),
  ])
}

// The test above lets a `:shared` route send anything. This one plays a scene twice, changing only
// a secret, and fails if any route then sends an outsider something different.
test "only a host can tell what a member's email address is" with scenarios {
  set_time_limit(5m)
  two_worlds.run(play, worlds => {
    (host, (bo, _)) = (signed_in("host"), invited("Bo"))
    _ = worlds.secretly_either(
      owner: host,
      outsiders: [bo, anonymous()],
      () => host.post_call(Server.people.invite("Ann", "ann@example.com", :member)),
      () => host.post_call(Server.people.invite("Ann", "amy@example.com", :member)),
    )
  })
}

// What's left open follows `except`, so that a route that's added later has to refuse them too.
const closed_while_waiting = """
  /* except /_calls/account/* /_calls/reset/* /_calls/session /_calls/sign_out
  """

// This is called for each of two users, on one server. Each is a single who has an introduction,
// and a matchmaker who has made a suggestion.
fn set_up_users(name: Str) -> Customer {
  (host, waiting, signed_out) = (signed_in("host"), joined("new-{name}"), joined("old-{name}"))
  expect signed_out.post("/_calls/sign_out", "").status() == 204

  (leaver, friend, ally) = (single("left-{name}"), single("friend-{name}"), member("ally-{name}"))
  user = single(name)
  user.choose(ally)
  friend.choose(user)
  friend.choose(leaver)
  for matchmaker in [copy user, copy leaver] {
    _ = matchmaker.client.send(Server.browsing.board(friend.id))
  }

  leaver.suggest(friend, user, "So says left-{name}.")
  ally.suggest(user, friend, "So says ally-{name}.")
  user.suggest(friend, leaver, "So says {name}.")
  user.answer(friend, :yes)

  Customer {
    people: [user.client, friend.client, ally.client],
    staff: [copy host],
    staff_only: ["/_calls/people/*", "/_calls/introductions/count"],
    refused: [(signed_out, "/_calls/account/me"), (waiting, closed_while_waiting)],
    leavers: [(leaver.client, host.new_call(Server.people.remove(leaver.id)))],
  }
}
