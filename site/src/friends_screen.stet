// A matchmaker's first screen, with the friends who have chosen them.
import icons
import widgets/dialog
import ../../src/browsing { SingleFriend }
import ../../src/suggesting
import ./layout { Shell }
import ./parts { Empty, Heading, first_name }
import ./profile_card { ProfileCard }
import ./suggestion_list { SuggestionList }

view FriendsScreen() at "/friends" in Shell {
  live friends = await Server.browsing.friends()
  live suggestions = await Server.suggesting.mine()

  <Heading title="Matchmaking">"The friends who have asked you to look on their behalf."</Heading>
  if @friends.is_empty() {
    <Empty icon={icons.binoculars} title="Nobody has chosen you yet">
      <p>
        "When a single friend makes you their matchmaker, you can browse the circle for them here."
      </p>
    </Empty>
  } else {
    <ul class="cards">
      for friend in @friends { <FriendCard friend={friend}/> }
    </ul>
  }
  if not @suggestions.is_empty() { <SuggestionList suggestions={@suggestions}/> }
}

view FriendCard(friend: SingleFriend) {
  <li class="card">
    if friend.card is some(card) {
      <ProfileCard card={card}/>
    } else {
      <div><h3>{friend.name}</h3><p class="muted">"On a break for now."</p></div>
    }
    <div class="row">
      if friend.card is not none {
        <a class="button primary" href="/friends/{friend.id}">
          "Browse for {first_name(friend.name)}"
        </a>
      }
      <button
        class="ghost"
        aria-label="Step down for {friend.name}"
        on.click={await step_down(friend)}
      >
        "Step down"
      </button>
    </div>
  </li>
}

fn step_down(friend: SingleFriend) {
  detail = "Your suggestions will stop counting for their side, unless they choose you again."
  if await dialog.confirm("Stop matchmaking for {friend.name}?", detail, accept: "Step down") {
    await Server.browsing.step_down(friend.id)
  }
}
