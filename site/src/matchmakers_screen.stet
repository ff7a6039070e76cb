// Where a single chooses the friends who may act for them.
import avatar { Avatar }
import icons
import widgets/dialog
import ../../src/matchmakers
import ../../src/person { Named }
import ./layout { Shell }
import ./member_picker { MemberPicker }
import ./parts { Empty, Heading }

view MatchmakersScreen() at "/matchmakers" in Shell {
  live friends = await Server.matchmakers.list()

  <Heading title="My matchmakers">"The friends whom you trust to look on your behalf."</Heading>
  if @friends.is_single {
    <div class="with-aside">
      <div class="card stack">
        <MemberPicker
          label="Add a friend from the circle"
          button="Choose"
          members={@friends.others}
          on.pick={await Server.matchmakers.choose(value.id)}
        />
        if @friends.chosen.is_empty() {
          <p class="alert warning">"You can't be introduced until you've chosen someone."</p>
        } else {
          <ul class="list">
            for friend in @friends.chosen { <MatchmakerRow friend={friend}/> }
          </ul>
        }
      </div>
      <aside class="tips">
        <h3>"Choose a few"</h3>
        <p>
          "An introduction takes one of your matchmakers and one of the other person's. A friend of you both counts only once."
        </p>
        <h3>"Friend not listed?"</h3>
        <p>
          "Send them this site's address. You can choose them once the host has let them in. Anyone whom you've "
          <a href="/ruled-out">"ruled out"</a>
          " isn't listed either."
        </p>
      </aside>
    </div>
  } else {
    <Empty icon={icons.pen_line} title="Your profile comes first">
      <p>
        "If you're single, write a few lines about yourself. Then choose your matchmakers here."
      </p>
      <a class="button primary" href="/profile">"Write my profile"</a>
    </Empty>
  }
}

view MatchmakerRow(friend: Named) {
  <li>
    <Avatar name={friend.name}/>
    <p>{friend.name}</p>
    <button class="ghost" aria-label="Remove {friend.name}" on.click={await dismiss(friend)}>
      "Remove"
    </button>
  </li>
}

fn dismiss(friend: Named) {
  detail = "Anything that they've suggested will stop counting for your side."
  if await dialog.confirm("Remove {friend.name}?", detail, accept: "Remove", is_destructive: true) {
    await Server.matchmakers.dismiss(friend.id)
  }
}
