// A member's private list of the people whom they won't meet.
import avatar { Avatar }
import widgets/dialog
import ../../src/person { Named }
import ../../src/ruling_out { Entry }
import ./layout { Shell }
import ./member_picker { MemberPicker }
import ./parts { Heading }

view RuledOutScreen() at "/ruled-out" in Shell {
  live list = await Server.ruling_out.list()

  <Heading title="Ruled out">"The people whom you won't meet. Only you can see this list."</Heading>
  <div class="with-aside">
    <div class="card stack">
      <MemberPicker
        label="Rule out someone in the circle"
        button="Rule out"
        members={@list.others}
        on.pick={await rule_out(value)}
      />
      if @list.entries.is_empty() {
        <p class="muted">"You haven't ruled anyone out."</p>
      } else {
        <ul class="list">
          for entry in @list.entries { <EntryRow entry={entry}/> }
        </ul>
      }
    </div>
    <aside class="tips">
      <h3>"An ex, a sibling, a boss"</h3>
      <p>
        "You can pick any member, whether or not either of you has a profile. The list stays if you take a break or delete yours."
      </p>
      <h3>"Will they know?"</h3>
      <p>
        "They aren't told, and to them you look as if you were on a break. They could guess by comparing what they see with a friend."
      </p>
    </aside>
  </div>
}

fn rule_out(other: Named) {
  detail = "You won't be introduced to each other, and any introduction between you ends for good. They won't see your profile or be able to suggest you, as if you were on a break. If they're your matchmaker, they're dismissed. Nobody is emailed."
  title = "Rule out {other.name}?"
  if await dialog.confirm(title, detail, accept: "Rule them out", is_destructive: true) {
    await Server.ruling_out.add(other.id)
  }
}

view EntryRow(entry: Entry) {
  <li>
    <Avatar name={entry.name}/>
    <div>
      <p>{entry.name}</p>
      if not entry.is_in_circle { <small>"No longer in the circle"</small> }
    </div>
    <button class="ghost" aria-label="Lift {entry.name}" on.click={await lift(entry)}>
      "Lift"
    </button>
  </li>
}

fn lift(entry: Entry) {
  detail = "They'll be able to see your profile as a matchmaker, and any introduction that this was holding back is made at once. It won't reopen one that has ended, or choose them as your matchmaker."
  if await dialog.confirm("Stop ruling out {entry.name}?", detail, accept: "Lift it") {
    await Server.ruling_out.lift(entry.id)
  }
}
