// The suggestions that a matchmaker has made.
import calls
import widgets/dialog
import widgets/relative_time { RelativeTime }
import ../../src/suggesting { OwnSuggestion }
import ./suggestion_dialogs { ClashWarning, RewordDialog }

pub view SuggestionList(suggestions: [OwnSuggestion]) {
  <section>
    <hgroup>
      <h2>"Your suggestions"</h2>
      <p>"You won't be told what comes of these, since that would give away someone else's."</p>
    </hgroup>
    <ul class="cards">
      for own in suggestions key (own.friend.id, own.other.id) { <SuggestionNote own={own}/> }
    </ul>
  </section>
}

view SuggestionNote(own: OwnSuggestion) {
  live couple = "{own.friend.name} and {own.other.name}"
  live decision = calls.deciding_on(own.reason)
  var is_rewording = false

  fn withdraw() {
    detail = "If {@couple} have already been introduced, that will stand."
    if await dialog.confirm("Withdraw this suggestion?", detail, accept: "Withdraw") {
      await Server.suggesting.withdraw(own.friend.id, own.other.id, @decision.seen)
    }
  }

  <li class="card suggestion">
    <div class="stack">
      <hgroup>
        <h3>{@couple}</h3>
        <small class="muted"><RelativeTime at={own.made_at} is_past={true}/></small>
      </hgroup>
      <blockquote>{own.reason}</blockquote>
      if own.chosen_late_by is some(friend) {
        <p class="alert warning">
          "This won't count for {friend.name} until you withdraw it and suggest it again, since you weren't their matchmaker when you made it."
        </p>
      }
      if own.clashes { <ClashWarning/> }
      if own.is_on_hold {
        <p class="alert warning">
          "On hold: one of them isn't looking, or you no longer act for either."
        </p>
      }
    </div>
    <div class="row">
      <button class="small" aria-label="Reword {@couple}" on.click={@is_rewording = true}>
        "Reword"
      </button>
      <button class="small ghost" aria-label="Withdraw {@couple}" on.click={await withdraw()}>
        "Withdraw"
      </button>
    </div>
    if @is_rewording {
      <RewordDialog own={own} on.close={@is_rewording = false}/>
    }
  </li>
}
