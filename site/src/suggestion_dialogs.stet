// The dialogs in which a matchmaker gives a reason, or changes one.
import editing { Draft }
import widgets/dialog
import widgets/toasts
import ../../src/profile { Card }
import ../../src/suggesting { OwnSuggestion }
import ../../src/suggestion { Reason }
import ./parts { first_name }
import ./profile_card { Portrait }

pub view SuggestDialog(friend: Card, other: Card, clashes: Bool, on.close) {
  var reason = Draft<Reason>.blank()

  <dialog.Dialog aria-label="Suggest a couple" on.close={on.close()}>
    <div class="side-by-side"><Portrait card={friend}/><Portrait card={other}/></div>
    <h2>"Why {first_name(friend.name)} and {first_name(other.name)}?"</h2>
    <form
      edits={edit @reason}
      key={other.id}
      on.submit={
        await Server.suggesting.suggest(friend.id, other.id, form)
        toasts.show("Your suggestion is sealed.", kind: :success)
        await on.close()
      }
    >
      if clashes { <ClashWarning/> }
      <ReasonField reason={edit @reason}>
        "If they're introduced, they'll both read this. It won't have your name unless you sign it."
      </ReasonField>
      <footer>
        <button type="button" on.click={on.close()}>"Cancel"</button>
        <button class="primary">"Suggest them"</button>
      </footer>
    </form>
  </dialog.Dialog>
}

pub view RewordDialog(own: OwnSuggestion, on.close) {
  var reason = Draft.of(own.reason)

  <dialog.Dialog aria-label="Reword your reason" on.close={on.close()}>
    <h2>"Why {first_name(own.friend.name)} and {first_name(own.other.name)}?"</h2>
    <form
      edits={edit @reason}
      key={own.other.id}
      on.submit={
        await Server.suggesting.reword(own.friend.id, own.other.id, form)
        await on.close()
      }
    >
      <ReasonField reason={edit @reason}>
        "If they've already been introduced, they keep the words that they were given."
      </ReasonField>
      <footer>
        <button type="button" on.click={on.close()}>"Cancel"</button>
        <button class="primary">"Save"</button>
      </footer>
    </form>
  </dialog.Dialog>
}

pub view ClashWarning() {
  <p class="alert warning">
    "As things stand, this can't lead to an introduction: one of them doesn't fit the other's firm wishes."
  </p>
}

view ReasonField(edit reason: Draft<Reason>, children: view()) {
  <div class="field">
    <label>"Your reason" <textarea value={edit @reason} required autofocus></textarea></label>
    <small class="muted">children()</small>
  </div>
}
