// Where a matchmaker browses the circle's singles, with one friend in mind.
import icons { Icon }
import text_search
import ../../src/browsing { Candidate }
import ../../src/profile { Card }
import ./layout { Shell }
import ./parts { Empty, Heading, first_name }
import ./profile_card { ProfileCard }
import ./suggestion_dialogs { SuggestDialog }

view BoardScreen(
  friend_id: Text,
  edit search: Text = "",
  edit only_fitting: Bool = true,
) at "/friends/{friend_id}" in Shell {
  live board = await Server.browsing.board(friend_id)
  live shown = @board.candidates.filter(it => {
    mentions(it.card, @search) and (not @only_fitting or it.fits_both)
  })

  <Heading title="Who would suit {first_name(@board.friend.name)}?">
    "Go by your own hunch. No other matchmaker will see it."
  </Heading>
  <div class="board">
    <aside class="card stack">
      <h2 class="eyebrow">"Your friend"</h2>
      <ProfileCard card={@board.friend}/>
    </aside>
    <div class="stack">
      <div class="filters">
        <input
          type="search"
          aria-label="Search"
          placeholder="Name, place or interest"
          value={edit @search}
        />
        <label>
          <input type="checkbox" role="switch" checked={edit @only_fitting}/>"Fits what both seek"
        </label>
        <p class="muted end" role="status">
          "{@shown.size} of {@board.candidates.size.with_noun("single", "singles")}"
        </p>
      </div>
      if @shown.is_empty() {
        <Empty icon={icons.binoculars} title="Nobody to show">
          <p>
            if @board.candidates.is_empty() {
              "There are no other profiles yet."
            } else {
              "Try another search, or turn off the switch."
            }
          </p>
        </Empty>
      }
      <ul class="cards">
        for candidate in @shown key candidate.card.id {
          <CandidateCard friend={@board.friend} candidate={candidate}/>
        }
      </ul>
    </div>
  </div>
}

fn mentions(card: Card, search: Str) -> Bool {
  text = "{card.name} {card.place} {card.about} {card.hoping_for} {card.interests.join(" ")}"
  search.words().list().all(word => text_search.contains(text, word))
}

view CandidateCard(friend: Card, candidate: Candidate) {
  live card = candidate.card
  var is_suggesting = false

  <li class="card">
    <ProfileCard card={@card} compared_with={friend.interests}/>
    <div class="row">
      if candidate.is_suggested_by_me {
        <p class="status success">"You've suggested {first_name(@card.name)}"</p>
      } else {
        <button aria-label="Suggest {@card.name}" on.click={@is_suggesting = true}>
          <Icon name={icons.sparkles}/>"Suggest {first_name(@card.name)}"
        </button>
      }
    </div>
    if @is_suggesting {
      <SuggestDialog
        friend={friend}
        other={@card}
        clashes={candidate.clashes}
        on.close={@is_suggesting = false}
      />
    }
  </li>
}
