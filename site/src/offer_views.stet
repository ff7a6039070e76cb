// An introduction, as one of the two sees it.
import icons { Icon }
import widgets/dialog
import widgets/relative_time { RelativeTime }
import widgets/toasts
import ../../src/introduction { Answer, Offer, Stage }
import ../../src/introductions
import ../../src/person { Named }
import ../../src/profile { Card }
import ./parts { first_name }
import ./profile_card { ProfileCard }

pub view OpenOffer(offer: Offer, card: Card) {
  live name = first_name(card.name)

  <article class="card offer">
    <div class="row">
      <h2 class="eyebrow">"Two friends thought you should meet"</h2>
      <small class="muted end wide-only"><RelativeTime at={offer.made_at} is_past={true}/></small>
    </div>
    <div class="case">
      <ProfileCard card={card}/>
      <div class="notes">
        <figure class="note">
          <blockquote>{offer.my_friends_reason}</blockquote>
          <figcaption>"A friend of yours"</figcaption>
        </figure>
        <figure class="note theirs">
          <blockquote>{offer.their_friends_reason}</blockquote>
          <figcaption>"A friend of {@name}'s"</figcaption>
        </figure>
      </div>
    </div>
    <div class="verdict">
      if offer.contact is some(contact) {
        <span class="emblem"><Icon name={icons.heart}/></span>
        <div>
          <h3>"You both said yes!"</h3>
          <p>"How to reach {@name}: " <strong>{contact}</strong></p>
        </div>
      } else if offer.stage is :waiting {
        <span class="emblem"><Icon name={icons.hourglass}/></span>
        <div><h3>"You said yes"</h3><p class="muted">"{@name} hasn't answered yet."</p></div>
      } else {
        <Question other={offer.other}/>
      }
      <EndButton other={offer.other}/>
    </div>
  </article>
}

view Question(other: Named) {
  live name = first_name(other.name)

  <div>
    <h3>"Would you like to meet {@name}?"</h3>
    <p class="muted">"{@name} learns your answer only by saying yes."</p>
  </div>
  <div class="row end">
    <button aria-label="No to {other.name}" on.click={await answer(other, :no)}>
      "No, thank you"
    </button>
    <button class="primary" aria-label="Yes to {other.name}" on.click={await answer(other, :yes)}>
      <Icon name={icons.heart}/>"Yes, I would"
    </button>
  </div>
}

fn answer(other: Named, given: Answer) {
  detail = match given {
    :yes => "If they say yes too, you'll get each other's contact details. This is final."
    :no => "The two of you will never be offered to each other again. This is final."
  }

  if await dialog.confirm("Say {given.name} to {other.name}?", detail, accept: "Say {given.name}") {
    await Server.introductions.answer(other.id, given)
    toasts.show("Your answer has been saved.")
  }
}

view EndButton(other: Named) {
  <button
    class="small ghost"
    aria-label="End introduction to {other.name}"
    on.click={await end_introduction(other)}
  >
    "End introduction"
  </button>
}

fn end_introduction(other: Named) {
  detail = "It will stop showing each of you the other's profile and contact details, and neither of you can answer it. Nobody is emailed. This is final."
  title = "End your introduction to {other.name}?"
  if await dialog.confirm(title, detail, accept: "End it", is_destructive: true) {
    await Server.introductions.end(other.id)
    toasts.show("Your introduction to {other.name} has ended.")
  }
}

pub view PastOffer(offer: Offer) {
  <li>
    <div>{offer.other.name}<small>{ending(offer.stage)}</small></div>
    if not offer.has_ended { <EndButton other={offer.other}/> }
    <small class="muted"><RelativeTime at={offer.made_at} is_past={true}/></small>
  </li>
}

table ending(stage: Stage) -> Str {
  :you_said_no  => "You said no."
  :they_said_no => "You said yes, but it wasn't for them."
  else          => "This introduction has ended."
}
