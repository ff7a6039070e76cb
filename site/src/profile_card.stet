// A profile as others read it.
import avatar { Avatar }
import unicode
import ../../src/profile { AgeRange, Card, Gender }

pub table one_of(gender: Gender) -> Str {
  :woman     => "Woman"
  :man       => "Man"
  :nonbinary => "Nonbinary"
}

pub table many_of(gender: Gender) -> Str {
  :woman     => "women"
  :man       => "men"
  :nonbinary => "nonbinary people"
}

fn sought(card: Card) -> Text {
  genders = Gender.all.filter(it => card.seeking.has(it))
  if genders.size == Gender.all.size { return "anyone" }
  genders.map(it => Text(many_of(it))).join(" or ")
}

fn aged(ages: AgeRange) -> Text {
  match (ages.youngest, ages.oldest) {
    (none, none) => ""
    (some(youngest), none) => " aged {youngest} or over"
    (none, some(oldest)) => " aged {oldest} or under"
    (some(youngest), some(oldest)) if youngest == oldest => " aged {youngest}"
    (some(youngest), some(oldest)) => " aged {youngest} to {oldest}"
  }
}

// Any interests that are also in `compared_with` stand out.
pub view ProfileCard(card: Card, compared_with: [Text] = []) {
  live their_keys = compared_with.map(interest => unicode.name_key(interest))

  <div class="profile">
    <div class="who">
      <Portrait card={card}/>
      <div>
        <h3>"{card.name}, {card.age}"</h3>
        <p class="facts">
          "{card.place} · {one_of(card.gender)} seeking {sought(card)}{aged(card.ages)}"
        </p>
        if card.is_firm {
          <p class="facts">"Only wants introductions to people who fit"</p>
        }
      </div>
    </div>
    <p class="about">{card.about}</p>
    if not card.hoping_for.is_blank() {
      <p class="hope"><b>"Hoping for: "</b>{card.hoping_for}</p>
    }
    if not card.interests.is_empty() {
      <ul aria-label="Interests">
        for i, interest in card.interests key i {
          if @their_keys.has(unicode.name_key(interest)) {
            <li class="badge primary">"Both: {interest}"</li>
          } else {
            <li class="badge">{interest}</li>
          }
        }
      </ul>
    }
  </div>
}

pub view Portrait(card: Card) {
  if card.photo_set_at is some(set_at) {
    // A new photo gets a new address, so that the browser loads it.
    <img class="avatar portrait" src="/photos/{card.id}?v={set_at.ms()}" alt="" loading="lazy"/>
  } else {
    <Avatar name={card.name} class="portrait"/>
  }
}
