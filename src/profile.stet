// What a single writes about themselves, and the part of it that others may read.
import time
import server/backend_uploads { SavedFile }
import ./age

pub type Gender = woman | man | nonbinary

pub type Seeking = List<Gender> where 1 <= it.size <= 3, "Choose at least one."

pub type Age = Int where 18 <= it <= 120, "Enter a whole number from 18 to 120."

// Both ends are in the range.
pub data AgeRange { youngest: Age? = none, oldest: Age? = none }
  where (youngest else 18) <= (oldest else 120), "The youngest age can't be above the oldest."

pub type Place = Text
  where not it.is_blank() and it.char_count() <= 40, "Say where you live, in up to 40 characters."

pub type About = Text
  where not it.is_blank() and it.char_count() <= 300, "Write a few lines, of up to 300 characters."

pub type Hope = Text where it.char_count() <= 150, "Keep this to 150 characters."

pub type Interests = List<Text>
  where it.size <= 6 and it.all(word => not word.is_blank() and word.char_count() <= 24),
    "List up to 6, of up to 24 characters each."

pub type Contact = Text
  where not it.is_blank() and it.char_count() <= 150,
    "Say how to reach you, in up to 150 characters."

// Only its owner is ever sent this.
pub data Details {
  born: time.Date,
  gender: Gender,
  seeking: Seeking,
  place: Place,
  about: About,
  hoping_for: Hope,
  interests: Interests,
  contact: Contact,
  ages: AgeRange = AgeRange {},  // of those whom they seek
  is_firm: Bool = false,         // whether they're only introduced to people who fit
}

pub data Photo { file: SavedFile, set_at: Moment }

pub data Profile { details: Details, photo: Photo? = none, is_on_break: Bool = false }

// A profile as others see it, with no date of birth and no contact details.
pub data Card {
  key id: Text,
  name: Text,
  age: Int,
  gender: Gender,
  seeking: List<Gender>,
  ages: AgeRange,
  is_firm: Bool,
  place: Text,
  about: Text,
  hoping_for: Text,
  interests: List<Text>,
  photo_set_at: Moment?,
}

pub fn Profile.card(self, id: Str, name: Str, now: Moment) -> Card {
  Details {
    born,
    gender,
    seeking,
    ages,
    is_firm,
    place,
    about,
    hoping_for,
    interests,
    contact: _,
  } = @details

  Card {
    id,
    name,
    age: age.years(born, now),
    gender,
    seeking,
    ages,
    is_firm,
    place,
    about,
    hoping_for,
    interests,
    photo_set_at: @photo?.set_at,
  }
}

pub fn Card.seeks(self, other: Card) -> Bool {
  @seeking.has(other.gender)
    and not (@ages.youngest is some(youngest) and other.age < youngest)
    and not (@ages.oldest is some(oldest) and other.age > oldest)
}

// Whether either has a firm wish that the other doesn't fit.
pub fn Card.clashes_with(self, other: Card) -> Bool {
  (@is_firm and not @seeks(other)) or (other.is_firm and not other.seeks(self))
}
