// A scene's members, what each can do in a word, and some casts to start from.
import calls { Edit, Seen }
import server/scenarios { Checkpoint, TestClient }
import ../account
import ../browsing
import ../introduction { Answer, Offer }
import ../introductions
import ../matchmakers
import ../my_profile
import ../photos
import ../profile { Details }
import ../ruling_out
import ../suggesting
import ./accounts { invited, signed_in }
import ./mailbox { once_mail_has_gone }
import ./scene { date, wait_until }

pub data Friend { client: TestClient, id: Text }

pub fn member(name: Str) -> Friend {
  (client, id) = invited(name)
  Friend { client, id }
}

pub fn single(name: Str) -> Friend { single_with(name, details_of(name)) }

pub fn single_with(name: Str, details: Details) -> Friend {
  friend = member(name)
  friend.write_profile(details)
  friend
}

// A scene starts on 2027-03-01, when this person is 34.
pub fn details_of(name: Str) -> Details {
  Details {
    born: date("1992-07-04"),
    gender: :woman,
    seeking: [:woman, :man],
    place: "Leith",
    about: "All about {name}.",
    hoping_for: "",
    interests: [],
    contact: "Ring {name}",
  }
}

// A removal ends their session, and so does a long wait.
pub fn Friend.signed_in_again(self, name: Str) -> Friend {
  Friend { ..self, client: signed_in(name) }
}

pub fn Friend.rename(self, name: Str) {
  saved = @client.send(Server.account.rename(Edit.of(@client.send(Server.account.me()).name, name)))
  expect saved == name
}

// ## Their profile

pub fn Friend.write_profile(self, details: Details) {
  @client.send(Server.my_profile.create(details))
}

// If they have no profile, the server refuses this.
pub fn Friend.edit_profile(self, change: fn(edit Details)) {
  saved = @client.send(Server.my_profile.get())?.details else details_of("nobody")
  var details = copy saved
  change(edit details)
  _ = @client.send(Server.my_profile.update(Edit.of(saved, details)))
}

pub fn Friend.take_break(self) { @client.send(Server.my_profile.set_break(true)) }

pub fn Friend.end_break(self) { @client.send(Server.my_profile.set_break(false)) }

pub fn Friend.delete_profile(self) { @client.send(Server.my_profile.delete()) }

// A comment inside this says that it was taken at 12 Elm Row.
pub const picture: [u8] = embed "../fixtures/photo.png"

pub fn add_photo(friend: Friend, bytes: [u8] = picture) {
  friend.client.send(Server.photos.set(upload_of(bytes)))
}

pub fn upload_of(bytes: [u8] = picture) -> calls.Upload<1_000_000> {
  calls.Upload<1_000_000> { client_file_name: "me.png", client_content_type: "image/png", bytes }
}

// ## Matchmakers

pub fn Friend.choose(self, matchmaker: Friend) {
  @client.send(Server.matchmakers.choose(matchmaker.id))
}

pub fn Friend.dismiss(self, matchmaker: Friend) {
  @client.send(Server.matchmakers.dismiss(matchmaker.id))
}

pub fn Friend.step_down(self, friend: Friend) { @client.send(Server.browsing.step_down(friend.id)) }

pub fn names_on_board(matchmaker: Friend, friend: Friend) -> List<Text> {
  matchmaker.client.send(Server.browsing.board(friend.id)).candidates.map(it => it.card.name)
}

// ## Ruling out

pub fn Friend.rule_out(self, other: Friend) { @client.send(Server.ruling_out.add(other.id)) }

pub fn Friend.lift(self, other: Friend) { @client.send(Server.ruling_out.lift(other.id)) }

// Each name on their list, and whether that person is in the circle.
pub fn Friend.ruled_out(self) -> List<(Text, Bool)> {
  @client.send(Server.ruling_out.list()).entries.map(it => (it.name, it.is_in_circle))
}

// ## Suggestions

pub fn Friend.suggest(self, friend: Friend, other: Friend, reason: Str = "A hunch.") {
  @client.send(Server.suggesting.suggest(friend.id, other.id, reason))
}

pub fn Friend.reword(self, friend: Friend, other: Friend, seen: Str, reason: Str) {
  _ = @client.send(Server.suggesting.reword(friend.id, other.id, Edit.of(seen, reason)))
}

pub fn Friend.withdraw(self, friend: Friend, other: Friend, seen: Str = "A hunch.") {
  @client.send(Server.suggesting.withdraw(friend.id, other.id, Seen.of(seen)))
}

// ## Introductions

pub fn Friend.offers(self) -> List<Offer> { @client.send(Server.introductions.mine()) }

pub fn Friend.answer(self, other: Friend, given: Answer) {
  @client.send(Server.introductions.answer(other.id, given))
}

pub fn Friend.end(self, other: Friend) { @client.send(Server.introductions.end(other.id)) }

// ## Casts

// Ann and Bo are single. Ann has chosen Fay, Bo has chosen Gus, and both have chosen Mo.
pub data Cast { ann: Friend, bo: Friend, fay: Friend, gus: Friend, mo: Friend }

pub fn cast() -> Cast {
  (ann, bo) = (single("Ann"), single("Bo"))
  (fay, gus, mo) = (member("Fay"), member("Gus"), member("Mo"))
  ann.choose(fay)
  ann.choose(mo)
  bo.choose(gus)
  bo.choose(mo)
  Cast { ann, bo, fay, gus, mo }
}

// The same people, once Fay and Gus have brought Ann and Bo together.
pub fn introduced_cast() -> Cast {
  all = cast()
  all.fay.suggest(all.ann, all.bo, "Fay's reason")
  all.gus.suggest(all.bo, all.ann, "Gus's reason")
  all
}

// Ann and Bo are introduced on March 1 at 10:00, and the checkpoint follows the mail about that.
pub fn introduced_at_ten() -> (Cast, Checkpoint) {
  all = cast()
  all.fay.suggest(all.ann, all.bo)
  wait_until("2027-03-01", 10h)
  all.gus.suggest(all.bo, all.ann)
  (all, once_mail_has_gone())
}

// Ann is a woman of 34 who seeks men. Bo, 36, and Cy, 40, are men who seek women. Ann has chosen
// Fay, Bo has chosen Gus, and Cy has chosen Bo.
pub data Neighbors { ann: Friend, bo: Friend, cy: Friend, fay: Friend, gus: Friend }

pub fn neighbors() -> Neighbors {
  ann = single_with("Ann", Details { ..details_of("Ann"), seeking: [:man] })
  (bo, cy) = (man("Bo", born: "1990-07-04"), man("Cy", born: "1986-07-04"))
  (fay, gus) = (member("Fay"), member("Gus"))
  ann.choose(fay)
  bo.choose(gus)
  cy.choose(bo)
  Neighbors { ann, bo, cy, fay, gus }
}

fn man(name: Str, born: Str) -> Friend {
  single_with(name, Details {
    ..details_of(name),
    born: date(born),
    gender: :man,
    seeking: [:woman],
  })
}
