// A member's own profile, beside a preview of it.
import widgets/dialog
import ../../src/my_profile { OwnProfile }
import ./layout { Shell }
import ./parts { Heading }
import ./photo_picker { PhotoPicker }
import ./profile_card { ProfileCard }
import ./profile_forms { EditProfileForm, NewProfileForm }

view ProfileScreen() at "/profile" in Shell {
  live own = await Server.my_profile.get()

  <Heading title="My profile">"Keep it short. Your friends will do the boasting."</Heading>
  <div class="with-aside">
    if @own is some(own) {
      <EditProfileForm details={own.details}/>
      <aside class="stack">
        <div class="card stack">
          <h2 class="eyebrow">"What others see"</h2>
          <ProfileCard card={own.card}/>
          <PhotoPicker has_photo={own.card.photo_set_at is not none}/>
        </div>
        <Availability own={own}/>
        <div class="card stack">
          <h2 class="eyebrow">"Someone you won't meet?"</h2>
          <p class="muted">"Rule them out in private, and they won't see your profile either."</p>
          <div class="row"><a class="button" href="/ruled-out">"Rule someone out"</a></div>
        </div>
      </aside>
    } else {
      <NewProfileForm/>
      <aside class="tips">
        <h3>"Who reads this?"</h3>
        <p>
          "The circle's matchmakers, and anyone whom you're introduced to. The host can't, and nor can anyone whom you've "
          <a href="/ruled-out">"ruled out"</a> "."
        </p>
        <h3>"Not single?"</h3>
        <p>"You don't need a profile to be a friend's matchmaker."</p>
      </aside>
    }
  </div>
}

view Availability(own: OwnProfile) {
  <div class="card stack">
    <h2 class="eyebrow">"Met someone, or need a rest?"</h2>
    if own.is_on_break {
      <p class="alert warning">"You're on a break. Matchmakers can't see your profile."</p>
    } else {
      <p class="muted">
        "A break hides your profile from matchmakers, and holds any new introductions until you're back."
      </p>
    }
    <div class="row">
      if own.is_on_break {
        <button on.click={await Server.my_profile.set_break(false)}>"End my break"</button>
      } else {
        <button on.click={await Server.my_profile.set_break(true)}>"Take a break"</button>
      }
      <button class="ghost" on.click={await delete_profile()}>"Delete my profile"</button>
    </div>
  </div>
}

fn delete_profile() {
  detail = "Your introductions will end for good, even if you write another profile. To keep them, take a break instead. You can still be a matchmaker."
  if await dialog.confirm("Delete your profile?", detail, accept: "Delete", is_destructive: true) {
    await Server.my_profile.delete()
  }
}
