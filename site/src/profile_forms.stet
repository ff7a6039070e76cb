// The forms that write a profile and edit one.
import drafts
import editing { Draft }
import icons { Icon }
import router
import widgets/combobox { MultiSelect, Option }
import widgets/toasts
import ../../src/my_profile
import ../../src/profile { Details, Gender }
import ./parts { Field }
import ./profile_card { many_of, one_of }

pub view NewProfileForm() {
  var draft = Draft<Details>.blank()

  <form
    class="card"
    edits={edit @draft}
    key={1}
    on.submit={
      await Server.my_profile.create(form)
      offer_next_step()
    }
  >
    <ProfileFields draft={edit @draft}/>
    <drafts.Autosave name="new profile"/>
    <button class="primary">"Create my profile"</button>
  </form>
}

// This is an action of the page's, since the form has gone by the time that they press.
action offer_next_step() {
  restart if running

  if await toasts.show_with_button("Your profile is ready.", "Choose matchmakers", kind: :success) {
    router.push("/matchmakers")
  }
}

pub view EditProfileForm(details: Details) {
  var draft = Draft.of(details)

  <form
    class="card"
    edits={edit @draft}
    key={1}
    on.submit={
      await Server.my_profile.update(form)
      toasts.show("Your profile has been saved.", kind: :success)
    }
  >
    <ProfileFields draft={edit @draft}/>
    <drafts.Autosave name="profile"/>
    <button class="primary">"Save changes"</button>
  </form>
}

view ProfileFields(edit draft: Draft<Details>) {
  <div class="pair">
    <div>
      <label>
        "Gender"
        <select value={edit @draft.gender} required>
          <option value="">"Choose…"</option>
          for gender in Gender.all { <option value={gender.name}>{one_of(gender)}</option> }
        </select>
      </label>
    </div>
    <Field label="Town or neighborhood" value={edit @draft.place} required/>
  </div>
  <fieldset>
    <legend>"I'd like to meet"</legend>
    <div class="row">
      for gender in Gender.all {
        <label>
          <input type="checkbox" value={gender.name} checked={edit @draft.seeking}/>
          {many_of(gender)}
        </label>
      }
    </div>
  </fieldset>
  <div class="pair">
    <Field
      label="Youngest age"
      placeholder="Optional"
      inputmode="numeric"
      value={edit @draft.ages.youngest}
    />
    <Field
      label="Oldest age"
      placeholder="Optional"
      inputmode="numeric"
      value={edit @draft.ages.oldest}
    />
  </div>
  <div class="field">
    <label>
      <input type="checkbox" role="switch" checked={edit @draft.is_firm}/>
      "Only introduce me to people who fit"
    </label>
    <small class="muted">
      "While this is off, your genders and ages only guide the matchmakers."
    </small>
  </div>
  <div>
    <label>
      "About you"
      <textarea
        value={edit @draft.about}
        placeholder="How do you spend a good Saturday?"
        required
      ></textarea>
    </label>
  </div>
  <Field label="Hoping for" placeholder="Optional" value={edit @draft.hoping_for}/>
  <InterestsField draft={edit @draft}/>
  <div class="private">
    <h3><Icon name={icons.lock}/>"Kept private"</h3>
    <div class="pair">
      <Field
        label="Date of birth"
        hint="Others see only your age."
        type="date"
        value={edit @draft.born}
        required
      />
      <Field
        label="How to reach you"
        hint="Shown once you've both said yes."
        placeholder="A number or an address"
        value={edit @draft.contact}
        required
      />
    </div>
  </div>
}

view InterestsField(edit draft: Draft<Details>) {
  live chosen = @draft.interests.map(word => Option { value: word.text(), label: word.text() })

  fn choose(options: [Option]) {
    @draft.interests.clear()
    for option in options { @draft.interests.add().set(option.value) }
  }

  <div class="field">
    <label for="interests">"Interests"</label>
    <MultiSelect
      id="interests"
      allows_custom={true}
      options={[]}
      chosen={@chosen}
      form-part={edit @draft.interests}
      on.change={choose(value)}
    />
    <small class="muted">"Up to six, with a comma after each."</small>
  </div>
}
