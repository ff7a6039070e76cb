// A form that picks one member by name.
import calls
import text_search
import widgets/combobox { Option, SearchableSelect }
import ../../share/names { likeness }
import ../../src/person { Named }

pub view MemberPicker(label: Str, button: Str, members: [Named], on.pick: Named) {
  var typed = ""
  live wanted = text_search.fold(likeness(@typed))
  live searchable = members.map(it => (copy it, text_search.fold(likeness(it.name))))

  // A name is also searched as it's written, since its likeness can join two letters into one.
  live options = @searchable
    .filter(((it, plain)) => plain.contains(@wanted) or text_search.contains(it.name, @typed))
    .map(((it, _)) => Option { value: it.id, label: it.name })

  fn pick(member_id: Text) {
    picked = members.first_where(it => it.id == member_id)
      else fail calls.invalid("Choose a name from the list.")
    await on.pick(copy picked)
  }

  // The name may be that of someone who is about to be ruled out, and the device may be shared.
  <form
    class="field"
    data-never-store=""
    on.submit={
      // allow(unchecked-edit): The form only adds someone to a list, and replaces nothing.
      await pick(form)
      form.reset()
      @typed = ""
    }
  >
    <label for="friend">{label}</label>
    <div class="field-and-button">
      <div>
        <SearchableSelect
          id="friend"
          name="member_id"
          placeholder="Start typing a name"
          options={@options}
          no_options="Nobody by that name"
          not_an_option="Choose a name from the list."
          on.search={@typed = value}
          required
        />
      </div>
      <button class="primary">{button}</button>
    </div>
  </form>
}
