// Small views that several screens use.
import icons { Icon }

// An input and its label. If what's typed is refused, Stet puts the reason after the label, inside
// the div.
pub view Field(label: Str, hint: Str = "", ...input) {
  <div class="field">
    <label>{label} <input .../></label>
    if not hint.is_empty() { <small class="muted">{hint}</small> }
  </div>
}

// A screen's title, in the browser's tab and at the top of the page.
pub view Heading(title: Str, children: view()) {
  <title>{title}</title>
  <hgroup><h1>{title}</h1><p>children()</p></hgroup>
}

// Takes the place of a list that has nothing in it.
pub view Empty(icon: icons.Drawing, title: Str, children: view()) {
  <div class="nothing-yet">
    <span class="emblem"><Icon name={icon}/></span>
    <h2>{title}</h2>
    children()
  </div>
}

pub fn first_name(name: Str) -> Text { name.trim().cut(' ').0 }
