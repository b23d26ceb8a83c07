// The labeled controls that a block's settings are made of.
pub view Field(label: Str, unit: Str = "", hint: Str = "", children: view()) {
  <label>
    {label}
    <span class="input">
      children() if not unit.is_empty() { <span aria-hidden="true">{unit}</span> }
    </span>
    if not hint.is_empty() { <small>{hint}</small> }
  </label>
}

pub view Switch(label: Str, is_on: Bool, on.flip: Bool) {
  <label class="switch">
    <input type="checkbox" role="switch" checked={is_on} on.change={on.flip(checked)}/>{label}
  </label>
}
