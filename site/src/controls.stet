// The labeled controls that a block's settings are made of.
pub view Field(label: Str, unit: Str = "", hint: Str = "", children: view()) {
  <label>
    {label}
    <span class="input">
      children() if not unit.is_empty() { <span aria-hidden="true">{unit}</span> }
    </span>
    if not hint.is_empty() { <small>{hint}</small> }
  </label>
}

// The caller passes `value` and `on.change`, so an entry is read as the setting's own type.
pub view NumberField(label: Str, max: Int, min: Int = 0, unit: Str = "", hint: Str = "", ...input) {
  <Field label={label} unit={unit} hint={hint}>
    <input type="number" min={min} max={max} aria-label={label} .../>
  </Field>
}

pub view Switch(label: Str, is_on: Bool, on.flip: Bool) {
  <label class="switch">
    <input type="checkbox" role="switch" checked={is_on} on.change={on.flip(checked)}/>{label}
  </label>
}
