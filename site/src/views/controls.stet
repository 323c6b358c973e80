// Small controls that the side panel is made of.

// A row of buttons, of which one is chosen.
pub view Choices(label: Str, children: view()) {
  <div class="choices">
    <span aria-hidden="true">{label}</span>
    <div class="segmented" role="group" aria-label={label}>children()</div>
  </div>
}

pub view Choice(is_chosen: Bool, children: view(), ...button) {
  <button aria-pressed={is_chosen} ...>children()</button>
}

pub view Slider(label: Str, reading: Str, amount: Int, least: Int, most: Int, on.slide: Int) {
  <label>
    <span class="caption">{label}<span class="muted number">{reading}</span></span>
    <input
      type="range"
      aria-label={label}
      aria-valuetext={reading}
      min={least}
      max={most}
      value={amount}
      on.input={on.slide(value)}
    />
  </label>
}
