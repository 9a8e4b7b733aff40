// A form's field for a number, with its unit beside it. A message about it appears below.
pub view NumberField(
  name: HtmlName,
  label: Str,
  shown: Str,
  unit: Str,
  hides_label: Bool = false,
  ...input,
) {
  <div class="entry">
    <label>
      <span class.sr-only={hides_label}>{label}</span>
      <span class="input">
        <input
          name={name}
          aria-label={label}
          inputmode="decimal"
          autocomplete="off"
          value={shown}
          ...
        />
        <span class="unit">{unit}</span>
      </span>
    </label>
  </div>
}
