// A form's field for a number, with its unit beside it.
pub view NumberField(name: HtmlName, label: Str, shown: Str, unit: Str) {
  <span class="input">
    <input name={name} aria-label={label} inputmode="decimal" autocomplete="off" value={shown}/>
    <span class="unit">{unit}</span>
  </span>
}
