// What the office uses energy for, and how much.
import icons { Icon }
import locale
import extra/data_table { column }
import widgets/dialog
import widgets/toasts
import ../rules/amounts { Energy, Name }
import ../rules/office { Fuel, Use }
import ../rules/project
import ../rules/units { Units }
import ../state
import ./leaving { AskBeforeLosing }
import ./number_field { NumberField }
import ./saved_field { SavedField }
import ./wording

pub view Uses() {
  live columns = [
    column("name", "Used for", sortable: false),
    column("fuel", "Fuel", sortable: false, width: 105),
    column("amount", "Each year", sortable: false, width: 170),
    column("emissions", "Emissions", width: 100, numeric: true, has_data: false),
    data_table.actions_column("Remove"),
  ]
  live table =
    data_table.table(state.current.office.uses, use => "{use.id}", @columns, is_paged: false)

  <section class="card stack uses">
    <hgroup>
      <h2>"Yearly energy use"</h2>
      <p>
        "Split your bills by what the energy is for, so that each measure only gets credit for the part that it works on."
      </p>
    </hgroup>
    <data_table.Table
      table={@table}
      label="Yearly energy use"
      empty="Nothing yet. Add heating, lighting or vehicles below."
    >
      view cell(use, field) { <UseCell use={use} field={field}/> }
    </data_table.Table>
    <NewUse/>
    <p class="total">
      "Today that’s " <b>{wording.tons(state.figures.today)}</b> " of CO₂e and "
      <b>{wording.whole_money(state.figures.cost_today)}</b> " a year."
    </p>
  </section>
}

view UseCell(use: Use, field: Str) {
  match field {
    "name" => <SavedField field={:use_name(use.id)}/>
    "fuel" => "{use.fuel.label}"
    "amount" => <SavedField field={:amount(use.id)} hides_label/>
    "emissions" => <span class="emissions">
      {wording.tons(amounts.tons(state.current.office.carbon(use.fuel, use.amount)))}
    </span>
    else => <button class="icon ghost" aria-label="Remove {use.name}" on.click={remove(use)}>
      <Icon name={icons.trash}/>
    </button>
  }
}

action remove(use: Use) {
  skip if running

  quotes = state.current.quotes_for(use)
  names = quotes.map(quote => "“{quote.name}”")
  detail = if names.is_empty() { "" } else { "That also removes {locale.list(names)}." }
  if await dialog.confirm(
    "Remove {use.name}?",
    detail: detail,
    accept: "Remove",
    is_destructive: true,
  ) {
    state.remove_use(use, quotes) catch project.OutOfDate(_) {
      toasts.show(
        "Another tab changed this use or its quotes, so nothing was removed.",
        kind: :error,
      )
    }
  }
}

view NewUse() {
  var fuel = Fuel.electricity

  // The units when the amount was begun, or when its fuel was chosen.
  var seen_units: Units? = none

  live unit = state.current.office.rate(@fuel).unit

  // Returns false if the person has to look at the amount again.
  fn add(name: Name, amount: Energy) -> Bool {
    state.catch_up()
    if @seen_units is some(seen) and state.has_changed_unit(:of_fuel(@fuel), seen) {
      toasts.show(
        "This fuel’s unit has changed to {@unit.plural}, so nothing was added. Check the yearly use, and add it again.",
        kind: :error,
      )
      @seen_units = state.current.units()
      return false
    }

    state.add_use(name, @fuel, amount)
    @seen_units = none
    true
  }

  <form id="new-use" class="new-use" on.submit={if add(form) { form.reset() }}>
    <div class="entry">
      <label>
        "Another use" <input name="name" placeholder="Such as Kitchen" autocomplete="off"/>
      </label>
    </div>
    <label>
      "Its fuel"
      <select
        value={edit @fuel}
        on.change={if @seen_units is not none { @seen_units = state.current.units() }}
      >
        for choice in Fuel.all { <option value={choice.name}>{choice.label}</option> }
      </select>
    </label>
    <NumberField
      name="amount"
      label="Its yearly use"
      shown=""
      unit={@unit.plural}
      on.input={
        @seen_units = if value.is_empty() { none } else { @seen_units else state.current.units() }
      }
    />
    <button><Icon name={icons.plus}/>"Add use"</button>
  </form>
  <AskBeforeLosing form_id="new-use"/>
}
