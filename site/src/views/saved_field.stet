// The fields that save without a button, at Enter or when the person moves on.
import browser
import locale
import notices { Notice }
import page
import widgets/toasts
import ../rules/amounts { Energy, Factor, Funds, Name, Percent, Tariff }
import ../rules/office { Fuel }
import ../rules/units { Quantity, Units }
import ../state
import ./leaving { AskBeforeLosing }
import ./number_field { NumberField }
import ./wording

pub type Field =
  | target
  | budget
  | money(measure_id: Int)
  | use_name(use_id: Int)
  | amount(use_id: Int)
  | factor(Fuel)
  | tariff(Fuel)

fn Field.quantity(self) -> Quantity? {
  match self {
    :target | :use_name(_) => none
    :budget | :money(_) => :money
    :amount(use_id) => :yearly_use(use_id)
    :factor(fuel) => :of_fuel(fuel)
    :tariff(fuel) => :tariff(fuel)
  }
}

// What a field stands for now. `plain` is its value as it would be typed, and `in_words` as a
// message gives it.
data Setting { label: Text, unit: Text, plain: Text, in_words: Text }

fn Setting.of<D: Decimal>(label: Str, number: D, unit: Str) -> Setting {
  in_words = "{locale.number(number, max_decimals: 5)}{if unit == "%" { "" } else { " " }}{unit}"
  Setting { label, unit, plain: wording.plain(number), in_words }
}

// Returns none if the field's measure or use has gone.
fn Field.setting(self) -> Setting? {
  (office, plan, currency) = (state.current.office, state.current.plan, wording.currency_code())
  match self {
    :target => Setting.of("Target cut", state.current.target_cut, "%")
    :budget => Setting.of("Budget", plan.budget, currency)
    :money(id) => {
      measure = try plan.measures.first_where(it => it.offer.id == id)
      Setting.of("Money for {measure.offer.quote.name}", measure.money, currency)
    }
    :use_name(id) => {
      name = (try office.uses.first_where(it => it.id == id)).name
      Setting { label: "Name of {name}", unit: "", plain: name, in_words: "“{name}”" }
    }
    :amount(id) => {
      use = try office.uses.first_where(it => it.id == id)
      Setting {
        label: "Yearly use for {use.name}",
        unit: office.rate(use.fuel).unit.plural,
        plain: "{use.amount}",
        in_words: wording.energy(use.amount, use.fuel),
      }
    }
    :factor(fuel) => {
      rate = office.rate(fuel)
      Setting.of("{fuel.label} factor", rate.factor, "kg/{rate.unit.singular}")
    }
    :tariff(fuel) => {
      rate = office.rate(fuel)
      Setting.of("{fuel.label} price", rate.tariff, "{currency}/{rate.unit.singular}")
    }
  }
}

// Something that has been typed and not saved, and the label and the units when it was begun.
data Entry { label: Text, units: Units, is_refused: Bool = false }

pub view SavedField(field: Field, hides_label: Bool = false) {
  var id: HtmlName = "field-{page.uuid()}"
  var entry: Entry? = none
  var entries_dropped = 0

  live setting = field.setting()
  live notice = notices.all.first_where(it => it.form == @id)

  // A refused sum stays, with its message, until it's mended or the money is moved some other way.
  task drop_refused_sum {
    restart on @setting?.plain

    if field is :money(_) and @entry?.is_refused == true {
      @entries_dropped += 1
      @entry = none
    }
  }

  task explain_when_gone {
    _exit = on_exit(() => if @entry is some(entry) { explain_loss(field, entry, @notice) })
    await until false
  }

  // A look at another tab or window sends a change and a focusout too, and isn't moving on.
  fn has_moved_on() -> Bool { @entry?.is_refused == false and document.has_focus() }

  shown = @setting else return

  // Even a lone field gets a form, since only there does a bad entry show the message of its type.
  // allow(form-timing): this form has just one field.
  <form
    id={@id}
    key={@entries_dropped}
    on.input={@entry = Entry {
      label: @entry?.label else shown.label,
      units: @entry?.units else state.current.units(),
    }}
    on.change={if has_moved_on() { form.submit() }}
    // After a look away, there's no second change unless more is typed.
    on.focusout={if has_moved_on() { form.submit() }}
    on.submit={
      state.catch_up()
      begun = @entry else return
      if @setting is none { return }
      if field.quantity() is some(quantity) and state.has_changed_unit(quantity, begun.units) {
        explain(field, begun.label, "Its unit has changed since you began to type.")
        @entry = none
        form.reset()
        return
      }

      // If the entry doesn't fit its type, the handler ends at the call.
      @entry = Entry { ..begun, is_refused: true }
      match field {
        :target => save_target(form)
        :budget => save_budget(form)
        :money(measure_id) => save_money(measure_id, form)
        :use_name(use_id) => save_name(use_id, form)
        :amount(use_id) => save_amount(use_id, form)
        :factor(fuel) => save_factor(fuel, form)
        :tariff(fuel) => save_tariff(fuel, form)
      }

      @entry = none
      form.reset()
      explain.stop_for(field)
    }
  >
    match field {
      :use_name(_) => <input name="entry" aria-label={shown.label} value={shown.plain}/>
      :money(_) => <input
        class="sum"
        name="entry"
        aria-label={shown.label}
        inputmode="decimal"
        autocomplete="off"
        value={shown.plain}
      />
      else => <NumberField
        name="entry"
        label={shown.label}
        shown={shown.plain}
        unit={shown.unit}
        hides_label={hides_label}
      />
    }
  </form>
  <AskBeforeLosing form_id={@id}/>
}

// Gives a control the focus, and waits until any entry has been saved or refused. A blur wouldn't
// do, since a field that refuses its entry then takes the focus back, and scrolls the page.
pub fn move_on_to(control: HTMLElement) {
  control.focus(focus_visible: false, prevent_scroll: true)

  // The field has heard by the first draw, and its form has been sent by the second.
  for _ in 0..2 { await next_draw() }
}

// `notice` is the message that was beside the field, which begins with its label.
fn explain_loss(field: Field, entry: Entry, notice: Notice?) {
  if not entry.is_refused {
    explain(field, entry.label, "It left the screen before your entry was saved.")
  } else if field.setting() is not none {
    reason = notice.map(it => Text(it.text.strip_prefix("{it.label}: ") else it.text))
    explain(field, entry.label, reason else "That entry wasn’t valid.")
  }
}

// The message stays until it's dismissed, or the field takes another entry.
action explain(field: Field, label: Text, reason: Text) {
  restart if running for field

  in_use = field.setting().map(it => " It’s still {it.in_words}.") else ""
  message = "{label} wasn’t changed. {reason}{in_use}"
  _ = await toasts.show_with_button(message, "OK", kind: :error, duration: 0s)
}

fn save_target(entry: Percent) { state.set_target(entry) }

fn save_budget(entry: Funds) {
  if entry < state.current.plan.spent() {
    toasts.show("The last measures were cut back to fit the smaller budget.")
  }

  state.set_budget(entry)
}

fn save_money(id: Int, entry: Funds) {
  state.slide(id, entry)
  if state.current.plan.measures.first_where(it => it.offer.id == id) is some(now)
      and now.money < entry {
    kept = "“{now.offer.quote.name}” has {wording.money(now.money)}"
    toasts.show("{kept}, which is all that its room and the budget allow.", kind: :warning)
  }
}

fn save_name(id: Int, entry: Name) { state.rename_use(id, entry) }

fn save_amount(id: Int, entry: Energy) { state.set_amount(id, entry) }

fn save_factor(fuel: Fuel, entry: Factor) { state.set_factor(fuel, entry) }

fn save_tariff(fuel: Fuel, entry: Tariff) { state.set_tariff(fuel, entry) }
