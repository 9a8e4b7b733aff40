// A field that saves without a button, at Enter or when the person moves on.
import browser
import page
import ../state
import ./entry { entry_in }
import ./leaving { AskBeforeLosing }
import ./number_field { NumberField }
import ./setting { Field }

// A refused entry stays, with its message, until it's mended. If the field `gives_way`, that entry
// also goes once the value is changed some other way.
pub view SavedField(field: Field, hides_label: Bool = false, gives_way: Bool = false) {
  var id: HtmlName = "field-{page.uuid()}"
  var refusals_dropped = 0

  live current = field.setting()
  live typed = entry_in(field, @id)

  task drop_overtaken_refusal {
    restart on @current?.plain

    if gives_way and @typed.drop_unless_waiting() { @refusals_dropped += 1 }
  }

  // A look at another tab or window sends a change and a focusout too, and isn't moving on.
  fn has_moved_on() -> Bool { @typed.is_waiting and document.has_focus() }

  shown = @current else return

  // Even a lone field gets a form, since only there does a bad entry show the message of its type.
  // allow(form-timing): this form has just one field.
  <form
    id={@id}
    key={@refusals_dropped}
    on.input={@typed.note_typing(shown.label)}
    on.change={if has_moved_on() { form.submit() }}
    // After a look away, there's no second change unless more is typed.
    on.focusout={if has_moved_on() { form.submit() }}
    on.submit={
      state.catch_up()
      if not @typed.is_begun or @current is none { return }
      if @typed.send() {
        // If the entry is refused, the handler ends at the call.
        match field {
          :target => setting.save_target(form)
          :budget => setting.save_budget(form)
          :money(measure_id) => setting.save_money(measure_id, form)
          :use_name(use_id) => setting.save_name(use_id, form)
          :amount(use_id) => setting.save_amount(use_id, form)
          :factor(fuel) => setting.save_factor(fuel, form)
          :tariff(fuel) => setting.save_tariff(fuel, form)
        }

        @typed.note_saved()
      }

      form.reset()
    }
  >
    match field {
      :use_name(_) => <input name="entry" aria-label={shown.label} value={shown.plain}/>
      :money(_) => <input
        class="sum"
        name="entry"
        aria-label={shown.label}
        inputmode="decimal"
        autocomplete="off"
        value={shown.plain}
      />
      else => <NumberField
        name="entry"
        label={shown.label}
        shown={shown.plain}
        unit={shown.unit}
        hides_label={hides_label}
      />
    }
  </form>
  <AskBeforeLosing form_id={@id}/>
}

// Gives a control the focus, and waits until any entry has been saved or refused. A blur wouldn't
// do, since a field that refuses its entry then takes the focus back, and scrolls the page.
pub fn move_on_to(control: HTMLElement) {
  control.focus(focus_visible: false, prevent_scroll: true)

  // The field has heard by the first draw, and its form has been sent by the second.
  for _ in 0..2 { await next_draw() }
}
