// The life of something that's typed in a field with no button. It waits until it's sent, and is
// then saved, refused or dropped. It's never lost without a word.
import browser
import notices
import widgets/toasts
import ../rules/units { Units }
import ../state
import ./setting { Field }

// An entry that's saved ends in its form's handler. A refusal is only heard a moment afterward.
type Progress = waiting | sent | refused(reason: Text)

// The label and the units are those that the field had when the entry was begun.
data Entry { label: Text, units: Units, progress: Progress = :waiting }

pub helper entry_in(field: Field, form_id: Str) {
  var entry: Entry? = none

  pub live is_begun = @entry is not none
  pub live is_waiting = @entry?.progress == :waiting

  task note_refusal {
    run while @entry is some(sent)
      and sent.progress == :sent
      and notices.all.any(notice => notice.form == form_id)

    reason = message_beside(form_id) else return
    @entry = Entry { ..sent, progress: :refused(reason) }
  }

  task explain_when_gone {
    _exit = on_exit(() => if @entry is some(lost) { explain_loss(field, lost) })
    await until false
  }

  pub fn note_typing(label: Str) {
    begun = @entry else Entry { label, units: state.current.units() }
    @entry = Entry { ..begun, progress: :waiting }
  }

  // Returns false, and drops the entry, if its unit has changed.
  pub fn send() -> Bool {
    begun = @entry else return false
    if field.quantity() is some(quantity) and state.has_changed_unit(quantity, begun.units) {
      explain(field, begun.label, "Its unit has changed since you began to type.")
      @entry = none
      return false
    }

    @entry = Entry { ..begun, progress: :sent }
    true
  }

  pub fn note_saved() {
    @entry = none
    explain.stop_for(field)
  }

  // Returns whether there was such an entry.
  pub fn drop_unless_waiting() -> Bool {
    if @entry is none or @is_waiting { return false }
    @entry = none
    true
  }
}

// The message that the person sees beside a field that has refused its entry.
fn message_beside(form_id: Str) -> Text? {
  (try document.query_selector("#{form_id} .field-error")).text_content
}

fn explain_loss(field: Field, lost: Entry) {
  reason = match lost.progress {
    :waiting => "It left the screen before your entry was saved."
    _ if field.setting() is none => return
    :sent => "That entry wasn’t valid."
    :refused(message) => message
  }

  explain(field, lost.label, reason)
}

// The message stays until it's dismissed, or the field takes another entry.
action explain(field: Field, label: Text, reason: Text) {
  restart if running for field

  in_use = field.setting().map(it => " It’s still {it.in_words}.") else ""
  message = "{label} wasn’t changed. {reason}{in_use}"
  _ = await toasts.show_with_button(message, "OK", kind: :error, duration: 0s)
}
