// Warns of work that the browser hasn't kept.
import form_state
import router
import ../state

pub view StorageAlerts() {
  task ask_before_losing_work {
    run while state.is_unsaved or ["quote", "new-use", "unit"].any(id => form_state.is_dirty(id))

    await router.ask_before_leaving("Leave without saving?")
  }

  if state.is_unsaved {
    <p class="alert warning">
      "This browser isn’t keeping your changes. Save everything to a file, from the ⋯ menu."
    </p>
  }
  if state.is_unreadable {
    <p class="alert warning">
      "What this browser had saved couldn’t be read, so here is the example. "
      "The ⋯ menu can put the old text in a file, to mend and open again."
    </p>
  }
}
