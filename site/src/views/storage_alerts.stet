// Warns of work that the browser hasn't kept.
import ../state
import ./leaving { ask_before_leaving }

pub view StorageAlerts() {
  task ask_before_losing_work {
    run while state.is_unsaved

    await ask_before_leaving()
  }

  if state.is_unsaved {
    <p class="alert warning">
      "This browser isn’t keeping your changes. Save everything to a file, from the ⋯ menu."
    </p>
  }
  if state.is_unreadable {
    <p class="alert warning">
      "What this browser had saved couldn’t be read, so here is the example. "
      "The ⋯ menu can put the old text in a file, to mend and open again."
    </p>
  }
}
