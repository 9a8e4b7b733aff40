// Has the browser ask before the page is left with work that would be lost.
import form_state
import router

pub fn ask_before_leaving() { await router.ask_before_leaving("Leave without saving?") }

// Asks for as long as the form with this id is half filled.
pub view AskBeforeLosing(form_id: Str) {
  task ask {
    run while form_state.is_dirty(form_id)

    await ask_before_leaving()
  }
}
