// The button and the dialog that save the plan on the sliders.
import icons { Icon }
import widgets/dialog { Dialog }
import widgets/toasts
import ../rules/amounts { Name }
import ../state

pub view SavePlan() {
  var is_open = false

  <button class="primary" on.click={@is_open = true}>
    <Icon name={icons.bookmark}/>"Save plan"
  </button>
  if @is_open { <NameDialog on.close={@is_open = false}/> }
}

view NameDialog(on.close) {
  var typed = ""

  live is_taken = state.current.position_of_saved(@typed) is not none

  fn save(name: Name) {
    state.save_plan(name)
    toasts.show("Saved “{name}”. You’ll find it under Compare.", kind: :success)
    on.close()
  }

  <Dialog aria-label="Save this plan" on.close={on.close()}>
    <form on.submit={save(form)}>
      <h2>"Save this plan"</h2>
      <label>"Plan name" <input name="name" autocomplete="off" on.input={@typed = value}/></label>
      if @is_taken { <p class="warning">"A saved plan has this name already."</p> }
      <footer>
        <button type="button" on.click={on.close()}>"Cancel"</button>
        <button class="primary">
          if @is_taken { "Replace it" } else { "Save" }
        </button>
      </footer>
    </form>
  </Dialog>
}
