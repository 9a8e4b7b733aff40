// The menu that sets all the sliders at once.
import icons { Icon }
import widgets/menus { Menu, MenuItem }
import widgets/toasts
import ../rules/saved_plan { orders_of }
import ../rules/suggest { Aim, better_plan }
import ../state

pub view Suggestions() {
  <Menu disabled={state.current.plan.measures.is_empty()}>
    view label() { <Icon name={icons.wand_sparkles}/>"Suggest" }
    <MenuItem on.click={apply(:biggest_cut)}>"Cut the most carbon"</MenuItem>
    <MenuItem on.click={apply(:cheapest_on_target)}>"Meet the target for less"</MenuItem>
    <MenuItem on.click={apply(:lowest_running_cost)}>"Lower the running cost"</MenuItem>
    <hr/>
    <MenuItem on.click={state.buy([])}>"Put all the money back"</MenuItem>
  </Menu>
}

fn apply(aim: Aim) {
  found = better_plan(state.current.office, state.current.plan, state.current.target_cut, aim)
  state.buy(orders_of(found))
  if aim == :cheapest_on_target and state.figures.gap() > 0 {
    toasts.show("No plan that was tried meets the target. This one comes closest.")
  } else {
    toasts.show("This is the best plan that a quick search found.")
  }
}
