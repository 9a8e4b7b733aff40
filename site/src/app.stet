import icons { Icon }
import widgets/dialog
import widgets/shortcuts { Command }
import widgets/tabs
import widgets/toasts
import widgets/tooltips
import ./state
import ./views/compare_screen { CompareScreen }
import ./views/energy_screen { EnergyScreen }
import ./views/plan_screen { PlanScreen }

table Screen | title: Str {
  energy     | "Energy"
  plan       | "Plan"
  compare    | "Compare"
}

type Shortcut = undo | redo

const commands = [
  Command { id: Shortcut.undo, label: "Undo", keys: "mod+z" },
  Command { id: Shortcut.redo, label: "Redo", keys: "mod+shift+z" },
]

view Page() {
  var screen = Screen.plan
  var keys = shortcuts.Listener()

  <div
    class="app"
    on.keydown={
      shortcut = @keys.press(event, commands) else return
      match shortcut {
        :undo => state.step_back()
        :redo => state.step_forward()
      }
    }
  >
    <header class="masthead">
      <h1><Icon name={icons.chart_no_axes_column_decreasing}/>"Emission Cut Planner"</h1>
      <tabs.Tabs
        id="screens"
        aria-label="Screens"
        items={Screen.all}
        selected={@screen}
        on.select={@screen = value}
      >
        view label(choice) { {choice.title} }
      </tabs.Tabs>
      <div class="tools">
        <UndoButtons/>
      </div>
    </header>
    <main>
      <tabs.Panel id="screens">
        match @screen {
          :energy => <EnergyScreen/>
          :plan => <PlanScreen/>
          :compare => <CompareScreen on.open={@screen = :plan}/>
        }
      </tabs.Panel>
    </main>
    <dialog.ConfirmDialog/>
    <toasts.ToastList/>
    <tooltips.Tooltips/>
  </div>
}

view UndoButtons() {
  <button
    class="icon ghost"
    aria-label="Undo"
    data-tip="Undo"
    disabled={not state.can_undo}
    on.click={state.step_back()}
  >
    <Icon name={icons.undo_2}/>
  </button>
  <button
    class="icon ghost"
    aria-label="Redo"
    data-tip="Redo"
    disabled={not state.can_redo}
    on.click={state.step_forward()}
  >
    <Icon name={icons.redo_2}/>
  </button>
}
