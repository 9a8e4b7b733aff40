import icons { Icon }
import widgets/dialog
import widgets/shortcuts { Command }
import widgets/tabs
import widgets/toasts
import widgets/tooltips
import ./state
import ./views/compare_screen { CompareScreen }
import ./views/energy_screen { EnergyScreen }
import ./views/plan_screen { PlanScreen }
import ./views/project_menu { ProjectMenu }
import ./views/storage_alerts { StorageAlerts }

table Screen | title: Str {
  energy     | "Energy"
  plan       | "Plan"
  compare    | "Compare"
}

type Shortcut = undo | redo

const commands = [
  Command { id: Shortcut.undo, label: "Undo", keys: "mod+z" },
  Command { id: Shortcut.redo, label: "Redo", keys: "mod+shift+z" },
]

view Page() {
  var screen = Screen.plan
  var keys = shortcuts.Listener()

  <div
    class="app"
    on.keydown={
      shortcut = @keys.press(event, commands) else return
      match shortcut {
        :undo => state.step_back()
        :redo => state.step_forward()
      }
    }
  >
    <header class="masthead">
      <h1><Icon name={icons.chart_no_axes_column_decreasing}/>"Emission Cut Planner"</h1>
      <tabs.Tabs
        id="screens"
        aria-label="Screens"
        items={Screen.all}
        selected={@screen}
        on.select={@screen = value}
      >
        view label(choice) { {choice.title} }
      </tabs.Tabs>
      <div class="tools">
        <ProjectMenu on.blank={@screen = :energy}/>
        <div class="history"><UndoButtons/></div>
      </div>
    </header>
    <main>
      <StorageAlerts/>
      <tabs.Panel id="screens">
        match @screen {
          :energy => <EnergyScreen/>
          :plan if state.current.office.uses.is_empty() => <NoEnergyYet
            on.begin={@screen = :energy}
          />
          :plan => <PlanScreen/>
          :compare => <CompareScreen on.open={@screen = :plan}/>
        }
      </tabs.Panel>
    </main>
    <dialog.ConfirmDialog/>
    <toasts.ToastList/>
    <tooltips.Tooltips/>
  </div>
}

view UndoButtons() {
  <button
    class="icon ghost"
    aria-label="Undo"
    data-tip="Undo"
    disabled={not state.can_undo}
    on.click={state.step_back()}
  >
    <Icon name={icons.undo_2}/>
  </button>
  <button
    class="icon ghost"
    aria-label="Redo"
    data-tip="Redo"
    disabled={not state.can_redo}
    on.click={state.step_forward()}
  >
    <Icon name={icons.redo_2}/>
  </button>
}

view NoEnergyYet(on.begin) {
  <div class="card empty">
    <h2>"There’s nothing to cut yet"</h2>
    <p>"Begin with a year’s fuel and electricity. Then come back here to add your quotes."</p>
    <button class="primary" on.click={on.begin()}>"Enter your energy use"</button>
  </div>
}
