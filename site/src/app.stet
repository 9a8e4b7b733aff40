import icons { Icon }
import widgets/toasts
import widgets/tooltips
import ./views/plan_screen { PlanScreen }

view Page() {
  <div class="app">
    <header class="masthead">
      <h1><Icon name={icons.chart_no_axes_column_decreasing}/>"Emission Cut Planner"</h1>
    </header>
    <main><PlanScreen/></main>
    <toasts.ToastList/>
    <tooltips.Tooltips/>
  </div>
}
