// The screen that compares plans by tons cut, running cost and distance from the target.
import icons { Icon }
import locale
import extra/data_table { column }
import widgets/toasts
import ../rules/comparison { Row }
import ../rules/saved_plan { SavedPlan }
import ../state
import ./save_plan { SavePlan }
import ./scale
import ./wording

pub view CompareScreen(on.open) {
  live columns = [
    column("name", "Plan", cell_class: "wrap"),
    column("cut", "Tons cut", width: 230),
    column("gap", "From target", width: 150),
    column("running_cost", "Running cost", width: 230),
    column("spent", "Spent", width: 120),
    column("payback_years", "Pays back in", width: 130),
    data_table.actions_column("Actions", width: 130),
  ]
  live rows = comparison.rows(state.current)
  live table = data_table.table(@rows, row => "{row.saved_id else 0}", @columns, is_paged: false)

  <div class="card stack">
    <header>
      <hgroup>
        <h2>"Compare plans"</h2>
        <p>
          "Every plan is worked out for a year, with your current energy use, factors and quotes."
        </p>
      </hgroup>
      <SavePlan/>
    </header>
    <data_table.Table table={@table} label="Plans">
      view cell(row, field) {
        <Cell row={row} field={field} rows={@rows} on.open={on.open()}/>
      }
    </data_table.Table>
    if state.current.saved_plans.is_empty() {
      <p class="empty">
        "No plans are saved yet. Save this one, slide the money another way, and come back."
      </p>
    }
    <ul class="legend">
      <li><i class="mark cut"></i>"Target cut, {wording.tons(state.figures.target_cut())}"</li>
      <li>
        <i class="mark cost"></i>
        "Today’s running cost, {wording.whole_money(state.figures.cost_today)}"
      </li>
    </ul>
  </div>
}

view Cell(row: Row, field: Str, rows: [Row], on.open) {
  match field {
    "name" => <Title row={row}/>
    "cut" => <div class="figure cut">
      <Gauge
        amount={row.cut.units}
        mark={state.figures.target_cut().units}
        others={rows.map(it => it.cut.units)}
      />
      <b>{wording.tons(row.cut)}</b>
    </div>
    "gap" => <b class="gap" class.met={row.gap <= 0}>{wording.distance(row.gap)}</b>
    "running_cost" => <div class="figure cost">
      <Gauge
        amount={row.running_cost}
        mark={state.figures.cost_today}
        others={rows.map(it => it.running_cost)}
      />
      <b>{wording.whole_money(row.running_cost)}</b>
    </div>
    "spent" => <span class="spent">{wording.money(row.spent)}</span>
    "payback_years" => <span class="payback">{payback(row)}</span>
    else => for saved in state.current.saved_plans if saved.id == row.saved_id {
      <Actions saved={saved} on.open={on.open()}/>
    }
  }
}

view Title(row: Row) {
  <div class="title">
    <b class.unsaved={row.saved_id is none}>{row.name}</b>
    <small>
      if row.purchases.is_empty() { "Buys nothing" } else { "{row.purchases}" }
    </small>
    if row.is_cut_back {
      <small class="warning">"Cut back to fit the current budget and quotes"</small>
    }
  </div>
}

// A bar and a mark to judge it by, on a scale that fits every plan's amount.
view Gauge(amount: Int, mark: Int, others: [Int]) {
  live end = max(mark, others.max() else 0)

  <div class="gauge" aria-hidden="true">
    <i class="fill" style.width="{scale.percent(max(amount, 0), @end)}%"></i>
    <i class="mark" style.left="{scale.percent(mark, @end)}%"></i>
  </div>
}

fn payback(row: Row) -> Text {
  if row.spent == 0 { return "–" }
  years = row.payback_years else return "Never"
  "{locale.number(years, decimals: 1)} years"
}

view Actions(saved: SavedPlan, on.open) {
  fn open() {
    state.open_plan(saved)
    toasts.show("The sliders now show “{saved.name}”.")
    on.open()
  }

  fn delete() {
    state.delete_plan(saved.id)
    toasts.show("Deleted “{saved.name}”. Undo brings it back.")
  }

  <div class="actions">
    <button class="small" aria-label="Open {saved.name}" on.click={open()}>"Open"</button>
    <button class="icon ghost small" aria-label="Delete {saved.name}" on.click={delete()}>
      <Icon name={icons.trash}/>
    </button>
  </div>
}
