// The screen where money is slid among the measures, beside what that does.
import ../state
import ./headline { Headline, Ticker }
import ./ledger { Ledger }
import ./measures { Measures }
import ./pot { Pot }
import ./save_plan { SavePlan }
import ./step_chart { StepChart }
import ./suggestions { Suggestions }
import ./wording

pub view PlanScreen() {
  <div class="planning">
    <div class="top"><Pot/></div>
    <div>
      <Measures/>
      <Ticker figures={state.figures} unspent={state.current.plan.unspent()}/>
    </div>
    <section class="results card stack" aria-label="What this plan does">
      <Headline figures={state.figures}/>
      <header>
        <hgroup>
          <h2>"Yearly emissions, step by step"</h2>
          <p class="overlap-note">
            "Each measure works on what the earlier ones leave. "
            if state.figures.overlap() > 0 {
              <span>
                "Taken one by one, they would claim {wording.tons(state.figures.overlap())} twice."
              </span>
            }
          </p>
        </hgroup>
        <Suggestions/>
        <SavePlan/>
      </header>
      <StepChart figures={state.figures}/>
    </section>
  </div>
  <Ledger/>
}
