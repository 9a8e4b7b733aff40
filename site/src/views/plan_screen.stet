// The screen where money is slid among the measures, beside what that does.
import ../state
import ./headline { Headline }
import ./ledger { Ledger }
import ./measures { Measures }
import ./pot { Pot }
import ./save_plan { SavePlan }
import ./step_chart { StepChart }
import ./suggestions { Suggestions }
import ./wording

pub view PlanScreen() {
  <div class="planning">
    <div class="top"><Pot/></div>
    <Measures/>
    <section class="results card stack" aria-label="What this plan does">
      <Headline figures={state.figures}/>
      <header>
        <hgroup>
          <h2>"Yearly emissions, step by step"</h2>
          <p class="overlap-note">{overlap_note()}</p>
        </hgroup>
        <Suggestions/>
        <SavePlan/>
      </header>
      <StepChart figures={state.figures}/>
    </section>
  </div>
  <Ledger/>
}

fn overlap_note() -> Text {
  lead = "Each measure works on what the earlier ones leave."
  overlap = state.figures.overlap()
  if overlap == 0 { return lead }
  "{lead} Taken one by one, they would claim {wording.tons(overlap)} twice."
}
