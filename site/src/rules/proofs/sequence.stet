// The lemmas about a run of the measures, such as that one with no money does nothing.
part of sequence

// Where the measures that have no money stand makes no difference.
pub proof fn ignores_unfunded(office: Office, a: Plan, b: Plan) {
  require office.uses.all_distinct(use => use.id) and funded(a.measures) == funded(b.measures)
  claim if run(office, a) returns of_a and run(office, b) returns of_b {
    has_same_effect(of_a, of_b)
  }

  if run(office, a) returns of_a and run(office, b) returns of_b {
    take_the_same_steps(of_a.steps, of_b.steps, office)
  }
}

pub spec fn funded_steps(steps: [Step]) -> [Step] { steps.filter(step => step.measure.money > 0) }

pub spec fn has_same_effect(a: Outcome, b: Outcome) -> Bool {
  a.left == b.left
    and a.drawn == b.drawn
    and a.supplied == b.supplied
    and funded_steps(a.steps) == funded_steps(b.steps)
}

spec fn all_act_as_quoted(steps: [Step], office: Office) -> Bool {
  (every step in steps { has_quoted_use(step, office.uses) })
    and every i, step in steps { acts_as_quoted(step, steps[..i], office) }
}

// The energy that the last of these steps has to work on.
spec fn left_for_last(steps: [Step], office: Office) -> Int {
  earlier = steps[..steps.size - 1]
  match steps[steps.size - 1].use_at {
    some(at) => use_after(earlier, office, at)
    none => grid_after(earlier, office)
  }
}

proof fn does_nothing(step: Step, left: Int) {
  require has_quoted_size(step, left) and step.measure.money == 0
  claim step.saved == 0 and step.drawn == 0 and step.supplied == 0
}

spec fn leave_the_same(a: [Step], b: [Step], office: Office) -> Bool {
  grid_after(a, office) == grid_after(b, office)
    and a.sum(step => step.drawn) == b.sum(step => step.drawn)
    and a.sum(step => step.supplied) == b.sum(step => step.supplied)
    and every at in 0..office.uses.size { use_after(a, office, at) == use_after(b, office, at) }
}

proof fn have_the_same_size(a: Step, b: Step, left: Int) {
  require a.measure == b.measure and a.use_at == b.use_at
  require has_quoted_size(a, left) and has_quoted_size(b, left)
  claim a == b
}

proof fn take_the_same_steps(a: [Step], b: [Step], office: Office) {
  require office.uses.all_distinct(use => use.id)
  require all_act_as_quoted(a, office) and all_act_as_quoted(b, office)
  require funded(a.map(step => step.measure)) == funded(b.map(step => step.measure))
  claim funded_steps(a) == funded_steps(b) and leave_the_same(a, b, office)

  if a.last() is some(last) and last.measure.money == 0 {
    does_nothing(last, left_for_last(a, office))
    take_the_same_steps(a[..a.size - 1], b, office)
  } else if b.last() is some(last) and last.measure.money == 0 {
    does_nothing(last, left_for_last(b, office))
    take_the_same_steps(a, b[..b.size - 1], office)
  } else if a.last() is some(of_a) and b.last() is some(of_b) {
    take_the_same_steps(a[..a.size - 1], b[..b.size - 1], office)
    prove of_a.measure == of_b.measure
    have_the_same_size(of_a, of_b, left_for_last(a, office))
  }
}

proof fn electricity_is_part_of_the_whole(office: Office, uses: [Use]) {
  claim carbon(office, :electricity, uses.sum(electric_part))
    <= uses.sum(use => carbon(office, use.fuel, use.amount))

  if uses.size > 0 {
    electricity_is_part_of_the_whole(office, uses[..uses.size - 1])
  }
}
