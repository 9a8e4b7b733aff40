// Searches for a good way to divide the budget. It only slides money and chooses rivals as a
// person could, so whatever it finds keeps a Plan's rules. It may miss the very best plan.
import random
import ./amounts { Carbon, Money, Percent, Tons, tons }
import ./office { Office }
import ./plan { Plan, has_same_offers, has_same_places }
import ./report
import ./sequence

pub type Aim = biggest_cut | cheapest_on_target | lowest_running_cost

const tries = 6000

spec fn emissions(site: Office, pot: Plan) -> Carbon { sequence.run(site, pot).emissions(site) }

spec fn yearly_cost(site: Office, pot: Plan) -> Int {
  report.running_cost(site, sequence.run(site, pot))
}

// The seed is fixed, so the same question always gets the same answer.
pub fn better_plan(site: Office, start: Plan, target_cut: Percent, aim: Aim) -> Plan {
  claim has_same_offers(result, start) and has_same_places(result, start)

  // It's never worse for the aim than `start` is. This doesn't use `score`, so that it checks it.
  claim match aim {
    :biggest_cut => emissions(site, result) <= emissions(site, start)
    :lowest_running_cost => yearly_cost(site, result) <= yearly_cost(site, start)
    :cheapest_on_target if tons(emissions(site, start)) <= report.target_level(site, target_cut) =>
      tons(emissions(site, result)) <= report.target_level(site, target_cut)
        and result.spent() <= start.spent()
    :cheapest_on_target => tons(emissions(site, result)) <= tons(emissions(site, start))
  }

  target = report.target_level(site, target_cut)
  var dice = random.new(1)
  var best = copy start, best_score = score(site, start, target, aim)
  if start.measures.is_empty() { return best }

  // The first round keeps to the chosen quotes, so that entering a rival never worsens the answer.
  rounds = if start.rivals.is_empty() { 1 } else { 2 }
  for tried in 0..rounds * tries {
    invariant best_score <= score(site, start, target, aim)

    candidate = shaken(best, edit dice, swaps_rivals: tried >= tries)
    candidate_score = score(site, candidate, target, aim)
    if candidate_score > best_score { continue }

    // A rival that's merely as good doesn't displace the person's own choice.
    if candidate_score < best_score or new_choices(candidate, start) <= new_choices(best, start) {
      (best, best_score) = (candidate, candidate_score)
    }
  }

  best
}

fn new_choices(pot: Plan, start: Plan) -> Int {
  var count = 0
  for at, measure in pot.measures {
    if measure.offer.id != start.measures[at].offer.id { count += 1 }
  }

  count
}

// Lower is better, and a tie goes to the plan that spends less.
fn score(site: Office, candidate: Plan, target: Tons, aim: Aim) -> (i128, Money) {
  outcome = sequence.run(site, candidate)
  badness = match aim {
    :biggest_cut => outcome.emissions(site)
    :cheapest_on_target => i128(max(tons(outcome.emissions(site)), target).units)
    :lowest_running_cost => i128(report.running_cost(site, outcome))
  }

  (badness, candidate.spent())
}

// Takes some units from a few measures, and spends what's free on a few others, or on rivals.
fn shaken(take pot: Plan, edit dice: random.Rng, swaps_rivals: Bool) -> Plan {
  claim has_same_offers(result, old pot) and has_same_places(result, old pot)

  for _ in 0..dice.below(4) {
    at = dice.below(pot.measures.size)
    add_units(edit pot, at, -some_of(pot.measures[at].units(), edit dice))
  }

  if swaps_rivals {
    for _ in 0..dice.below(3) {
      rival_at = dice.below(pot.rivals.size)
      at = pot.place_for(rival_at)
      pot.swap_in(at, rival_at)
      buy_some(edit pot, at, edit dice)
    }
  }

  for _ in 0..dice.below(4) {
    at = dice.below(pot.measures.size)
    buy_some(edit pot, at, edit dice)
  }

  pot
}

fn buy_some(edit pot: Plan, at: Size, edit dice: random.Rng) {
  claim has_same_offers(pot, old pot) and has_same_places(pot, old pot)

  room = pot.reach(at).units / pot.measures[at].offer.quote.price.units - pot.measures[at].units()
  add_units(edit pot, at, some_of(room, edit dice))
}

fn add_units(edit pot: Plan, at: Size, count: Int) {
  claim has_same_offers(pot, old pot) and has_same_places(pot, old pot)

  money = pot.measures[at].spent() + pot.measures[at].offer.quote.price * count
  pot.slide(at, money)
}

// This favors all and one, since the best plans mostly lie at a limit or a step from a good plan.
fn some_of(count: Int, edit dice: random.Rng) -> Int {
  match dice.below(3) {
    0 => count
    1 => min(count, 1)
    else => dice.below(count + 1)
  }
}
