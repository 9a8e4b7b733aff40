// What choosing a rival would give, to show beside it.
import ./amounts { Money, Percent, Tons, tons }
import ./office { Office }
import ./plan { Plan }
import ./quote { Offer }
import ./report { Report }
import ./sequence

// `units` is less than `share` if money runs short. The last three are the whole plan's figures.
pub data Prospect {
  rival: Offer,
  share: Int,
  units: Int,
  cut: Tons,
  running_cost: Int,
  spent: Money,
}

// The plan has chosen this rival, and the page would show these figures for it.
pub spec fn is_met(shown: Prospect, site: Office, chosen: Plan) -> Bool {
  (any measure in chosen.measures {
    measure.offer == shown.rival and measure.units() == shown.units
  })
    and shown.spent == chosen.spent()
    and every target_cut: Percent {
      if Report(site, chosen, target_cut) returns figures {
        shown.cut == figures.today - figures.remaining and shown.running_cost == figures.cost
      }
    }
}

// This runs for every rival at each move of a slider, so it doesn't make a whole Report.
pub fn prospect(site: Office, current: Plan, rival_at: Size) -> Prospect {
  require rival_at < current.rivals.size
  claim result.rival == current.rivals[rival_at] and result.share == current.share_for(rival_at)
  claim is_met(result, site, current.choosing(rival_at))

  chosen = current.choosing(rival_at)
  outcome = sequence.run(site, chosen)
  Prospect {
    rival: current.rivals[rival_at],
    share: current.share_for(rival_at),
    units: chosen.measures[current.place_for(rival_at)].units(),
    cut: tons(site.emissions()) - tons(outcome.emissions(site)),
    running_cost: report.running_cost(site, outcome),
    spent: chosen.spent(),
  }
}

// One for each of a job's rivals, oldest first.
pub fn prospects(site: Office, current: Plan, job: Int) -> List<Prospect> {
  current.rivals_for(job)
    .filter_map(rival => prospect(site, current, try current.rivals.find(rival)))
}
