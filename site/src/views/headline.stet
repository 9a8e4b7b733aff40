// The three figures that a plan is judged by.
import locale
import ../rules/amounts { Money }
import ../rules/report { Report }
import ./wording

pub view Headline(figures: Report) {
  live share = figures.share_of_today()

  <dl class="stats headline">
    <div>
      <dt>
        if figures.cut() < 0 { "Added each year" } else { "Cut each year" }
      </dt>
      <dd>{wording.tons(figures.cut().abs())}</dd>
      <dd>"{locale.number(@share, max_decimals: 1)}% of today’s {wording.tons(figures.today)}"</dd>
    </div>
    <div>
      <dt>"Distance from target"</dt>
      <dd class={if figures.gap() > 0 { "short" } else { "met" }}>
        {wording.distance(figures.gap())}
      </dd>
      <dd>"The target is a cut of {wording.tons(figures.target_cut())}"</dd>
    </div>
    <div>
      <dt>"Yearly running cost"</dt>
      <dd>{wording.whole_money(figures.cost)}</dd>
      <dd>{against_today(figures.cost - figures.cost_today)}</dd>
    </div>
  </dl>
}

// On a narrow screen the chart is far from the sliders, so this stays in view beside them.
pub view Ticker(figures: Report, unspent: Money) {
  <p class="card ticker">
    <span>{wording.change(figures.cut())}</span>
    <span class={if figures.gap() > 0 { "short" } else { "met" }}>
      {wording.distance(figures.gap())}
    </span>
    <span>"{wording.money(unspent)} to spend"</span>
  </p>
}

fn against_today(rise: Int) -> Text {
  if rise == 0 { return "The same as today" }
  "{wording.whole_money(rise.abs())} {if rise > 0 { "more" } else { "less" }} than today"
}
