// A job's rival quotes, each with what choosing it would give.
import icons { Icon }
import widgets/toasts
import ../rules/choice { Prospect }
import ../rules/project
import ../rules/quote { Measure, Offer }
import ../state
import ./wording

pub view Rivals(chosen: Measure, on.edit: Offer, on.add) {
  live rivals = choice.prospects(state.current.office, state.current.plan, chosen.offer.job)

  <div class="rivals">
    if not @rivals.is_empty() {
      <ul aria-label="Rivals of {chosen.offer.quote.name}">
        for shown in @rivals key shown.rival.id {
          <Rival shown={shown} on.edit={on.edit(shown.rival)}/>
        }
      </ul>
    }
    <button
      class="ghost small add"
      aria-label="Add a rival: {chosen.offer.quote.name}"
      on.click={on.add()}
    >
      <Icon name={icons.plus}/>"Add a rival"
    </button>
  </div>
}

view Rival(shown: Prospect, on.edit) {
  live name = shown.rival.quote.name

  <li>
    <div class="rival" data-rival={shown.rival.id}>
      <div class="heading">
        <h5>{@name}</h5>
        <button
          class="icon ghost small"
          aria-label="Edit {@name}"
          data-tip="Edit the quote"
          on.click={on.edit()}
        >
          <Icon name={icons.pencil}/>
        </button>
        <button class="small choose" aria-label="Choose {@name}" on.click={choose(shown)}>
          "Choose"
        </button>
      </div>
      <p>
        "{shown.units.with_noun("unit", "units")} at {wording.money(shown.rival.quote.price)}"
        if shown.units < shown.share {
          ", " <b class="warning">"money short for {shown.share.with_commas()}"</b>
        }
      </p>
      <dl>
        <div><dt>"Plan’s cut"</dt><dd>{wording.tons(shown.cut)}</dd></div>
        <div><dt>"Running cost"</dt><dd>{wording.whole_money(shown.running_cost)}</dd></div>
        <div><dt>"Spent"</dt><dd>{wording.money(shown.spent)}</dd></div>
      </dl>
    </div>
  </li>
}

fn choose(shown: Prospect) {
  state.choose(shown) catch project.OutOfDate(_) {
    toasts.show("Another tab changed these figures, so nothing was chosen.", kind: :error)
    return
  }

  if shown.units < shown.share {
    share = shown.share.with_noun("unit", "units")
    toasts.show(
      "Money ran short, so “{shown.rival.quote.name}” has {shown.units} of the {share} wanted."
    )
  }

  // The button that was pressed has gone with its row.
  Window.focus("measure-{shown.rival.id}")
}
