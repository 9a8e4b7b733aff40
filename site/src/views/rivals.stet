// A job's rival quotes.
import icons { Icon }
import ../rules/quote { Measure, Offer }
import ../state
import ./wording

pub view Rivals(chosen: Measure, on.edit: Offer, on.add) {
  live rivals = state.current.plan.rivals_for(chosen.job())

  <div class="rivals">
    if not @rivals.is_empty() {
      <ul aria-label="Rivals of {chosen.quote.name}">
        for rival in @rivals { <Rival rival={rival} on.edit={on.edit(rival)}/> }
      </ul>
    }
    <button
      class="ghost small add"
      aria-label="Add a rival: {chosen.quote.name}"
      on.click={on.add()}
    >
      <Icon name={icons.plus}/>"Add a rival"
    </button>
  </div>
}

view Rival(rival: Offer, on.edit) {
  live name = rival.quote.name

  <li>
    <div class="rival">
      <div class="heading">
        <h5>{@name}</h5>
        <span class="price">"{wording.money(rival.quote.price)} each"</span>
        <button
          class="icon ghost small"
          aria-label="Edit {@name}"
          data-tip="Edit the quote"
          on.click={on.edit()}
        >
          <Icon name={icons.pencil}/>
        </button>
      </div>
    </div>
  </li>
}
