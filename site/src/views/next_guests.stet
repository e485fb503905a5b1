// The "One more guest" tab, which charts the price of each of the next guests in turn.
import ../rules/estimate { Effect, total_cost }
import ../rules/guests { Event }
import ../rules/newcomer { Newcomer, Place }
import ../wedding
import ../words { dollars }
import ./effect_list { EffectList }
import ./money { Money }
import ./unit_icon { UnitIcon }

const guests_charted = 30

var guest = Newcomer { event: :reception, rides_shuttle: true }
var chosen: Place = 1

fn cost_at(place: Place) -> Int { total_cost(@guest.effects(wedding.assumed, place)) }

pub view NextGuests() {
  live costs = List.filled_by(guests_charted, i => cost_at(i + 1))

  <div class="with-panel event-{@guest.event.name}">
    <section class="sheet" aria-label="The next guests">
      <Choices/>
      <h2>"What each of the next {guests_charted} would cost"</h2>
      <Chart dearest={@costs.max() else 0}/>
      <p class="sheet-hint">
        "Amber is a new table or bus. Click a guest to see where their cost comes from."
      </p>
    </section>
    <aside class="panel" aria-label="This guest's bill">
      <h2>
        if @chosen == 1 { "The next guest" } else { "Extra guest {@chosen}" }
      </h2>
      <p class="price"><Money cents={cost_at(@chosen)}/></p>
      <h3>"With service and tax, {wedding.outlook.meaning}"</h3>
      if wedding.current.called_off.has(@guest.event) {
        <p class="caution">{words.called_off(@guest.event)}</p>
      }
      <EffectList effects={@guest.effects(wedding.assumed, @chosen)}/>
      if @chosen > 1 {
        <p class="muted">
          "Together, {@chosen} extra guests cost {dollars(@costs[..@chosen].sum())}."
        </p>
      }
    </aside>
  </div>
}

view Choices() {
  <div class="sheet-bar">
    <div class="segmented" role="group" aria-label="Event">
      for occasion in Event.all {
        <button aria-pressed={@guest.event == occasion} on.click={@guest.event = occasion}>
          {occasion.short_label}
        </button>
      }
    </div>
    <div class="segmented" role="group" aria-label="Age">
      <button aria-pressed={not @guest.is_child} on.click={@guest.is_child = false}>
        "Adults"
      </button>
      <button aria-pressed={@guest.is_child} on.click={@guest.is_child = true}>"Children"</button>
    </div>
    <label>
      <input type="checkbox" role="switch" checked={edit @guest.rides_shuttle}/>"On the shuttle"
    </label>
  </div>
}

view Chart(dearest: Int) {
  <div class="chart">
    for place in 1..=guests_charted {
      <Bar place={place} effects={@guest.effects(wedding.assumed, place)} dearest={dearest}/>
    }
  </div>
}

view Bar(place: Place, effects: [Effect], dearest: Int) {
  live cost = total_cost(effects)
  live for_steps = total_cost(effects.filter(effect => effect.added_steps() > 0))
  live units = estimate.added_units(effects)

  <button
    class="plain bar"
    aria-label="Guest {place}: {dollars(@cost)}"
    aria-pressed={place == @chosen}
    on.click={@chosen = place}
  >
    <span class="bar-stack">
      <span class="bar-label" class.peak={not @units.is_empty()}>
        for unit in @units { <UnitIcon unit={unit}/> }
        if place == 1 or @cost != cost_at(place - 1) {
          <span class="amount">{dollars(@cost)}</span>
        }
      </span>
      <span class="for-steps" style.height="{height(@for_steps, dearest)}%"></span>
      <span class="for-heads" style.height="{height(@cost - @for_steps, dearest)}%"></span>
    </span>
    <span class="place">"{place}"</span>
  </button>
}

// The tallest bar leaves room for its label.
fn height(cents: Int, dearest: Int) -> F64 { 66.0 * F64(cents) / F64(max(dearest, 1)) }
