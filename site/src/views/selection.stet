// What the selected households add to the bill.
import icons { Icon }
import ../rules/estimate { Effect, without_unaffected }
import ../rules/guests { Household }
import ../rules/seating { Seating }
import ../wedding
import ../words
import ./effect_list { EffectList }
import ./money { Money }

pub view SelectionPanel(ids: Set<Int>, hidden_count: Int, on.clear, on.edit: Household) {
  live chosen = wedding.current.households_in(ids)
  live effects = without_unaffected(wedding.assumed.effects_of(@chosen))

  // The planner acts on these figures, so they can't be a minute behind after a laptop wakes.
  task follow_the_date { await wedding.watch_the_date(1s) }

  <aside class="panel selection" aria-label="Selection">
    <header>
      <h2>{title(@chosen)}</h2>
      <button class="ghost icon small" aria-label="Clear selection" on.click={on.clear()}>
        <Icon name={icons.x}/>
      </button>
    </header>
    if hidden_count > 0 {
      <p class="out-of-sight">"{hidden_count} hidden by the search or filters"</p>
    }
    <dl class="savings">
      <div><dt>"To the low total"</dt><dd><Money cents={wedding.low.saving(@chosen)}/></dd></div>
      <div><dt>"To the high total"</dt><dd><Money cents={wedding.high.saving(@chosen)}/></dd></div>
    </dl>
    for i, warning in @effects.filter_map(warning_for) key i {
      <p class="caution"><Icon name={icons.triangle_alert}/><span>{warning}</span></p>
    }
    <h3>"By vendor, {wedding.outlook.meaning}"</h3>
    if @effects.is_empty() { <p class="muted">"No vendor is counting on them."</p> }
    <EffectList effects={@effects}/>
    <footer>
      <button
        on.click={
          wedding.remove_households(ids)
          on.clear()
        }
      >
        <Icon name={icons.user_minus}/>"Remove from the list"
      </button>
      if @chosen is [only] {
        <button class="ghost" on.click={on.edit(only)}><Icon name={icons.pencil}/>"Edit"</button>
      }
    </footer>
  </aside>
}

fn title(chosen: [Household]) -> Text {
  if chosen is [only] { "Added by {only.name}" } else { "Added by {chosen.size} households" }
}

fn warning_for(effect: Effect) -> Text? {
  seats = try Seating.at(effect.vendor, effect.after)
  (unit, added) = (seats.step.unit, effect.added_steps())
  var sentences = List<Text>()
  if added > 0 {
    sentences.push(
      "They tip {effect.vendor.name} from {words.units(seats.booked - added, unit)} to {seats.booked}."
    )
  }

  if words.tipping_point(seats) is some(sentence) { sentences.push(sentence) }
  if sentences.is_empty() { none } else { sentences.join(" ") }
}
