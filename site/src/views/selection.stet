// What the selected households add to the bill.
import browser
import icons { Icon }
import ../rules/estimate { Effect, without_unaffected }
import ../rules/guests { Household }
import ../rules/seating { Seating }
import ../wedding
import ../words
import ./effect_list { EffectList }
import ./money { Money }

// Any more warnings follow the list by vendor, so that they can't push it out of sight.
const leading_warnings = 2

// How many of each are out of sight or cut off, at the bottom of the panel.
data Below { vendors: Int = 0, warnings: Int = 0 }

pub view SelectionPanel(ids: Set<Int>, hidden_count: Int, on.clear, on.edit: Household) {
  live chosen = wedding.current.households_in(ids)
  live effects = without_unaffected(wedding.assumed.effects_of(@chosen))
  live warnings = @effects.filter_map(warning_for)
  live leading = min(@warnings.size, leading_warnings)
  var panel: HTMLElement? = none
  var below = Below {}

  fn watch(element: HTMLElement) {
    @panel = element
    element.on_scroll(_ => @below = count_below(element))
    ResizeObserver(_ => @below = count_below(element)).observe(element)
    MutationObserver(_ => @below = count_below(element))
      .observe(element, child_list: true, character_data: true, subtree: true)
  }

  fn scroll_on() {
    if @panel is some(element) { element.scroll_by(top: element.client_height / 2) }
  }

  // The planner acts on these figures, so they can't be a minute behind after a laptop wakes.
  task follow_the_date { await wedding.watch_the_date(1s) }

  <aside class="panel selection" aria-label="Selection" tabindex="-1" on.mount={watch(element)}>
    <header>
      <h2>{title(@chosen)}</h2>
      <button class="ghost icon small" aria-label="Clear selection" on.click={on.clear()}>
        <Icon name={icons.x}/>
      </button>
    </header>
    if hidden_count > 0 {
      <p class="out-of-sight">"{hidden_count} hidden by the search or filters"</p>
    }
    <dl class="savings">
      <div><dt>"To the low total"</dt><dd><Money cents={wedding.low.saving(@chosen)}/></dd></div>
      <div><dt>"To the high total"</dt><dd><Money cents={wedding.high.saving(@chosen)}/></dd></div>
    </dl>
    <Warnings warnings={@warnings[..@leading]}/>
    <h3>"By vendor, {wedding.outlook.meaning}"</h3>
    if @effects.is_empty() { <p class="muted">"No vendor is counting on them."</p> }
    <EffectList effects={@effects}/>
    <Warnings warnings={@warnings[@leading..]}/>
    <footer>
      if @below != Below {} {
        <button class="plain more" on.click={scroll_on()}>
          <Icon name={icons.chevron_down}/>{describe(@below)}
        </button>
      }
      <button
        on.click={
          wedding.remove_households(ids)
          on.clear()
        }
      >
        <Icon name={icons.user_minus}/>"Remove from the list"
      </button>
      if @chosen is [only] {
        <button class="ghost" on.click={on.edit(only)}><Icon name={icons.pencil}/>"Edit"</button>
      }
    </footer>
  </aside>
}

view Warnings(warnings: [Text]) {
  for i, warning in warnings key i {
    <p class="caution"><Icon name={icons.triangle_alert}/><span>{warning}</span></p>
  }
}

fn count_below(panel: HTMLElement) -> Below {
  Below { vendors: count_cut(panel, ".effects li"), warnings: count_cut(panel, ".caution") }
}

fn count_cut(panel: HTMLElement, selector: Str) -> Int {
  footer = panel.query_selector("footer") else panic("the panel has a footer")
  edge = footer.get_bounding_client_rect().top + 1.0  // A scroll stops at a whole pixel.
  panel.query_selector_all(selector).count(it => it.get_bounding_client_rect().bottom > edge)
}

fn describe(below: Below) -> Text {
  vendors = below.vendors.with_noun("more vendor", "more vendors")
  warnings = below.warnings.with_noun("more warning", "more warnings")
  if below.warnings == 0 { return vendors }
  if below.vendors == 0 { warnings } else { "{vendors}, {warnings}" }
}

fn title(chosen: [Household]) -> Text {
  if chosen is [only] { "Added by {only.name}" } else { "Added by {chosen.size} households" }
}

fn warning_for(effect: Effect) -> Text? {
  seats = try Seating.at(effect.vendor, effect.after)
  (unit, added) = (seats.step.unit, effect.added_steps())
  var sentences = List<Text>()
  if added > 0 {
    sentences.push(
      "They tip {effect.vendor.name} from {words.units(seats.booked - added, unit)} to {seats.booked}."
    )
  }

  if words.tipping_point(seats) is some(sentence) { sentences.push(sentence) }
  if sentences.is_empty() { none } else { sentences.join(" ") }
}
