// One event's head count, and the price of one more guest there.
import ../rules/estimate { total_cost }
import ../rules/guests { Crowd, Event, head_count }
import ../rules/newcomer { Newcomer }
import ../rules/seating { Seating }
import ../wedding
import ../words
import ./money { Money }
import ./unit_icon { UnitIcon }

pub view EventCard(occasion: Event) {
  live crowd = Crowd { event: occasion }
  live confirmed = head_count(wedding.current.households, @crowd, :low).heads()
  live possible = head_count(wedding.current.households, @crowd, :high).heads()
  live effects = Newcomer { event: occasion }.effects(wedding.assumed)

  <section class="event-card event-{occasion.name}" aria-label={occasion.label}>
    <header>
      <h2>{occasion.label}</h2>
      <p class="heads"><strong>"{@confirmed} yes"</strong> " · {@possible - @confirmed} unknown"</p>
    </header>
    <p class="next-guest">
      <span>"One more adult"</span> " " <strong><Money cents={total_cost(@effects)}/></strong>
    </p>
    if total_cost(@effects) == 0 { <p class="free">{why_free(@effects)}</p> }
    for line in wedding.assumed.lines key line.vendor.id {
      if line.vendor.event == occasion
          and Seating.at(line.vendor, line.count) is some(seats)
          and words.tipping_point(seats) is some(warning) {
        <p class="caution" data-tip={line.vendor.name}>
          <UnitIcon unit={seats.step.unit}/><span>{warning}</span>
        </p>
      }
    }
  </section>
}

fn why_free(effects: [estimate.Effect]) -> Text {
  cushion = effects.filter_map(effect => effect.cushion()).first()
    else return "No vendor would charge more."
  "Already paid for by the {cushion.label}."
}
