// One event's head count, the price of one more guest there, and the switch that calls it off.
import ../rules/estimate { total_cost }
import ../rules/guests { Crowd, Event, head_count }
import ../rules/newcomer { Newcomer }
import ../rules/seating { Seating }
import ../wedding
import ../words
import ./money { Money }
import ./unit_icon { UnitIcon }

pub view EventCard(occasion: Event) {
  live is_called_off = wedding.current.called_off.has(occasion)

  <section
    class="event-card event-{occasion.name}"
    class.called-off={@is_called_off}
    aria-label={occasion.label}
  >
    <header>
      <h2>{occasion.label}</h2>
      <label>
        <input
          type="checkbox"
          role="switch"
          aria-label="{occasion.label}: Called off"
          checked={@is_called_off}
          on.change={wedding.change(it => it.set_called_off(occasion, checked))}
        />
        "Called off"
      </label>
    </header>
    if @is_called_off { <CalledOff occasion={occasion}/> } else { <Figures occasion={occasion}/> }
  </section>
}

view CalledOff(occasion: Event) {
  // Nobody is coming, so this is the same in both outlooks.
  live cost =
    wedding.low.lines.filter(line => line.vendor.event == occasion).sum(line => line.total())

  <p class="news">{words.called_off(occasion)}</p>
  if @cost > 0 {
    <p class="free">"Guarantees and deposits still cost {words.dollars(@cost)}."</p>
  }
}

view Figures(occasion: Event) {
  live crowd = Crowd { event: occasion }
  live confirmed = head_count(wedding.current.households, @crowd, :low).heads()
  live possible = head_count(wedding.current.households, @crowd, :high).heads()
  live has_shuttle = wedding.current.vendors.any(
    vendor => vendor.crowd() == Crowd { event: occasion, riders_only: true }
  )
  live effects = Newcomer { event: occasion }.effects(wedding.assumed)

  <p class="heads"><strong>"{@confirmed} yes"</strong> " · {@possible - @confirmed} unknown"</p>
  <p class="next-guest">
    <span>
      "One more adult" if @has_shuttle { " " <small>"not on the shuttle"</small> }
    </span> " "
    <strong><Money cents={total_cost(@effects)}/></strong>
  </p>
  if total_cost(@effects) == 0 { <p class="free">{why_free(@effects)}</p> }
  for line in wedding.assumed.lines key line.vendor.id {
    if line.vendor.event == occasion { <SeatsNote line={line}/> }
  }
}

view SeatsNote(line: estimate.Line) {
  seats = Seating.at(line.vendor, line.count) else return
  warning = words.tipping_point(seats)
  spare = seats.spare_seats().with_noun("spare seat", "spare seats")

  <p class="caution" class.calm={warning is none} data-tip={line.vendor.name}>
    <UnitIcon unit={seats.step.unit}/>
    <span>{warning else "{words.units(seats.booked, seats.step.unit)}, with {spare}."}</span>
  </p>
}

fn why_free(effects: [estimate.Effect]) -> Text {
  cushion = effects.filter_map(effect => effect.cushion()).first()
    else return "No vendor would charge more."
  "Already paid for by the {cushion.label}."
}
