import ./estimate { total_cost }
import ./example
import ./guests { Household, Outlook, Party }
import ./helpers { march }
import ./plan { no_id }

test "each guest costs what adding them to the list would" {
  guest = Newcomer {
    event: each(Event.dinner, Event.reception, Event.brunch),
    is_child: each(false, true),
    rides_shuttle: each(false, true),
  }

  outlook = each(Outlook.low, Outlook.high)
  var household = Household { id: no_id, name: "Extra", rides_shuttle: guest.rides_shuttle }
  household.party(guest.event) = if guest.is_child {
    Party { children: 1, reply: :yes }
  } else {
    Party { adults: 1, reply: :yes }
  }

  var growing = example.wedding(march(1))
  if each(false, true) { growing.set_called_off(guest.event, true) }
  base = Estimate(growing, outlook)
  for place in 1..=30 {
    before = Estimate(growing, outlook).total()
    growing.add_household(household)
    expect total_cost(guest.effects(base, place)) == Estimate(growing, outlook).total() - before
  }
}
