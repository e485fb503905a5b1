// What guests who aren't on the list yet would cost.
import ./contract { owed, owed_if_called_off, served_by }
import ./estimate { Effect, Estimate, Line, rise }
import ./guests { Count, Crowd, Event, Heads, Household, Outlook, Party }
import ./plan { no_id }
import ./vendors { Vendor }

pub data Newcomer { event: Event, is_child: Bool = false, rides_shuttle: Bool = false }

// 1 is the next guest, and 2 is the one after.
pub type Place = Int where it >= 1

fn Newcomer.joins(self, crowd: Crowd) -> Bool {
  crowd.event == @event and (@rides_shuttle or not crowd.riders_only)
}

fn Newcomer.times(self, number: Heads) -> Count {
  if @is_child { Count { children: number } } else { Count { adults: number } }
}

// This guest as they'd be on the list: a household of one, who has said yes to just this event.
pub spec fn Newcomer.household(self) -> Household {
  one = if @is_child {
    Party { children: 1, reply: :yes }
  } else {
    Party { adults: 1, reply: :yes }
  }

  Household {
    id: no_id,
    name: "One more guest",
    rides_shuttle: @rides_shuttle,
    dinner: if @event == :dinner { one } else { Party {} },
    reception: if @event == :reception { one } else { Party {} },
    brunch: if @event == :brunch { one } else { Party {} },
  }
}

// What a line's vendor would be owed with `number` more guests like this one.
pub spec fn owed_with(line: Line, guest: Newcomer, number: Int, outlook: Outlook) -> Int {
  if line.is_called_off { return owed_if_called_off(line.vendor) }
  one = served_by(line.vendor, guest.household(), outlook)
  owed(
    line.vendor,
    line.count.adults + number * one.adults,
    line.count.children + number * one.children,
  )
}

// What this guest means to each vendor that would serve them, after others who are just the same.
pub fn Newcomer.effects(self, base: Estimate, place: Place = 1) -> List<Effect> {
  claim result.sum(rise) == base.lines.sum(
    line => owed_with(line, self, place, base.outlook)
      - owed_with(line, self, place - 1, base.outlook)
  )

  serving = base.lines.filter(line => not line.is_called_off and @joins(line.vendor.crowd()))
  serving.map(line => Effect {
    vendor: line.vendor,
    before: line.count.plus(@times(place - 1)),
    after: line.count.plus(@times(place)),
  })
}
