// What guests who aren't on the list yet would cost.
import ./estimate { Effect, Estimate }
import ./guests { Count, Crowd, Event, Heads }

pub data Newcomer { event: Event, is_child: Bool = false, rides_shuttle: Bool = false }

// 1 is the next guest, and 2 is the one after.
pub type Place = Int where it >= 1

fn Newcomer.joins(self, crowd: Crowd) -> Bool {
  crowd.event == @event and (@rides_shuttle or not crowd.riders_only)
}

fn Newcomer.times(self, number: Heads) -> Count {
  if @is_child { Count { children: number } } else { Count { adults: number } }
}

// What this guest means to each vendor that would serve them, after others who are just the same.
pub fn Newcomer.effects(self, base: Estimate, place: Place = 1) -> List<Effect> {
  serving = base.lines.filter(line => @joins(line.vendor.crowd()))
  serving.map(line => Effect {
    vendor: line.vendor,
    before: line.count.plus(@times(place - 1)),
    after: line.count.plus(@times(place)),
  })
}
