// How full a vendor's tables or buses are.
import ./contract
import ./guests { Heads }
import ./vendors { Step, Vendor }

// `booked` is how many tables or buses there are.
pub type Seating {
  pub readonly step: Step,
  pub readonly heads: Heads,
  pub readonly booked: Heads,
  guaranteed: Heads,
}
  // There's room for everyone who's coming or guaranteed, and there wouldn't be with one fewer.
  claim (@booked - 1) * @step.seats < max(@heads, @guaranteed) <= @booked * @step.seats

// This is none for a vendor that has no tables or buses.
pub fn Seating.at(vendor: Vendor, count: guests.Count) -> Seating? {
  claim (result is none) == (vendor.rate is not :per_step(_))
  claim if result is some(seating) { seating.heads == count.adults + count.children }
  claim if result is some(seating) {
    vendor.rate == :per_step(seating.step)
      and seating.booked == contract.steps(vendor, seating.heads)
  }

  claim if result is some(seating) {
    seating.guaranteed
      == if vendor.deadline is :locked(_, it) { it.adults + it.children } else { 0 }
  }

  // These are the tables or buses that the vendor charges for.
  claim if result is some(seating) and vendor.bill(count) returns bill {
    bill.usage + bill.unused_guarantee == seating.booked * seating.step.price
  }

  step = try vendor.step()
  (heads, guaranteed) = (count.heads(), vendor.guarantee()?.heads() else 0)
  Seating {
    step,
    heads,
    guaranteed,
    booked: max(step.needed_for(heads), step.needed_for(guaranteed)),
  }
}

pub fn Seating.spare_seats(self) -> Heads { @booked * @step.seats - @heads }

// Whether one more guest would need another table or bus, or the first.
pub fn Seating.is_full(self) -> Bool {
  claim result == (@heads + 1 > @booked * @step.seats)

  @spare_seats() == 0
}

// Whether one guest fewer would free a table or a bus.
pub fn Seating.has_lone_guest(self) -> Bool {
  claim result == (max(@heads - 1, @guaranteed) <= (@booked - 1) * @step.seats)

  @heads > @guaranteed and @spare_seats() == @step.seats - 1
}
