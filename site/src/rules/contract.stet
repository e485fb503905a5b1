// What a wedding costs, stated on numbers that have no limit. The code claims to agree with this,
// and promises.stet reasons about it. None of it is run, and it calls none of the code, so that one
// slip can't change both.
import ./guests { Count, Event, Household, Outlook, Party }
import ./payments { Amount }
import ./vendors { Rate, Vendor }

spec fn list_price(rate: Rate, adults: Int, children: Int) -> Int {
  match rate {
    :per_head(adult, child) => adults * adult + children * child
    :per_step(step) => (adults + children + step.seats - 1) / step.seats * step.price
    :flat(price) => price
  }
}

pub spec fn paid_to(vendor: Vendor) -> Int {
  vendor.payments.sum(payment => if payment.paid is some(sum) { Int(sum) } else { 0 })
}

// Non-refundable money that has been paid.
pub spec fn kept_by(vendor: Vendor) -> Int {
  vendor.payments.sum(payment => if payment.paid is some(sum) and not payment.is_refundable {
    Int(sum)
  } else {
    0
  })
}

pub spec fn owed(vendor: Vendor, adults: Int, children: Int) -> Int {
  floor = match vendor.deadline {
    :locked(_, guarantee) => list_price(vendor.rate, guarantee.adults, guarantee.children)
    else => 0
  }

  spend = max(list_price(vendor.rate, adults, children), max(floor, vendor.minimum))
  service = (spend * vendor.service_rate + 5_000) / 10_000
  taxed = if vendor.is_service_taxed { spend + service } else { spend }
  max(spend + service + (taxed * vendor.tax_rate + 50_000) / 100_000, kept_by(vendor))
}

// Calling off an event releases neither guests who were guaranteed nor a deposit.
pub spec fn owed_if_called_off(vendor: Vendor) -> Int {
  if vendor.deadline is :locked(_, guarantee) and guarantee.adults + guarantee.children > 0 {
    owed(vendor, 0, 0)
  } else {
    kept_by(vendor)
  }
}

// What an unpaid payment comes to, once `ahead` has come off the bill.
pub spec fn comes_to(amount: Amount, bill: Int, ahead: Int) -> Int {
  asked = match amount {
    :fixed(sum) => Int(sum)
    :share(share) => (bill * share + 5_000) / 10_000
  }

  min(asked, max(bill - ahead, 0))
}

// How many tables or buses are hired.
pub spec fn steps(vendor: Vendor, heads: Int) -> Int {
  :per_step(step) = vendor.rate else return 0
  guaranteed = if vendor.deadline is :locked(_, count) { count.adults + count.children } else { 0 }
  (max(heads, guaranteed) + step.seats - 1) / step.seats
}

// While its event is on, a vendor serves those who are coming, and a bus only those who ride.
pub spec fn served_by(vendor: Vendor, household: Household, outlook: Outlook) -> Party {
  party = match vendor.event {
    :dinner => household.dinner
    :reception => household.reception
    :brunch => household.brunch
  }

  is_coming = party.reply == :yes or (party.reply == :unknown and outlook == :high)
  is_bus = vendor.rate is :per_step(step) and step.unit == :bus
  if is_coming and (household.rides_shuttle or not is_bus) { party } else { Party {} }
}

pub spec fn adults_for(vendor: Vendor, households: [Household], outlook: Outlook) -> Int {
  households.sum(household => served_by(vendor, household, outlook).adults)
}

pub spec fn children_for(vendor: Vendor, households: [Household], outlook: Outlook) -> Int {
  households.sum(household => served_by(vendor, household, outlook).children)
}

// Whether `count` is just those whom the vendor serves.
pub spec fn is_count_for(
  count: Count,
  vendor: Vendor,
  households: [Household],
  outlook: Outlook,
) -> Bool {
  count.adults == adults_for(vendor, households, outlook)
    and count.children == children_for(vendor, households, outlook)
}

// The same, but nobody comes to an event that's called off.
pub spec fn is_turnout_for(
  count: Count,
  vendor: Vendor,
  households: [Household],
  called_off: Set<Event>,
  outlook: Outlook,
) -> Bool {
  if called_off.has(vendor.event) { return count == Count {} }
  is_count_for(count, vendor, households, outlook)
}

pub spec fn owed_for(
  vendor: Vendor,
  households: [Household],
  called_off: Set<Event>,
  outlook: Outlook,
) -> Int {
  if called_off.has(vendor.event) { return owed_if_called_off(vendor) }
  owed(vendor, adults_for(vendor, households, outlook), children_for(vendor, households, outlook))
}

pub spec fn steps_for(
  vendor: Vendor,
  households: [Household],
  called_off: Set<Event>,
  outlook: Outlook,
) -> Int {
  if called_off.has(vendor.event) { return steps(vendor, 0) }
  steps(vendor, adults_for(vendor, households, outlook) + children_for(vendor, households, outlook))
}

pub spec fn total_for(
  hired: [Vendor],
  households: [Household],
  called_off: Set<Event>,
  outlook: Outlook,
) -> Int {
  hired.sum(vendor => owed_for(vendor, households, called_off, outlook))
}

pub proof fn more_guests_never_cost_less(
  vendor: Vendor,
  adults: Int,
  children: Int,
  more_adults: Int,
  more_children: Int,
) {
  require 0 <= adults <= more_adults and 0 <= children <= more_children
  claim owed(vendor, adults, children) <= owed(vendor, more_adults, more_children)
}
