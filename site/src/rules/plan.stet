// The whole wedding. Other files can change its households and vendors only through the functions
// here, each of which has to keep the plan's claims.
import json { Json }
import time { Date }
import ./contract { is_turnout_for, paid_to }
import ./edits { merged }
import ./guests { Event, Household }
import ./payments { Payment, Sum, most_payments }
import ./vendors { Price, Vendor }

// The id of a household, a vendor or a payment that has yet to be put in a plan.
pub const no_id = 0

// No vendor's count can be more than this, so it always fits in a Guarantee.
const most_places = 1_000_000

pub data Details { title: Text = "Our wedding", date: Date? = none, budget: Price? = none }

pub fn Details.edited(self, seen: Details, typed: Details) -> Details {
  claim if typed == seen { result == self }
  claim if seen == self { result == typed }

  Details {
    title: merged(@title, seen.title, typed.title),
    date: merged(@date, seen.date, typed.date),
    budget: merged(@budget, seen.budget, typed.budget),
  }
}

// Why a change can't be made.
pub table Refusal   | reason: Str {
  gone              | "They're no longer in the plan, which another tab has changed."
  too_many          | "The list can't have over a million places across the three events."
  locks_changed     | "The guarantees have just changed, so look at them again."
  too_many_payments | "A vendor can't have over 24 payments, and a balance that's paid is one."
  paid_changed      | "Another tab has just changed what they've been paid, so check that first."
}

pub type Plan {
  pub details: Details = Details {},
  pub readonly today: Date,
  pub readonly households: List<Household> = [],
  pub readonly vendors: List<Vendor> = [],
  pub readonly called_off: Set<Event> = Set(),
  next_id: Size = 1,
}
  // A deadline that has passed is always locked, so no cancellation can slip in ahead of the lock.
  claim every vendor in @vendors {
    if vendor.deadline is :due(date) { date >= @today }
  }
  claim places(@households) <= most_places
  // No two households have the same id, and nor do two vendors.
  claim no_id < @next_id
  // allow(slow-guard): A wedding has hundreds of households at most.
  claim every i in 0..@households.size {
    no_id < @households[i].id < @next_id
      and every j in 0..i { @households[j].id != @households[i].id }
  }
  // allow(slow-guard): It has fewer vendors still.
  claim every i in 0..@vendors.size {
    no_id < @vendors[i].id < @next_id and every j in 0..i { @vendors[j].id != @vendors[i].id }
  }
  // Nor do two of a vendor's payments.
  // allow(slow-guard): Each vendor has 24 at most.
  claim every vendor in @vendors { are_numbered(vendor.payments, @next_id) }
  // Only a change to a vendor can touch a lock. This covers a method that's added later, too.
  claim every method except [put_vendor, remove_vendor] {
    every i, vendor in old @vendors {
      if vendor.deadline is :locked(_, _) {
        i < @vendors.size and @vendors[i] == Vendor { ..vendor, payments: @vendors[i].payments }
      }
    }
  }
  // No reply, passing day or change of terms touches a payment.
  claim every method except [
    add_payment,
    pay_balance,
    edit_payment,
    remove_payment,
    remove_vendor,
  ] {
    every i, vendor in old @vendors {
      i < @vendors.size and @vendors[i].id == vendor.id and @vendors[i].payments == vendor.payments
    }
  }
  claim every method except [move_to] { @today == old @today }
  claim every method except [set_called_off] { identical(@called_off, old @called_off) }
  // A tick or an open form may outlast its record, so no id is given out twice.
  claim every method { @next_id >= old @next_id }

pub Plan is Json

fn places(households: [Household]) -> Int { households.sum(household => household.places()) }

fn are_numbered(entered: [Payment], next_id: Int) -> Bool {
  every i in 0..entered.size {
    no_id < entered[i].id < next_id and every j in 0..i { entered[j].id != entered[i].id }
  }
}

pub fn Plan.new(today: Date) -> Plan { Plan { today } }

// The same wedding, with ids that `earlier` has never used, so that it can take that one's place.
// A payment keeps its id, since it's only ever found through its vendor's.
pub fn Plan.numbered_after(self, earlier: Plan) -> Plan {
  claim result.details == @details and result.today == @today
  claim identical(result.called_off, @called_off)
  claim result.households.size == @households.size and result.vendors.size == @vendors.size
  claim result.next_id >= earlier.next_id
  claim every i, household in result.households {
    household.id >= earlier.next_id
      and household == Household { ..@households[i], id: household.id }
  }

  claim every i, vendor in result.vendors {
    vendor.id >= earlier.next_id and vendor == Vendor { ..@vendors[i], id: vendor.id }
  }

  first_vendor = earlier.next_id + @households.size
  Plan {
    ..self,
    households: List.filled_by(@households.size, i => Household {
      ..@households[i],
      id: earlier.next_id + i,
    }),
    vendors: List.filled_by(@vendors.size, i => Vendor { ..@vendors[i], id: first_vendor + i }),
    next_id: max(first_vendor + @vendors.size, @next_id),
  }
}

// For a plan that Undo or Redo has brought back in place of `other`.
pub fn Plan.skip_ids_of(edit self, other: Plan) {
  claim identical(self, Plan { ..old self, next_id: @next_id }) and @next_id >= other.next_id

  @next_id = max(@next_id, other.next_id)
}

// Whether `after` is the same vendor, except that a deadline that has passed is locked, at the
// count of those who have said yes, or at nobody if its event is called off.
spec fn is_settled(after: Vendor, before: Vendor, wedding: Plan) -> Bool {
  if before.deadline is :due(date) and date < wedding.today {
    after.deadline is :locked(_, count)
      and is_turnout_for(count, before, wedding.households, wedding.called_off, :low)
      and after == Vendor { ..before, deadline: :locked(date, count) }
  } else {
    after == before
  }
}

fn lock_if_past(
  vendor: Vendor,
  households: [Household],
  called_off: Set<Event>,
  today: Date,
) -> Vendor {
  :due(date) = vendor.deadline else return vendor
  if date >= today { return vendor }
  Vendor { ..vendor, deadline: :locked(date, vendor.turnout(households, called_off, :low)) }
}

// The page may have been closed when a deadline passed. Nobody can have changed the list since, so
// the count that's locked now is the one that stood on that day.
pub fn Plan.move_to(edit self, today: Date) {
  claim @today == today and @households == old @households and @vendors.size == old @vendors.size
  claim @details == old @details
  claim every i, before in old @vendors { is_settled(@vendors[i], before, self) }

  // This runs whenever the page opens, so a panic would put the saved plan out of reach.
  claim never panics

  @vendors = @vendors.map(vendor => lock_if_past(vendor, @households, @called_off, today))
  @today = today
}

// The event's guests and vendors are left as they are, for when it's put back on.
pub fn Plan.set_called_off(edit self, event: Event, is_called_off: Bool) {
  claim identical(self, Plan { ..old self, called_off: @called_off })
  claim every other: Event {
    @called_off.has(other)
      == if other == event { is_called_off } else { (old @called_off).has(other) }
  }

  if is_called_off { @called_off.add(event) } else { @called_off.swap_remove(event) }
}

pub fn Plan.households_in(self, ids: Set<Int>) -> List<Household> {
  @households.filter(household => ids.has(household.id))
}

pub fn Plan.vendor(self, id: Int) -> Vendor? { @vendors.first_where(vendor => vendor.id == id) }

// The household is given a new id.
pub fn Plan.add_household(edit self, household: Household) {
  claim @vendors == old @vendors and @details == old @details
  claim succeeds == (places(old @households) + household.places() <= most_places)
  claim if fails {
    identical(self, old self)
  } else {
    @households == old @households + [Household { ..household, id: old @next_id }]
  }

  if places(@households) + household.places() > most_places { fail Refusal.too_many }
  @households.push(Household { ..household, id: @next_id })
  @next_id += 1
}

pub fn Plan.edit_household(edit self, seen: Household, typed: Household) {
  spec was = old @households
  claim @vendors == old @vendors and @details == old @details
  claim succeeds == any saved in was {
    saved.id == seen.id
      and places(was) - saved.places() + saved.edited(seen, typed).places() <= most_places
  }

  claim if fails {
    identical(self, old self)
  } else {
    @households
      == was.map(saved => if saved.id == seen.id { saved.edited(seen, typed) } else { saved })
  }

  at = @households.find_where(saved => saved.id == seen.id) else fail Refusal.gone
  edited = @households[at].edited(seen, typed)
  added = edited.places() - @households[at].places()
  if places(@households) + added > most_places { fail Refusal.too_many }
  @households[at] = edited
}

pub fn Plan.remove_households(edit self, ids: Set<Int>) {
  claim @vendors == old @vendors and @details == old @details
  claim @households == (old @households).filter(household => not ids.has(household.id))

  @households.retain(household => not ids.has(household.id))
}

// Gives these terms to the vendor that has this one's id, or to a new one if there's none. Payments
// aren't terms, so the vendor keeps those that the plan has for them.
pub fn Plan.put_vendor(edit self, vendor: Vendor) {
  spec was = old @vendors
  claim @households == old @households and @details == old @details
  claim if was.any(other => other.id == vendor.id) {
    @vendors.size == was.size
  } else {
    @vendors.size == was.size + 1
      and is_settled(@vendors[was.size], Vendor { ..vendor, id: old @next_id, payments: [] }, self)
  }

  claim every i, other in was {
    if other.id == vendor.id {
      is_settled(@vendors[i], Vendor { ..vendor, payments: other.payments }, self)
    } else {
      @vendors[i] == other
    }
  }

  settled = lock_if_past(vendor, @households, @called_off, @today)
  if @vendors.find_where(other => other.id == vendor.id) is some(at) {
    @vendors[at] = Vendor { ..settled, payments: copy @vendors[at].payments }
  } else {
    @vendors.push(Vendor { ..settled, id: @next_id, payments: [] })
    @next_id += 1
  }
}

pub fn Plan.remove_vendor(edit self, id: Int) {
  claim @households == old @households and @details == old @details
  claim @vendors == (old @vendors).filter(vendor => vendor.id != id)

  @vendors.retain(vendor => vendor.id != id)
}

// Whether the plans are the same, apart from one vendor's payments.
spec fn only_payments_differ(after: Plan, before: Plan, vendor_id: Int) -> Bool {
  after.households == before.households
    and after.details == before.details
    and after.vendors.size == before.vendors.size
    and every i, was in before.vendors {
      now = after.vendors[i]
      if was.id == vendor_id { now == Vendor { ..was, payments: now.payments } } else { now == was }
    }
}

// For a change that was decided on while the vendor had been paid `seen`.
pub fn Plan.confirm_paid(self, vendor_id: Int, seen: Int) {
  claim fails == any vendor in @vendors { vendor.id == vendor_id and paid_to(vendor) != seen }

  if @vendor(vendor_id) is some(vendor) and vendor.paid() != seen { fail Refusal.paid_changed }
}

// The payment is given a new id.
pub fn Plan.add_payment(edit self, vendor_id: Int, payment: Payment) {
  claim succeeds == any was in old @vendors { was.id == vendor_id and was.payments.size < 24 }
  claim if fails {
    identical(self, old self)
  } else {
    only_payments_differ(self, old self, vendor_id)
  }

  claim every i, was in old @vendors {
    if succeeds and was.id == vendor_id {
      @vendors[i].payments == was.payments + [Payment { ..payment, id: old @next_id }]
    }
  }

  at = @vendors.find_where(vendor => vendor.id == vendor_id) else fail Refusal.gone
  if @vendors[at].payments.size == most_payments { fail Refusal.too_many_payments }
  @vendors[at].payments.push(Payment { ..payment, id: @next_id })
  @next_id += 1
}

// The balance becomes an ordinary payment, which needs a date even if the balance had none.
pub fn Plan.pay_balance(edit self, vendor_id: Int, sum: Sum) {
  claim succeeds == any was in old @vendors { was.id == vendor_id and was.payments.size < 24 }
  claim if fails {
    identical(self, old self)
  } else {
    only_payments_differ(self, old self, vendor_id)
  }

  claim every i, was in old @vendors {
    due = was.balance_due else @details.date else @today
    if succeeds and was.id == vendor_id {
      @vendors[i].payments
        == was.payments + [Payment { id: old @next_id, due, amount: :fixed(sum), paid: sum }]
    }
  }

  due = (@vendor(vendor_id) else fail Refusal.gone).balance_date(@details.date) else @today
  @add_payment(vendor_id, Payment { id: no_id, due, amount: :fixed(sum), paid: sum })
}

pub fn Plan.edit_payment(edit self, vendor_id: Int, seen: Payment, typed: Payment) {
  claim succeeds == any was in old @vendors {
    was.id == vendor_id and was.payments.any(saved => saved.id == seen.id)
  }

  claim if fails {
    identical(self, old self)
  } else {
    only_payments_differ(self, old self, vendor_id)
  }

  claim every i, was in old @vendors {
    if succeeds and was.id == vendor_id {
      @vendors[i].payments
        == was.payments.map(it => if it.id == seen.id { it.edited(seen, typed) } else { it })
    }
  }

  at = @vendors.find_where(vendor => vendor.id == vendor_id) else fail Refusal.gone
  place = @vendors[at].payments.find_where(saved => saved.id == seen.id) else fail Refusal.gone
  @vendors[at].payments[place] = @vendors[at].payments[place].edited(seen, typed)
}

pub fn Plan.remove_payment(edit self, vendor_id: Int, id: Int) {
  claim only_payments_differ(self, old self, vendor_id)
  claim every i, was in old @vendors {
    if was.id == vendor_id {
      @vendors[i].payments == was.payments.filter(it => it.id != id)
    }
  }

  at = @vendors.find_where(vendor => vendor.id == vendor_id) else return
  @vendors[at].payments.retain(payment => payment.id != id)
}
