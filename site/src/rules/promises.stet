// The rules that compare one plan's totals with another's. They're proved, and never run.
import ./accounts { Account }
import ./contract {
  adults_for, children_for, more_guests_never_cost_less, owed_for, served_by, steps_for, total_for,
}
import ./estimate { Estimate, owed_without, rise, total_cost }
import ./guests { Count, Event, Household, Outlook }
import ./newcomer { Newcomer, Place, owed_with }
import ./plan { Plan }
import ./schedule { Schedule, adds_up }
import ./vendors { Vendor }

// The saving that's shown for a selection is the change from actually removing it.
pub proof fn saving_is_real(plan: Plan, ids: Set<Int>, outlook: Outlook) {
  spec whole = Estimate(plan, outlook)
  spec chosen = plan.households_in(ids)
  spec after = after_removing(plan, ids)
  claim if whole.saving(chosen) returns shown and whole.total() returns total {
    shown == total - Estimate(after, outlook).total()
  }

  total_is_as_contracted(after, outlook)
  prove every i, vendor in plan.vendors {
    owed_without(whole.lines[i], chosen, outlook)
      == owed_for(vendor, after.households, plan.called_off, outlook)
  } by {
    counts_split(vendor, plan.households, ids, outlook)
  }

  // Each vendor's bill agrees, so their sums do.
  sums_match(
    whole.lines,
    plan.vendors,
    line => owed_without(line, chosen, outlook),
    vendor => owed_for(vendor, after.households, plan.called_off, outlook),
  )
}

pub proof fn lines_add_up_to_the_saving(whole: Estimate, chosen: [Household]) {
  claim if whole.effects_of(chosen) returns effects and whole.saving(chosen) returns saved {
    effects.sum(rise) == saved
  }
}

// Each vendor's line has the money, and the tables or buses, that removing the selection frees.
pub proof fn lines_are_real(plan: Plan, ids: Set<Int>, outlook: Outlook, at: Size) {
  require at < plan.vendors.size

  spec whole = Estimate(plan, outlook)
  spec chosen = plan.households_in(ids)
  spec rest = after_removing(plan, ids).households
  spec vendor = plan.vendors[at]
  spec bill = owed_for(vendor, plan.households, plan.called_off, outlook)
  spec booked = steps_for(vendor, plan.households, plan.called_off, outlook)
  claim if whole.effects_of(chosen) returns effects {
    effects[at].vendor == vendor
      and effects[at].cost() == bill - owed_for(vendor, rest, plan.called_off, outlook)
      and effects[at].added_steps() == booked - steps_for(vendor, rest, plan.called_off, outlook)
  }

  // Removing guests never costs more, and never saves what would be owed even if nobody came.
  claim if whole.effects_of(chosen) returns effects {
    0 <= effects[at].cost() <= bill - owed_for(vendor, [], plan.called_off, outlook)
  }

  counts_split(vendor, plan.households, ids, outlook)
  (adults, children) = (adults_for(vendor, rest, outlook), children_for(vendor, rest, outlook))
  more_guests_never_cost_less(vendor, 0, 0, adults, children)
  more_guests_never_cost_less(
    vendor,
    adults,
    children,
    adults_for(vendor, plan.households, outlook),
    children_for(vendor, plan.households, outlook),
  )
}

// The grid prices each row by itself, which is the same as selecting just that household.
pub proof fn a_row_is_a_selection(plan: Plan, at: Size) {
  require at < plan.households.size
  claim plan.households_in(Set.of([plan.households[at].id])) == [plan.households[at]]
}

// The price of the guest at `place` is what putting them on the list would add to the total, once
// those before them were on it.
pub proof fn price_of_a_guest_is_real(plan: Plan, guest: Newcomer, place: Place, outlook: Outlook) {
  spec base = Estimate(plan, outlook)
  spec before = with_guests(plan.households, guest, place - 1)
  spec after = with_guests(plan.households, guest, place)
  claim if guest.effects(base, place) returns effects {
    total_cost(effects)
      == total_for(plan.vendors, after, plan.called_off, outlook)
        - total_for(plan.vendors, before, plan.called_off, outlook)
  }

  prove every i, vendor in plan.vendors {
    owed_with(base.lines[i], guest, place, outlook)
        == owed_for(vendor, after, plan.called_off, outlook)
      and owed_with(base.lines[i], guest, place - 1, outlook)
        == owed_for(vendor, before, plan.called_off, outlook)
  } by {
    // These are the vendor's counts with this guest.
    counts_grow(vendor, plan.households, guest, place, outlook)

    // And these are without.
    counts_grow(vendor, plan.households, guest, place - 1, outlook)
  }

  sum_of_differences(
    base.lines,
    plan.vendors,
    line => owed_with(line, guest, place, outlook) - owed_with(line, guest, place - 1, outlook),
    vendor => owed_for(vendor, after, plan.called_off, outlook),
    vendor => owed_for(vendor, before, plan.called_off, outlook),
  )
}

pub proof fn total_is_as_contracted(plan: Plan, outlook: Outlook) {
  claim Estimate(plan, outlook).total()
    == total_for(plan.vendors, plan.households, plan.called_off, outlook)
}

// The figures at the top of the Payments tab come to the total.
pub proof fn payments_come_to_the_total(plan: Plan, outlook: Outlook) {
  claim if Schedule(plan) returns listed {
    listed.paid() + listed.still_to_pay().at(outlook) - listed.refunds().at(outlook)
      == total_for(plan.vendors, plan.households, plan.called_off, outlook)
  }

  if Schedule(plan) returns listed { accounts_add_up(listed.accounts, plan.vendors, plan) }
}

pub proof fn low_is_never_above_high(plan: Plan) {
  claim Estimate(plan, :low).total() <= Estimate(plan, :high).total()

  total_is_as_contracted(plan, :low)
  total_is_as_contracted(plan, :high)  // So it's enough to compare the contract's totals.
  totals_follow_counts(plan.vendors, plan.called_off, plan.households, :low, plan.households, :high)
}

// As replies arrive, the low total never falls and the high total never rises.
pub proof fn replies_narrow_the_range(before: Plan, after: Plan, outlook: Outlook) {
  require identical(after.vendors, before.vendors)
    and identical(after.called_off, before.called_off)
    and after.households.size == before.households.size
  require every i, household in before.households {
    has_only_replied(household, after.households[i])
  }

  spec was = Estimate(before, outlook).total()
  spec now = Estimate(after, outlook).total()
  claim if outlook == :low { now >= was } else { now <= was }

  total_is_as_contracted(before, outlook)
  total_is_as_contracted(after, outlook)  // So it's enough to compare the contract's totals.
  totals_follow_counts(
    before.vendors, before.called_off, before.households, :low, after.households, :low,
  )
  totals_follow_counts(
    before.vendors, before.called_off, after.households, :high, before.households, :high,
  )
}

// Calling off an event, or putting it back on, changes no bill of another event's vendors.
pub proof fn other_events_keep_their_bills(
  plan: Plan,
  event: Event,
  is_called_off: Bool,
  outlook: Outlook,
  at: Size,
) {
  require at < plan.vendors.size and plan.vendors[at].event != event

  spec was = Estimate(plan, outlook).lines[at]
  spec now = Estimate(after_switching(plan, event, is_called_off), outlook).lines[at]
  claim now == was
}

// Every figure is worked out from the plan, which holds every reply and payment.
pub proof fn putting_it_back_restores_the_plan(plan: Plan, event: Event) {
  require not plan.called_off.has(event)
  claim after_switching(after_switching(plan, event, true), event, false) == plan
}

// Calling off an event never costs the couple more, and never takes from a vendor what a guarantee
// or a deposit has promised them. With neither, they're owed nothing.
pub proof fn calling_off_is_fair(plan: Plan, outlook: Outlook, at: Size) {
  require at < plan.vendors.size

  spec vendor = plan.vendors[at]
  spec was = Estimate(plan, outlook).lines[at]
  spec now = Estimate(after_switching(plan, vendor.event, true), outlook).lines[at]
  claim now.count == Count {}
  claim contract.kept_by(vendor) <= now.total() <= was.total()
  claim if vendor.deadline is :locked(_, guarantee) and guarantee != Count {} {
    now.total() >= Vendor { ..vendor, deadline: :open }.bill(guarantee).total
  } else {
    now.total() == contract.kept_by(vendor)
  }
}

fn after_switching(plan: Plan, event: Event, is_called_off: Bool) -> Plan {
  var after = plan
  after.set_called_off(event, is_called_off)
  after
}

fn after_removing(plan: Plan, ids: Set<Int>) -> Plan {
  var after = plan
  after.remove_households(ids)
  after
}

spec fn with_guests(households: [Household], guest: Newcomer, number: Int) -> [Household] {
  if number <= 0 {
    households
  } else {
    with_guests(households, guest, number - 1) + [guest.household()]
  }
}

// Whether `after` is the same household, apart from unknown replies that have come in.
spec fn has_only_replied(before: Household, after: Household) -> Bool {
  after.rides_shuttle == before.rides_shuttle and every event: Event {
    (was, now) = (before.party(event), after.party(event))
    now.adults == was.adults
      and now.children == was.children
      and (was.reply == :unknown or now.reply == was.reply)
  }
}

proof fn totals_follow_counts(
  hired: [Vendor],
  called_off: Set<Event>,
  few: [Household],
  few_outlook: Outlook,
  many: [Household],
  many_outlook: Outlook,
) {
  require few.size == many.size
  require every vendor in hired {
    every i, household in few {
      fewer = served_by(vendor, household, few_outlook)
      more = served_by(vendor, many[i], many_outlook)
      fewer.adults <= more.adults and fewer.children <= more.children
    }
  }

  claim total_for(hired, few, called_off, few_outlook)
    <= total_for(hired, many, called_off, many_outlook)

  prove every vendor in hired {
    owed_for(vendor, few, called_off, few_outlook)
      <= owed_for(vendor, many, called_off, many_outlook)
  } by {
    sums_in_order(
      few,
      many,
      it => served_by(vendor, it, few_outlook).adults,
      it => served_by(vendor, it, many_outlook).adults,
    )

    // The same goes for children.
    sums_in_order(
      few,
      many,
      it => served_by(vendor, it, few_outlook).children,
      it => served_by(vendor, it, many_outlook).children,
    )
  }
}

proof fn accounts_add_up(all: [Account], hired: [Vendor], plan: Plan) {
  require all.size == hired.size
  require every i, account in all { account.vendor == hired[i] and adds_up(account, plan) }

  spec paid = all.sum(account => contract.paid_to(account.vendor))
  spec dues = all.flat_map(account => account.dues)
  claim paid + dues.sum(due => due.amount.low) - all.sum(account => account.refund.low)
    == total_for(hired, plan.households, plan.called_off, :low)
  claim paid + dues.sum(due => due.amount.high) - all.sum(account => account.refund.high)
    == total_for(hired, plan.households, plan.called_off, :high)

  if all.size > 0 {
    accounts_add_up(all[..all.size - 1], hired[..hired.size - 1], plan)
  }
}

proof fn counts_split(vendor: Vendor, households: [Household], ids: Set<Int>, outlook: Outlook) {
  spec chosen = households.filter(household => ids.has(household.id))
  spec rest = households.filter(household => not ids.has(household.id))
  claim adults_for(vendor, households, outlook)
    == adults_for(vendor, chosen, outlook) + adults_for(vendor, rest, outlook)
  claim children_for(vendor, households, outlook)
    == children_for(vendor, chosen, outlook) + children_for(vendor, rest, outlook)
}

proof fn counts_grow(
  vendor: Vendor,
  households: [Household],
  guest: Newcomer,
  number: Int,
  outlook: Outlook,
) {
  require number >= 0

  spec one = served_by(vendor, guest.household(), outlook)
  spec grown = with_guests(households, guest, number)
  claim adults_for(vendor, grown, outlook)
    == adults_for(vendor, households, outlook) + number * one.adults
  claim children_for(vendor, grown, outlook)
    == children_for(vendor, households, outlook) + number * one.children

  if number > 0 { counts_grow(vendor, households, guest, number - 1, outlook) }
}

proof fn sums_in_order<T: Exact>(xs: [T], ys: [T], f: fn(T) -> Int, g: fn(T) -> Int) {
  require xs.size == ys.size and every i, x in xs { 0 <= f(x) <= g(ys[i]) }
  claim 0 <= xs.sum(f) <= ys.sum(g)

  if xs.size > 0 { sums_in_order(xs[..xs.size - 1], ys[..ys.size - 1], f, g) }
}

proof fn sums_match<X: Exact, Y: Exact>(xs: [X], ys: [Y], f: fn(X) -> Int, g: fn(Y) -> Int) {
  require xs.size == ys.size and every i, x in xs { f(x) == g(ys[i]) }
  claim xs.sum(f) == ys.sum(g)

  if xs.size > 0 { sums_match(xs[..xs.size - 1], ys[..ys.size - 1], f, g) }
}

proof fn sum_of_differences<X: Exact, Y: Exact>(
  xs: [X],
  ys: [Y],
  difference: fn(X) -> Int,
  more: fn(Y) -> Int,
  less: fn(Y) -> Int,
) {
  require xs.size == ys.size and every i, x in xs { difference(x) == more(ys[i]) - less(ys[i]) }
  claim xs.sum(difference) == ys.sum(more) - ys.sum(less)

  if xs.size > 0 {
    sum_of_differences(xs[..xs.size - 1], ys[..ys.size - 1], difference, more, less)
  }
}
