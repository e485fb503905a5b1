// What a plan costs, and how that would change with fewer guests or more.
import ./contract { adults_for, children_for, is_turnout_for, owed, owed_if_called_off, steps }
import ./guests { Count, Household, Outlook }
import ./plan { Plan }
import ./seating { Seating }
import ./vendors { Bill, Unit, Vendor }

// A vendor, and the guests that it's expecting.
pub data Line { vendor: Vendor, is_called_off: Bool, count: Count }

pub fn Line.new(vendor: Vendor, plan: Plan, outlook: Outlook) -> Line {
  Line {
    vendor,
    is_called_off: plan.called_off.has(vendor.event),
    count: vendor.turnout(plan.households, plan.called_off, outlook),
  }
}

pub fn Line.bill(self) -> Bill {
  claim result.total == owed_on(self)

  if @is_called_off { @vendor.bill_if_called_off() } else { @vendor.bill(@count) }
}

pub fn Line.total(self) -> Int { @bill().total }

pub spec fn owed_on(line: Line) -> Int {
  if line.is_called_off { return owed_if_called_off(line.vendor) }
  owed(line.vendor, line.count.adults, line.count.children)
}

// There's a line for each of the plan's vendors, in order.
pub data Estimate { outlook: Outlook, lines: List<Line> }

pub fn Estimate.new(plan: Plan, outlook: Outlook) -> Estimate {
  claim result.outlook == outlook and result.lines.size == plan.vendors.size
  claim every i, line in result.lines {
    line.vendor == plan.vendors[i]
      and line.is_called_off == plan.called_off.has(plan.vendors[i].event)
      and is_turnout_for(line.count, plan.vendors[i], plan.households, plan.called_off, outlook)
  }

  Estimate { outlook, lines: plan.vendors.map(vendor => Line(vendor, plan, outlook)) }
}

pub fn Estimate.total(self) -> Int {
  claim result == @lines.sum(owed_on)

  @lines.sum(line => line.total())
}

// What some guests mean to one vendor, as its counts without them and with them. Those are the same
// if its event is called off.
pub data Effect { vendor: Vendor, before: Count, after: Count }

pub spec fn rise(effect: Effect) -> Int {
  owed(effect.vendor, effect.after.adults, effect.after.children)
    - owed(effect.vendor, effect.before.adults, effect.before.children)
}

pub fn Effect.cost(self) -> Int {
  claim result == rise(self)

  @vendor.bill(@after).total - @vendor.bill(@before).total
}

// How many more tables or buses they need.
pub fn Effect.added_steps(self) -> Int {
  claim result
    == steps(@vendor, @after.adults + @after.children)
      - steps(@vendor, @before.adults + @before.children)

  Int(Seating.at(@vendor, @after)?.booked else 0) - (Seating.at(@vendor, @before)?.booked else 0)
}

// Money that's owed with or without some guests, and so pays for some of what they use.
pub table Cushion | label: Str {
  guarantee       | "guaranteed count"
  minimum         | "minimum spend"
  deposit         | "deposit"
}

pub fn Effect.cushion(self) -> Cushion? {
  (before, after) = (@vendor.bill(@before), @vendor.bill(@after))

  // A deposit covers whatever the others leave, so it has the last word on the price.
  if after.unused_deposit < before.unused_deposit { return :deposit }
  if after.unused_guarantee < before.unused_guarantee { return :guarantee }
  if after.unused_minimum < before.unused_minimum { return :minimum }
  none
}

pub fn added_units(effects: [Effect]) -> List<Unit> {
  claim every unit: Unit {
    result.has(unit) == any effect in effects {
      effect.vendor.rate is :per_step(step) and step.unit == unit and effect.added_steps() > 0
    }
  }

  Unit.all.filter(
    unit => effects.any(effect => effect.added_steps() > 0 and effect.vendor.step()?.unit == unit)
  )
}

pub fn total_cost(effects: [Effect]) -> Int {
  claim result == effects.sum(rise)

  effects.sum(effect => effect.cost())
}

// Leaves out the vendors that don't serve these guests.
pub fn without_unaffected(effects: [Effect]) -> List<Effect> {
  claim result.sum(rise) == effects.sum(rise)

  effects.filter(effect => effect.before != effect.after)
}

pub fn without_flat_fees(effects: [Effect]) -> List<Effect> {
  claim result.sum(rise) == effects.sum(rise)

  effects.filter(effect => effect.vendor.rate is not :flat(_))
}

fn Line.effect_of(self, chosen: [Household], outlook: Outlook) -> Effect {
  theirs = if @is_called_off { Count {} } else { @vendor.count(chosen, outlook) }
  Effect { vendor: @vendor, before: @count.minus(theirs), after: @count }
}

// `chosen` are some of the households that this estimate has counted. Only they are counted again,
// so it's cheap to call this for every row of the list.
pub fn Estimate.effects_of(self, chosen: [Household]) -> List<Effect> {
  claim result.size == @lines.size
  claim every i, effect in result {
    effect.vendor == @lines[i].vendor
      and effect.after == @lines[i].count
      and if @lines[i].is_called_off {
        effect.before == effect.after
      } else {
        effect.before.adults == effect.after.adults - adults_for(@lines[i].vendor, chosen, @outlook)
          and effect.before.children
            == effect.after.children - children_for(@lines[i].vendor, chosen, @outlook)
      }
  }

  @lines.map(line => line.effect_of(chosen, @outlook))
}

pub fn Estimate.saving(self, chosen: [Household]) -> Int {
  claim result == @lines.sum(owed_on) - @lines.sum(line => owed_without(line, chosen, @outlook))

  var saved = 0
  for line in @lines { saved += line.effect_of(chosen, @outlook).cost() }
  saved
}

pub spec fn owed_without(line: Line, chosen: [Household], outlook: Outlook) -> Int {
  if line.is_called_off { return owed_if_called_off(line.vendor) }
  owed(
    line.vendor,
    line.count.adults - adults_for(line.vendor, chosen, outlook),
    line.count.children - children_for(line.vendor, chosen, outlook),
  )
}
