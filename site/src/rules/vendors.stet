// A vendor's terms, and the bill that they give for a count of guests. Money is in cents.
import json { Json }
import time { Date }
import ./contract
import ./guests { Count, Crowd, Event, Heads, Household, Name, Outlook, head_count }
import ./payments { Payments }

// Up to a million dollars, which keeps every total far from overflowing.
pub type Price = Int where 0 <= it <= 1_000_000_00
pub type Seats = Int where 1 <= it <= 200, "must be a whole number from 1 to 200"

// A service charge, in hundredths of a percent.
pub type ServiceRate = Int where 0 <= it <= 10_000

// In thousandths of a percent.
pub type TaxRate = Int where 0 <= it <= 100_000

pub table Unit | one: Str | many: Str | title: Str | user: Str {
  table        | "table"  | "tables"  | "Table"    | "guest"
  bus          | "bus"    | "buses"   | "Bus"      | "rider"
}

// Something that's hired whole, however few of its seats are taken.
pub data Step { unit: Unit, seats: Seats, price: Price }

pub type Rate = per_head(adult: Price, child: Price) | per_step(Step) | flat(Price)

pub type Guarantee = Count where it.adults <= 1_000_000 and it.children <= 1_000_000

// Counts can fall until the end of the deadline's day. After that it's locked, at the count that
// the vendor was guaranteed.
pub type Deadline = open | due(Date) | locked(Date, Guarantee)

pub data Vendor {
  key id: Int,
  name: Name,
  event: Event,
  rate: Rate,
  minimum: Price = 0,
  service_rate: ServiceRate = 0,
  tax_rate: TaxRate = 0,
  is_service_taxed: Bool = true,
  deadline: Deadline = :open,
  // Without this, the balance is due on the wedding day.
  balance_due: Date? = none,
  payments: Payments = [],
}

pub Vendor is Json

pub data Bill {
  // What the guests who are coming use.
  usage: Int = 0,
  // What's charged for places that were guaranteed and aren't used.
  unused_guarantee: Int = 0,
  // What it then takes to reach the minimum spend.
  unused_minimum: Int = 0,
  service: Int = 0,
  tax: Int = 0,
  // What all of that falls short of the non-refundable money that has been paid.
  unused_deposit: Int,
  total: Int,
}

pub fn Step.needed_for(self, heads: Heads) -> Heads {
  // There's room for everyone, and there wouldn't be with one fewer.
  claim result * @seats >= heads
  claim (result - 1) * @seats < heads

  heads.ceil_div(@seats)
}

pub fn Rate.charge(self, count: Count) -> Int {
  match self {
    :per_head(adult, child) => count.adults * adult + count.children * child
    :per_step(step) => step.needed_for(count.heads()) * step.price
    :flat(price) => price
  }
}

pub fn Deadline.date(self) -> Date? {
  match self {
    :open => none
    :due(date) | :locked(date, _) => date
  }
}

pub fn Vendor.step(self) -> Step? {
  if @rate is :per_step(step) { step } else { none }
}

pub fn Vendor.guarantee(self) -> Count? {
  if @deadline is :locked(_, count) { count } else { none }
}

pub fn Vendor.paid(self) -> Int {
  claim result == contract.paid_to(self)

  @payments.sum(payment => Int(payment.paid else 0))
}

fn Vendor.deposit(self) -> Int {
  claim result == contract.kept_by(self)

  @payments.sum(payment => if payment.is_refundable { 0 } else { Int(payment.paid else 0) })
}

pub fn Vendor.balance_date(self, wedding_day: Date?) -> Date? {
  if @balance_due is none { wedding_day } else { @balance_due }
}

pub fn Vendor.crowd(self) -> Crowd { Crowd { event: @event, riders_only: @step()?.unit == :bus } }

// Those whom the vendor serves if its event is on.
pub fn Vendor.count(self, households: [Household], outlook: Outlook) -> Count {
  claim contract.is_count_for(result, self, households, outlook)

  head_count(households, @crowd(), outlook)
}

pub fn Vendor.turnout(
  self,
  households: [Household],
  called_off: Set<Event>,
  outlook: Outlook,
) -> Count {
  claim contract.is_turnout_for(result, self, households, called_off, outlook)

  if called_off.has(@event) { Count {} } else { @count(households, outlook) }
}

// A deadline that passes while the event is called off locks at nobody, which mustn't bring back
// the vendor's fee or minimum.
pub fn Vendor.has_guaranteed_guests(self) -> Bool { (@guarantee()?.heads() else 0) > 0 }

pub fn Vendor.bill(self, count: Count) -> Bill {
  claim result.total == contract.owed(self, count.adults, count.children)
  spec before_service = result.usage + result.unused_guarantee + result.unused_minimum
  claim result.total == before_service + result.service + result.tax + result.unused_deposit
  claim result.usage >= 0 and result.unused_guarantee >= 0
  claim result.unused_minimum >= 0 and result.service >= 0 and result.tax >= 0
  claim result.unused_deposit >= 0
  claim before_service >= @minimum

  // A deposit only ever raises the bill to itself.
  claim if result.unused_deposit > 0 { result.total == contract.kept_by(self) }

  // The tables or buses that are paid for are whole ones, and seat everyone.
  claim if @rate is :per_step(step) {
    any units: Int {
      result.usage == units * step.price and units * step.seats >= count.adults + count.children
    }
  }

  usage = @rate.charge(count)
  owed = if @guarantee() is some(guarantee) { max(usage, @rate.charge(guarantee)) } else { usage }
  spend = max(owed, @minimum)
  service = (spend * @service_rate + 5_000) / 10_000  // Half a cent rounds up.
  tax = tax_on(if @is_service_taxed { spend + service } else { spend }, @tax_rate)
  charged = spend + service + tax
  total = max(charged, @deposit())
  Bill {
    usage,
    unused_guarantee: owed - usage,
    unused_minimum: spend - owed,
    service,
    tax,
    unused_deposit: total - charged,
    total,
  }
}

pub fn Vendor.bill_if_called_off(self) -> Bill {
  claim result.total == contract.owed_if_called_off(self)
  claim if @has_guaranteed_guests() {
    result == @bill(Count {})
  } else {
    result == Bill { unused_deposit: result.total, total: result.total }
  }

  if @has_guaranteed_guests() { return @bill(Count {}) }
  Bill { unused_deposit: @deposit(), total: @deposit() }
}

// Whole thousands of dollars are taxed apart, since the largest bill times a rate would overflow.
fn tax_on(cents: Int, rate: TaxRate) -> Int {
  require cents >= 0
  claim result == (cents * rate + 50_000) / 100_000

  cents / 100_000 * rate + (cents % 100_000 * rate + 50_000) / 100_000
}

// However many cancel, a locked vendor is paid at least what the guaranteed guests would have cost.
pub proof fn guarantee_is_a_floor(vendor: Vendor, count: Count) {
  claim if vendor.deadline is :locked(_, guarantee) {
    vendor.bill(count).total >= Vendor { ..vendor, deadline: :open }.bill(guarantee).total
  }
}
