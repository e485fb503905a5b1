// A vendor's terms while they're being typed, when any of them may be blank.
import time { Date }
import ./contract { adults_for, children_for, is_count_for, served_by }
import ./decimals { Dollars, Hundredths, ServicePercent, TaxPercent, Thousandths }
import ./edits { merged }
import ./guests { Count, Crowd, Event, Household, Name, head_count }
import ./plan { Plan, Refusal, no_id }
import ./vendors { Deadline, Rate, Seats, Step, Unit, Vendor }

pub type Promised = Int where 0 <= it <= 1_000_000, "Enter a number of guests."

pub table Basis | label: Str        | price_label: Str  | unit: Unit? {
  head          | "Per head"        | "Price per adult" | none
  table         | "Per table"       | "Price per table" | Unit.table
  bus           | "Per shuttle bus" | "Price per bus"   | Unit.bus
  flat          | "Flat fee"        | "Fee"             | none
}

pub data Draft {
  id: Int = no_id,
  name: Text = "",
  event: Event = :reception,
  basis: Basis = :head,
  price: Dollars? = none,
  child_price: Dollars? = none,
  seats: Seats? = none,
  minimum: Dollars? = none,
  service: ServicePercent? = none,
  tax: TaxPercent? = none,
  is_service_taxed: Bool = true,
  due: Date? = none,
  guaranteed_adults: Promised? = none,
  guaranteed_children: Promised? = none,
  balance_due: Date? = none,
}

pub fn Draft.new(vendor: Vendor) -> Draft {
  (basis, price) = match vendor.rate {
    :per_head(adult, _) => (Basis.head, adult)
    :per_step(step) => (if step.unit == :bus { Basis.bus } else { Basis.table }, step.price)
    :flat(fee) => (Basis.flat, fee)
  }

  Draft {
    id: vendor.id,
    name: vendor.name,
    event: vendor.event,
    basis,
    price: Hundredths.units(price),
    child_price: if vendor.rate is :per_head(_, child) { Hundredths.units(child) } else { none },
    seats: vendor.step()?.seats,
    minimum: if vendor.minimum > 0 { Hundredths.units(vendor.minimum) } else { none },
    service: if vendor.service_rate > 0 { Hundredths.units(vendor.service_rate) } else { none },
    tax: if vendor.tax_rate > 0 { Thousandths.units(vendor.tax_rate) } else { none },
    is_service_taxed: vendor.is_service_taxed,
    due: vendor.deadline.date(),
    guaranteed_adults: vendor.guarantee()?.adults,
    guaranteed_children: vendor.guarantee()?.children,
    balance_due: vendor.balance_due,
  }
}

// This is none while something that's needed is blank.
pub fn Draft.vendor(self, wedding: Plan) -> Vendor? {
  claim if result is some(vendor) {
    vendor.id == @id and has_right_deadline(vendor, self, wedding)
  }

  claim if result is some(vendor) { has_typed_terms(vendor, self) }
  claim (result is none)
    == (@name.trim().is_blank() or @price is none or (@basis is :table | :bus and @seats is none))

  Vendor {
    id: @id,
    name: try Name.of(@name.trim()),
    event: @event,
    rate: try @rate(),
    minimum: @minimum?.units else 0,
    service_rate: @service?.units else 0,
    tax_rate: @tax?.units else 0,
    is_service_taxed: @is_service_taxed,
    deadline: @deadline(wedding),
    balance_due: @balance_due,
  }
}

spec fn has_typed_terms(vendor: Vendor, draft: Draft) -> Bool {
  price = draft.price?.units else return false
  has_rate = match vendor.rate {
    :per_head(adult, child) =>
      draft.basis == :head and adult == price and child == (draft.child_price?.units else price)
    :per_step(step) => (draft.basis, step.unit) is (:table, :table) | (:bus, :bus)
      and step.price == price
      and step.seats == draft.seats
    :flat(fee) => draft.basis == :flat and fee == price
  }

  has_rate
    and vendor.event == draft.event
    and vendor.minimum == (draft.minimum?.units else 0)
    and vendor.service_rate == (draft.service?.units else 0)
    and vendor.tax_rate == (draft.tax?.units else 0)
    and vendor.is_service_taxed == draft.is_service_taxed
    and vendor.balance_due == draft.balance_due
}

// What the form has to make of its date and its guarantee.
spec fn has_right_deadline(vendor: Vendor, draft: Draft, wedding: Plan) -> Bool {
  date = draft.due else return vendor.deadline == :open
  was = wedding.vendors.first_where(saved => saved.id == draft.id)?.deadline
  is_locked = date < wedding.today or (was is some(:locked(locked_on, _)) and locked_on == date)
  if not is_locked { return vendor.deadline == :due(date) }

  (adults, children) = if was is some(:locked(_, kept)) {
    (Int(kept.adults), Int(kept.children))
  } else if wedding.called_off.has(vendor.event) {
    (0, 0)
  } else {
    (adults_for(vendor, wedding.households, :low), children_for(vendor, wedding.households, :low))
  }

  vendor.deadline is :locked(day, count)
    and day == date
    and count.adults == (draft.guaranteed_adults else adults)
    and count.children == (draft.guaranteed_children else children)
}

// The vendor's terms as they're now saved, with what has been typed since the form showed `seen`.
pub fn Draft.brought_up_to_date(self, seen: Draft, wedding: Plan) -> Draft {
  claim fails == (@id != no_id and not wedding.vendors.any(vendor => vendor.id == @id))

  if @id == no_id { return self }
  Draft(wedding.vendor(@id) else fail Refusal.gone).edited(seen, self)
}

fn Draft.edited(self, seen: Draft, typed: Draft) -> Draft {
  claim if typed == seen { result == self }
  claim if seen == self and typed.id == @id { result == typed }

  // A price that was typed for a head is never charged for a table, and so on.
  claim if typed.price != seen.price { result.basis == typed.basis and result.price == typed.price }

  priced = if typed.basis != @basis and typed.prices() != seen.prices() { typed } else { self }
  Draft {
    id: @id,
    name: merged(@name, seen.name, typed.name),
    event: merged(@event, seen.event, typed.event),
    basis: priced.basis,
    price: merged(priced.price, seen.price, typed.price),
    child_price: merged(priced.child_price, seen.child_price, typed.child_price),
    seats: merged(priced.seats, seen.seats, typed.seats),
    minimum: merged(@minimum, seen.minimum, typed.minimum),
    service: merged(@service, seen.service, typed.service),
    tax: merged(@tax, seen.tax, typed.tax),
    is_service_taxed: merged(@is_service_taxed, seen.is_service_taxed, typed.is_service_taxed),
    due: merged(@due, seen.due, typed.due),
    guaranteed_adults: merged(@guaranteed_adults, seen.guaranteed_adults, typed.guaranteed_adults),
    guaranteed_children: merged(
      @guaranteed_children, seen.guaranteed_children, typed.guaranteed_children,
    ),
    balance_due: merged(@balance_due, seen.balance_due, typed.balance_due),
  }
}

fn Draft.prices(self) -> (Basis, Dollars?, Dollars?, Seats?) {
  (@basis, @price, @child_price, @seats)
}

// Whatever else is changed in a vendor's form, and however long ago it was opened, the deadline and
// the guarantee stay as they're now saved.
pub proof fn other_terms_leave_the_deadline_alone(
  wedding: Plan,
  at: Size,
  seen: Draft,
  typed: Draft,
) {
  require at < wedding.vendors.size

  spec saved = wedding.vendors[at]

  require typed.id == saved.id and typed.due == seen.due
  require typed.guaranteed_adults == seen.guaranteed_adults
    and typed.guaranteed_children == seen.guaranteed_children

  claim if typed.brought_up_to_date(seen, wedding) returns draft
      and draft.vendor(wedding) is some(vendor) {
    vendor.deadline == saved.deadline
  }
}

fn Draft.rate(self) -> Rate? {
  price = (try @price).units
  if @basis.unit is some(unit) { return :per_step(Step { unit, seats: try @seats, price }) }
  if @basis == :flat { :flat(price) } else { :per_head(price, @child_price?.units else price) }
}

// A lock is only lifted by clearing its date, or by moving that to today or later.
pub fn Draft.deadline(self, wedding: Plan) -> Deadline {
  date = @due else return :open
  keeps_lock = wedding.vendor(@id)?.deadline is some(:locked(locked_on, _)) and locked_on == date
  if date >= wedding.today and not keeps_lock { return :due(date) }

  standing = @standing_guarantee(wedding)
  :locked(date, Count {
    adults: @guaranteed_adults else standing.adults,
    children: @guaranteed_children else standing.children,
  })
}

// What a guarantee that's left blank stands for.
pub fn Draft.standing_guarantee(self, wedding: Plan) -> Count {
  if wedding.vendor(@id)?.guarantee() is some(kept) { return kept }
  if wedding.called_off.has(@event) { return Count {} }
  head_count(wedding.households, @crowd(), :low)
}

// A guarantee that was given for the guests `before`, and would be kept for those `after`.
pub data Carryover { before: Crowd, after: Crowd, said_yes: Count }

pub fn Draft.carryover(self, wedding: Plan) -> Carryover? {
  spec was = wedding.vendors.first_where(vendor => vendor.id == @id)
  claim if result is some(carried) and @vendor(wedding) is some(vendor) {
    was?.deadline is some(:locked(_, _))
      and vendor.deadline is :locked(_, _)
      and was?.crowd() == carried.before
      and vendor.crowd() == carried.after
      and carried.before != carried.after
      and is_count_for(carried.said_yes, vendor, wedding.households, :low)
  }

  // No guarantee passes to other guests without one.
  claim if result is none
      and was is some(earlier)
      and @vendor(wedding) is some(vendor)
      and earlier.deadline is :locked(_, _)
      and vendor.deadline is :locked(_, _) {
    every household: Household {
      served_by(vendor, household, :low) == served_by(earlier, household, :low)
    }
  }

  saved = try wedding.vendor(@id)
  stays_locked = saved.deadline is :locked(_, _) and @deadline(wedding) is :locked(_, _)
  if not stays_locked or saved.crowd() == @crowd() { return none }
  Carryover {
    before: saved.crowd(),
    after: @crowd(),
    said_yes: head_count(wedding.households, @crowd(), :low),
  }
}

fn Draft.crowd(self) -> Crowd { Crowd { event: @event, riders_only: @basis == :bus } }
