// A vendor's terms while they're being typed, when any of them may be blank.
import time { Date }
import ./guests { Count, Crowd, Event, Name, head_count }
import ./plan { Plan, no_id }
import ./vendors { Deadline, Rate, Seats, Step, Unit, Vendor }

pub type Hundredths = Decimal(2)
pub type Dollars = Hundredths where 0 <= it <= 1_000_000, "Enter an amount from 0 to 1,000,000."
pub type Percent = Hundredths where 0 <= it <= 100, "Enter a percentage from 0 to 100."
pub type Promised = Int where 0 <= it <= 1_000_000, "Enter a number of guests."

pub table Basis | label: Str        | price_label: Str  | unit: Unit? {
  head          | "Per head"        | "Price per adult" | none
  table         | "Per table"       | "Price per table" | Unit.table
  bus           | "Per shuttle bus" | "Price per bus"   | Unit.bus
  flat          | "Flat fee"        | "Fee"             | none
}

pub data Draft {
  id: Int = no_id,
  name: Text = "",
  event: Event = :reception,
  basis: Basis = :head,
  price: Dollars? = none,
  child_price: Dollars? = none,
  seats: Seats? = none,
  minimum: Dollars? = none,
  service: Percent? = none,
  due: Date? = none,
  guaranteed_adults: Promised? = none,
  guaranteed_children: Promised? = none,
}

pub fn Draft.new(vendor: Vendor) -> Draft {
  (basis, price) = match vendor.rate {
    :per_head(adult, _) => (Basis.head, adult)
    :per_step(step) => (if step.unit == :bus { Basis.bus } else { Basis.table }, step.price)
    :flat(fee) => (Basis.flat, fee)
  }

  Draft {
    id: vendor.id,
    name: vendor.name,
    event: vendor.event,
    basis,
    price: Hundredths.units(price),
    child_price: if vendor.rate is :per_head(_, child) { Hundredths.units(child) } else { none },
    seats: vendor.step()?.seats,
    minimum: if vendor.minimum > 0 { Hundredths.units(vendor.minimum) } else { none },
    service: if vendor.service_rate > 0 { Hundredths.units(vendor.service_rate) } else { none },
    due: vendor.deadline.date(),
    guaranteed_adults: vendor.guarantee()?.adults,
    guaranteed_children: vendor.guarantee()?.children,
  }
}

// This is none while something that's needed is blank.
pub fn Draft.vendor(self, wedding: Plan) -> Vendor? {
  Vendor {
    id: @id,
    name: try Name.of(@name.trim()),
    event: @event,
    rate: try @rate(),
    minimum: @minimum?.units else 0,
    service_rate: @service?.units else 0,
    deadline: @deadline(wedding),
  }
}

fn Draft.rate(self) -> Rate? {
  price = (try @price).units
  if @basis.unit is some(unit) { return :per_step(Step { unit, seats: try @seats, price }) }
  if @basis == :flat { :flat(price) } else { :per_head(price, @child_price?.units else price) }
}

// A lock is only lifted by clearing its date, or by moving that to today or later.
pub fn Draft.deadline(self, wedding: Plan) -> Deadline {
  date = @due else return :open
  keeps_lock = @saved_in(wedding)?.deadline is some(:locked(locked_on, _)) and locked_on == date
  if date >= wedding.today and not keeps_lock { return :due(date) }

  standing = @standing_guarantee(wedding)
  :locked(date, Count {
    adults: @guaranteed_adults else standing.adults,
    children: @guaranteed_children else standing.children,
  })
}

// What a guarantee that's left blank stands for.
pub fn Draft.standing_guarantee(self, wedding: Plan) -> Count {
  crowd = Crowd { event: @event, riders_only: @basis == :bus }
  @saved_in(wedding)?.guarantee() else head_count(wedding.households, crowd, :low)
}

fn Draft.saved_in(self, wedding: Plan) -> Vendor? {
  wedding.vendors.first_where(vendor => vendor.id == @id)
}
