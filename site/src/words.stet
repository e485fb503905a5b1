// How the page words its numbers.
import ./rules/contract
import ./rules/guests { Count, Event }
import ./rules/payments { Amount }
import ./rules/seating { Seating }
import ./rules/vendors { Unit, Vendor }

// Whole dollars are written without their cents.
pub fn dollars(cents: Int) -> Text {
  require cents >= 0

  whole = "${(cents / 100).with_commas()}"
  if cents % 100 == 0 { whole } else { "{whole}.{(cents % 100).zero_pad(2)}" }
}

expect [0, 5, 1234_00, 1234_50].map(dollars) == ["$0", "$0.05", "$1,234", "$1,234.50"]

pub fn percent(hundredths: Int) -> Text { fine_percent(hundredths * 10) }

expect [18_00, 18_50, 18_05].map(percent) == ["18%", "18.5%", "18.05%"]

pub fn fine_percent(thousandths: Int) -> Text {
  (whole, fraction) = (thousandths / 1000, thousandths % 1000)
  if fraction == 0 { return "{whole}%" }
  if fraction % 100 == 0 { return "{whole}.{fraction / 100}%" }
  if fraction % 10 == 0 { return "{whole}.{(fraction / 10).zero_pad(2)}%" }
  "{whole}.{fraction.zero_pad(3)}%"
}

expect [8_875, 1, 100_000].map(fine_percent) == ["8.875%", "0.001%", "100%"]

pub fn amount(planned: Amount) -> Text {
  match planned {
    :fixed(sum) => dollars(sum)
    :share(share) => "{percent(share)} of the bill"
  }
}

pub fn days_ahead(days: Int) -> Text {
  match days {
    0 => "today"
    1 => "tomorrow"
    else => "in {days} days"
  }
}

pub fn people(count: Count) -> Text {
  adults = count.adults.with_noun("adult", "adults")
  if count.children == 0 { return adults }
  "{adults}, {count.children.with_noun("child", "children")}"
}

pub fn called_off(event: Event) -> Text { "The {event.label.lower_ascii()} is called off." }

pub fn units(count: Int, unit: Unit) -> Text { count.with_noun(unit.one, unit.many) }

pub fn more_units(count: Int, unit: Unit) -> Text {
  count.with_noun("more {unit.one}", "more {unit.many}")
}

// The warning to give when a single guest decides how many tables or buses there are.
pub fn tipping_point(seats: Seating) -> Text? {
  unit = seats.step.unit
  if seats.booked == 0 { return "The first {unit.user} needs a {unit.one}." }
  if seats.is_full() { return "One more {unit.user} needs another {unit.one}." }
  if seats.has_lone_guest() {
    return "{unit.title} {seats.booked} is for just one {unit.user}."
  }

  none
}

// No table or bus comes as a surprise.
pub proof fn every_step_is_warned_of(vendor: Vendor, count: Count) {
  spec heads = count.adults + count.children
  claim if contract.steps(vendor, heads + 1) > contract.steps(vendor, heads) {
    Seating.at(vendor, count) is some(seats)
      and seats.is_full()
      and tipping_point(seats) is not none
  }
}
