import ./guests { Event, Party, PartySize, Reply }
import ./helpers { march, plan_of }
import ./payments { Payment }
import ./plan { no_id }
import ./vendors { Step }

fn party_of(adults: PartySize, reply: Reply) -> Household {
  Household { id: no_id, name: "Guests", reception: Party { adults, reply } }
}

// Ten have said yes, and four more might. Dinner is $100 a head, and a table of eight is $150.
fn small_plan() -> Plan {
  plan_of(
    [party_of(8, :yes), party_of(1, :yes), party_of(1, :yes), party_of(4, :unknown)],
    [
      Vendor { id: no_id, name: "Caterer", event: :reception, rate: :per_head(100_00, 0) },
      Vendor {
        id: no_id,
        name: "Florist",
        event: :reception,
        rate: :per_step(Step { unit: :table, seats: 8, price: 150_00 }),
      },
    ],
  )
}

test "the totals add up every vendor" {
  expect Estimate(small_plan(), :low).total() == 1300_00
  expect Estimate(small_plan(), :high).total() == 1700_00
}

test "two households can save a table that neither would save alone" {
  low = Estimate(small_plan(), :low)
  expect low.saving(small_plan().households_in(Set.of([2]))) == 100_00
  expect low.saving(small_plan().households_in(Set.of([2, 3]))) == 350_00
}

// A slow model, which shares no code with the rules. It seats and charges one guest at a time.
fn plain_charge(rate: vendors.Rate, adults: Int, children: Int) -> Int {
  if rate is :flat(price) { return price }
  var cents = 0, free_seats = 0
  for guest in 0..adults + children {
    if rate is :per_head(adult, child) {
      cents += if guest < adults { adult } else { child }
    }

    :per_step(step) = rate else continue
    if free_seats == 0 {
      cents += step.price
      free_seats = step.seats
    }

    free_seats -= 1
  }

  cents
}

fn plain_bill(vendor: Vendor, households: [Household], off: [Event], outlook: Outlook) -> Int {
  var adults = 0, children = 0
  for household in households {
    if off.has(vendor.event) { continue }
    party = [household.dinner, household.reception, household.brunch][Int(vendor.event)]
    if party.reply == :no or (party.reply == :unknown and outlook == :low) { continue }
    if vendor.rate is :per_step(step) and step.unit == :bus and not household.rides_shuttle {
      continue
    }

    adults += party.adults
    children += party.children
  }

  var spend = max(plain_charge(vendor.rate, adults, children), vendor.minimum)
  var is_released = off.has(vendor.event)
  if vendor.deadline is :locked(_, floor) {
    spend = max(spend, plain_charge(vendor.rate, floor.adults, floor.children))
    if floor.adults > 0 or floor.children > 0 { is_released = false }
  }

  if is_released { spend = 0 }

  served = (spend * (10_000 + vendor.service_rate) * 2 + 10_000) / 20_000
  exact_tax = i128(if vendor.is_service_taxed { served } else { spend }) * vendor.tax_rate
  taxed = served + Int(exact_tax / 100_000) + (if exact_tax % 100_000 >= 50_000 { 1 } else { 0 })

  var spent = 0
  for payment in vendor.payments {
    if not payment.is_refundable and payment.paid is some(sum) { spent += sum }
  }

  if taxed < spent { spent } else { taxed }
}

test "totals and savings match the slow model" (
  households: List<Household>,
  hired: List<Vendor>,
  outlook: Outlook,
  called_off: List<Event>,
) {
  off = each(List<Event>(), called_off)
  var whole = plan_of(households, hired)
  for event in off { whole.set_called_off(event, true) }
  total = whole.vendors.sum(vendor => plain_bill(vendor, households, off, outlook))
  expect Estimate(whole, outlook).total() == total

  half = households.size / 2
  rest = whole.vendors.sum(vendor => plain_bill(vendor, households[half..], off, outlook))
  expect Estimate(whole, outlook).saving(households[..half]) == total - rest
  expect Estimate(whole, outlook).effects_of(households[..half]).map(effect => effect.cost())
    == whole.vendors.map(
      vendor => plain_bill(vendor, households, off, outlook)
        - plain_bill(vendor, households[half..], off, outlook)
    )
}

test "a deposit is the reason for a guest's price only where the minimum leaves it something" {
  deposit = Payment { id: 1, due: march(1), amount: :fixed(1), is_refundable: false, paid: 400_00 }
  vendor = Vendor { ..small_plan().vendors[0], minimum: 150_00, payments: [deposit] }
  cushions = [1, 2, 4, 5].map(
    adults => Effect {
      vendor,
      before: Count { adults: adults - 1 },
      after: Count { adults },
    }.cushion()
  )
  expect cushions == [:minimum, :deposit, :deposit, none]
}
