import ./helpers { march }

const caterer = Vendor { id: 1, name: "Caterer", event: :reception, rate: :per_head(100_00, 40_00) }
const tables = Step { unit: :table, seats: 8, price: 150_00 }
const florist = Vendor { id: 2, name: "Florist", event: :reception, rate: :per_step(tables) }

test "adults and children have their own prices" {
  expect caterer.bill(Count { adults: 3, children: 2 }).total == 380_00
}

test "a ninth guest, even a child, needs a second table" {
  expect florist.bill(Count {}).total == 0
  expect florist.bill(Count { adults: 8 }).total == 150_00
  expect florist.bill(Count { adults: 8, children: 1 }).total == 300_00
}

test "only a bus is limited to riders" {
  expect not florist.crowd().riders_only and not caterer.crowd().riders_only
  expect Vendor { ..florist, rate: :per_step(Step { ..tables, unit: :bus }) }.crowd().riders_only
}

test "the guarantee comes first, then the minimum, and service is charged on it all" {
  vendor = Vendor {
    ..caterer,
    minimum: 1000_00,
    service_rate: 20_00,
    deadline: :locked(march(1), Count { adults: 7 }),
  }

  expect vendor.bill(Count { adults: 5 }) == Bill {
    usage: 500_00,
    unused_guarantee: 200_00,
    unused_minimum: 300_00,
    service: 200_00,
    tax: 0,
    unused_deposit: 0,
    total: 1200_00,
  }

  expect vendor.bill(Count { adults: 11 }).total == 1320_00
}

test "children can't stand in for guaranteed adults at their lower price" {
  vendor = Vendor { ..caterer, deadline: :locked(march(1), Count { adults: 4 }) }
  expect vendor.bill(Count { adults: 2, children: 2 }).total == 400_00
}

test "service is rounded to the nearest cent" {
  fee = Vendor { ..caterer, rate: :flat(1_00) }
  expect Vendor { ..fee, service_rate: 18_49 }.bill(Count {}).service == 18
  expect Vendor { ..fee, service_rate: 18_50 }.bill(Count {}).service == 19
}

test "tax is rounded once, and half a cent goes up" {
  fee = Vendor { ..caterer, rate: :flat(1_00) }
  expect Vendor { ..fee, tax_rate: 8_499 }.bill(Count {}).tax == 8
  expect Vendor { ..fee, tax_rate: 8_500 }.bill(Count {}).tax == 9
  expect Vendor { ..fee, tax_rate: 8_500, service_rate: 100_00 }.bill(Count {}).tax == 17
}

test "the largest bill can have the highest tax" {
  dearest = Vendor {
    ..caterer,
    rate: :per_head(1_000_000_00, 0),
    service_rate: 100_00,
    tax_rate: 100_000,
  }

  expect dearest.bill(Count { adults: 1_000_000 }).total == 4_000_000_000_000_00
}

const with_every_term = Vendor { ..caterer, minimum: 500_00, service_rate: 10_00, tax_rate: 8_000 }

test "a called-off event's vendor charges nothing, unless guests were guaranteed" {
  rate = each(caterer.rate, florist.rate, Rate.flat(150_00))
  deadline = each(Deadline.open, Deadline.due(march(1)), Deadline.locked(march(1), Count {}))
  expect Vendor { ..with_every_term, rate, deadline }.bill_if_called_off()
    == Bill { unused_deposit: 0, total: 0 }
}

test "a guarantee outlasts its event, with the minimum, service and tax" {
  (guarantee, total) = each((Count { children: 1 }, 594_00), (Count { adults: 10 }, 1188_00))
  locked = Vendor { ..with_every_term, deadline: :locked(march(1), guarantee) }
  expect locked.bill_if_called_off().total == total
}
