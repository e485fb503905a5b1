import ./example

const today = Date { year: 2027, month: 3, day: 10 }

test "opening a vendor's form and saving it changes nothing" (vendor: Vendor) {
  var wedding = Plan(today)
  wedding.put_vendor(vendor)
  saved = wedding.vendors[0]
  expect Draft(saved).vendor(wedding) == Vendor { ..saved, name: saved.name.trim() }
}

test "a name, a price and any seats are needed" {
  wedding = Plan(today)
  expect Draft { name: " ", price: 5 }.vendor(wedding) is none
  expect Draft { name: "Cake" }.vendor(wedding) is none
  expect Draft { name: "Cake", price: 5, basis: :table }.vendor(wedding) is none
  expect Draft { name: "Cake", price: 5 }.vendor(wedding)?.rate == :per_head(5_00, 5_00)
}

test "blanking a guarantee doesn't lower it to today's count" {
  wedding = example.wedding(today)
  draft = Draft { ..Draft(wedding.vendors[0]), guaranteed_adults: none }
  expect draft.vendor(wedding)?.guarantee() == Count { adults: 22, children: 3 }
}
