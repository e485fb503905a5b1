import ./example
import ./guests { Household, Party }
import ./helpers { march }

const today = march(10)
const yesterday = march(9)
const tomorrow = march(11)

test "opening a vendor's form and saving it changes nothing" (vendor: Vendor) {
  var wedding = Plan(today)
  wedding.put_vendor(vendor)
  saved = wedding.vendors[0]
  expect Draft(saved).vendor(wedding) == Vendor { ..saved, name: saved.name.trim() }
}

test "a name, a price and any seats are needed" {
  wedding = Plan(today)
  expect Draft { name: " ", price: 5 }.vendor(wedding) is none
  expect Draft { name: "Cake" }.vendor(wedding) is none
  expect Draft { name: "Cake", price: 5, basis: :table }.vendor(wedding) is none
  expect Draft { name: "Cake", price: 5 }.vendor(wedding)?.rate == :per_head(5_00, 5_00)
}

test "blanking a guarantee doesn't lower it to today's count" {
  wedding = example.wedding(today)
  draft = Draft { ..Draft(wedding.vendors[0]), guaranteed_adults: none }
  expect draft.vendor(wedding)?.guarantee() == Count { adults: 22, children: 3 }
}

// Of those who said yes to the reception, 2 adults and a child ride, and 4 and 2 drive.
fn small_plan() -> Plan {
  var wedding = Plan(today)
  for (rides_shuttle, reception) in [
    (true, Party { adults: 2, children: 1, reply: :yes }),
    (false, Party { adults: 4, children: 2, reply: :yes }),
    (true, Party { adults: 8 }),
  ] {
    wedding.add_household(Household { id: no_id, name: "Guests", rides_shuttle, reception })
  }

  wedding
}

fn save(edit wedding: Plan, draft: Draft) {
  wedding.put_vendor(draft.vendor(wedding) else panic("the form is filled in"))
}

const due_today = Draft { name: "Caterer", price: 100, due: today }

test "saving a vendor whose count is due today doesn't lock it" {
  var wedding = small_plan()
  save(edit wedding, due_today)
  expect wedding.vendors[0].deadline == :due(today)
}

test "a vendor that's entered after its deadline is guaranteed only those whom it serves" {
  (event, basis, served) = each(
    (Event.reception, Basis.bus, Count { adults: 2, children: 1 }),
    (Event.reception, Basis.table, Count { adults: 6, children: 3 }),
    (Event.reception, Basis.head, Count { adults: 6, children: 3 }),
    (Event.brunch, Basis.head, Count {}),
  )
  var wedding = small_plan()
  save(edit wedding, Draft { name: "Late", event, basis, price: 100, seats: 4, due: yesterday })
  expect wedding.vendors[0].deadline == :locked(yesterday, served)
}

test "a form that was opened before the lock keeps it, whoever has canceled since" {
  var wedding = small_plan()
  save(edit wedding, due_today)
  opened = Draft(wedding.vendors[0])
  wedding.move_to(tomorrow)
  wedding.remove_households(Set.of([1, 2]))
  wedding.move_to(each(tomorrow, today))  // The device's date may go back.
  save(edit wedding, opened)
  expect wedding.vendors[0].deadline == :locked(today, Count { adults: 6, children: 3 })
}

test "clearing the date, or moving it to today, lifts the lock" {
  var wedding = small_plan()
  save(edit wedding, Draft { ..due_today, due: yesterday })
  locked = Draft(wedding.vendors[0])
  expect Draft { ..locked, due: none }.deadline(wedding) == :open
  expect Draft { ..locked, due: today }.deadline(wedding) == :due(today)
}

test "a late vendor of a called-off event is guaranteed nobody, unless a count is typed" {
  var wedding = small_plan()
  wedding.set_called_off(:reception, true)
  save(edit wedding, Draft { ..due_today, due: yesterday })
  save(edit wedding, Draft { ..due_today, due: yesterday, guaranteed_adults: 4 })
  expect wedding.vendors.map(vendor => vendor.guarantee()) == [Count {}, Count { adults: 4 }]
}
