import ./guests { Count, Party, Reply }
import ./helpers { march }

fn household(id: Int, adults: guests.PartySize, reply: Reply) -> Household {
  Household { id, name: "Guests", reception: Party { adults, reply } }
}

// Five have said yes and two haven't replied. The caterer's deadline is March 10.
fn small_plan() -> Plan {
  var plan = Plan(march(1))
  plan.add_household(household(no_id, 5, :yes))
  plan.add_household(household(no_id, 2, :unknown))
  plan.put_vendor(Vendor {
    id: no_id,
    name: "Caterer",
    event: :reception,
    rate: :per_head(100_00, 0),
    deadline: :due(march(10)),
  })

  plan
}

test "a count can still fall on the day of the deadline, and is locked the day after" {
  var plan = small_plan()
  plan.move_to(march(10))
  plan.edit_household(plan.households[0], household(1, 4, :yes))
  expect plan.vendors[0].guarantee() is none
  plan.move_to(march(11))
  plan.remove_households(Set.of([1]))
  plan.move_to(march(12))
  expect plan.vendors[0].guarantee() == Count { adults: 4 }
}

test "turning the clock back unlocks nothing" {
  var plan = small_plan()
  plan.move_to(march(20))
  plan.move_to(march(2))
  expect plan.vendors[0].guarantee() == Count { adults: 5 }
}

test "a vendor who's given a deadline in the past is locked at once" {
  var plan = small_plan()
  plan.move_to(march(5))
  plan.put_vendor(Vendor { ..plan.vendors[0], deadline: :due(march(4)) })
  expect plan.vendors.map(vendor => vendor.deadline) == [:locked(march(4), Count { adults: 5 })]
}

test "a saved plan reads back, unless it breaks a claim" {
  saved = json.encode(small_plan())
  expect json.try_decode<Plan>(saved) == small_plan()
  expect json.try_decode<Plan>(saved.replace("2027-03-01", "2027-04-01")) is none
  expect json.try_decode<Plan>(saved.replace(`"id":2`, `"id":1`)) is none
}

test "a million places can be locked, and one more is refused" {
  set_time_limit(2m)
  var plan = small_plan()
  for _ in 0..1000 { plan.add_household(household(no_id, 999, :yes)) }
  plan.add_household(household(no_id, 993, :yes))
  expect plan.add_household(household(no_id, 1, :no)) fails Refusal.too_many
  expect plan.edit_household(household(1, 5, :yes), household(1, 6, :yes)) fails Refusal.too_many
  expect json.try_decode<Plan>(json.encode(plan).replace(`"adults":993`, `"adults":994`)) is none
  plan.move_to(march(11))
  expect plan.vendors[0].guarantee() == Count { adults: 999_998 }
}

// The caterer's id is 3, and this payment's is 4.
fn plan_with_payment() -> Plan {
  var plan = small_plan()
  plan.add_payment(3, Payment { id: no_id, due: march(5), amount: :share(50_00), paid: 250_00 })
  plan
}

test "no reply, passing day or change of terms alters what's paid" (terms: Vendor) {
  var plan = plan_with_payment()
  plan.edit_household(plan.households[1], household(2, 2, :yes))
  plan.move_to(march(20))
  plan.put_vendor(Vendor { ..terms, id: 3 })
  expect plan.vendors[0].payments == plan_with_payment().vendors[0].payments
  expect plan.vendors[0].paid() == 250_00
}

test "an edit keeps what was paid meanwhile, and is refused once its payment has gone" {
  var plan = plan_with_payment()
  seen = Payment { ..plan.vendors[0].payments[0], paid: none }
  plan.edit_payment(3, seen, Payment { ..seen, due: march(6) })
  expect plan.vendors[0].payments == [Payment { ..seen, due: march(6), paid: 250_00 }]

  plan.remove_payment(3, seen.id)
  plan.add_payment(3, seen)
  expect plan.edit_payment(3, seen, Payment { ..seen, paid: 1 }) fails Refusal.gone
}

test "a vendor can have 24 payments, and one more is refused" {
  var plan = small_plan()
  payment = Payment { id: no_id, due: march(5), amount: :fixed(1) }
  for _ in 0..24 { plan.add_payment(3, payment) }
  expect plan.add_payment(3, payment) fails Refusal.too_many_payments

  another = `"payments":[{"id":1,"due":"2027-03-05","amount":{"fixed":1}},`
  for (saved, is_read) in [(plan_with_payment(), true), (plan, false)] {
    read_back = json.try_decode<Plan>(json.encode(saved).replace(`"payments":[`, another))
    expect (read_back is not none) == is_read
  }
}

test "saved payments read back, unless a number is out of range" {
  saved = json.encode(plan_with_payment())
  expect json.try_decode<Plan>(saved) == plan_with_payment()
  for (good, bad) in [
    (`"paid":25000`, `"paid":0`), (`"paid":25000`, `"paid":100000001`),
    (`"share":5000`, `"share":10001`), (`"id":4`, `"id":5`), (`"tax_rate":0`, `"tax_rate":100001`),
  ] {
    expect json.try_decode<Plan>(saved.replace(good, bad)) is none
  }
}

test "each event is called off and put back by itself, however often that's asked for" {
  var plan = small_plan()
  for event in [Event.brunch, Event.dinner, Event.brunch] { plan.set_called_off(event, true) }
  expect plan.called_off == Set.of([Event.dinner, Event.brunch])
  for event in [Event.brunch, Event.reception] { plan.set_called_off(event, false) }
  expect plan.called_off == Set.of([Event.dinner])
  plan.set_called_off(:dinner, false)
  expect plan == small_plan()
}

test "what's called off reads back, and a plan that doesn't say has every event on" {
  var plan = small_plan()
  plan.set_called_off(:brunch, true)
  saved = json.encode(plan)
  expect json.try_decode<Plan>(saved) == plan
  expect json.try_decode<Plan>(saved.replace(`"called_off":["brunch"],`, "")) == small_plan()
  expect json.try_decode<Plan>(saved.replace(`["brunch"]`, `["lunch"]`)) is none
}

test "a deadline that passes while its event is called off locks at nobody" {
  (event, adults) = each((Event.reception, 0), (Event.brunch, 5))
  var plan = small_plan()
  plan.set_called_off(event, true)
  plan.move_to(march(11))
  plan.set_called_off(event, false)
  expect plan.vendors[0].guarantee() == Count { adults }
}
