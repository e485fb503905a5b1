import ./guests { Count, Party, Reply }

fn march(day: Int) -> Date {
  Date.of(2027, 3, day) else panic("that's not a day in March")
}

fn household(id: Int, adults: guests.PartySize, reply: Reply) -> Household {
  Household { id, name: "Guests", reception: Party { adults, reply } }
}

// Five have said yes and two haven't replied. The caterer's deadline is March 10.
fn small_plan() -> Plan {
  var plan = Plan(march(1))
  plan.add_household(household(no_id, 5, :yes))
  plan.add_household(household(no_id, 2, :unknown))
  plan.put_vendor(Vendor {
    id: no_id,
    name: "Caterer",
    event: :reception,
    rate: :per_head(100_00, 0),
    deadline: :due(march(10)),
  })

  plan
}

test "a count can still fall on the day of the deadline, and is locked the day after" {
  var plan = small_plan()
  plan.move_to(march(10))
  plan.edit_household(plan.households[0], household(1, 4, :yes))
  expect plan.vendors[0].guarantee() is none
  plan.move_to(march(11))
  plan.remove_households(Set.of([1]))
  plan.move_to(march(12))
  expect plan.vendors[0].guarantee() == Count { adults: 4 }
}

test "turning the clock back unlocks nothing" {
  var plan = small_plan()
  plan.move_to(march(20))
  plan.move_to(march(2))
  expect plan.vendors[0].guarantee() == Count { adults: 5 }
}

test "a vendor who's given a deadline in the past is locked at once" {
  var plan = small_plan()
  plan.move_to(march(5))
  plan.put_vendor(Vendor { ..plan.vendors[0], deadline: :due(march(4)) })
  expect plan.vendors.map(vendor => vendor.deadline) == [:locked(march(4), Count { adults: 5 })]
}

test "a saved plan reads back, unless it breaks a claim" {
  saved = json.encode(small_plan())
  expect json.try_decode<Plan>(saved) == small_plan()
  expect json.try_decode<Plan>(saved.replace("2027-03-01", "2027-04-01")) is none
  expect json.try_decode<Plan>(saved.replace(`"id":2`, `"id":1`)) is none
}

test "a million places can be locked, and one more is refused" {
  set_time_limit(2m)
  var plan = small_plan()
  for _ in 0..1000 { plan.add_household(household(no_id, 999, :yes)) }
  plan.add_household(household(no_id, 993, :yes))
  expect plan.add_household(household(no_id, 1, :no)) fails Refusal.too_many
  expect plan.edit_household(household(1, 5, :yes), household(1, 6, :yes)) fails Refusal.too_many
  expect json.try_decode<Plan>(json.encode(plan).replace(`"adults":993`, `"adults":994`)) is none
  plan.move_to(march(11))
  expect plan.vendors[0].guarantee() == Count { adults: 999_998 }
}
